// Decides what a builder's run is worth, once the builder has ended.
import exec
import ./depots { Depot }
import ./links { Link, Slot, is_valid }
import ./protocol

// A failed depot holds nothing that its builder printed, so none of that can be merged.
pub type Outcome = built(Link) | failed(Depot, Reason)

pub type Reason =
  | not_started(Text)
  | exit_code(Int)
  | signal(Int)
  | timed_out
  | stopped
  | left_processes
  | too_much_output
  | unreadable(Text)
  | invalid(links.Fault)

pub fn Outcome.depot(self) -> read Depot {
  match self {
    :built(link) => link.depot
    :failed(depot, _) => depot
  }
}

// A depot has a link exactly when its builder ran to its end, exited with 0 and printed a valid
// one, and the link is the one that was printed.
pub spec fn is_fair(outcome: Outcome, run: exec.RunResult, output: [u8]) -> Bool {
  ended_well = run.status is :exited(0) and run.complete
  match outcome {
    :built(link) => ended_well and protocol.is_answer(output, link.slots)
    :failed(depot, _) => not ended_well or every slots: List<Slot> {
      not (protocol.is_answer(output, slots) and is_valid(depot, slots))
    }
  }
}

pub fn judge(depot: Depot, run: exec.RunResult, output: [u8]) -> Outcome {
  claim result.depot() == depot
  claim is_fair(result, run, output)

  if ending_problem(run) is some(reason) { return :failed(depot, reason) }
  slots = protocol.decode_answer(output) catch e { return :failed(depot, :unreadable("{e}")) }
  link = Link.checked(depot, slots) catch fault { return :failed(depot, :invalid(fault)) }
  :built(link)
}

fn ending_problem(run: exec.RunResult) -> Reason? {
  match run.status {
    :exited(0) => if run.complete { none } else { :left_processes }
    :exited(code) => :exit_code(code)
    :killed(signal) => :signal(signal)
    :timed_out => :timed_out
    :too_large => :too_much_output
    :canceled | :needs_terminal => :stopped
    :not_runnable => :not_started("it isn't a program")
    :failed(cause) => :not_started("{cause}")
  }
}

pub fn Reason.message(self) -> Text {
  match self {
    :not_started(cause) => "couldn't be started: {cause}"
    :exit_code(code) => "exited with code {code}"
    :signal(signal) => "was killed by signal {signal}"
    :timed_out => "ran past the time limit"
    :stopped => "was stopped before it finished"
    :left_processes => "left a process running, so its answer may be incomplete"
    :too_much_output => "printed far more than a link"
    :unreadable(problem) => "gave an answer that can't be read: {problem}"
    :invalid(fault) => "gave a link in which {fault.message}"
  }
}
