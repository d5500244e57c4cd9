// Decides what a builder's run is worth, once the builder has ended.
import exec
import ./depots { Depot }
import ./links { Link, Slot, is_valid }
import ./protocol

// How a builder's run ended. The runner keeps both limits itself, so a builder that passes one is
// `late` or `too_long`, whatever its exit status turns out to be.
pub type Ending = exited(exec.RunResult, output: List<u8>) | late | too_long

// A failed depot holds nothing that its builder printed, so none of that can be merged.
pub type Outcome = built(Link) | failed(Depot, Reason)

pub type Reason =
  | not_started(Text)
  | exit_code(Int)
  | signal(Int)
  | timed_out
  | stopped
  | left_processes
  | too_much_output
  | unreadable(Text)
  | invalid(links.Fault)

pub fn Outcome.depot(self) -> read Depot {
  match self {
    :built(link) => link.depot
    :failed(depot, _) => depot
  }
}

// A depot has a link exactly when its builder ran to its end, exited with 0 and printed a valid
// one, and the link is the one that was printed.
pub spec fn is_fair(outcome: Outcome, ending: Ending) -> Bool {
  match ending {
    :exited(exit, output) => is_fair_to_answer(outcome, exit, output)
    :late => outcome is :failed(_, :timed_out)
    :too_long => outcome is :failed(_, :too_much_output)
  }
}

spec fn is_fair_to_answer(outcome: Outcome, exit: exec.RunResult, output: [u8]) -> Bool {
  ended_well = exit.status is :exited(0) and exit.complete
  match outcome {
    :built(link) => ended_well and protocol.is_answer(output, link.slots)
    :failed(depot, _) => not ended_well or every slots: List<Slot> {
      not (protocol.is_answer(output, slots) and is_valid(depot, slots))
    }
  }
}

pub fn judge(depot: Depot, ending: Ending) -> Outcome {
  claim result.depot() == depot
  claim is_fair(result, ending)

  match ending {
    :late => :failed(depot, :timed_out)
    :too_long => :failed(depot, :too_much_output)
    :exited(exit, output) => {
      if exit_problem(exit) is some(reason) { return :failed(depot, reason) }
      slots = protocol.decode_answer(output) catch e { return :failed(depot, :unreadable("{e}")) }
      link = Link.checked(depot, slots) catch fault { return :failed(depot, :invalid(fault)) }
      :built(link)
    }
  }
}

fn exit_problem(exit: exec.RunResult) -> Reason? {
  match exit.status {
    :exited(0) => if exit.complete { none } else { :left_processes }
    :exited(code) => :exit_code(code)
    :killed(signal) => :signal(signal)
    :not_runnable => :not_started("it isn't a program")
    :failed(cause) => :not_started("{cause}")
    // The library stopped it. It's given no limits, so the last two don't arise.
    :canceled | :needs_terminal | :timed_out | :too_large => :stopped
  }
}

pub fn Reason.message(self) -> Text {
  match self {
    :not_started(cause) => "couldn't be started: {cause}"
    :exit_code(code) => "exited with code {code}"
    :signal(signal) => "was killed by signal {signal}"
    :timed_out => "ran past the time limit"
    :stopped => "was stopped before it finished"
    :left_processes => "left a process running, so its answer may be incomplete"
    :too_much_output => "printed far more than a link"
    :unreadable(problem) => "gave an answer that can't be read: {problem}"
    :invalid(fault) => "gave a link in which {fault.message}"
  }
}
