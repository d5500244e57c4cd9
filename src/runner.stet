// Runs one builder for each depot, all at once.
import children { Children }
import exec
import system
import tasks
import ./depots { Depot }
import ./outcomes { Ending, Outcome }
import ./pacing
import ./protocol

// Each builder has a task and a Children of its own, so one key does for all.
const key = 0

// All that the builder has printed so far, in order.
spec fn printed() -> [u8] {
  Children<Int>.next.calls.flat_map(call => {
    if call.result is some(some(:output(_, bytes))) { bytes } else { [] }
  })
}

// Whether a builder that exited has its own exit status and all of its output, and any other was
// cut short for a reason.
spec fn is_record_of(ending: Ending, depot: Depot, deadline: MonotonicTime) -> Bool {
  match ending {
    :exited(exit, output) => output == printed()
      and output.size <= protocol.max_answer_bytes(depot)
      and any Children<Int>.next(_) returned event {
        event is some(:exited(_, reported)) and reported == exit
      }
    :late => any Clock.monotonic() returned now { now >= deadline }
    :too_long => printed().size > protocol.max_answer_bytes(depot)
  }
}

spec fn has_exited() -> Bool {
  any Children<Int>.next(_) returned event { event is some(:exited(_, _)) }
}

// Returns once every builder has exited, with an outcome for each depot, in order.
pub fn build_links(all_depots: [Depot], builder: Command, time_limit: Duration) -> List<Outcome> {
  claim result.size == all_depots.size
  claim every position, depot in all_depots { result[position].depot() == depot }
  claim before run_builder(_, _, _, limit) { limit == time_limit }

  // Every builder belongs to a call of `run_builder`, which sees it exit. There's one call for each
  // depot, and it has returned.
  claim never uses programs except [run_builder]
  claim run_builder.calls.size == all_depots.size
  claim every position, outcome in result {
    any run_builder(depot, _, _, _) returned ending {
      depot == all_depots[position] and outcomes.is_fair(outcome, ending)
    }
  }

  options = exec.Start {
    input: :pipe,
    output: :pipe,
    error: :inherit,
    // A builder may be a script. Whatever it starts gets a moment to end after it, as a log's `tee`
    // does, and is then killed.
    group: :tree(1s),
    priority: pacing.priority_for(all_depots.size),
    settings: [protocol.search_time_variable(pacing.search_time(all_depots.size, time_limit))],
    input_permit: exec.any_input(),
  }

  endings = with pacing.Starts = pacing.turns_to_start(), pacing.Kills = pacing.turns_to_kill() {
    tasks.map(all_depots, depot => run_builder(depot, builder, options, time_limit))
  }

  prove every position, ending in endings {
    any run_builder(depot, _, _, _) returned own {
      depot == all_depots[position] and identical(own, ending)
    }
  }

  // No other task runs while an answer is checked, so that's left until last.
  List.filled_by(all_depots.size, at => outcomes.judge(all_depots[at], endings[at]))
}

fn run_builder(
  depot: Depot,
  builder: Command,
  options: exec.Start,
  time_limit: Duration,
) -> Ending {
  claim before Children<Int>.send(_, _, request) { request == protocol.encode_request(depot).bytes }
  claim before gather(_, _, deadline) {
    any Clock.monotonic() returned now { deadline == now + time_limit }
  }

  claim any gather(_, given, _) returned ending { given == depot and ending == result }

  // Just one builder is started, and it has exited by the time that this returns, even if killed.
  claim exec.start.calls.size == 1 and has_exited()

  var child = Children<Int>.new(max_queued_bytes: system.no_limit)
  deadline = pacing.start_with_others(time_limit, () => start(edit child, builder, options))
  send_request(edit child, depot)
  ending = gather(edit child, depot, deadline)
  if ending is not :exited(_, _) { kill(edit child) }
  ending
}

fn start(edit child: Children<Int>, builder: Command, options: exec.Start) {
  if not child.add(key, exec.start(builder, options)) { panic("there's no other child") }
}

fn send_request(edit child: Children<Int>, depot: Depot) {
  // This is refused only if the builder didn't start, which its `exited` event reports.
  _ = child.send(key, protocol.encode_request(depot))
  child.close(key)
}

fn gather(edit child: Children<Int>, depot: Depot, deadline: MonotonicTime) -> Ending {
  claim is_record_of(result, depot, deadline)
  claim before Children<Int>.next(_) { last Clock.monotonic returned now and now < deadline }

  var output = List<u8>()
  loop {
    invariant output == printed() and output.size <= protocol.max_answer_bytes(depot)

    tasks.limit_waits(deadline - Clock.monotonic(), () => child.wait())
    if Clock.monotonic() >= deadline { return :late }

    while child.next() is some(event) {
      invariant output == printed() and output.size <= protocol.max_answer_bytes(depot)

      match take event {
        :output(_, bytes) => {
          if output.size + bytes.size > protocol.max_answer_bytes(depot) { return :too_long }
          output.append(bytes)
        }
        :exited(_, exit) => return :exited(exit, output)
        :error(_, _) | :writable(_) => {}
      }
    }
  }
}

// Kills the builder with whatever it started. `stop_all` would wait for that too, but it drops the
// event that shows that the builder has exited.
fn kill(edit child: Children<Int>) {
  claim has_exited()

  pacing.kill_in_turn(() => child.stop(key))
  loop {
    match child.next() {
      some(:exited(_, _)) => return
      some(_) => {}
      none => child.wait()
    }
  }
}
