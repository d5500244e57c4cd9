// Runs one builder for each depot, all at once.
import children { Children }
import exec
import system
import tasks
import ./depots { Depot }
import ./outcomes { Outcome }
import ./protocol

// `ending` is none until the builder has exited.
data Run { output: List<u8> = [], is_too_long: Bool = false, ending: exec.RunResult? = none }

// All that the builder at this position has printed so far, in order.
spec fn printed_by(position: Int) -> [u8] {
  Children<Size>.next.calls.flat_map(call => {
    if call.result is some(some(:output(key, bytes))) and key == position { bytes } else { [] }
  })
}

spec fn has_ended(position: Int, ending: exec.RunResult) -> Bool {
  any Children<Size>.next(_) returned event { event == :exited(position, ending) }
}

// Whether the builder at this position has ended, and the outcome follows from how it did and from
// what it printed.
spec fn is_own_builders(outcome: Outcome, position: Int) -> Bool {
  output = printed_by(position)
  any ending: exec.RunResult {
    has_ended(position, ending)
      and if output.size > protocol.max_answer_bytes(outcome.depot()) {
        outcome is :failed(_, :too_much_output)
      } else {
        outcomes.is_fair(outcome, ending, output)
      }
  }
}

// Returns once every builder has exited, with an outcome for each depot, in order.
pub fn build_links(all_depots: [Depot], builder: Command, time_limit: Duration) -> List<Outcome> {
  claim result.size == all_depots.size
  claim every position, depot in all_depots { result[position].depot() == depot }
  claim every position, outcome in result { is_own_builders(outcome, position) }
  claim before Children<Size>.send(_, position, request) {
    position < all_depots.size and request == protocol.encode_request(all_depots[position]).bytes
  }

  var builders = start_all(all_depots, builder, time_limit)
  runs = gather(edit builders, all_depots)

  // Time limits aren't enforced while this task is busy, so the answers are checked last.
  List.filled_by(all_depots.size, position => judge(all_depots[position], runs[position]))
}

fn start_all(all_depots: [Depot], builder: Command, time_limit: Duration) -> Children<Size> {
  options = exec.Start {
    input: :pipe,
    output: :pipe,
    error: :inherit,
    group: :tree(0s),  // A builder may be a script, and whatever it starts has to end with it.
    // The last quarter is for all the builders to hand in their links, on a machine that they
    // share.
    settings: [protocol.search_time_variable(time_limit * 3 / 4)],
    input_permit: exec.any_input(),
  }

  starts = tasks.map(all_depots, _ => exec.start(builder, options))
  var builders = Children<Size>.new(max_queued_bytes: system.no_limit)
  for position, started in take starts {
    if not builders.add(position, started, time_limit) { panic("each depot has its own position") }

    // This is refused only if the builder didn't start, which its `exited` event reports.
    _ = builders.send(position, protocol.encode_request(all_depots[position]))
    builders.close(position)
  }

  builders
}

// Whether the run holds all of that builder's output and nobody else's, and only its own ending.
spec fn is_record_of(run: Run, position: Int, depot: Depot) -> Bool {
  run.is_too_long == (printed_by(position).size > protocol.max_answer_bytes(depot))
    and (run.is_too_long or run.output == printed_by(position))
    and if run.ending is some(ending) { has_ended(position, ending) }
}

fn gather(edit builders: Children<Size>, all_depots: [Depot]) -> List<Run> {
  claim result.size == all_depots.size
  claim every position, run in result { is_record_of(run, position, all_depots[position]) }

  var runs = List.filled(all_depots.size, Run {})
  while not builders.is_empty() {
    invariant every position, run in runs { is_record_of(run, position, all_depots[position]) }

    builders.wait()
    while builders.next() is some(event) {
      invariant every position, run in runs { is_record_of(run, position, all_depots[position]) }

      match take event {
        :output(position, bytes) => {
          edit run = runs[position]
          if run.output.size + bytes.size <= protocol.max_answer_bytes(all_depots[position]) {
            run.output.append(bytes)
          } else {
            run.is_too_long = true
            builders.stop(position)
          }
        }
        :exited(position, ending) => runs[position].ending = ending
        :error(_, _) | :writable(_) => {}
      }
    }
  }

  runs
}

fn judge(depot: Depot, run: Run) -> Outcome {
  claim result.depot() == depot
  claim run.ending is some(ending)
    and if run.is_too_long {
      result is :failed(_, :too_much_output)
    } else {
      outcomes.is_fair(result, ending, run.output)
    }

  ending = run.ending else panic("every builder has exited")
  if run.is_too_long { return :failed(depot, :too_much_output) }
  outcomes.judge(depot, ending, run.output)
}
