// Runs one builder for each depot, all at once.
import children { Children }
import exec
import system
import tasks
import ./depots { Depot }
import ./outcomes { Outcome }
import ./protocol

// `ending` is none until the builder has exited.
data Run { output: List<u8> = [], is_too_long: Bool = false, ending: exec.RunResult? = none }

// Returns once every builder has exited, with an outcome for each depot, in order.
pub fn build_links(all_depots: [Depot], builder: Command, time_limit: Duration) -> List<Outcome> {
  claim result.size == all_depots.size
  claim every position, depot in all_depots { result[position].depot() == depot }

  var builders = start_all(all_depots, builder, time_limit)
  runs = gather(edit builders, all_depots)

  // Time limits aren't enforced while this task is busy, so the answers are checked last.
  List.filled_by(all_depots.size, position => judge(all_depots[position], runs[position]))
}

fn start_all(all_depots: [Depot], builder: Command, time_limit: Duration) -> Children<Size> {
  options = exec.Start {
    input: :pipe,
    output: :pipe,
    error: :inherit,
    group: :tree(0s),  // A builder may be a script, and whatever it starts has to end with it.
    input_permit: exec.any_input(),
  }

  starts = tasks.map(all_depots, _ => exec.start(builder, options))
  var builders = Children<Size>.new(max_queued_bytes: system.no_limit)
  for position, started in take starts {
    if not builders.add(position, started, time_limit) { panic("each depot has its own position") }

    // This is refused only if the builder didn't start, which its `exited` event reports.
    _ = builders.send(position, protocol.encode_request(all_depots[position]))
    builders.close(position)
  }

  builders
}

fn gather(edit builders: Children<Size>, all_depots: [Depot]) -> List<Run> {
  var runs = List.filled(all_depots.size, Run {})
  while not builders.is_empty() {
    builders.wait()
    while builders.next() is some(event) {
      match take event {
        :output(position, bytes) => {
          edit run = runs[position]
          if run.output.size + bytes.size <= protocol.max_answer_bytes(all_depots[position]) {
            run.output.append(bytes)
          } else {
            run.is_too_long = true
            builders.stop(position)
          }
        }
        :exited(position, ending) => runs[position].ending = ending
        :error(_, _) | :writable(_) => {}
      }
    }
  }

  runs
}

fn judge(depot: Depot, run: Run) -> Outcome {
  if run.is_too_long { return :failed(depot, :too_much_output) }
  outcomes.judge(depot, run.ending else panic("every builder has exited"), run.output)
}
