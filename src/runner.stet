// Runs one builder for each depot, all at once.
//
// Nothing says when a builder ended, so it's only on time if it's seen to end in time. That makes
// it matter that this program is never held up for long, however many builders are busy.
import children { Children }
import exec
import semaphore { Semaphore, with_permit }
import system
import tasks
import unix { Process }
import ./depots { Depot }
import ./outcomes { Ending, Outcome }
import ./protocol

// Starting or killing a builder holds up every task for a moment, so those take turns, and the
// other builders are attended to in between.
shared port Starts = Semaphore
shared port Kills = Semaphore

const starts_at_once = 100
const all_started = tasks.Notify.new()
const builders_per_priority_step = 10
const lowest_priority = 19

// The processor time that it takes to start a builder and get its link, with plenty to spare.
const builder_overhead = 10ms

// Each builder has a task and a Children of its own, so one key does for all.
const key = 0

// All that the builder has printed so far, in order.
spec fn printed() -> [u8] {
  Children<Int>.next.calls.flat_map(call => {
    if call.result is some(some(:output(_, bytes))) { bytes } else { [] }
  })
}

// Whether a builder that exited has its own exit status and all of its output, and any other was
// cut short for a reason.
spec fn is_record_of(ending: Ending, depot: Depot, deadline: MonotonicTime) -> Bool {
  match ending {
    :exited(exit, output) => output == printed()
      and output.size <= protocol.max_answer_bytes(depot)
      and any Children<Int>.next(_) returned event {
        event is some(:exited(_, reported)) and reported == exit
      }
    :late => any Clock.monotonic() returned now { now >= deadline }
    :too_long => printed().size > protocol.max_answer_bytes(depot)
  }
}

// Returns once every builder has exited, with an outcome for each depot, in order.
pub fn build_links(all_depots: [Depot], builder: Command, time_limit: Duration) -> List<Outcome> {
  claim result.size == all_depots.size
  claim every position, depot in all_depots { result[position].depot() == depot }
  claim before run_builder(_, _, _, limit) { limit == time_limit }
  claim every position, outcome in result {
    any run_builder(depot, _, _, _) returned ending {
      depot == all_depots[position] and outcomes.is_fair(outcome, ending)
    }
  }

  options = exec.Start {
    input: :pipe,
    output: :pipe,
    error: :inherit,
    // A builder may be a script. Whatever it starts gets a moment to end after it, as a log's `tee`
    // does, and is then killed.
    group: :tree(1s),
    priority: priority_for(all_depots.size),
    settings: [protocol.search_time_variable(search_time(all_depots.size, time_limit))],
    input_permit: exec.any_input(),
  }

  with Starts = Semaphore.new(starts_at_once), Kills = Semaphore.new(1) {
    endings = tasks.map(all_depots, depot => run_builder(depot, builder, options, time_limit))
    prove every position, ending in endings {
      any run_builder(depot, _, _, _) returned own {
        depot == all_depots[position] and identical(own, ending)
      }
    }

    // No other task runs while an answer is checked, so that's left until last.
    List.filled_by(all_depots.size, position => {
      outcomes.judge(all_depots[position], endings[position])
    })
  }
}

// Hundreds of busy builders would leave this program almost no share of the processor. A few keep
// its own priority, so that other programs don't crowd them out.
fn priority_for(builder_count: Size) -> i8? {
  :ok(own) = Process.priority() else return none
  i8(min(own + builder_count / builders_per_priority_step, lowest_priority))
}

// Leaves enough of the time limit for all the builders to hand in their links, on the cores that
// they share.
fn search_time(builder_count: Size, time_limit: Duration) -> Duration {
  kept_back = max(time_limit / 4, builder_overhead * builder_count / Process.cpu_count())
  max(time_limit - kept_back, 0s)
}

fn run_builder(
  depot: Depot,
  builder: Command,
  options: exec.Start,
  time_limit: Duration,
) -> Ending {
  claim before Children<Int>.send(_, _, request) { request == protocol.encode_request(depot).bytes }
  claim before gather(_, _, deadline) {
    any Clock.monotonic() returned now { deadline == now + time_limit }
  }

  claim any gather(_, given, _) returned ending { given == depot and ending == result }

  // The clock is read first, since a builder may have run for a while by the time `start` returns.
  (began, started) = with_permit(
    Starts,
    () => (Clock.monotonic(), exec.start(builder, options)),
  ) catch _ {
    panic("nothing cancels a run")
  }

  var child = Children<Int>.new(max_queued_bytes: system.no_limit)
  if not child.add(key, started) { panic("there's no other child") }

  // Builders that are at work make the rest very slow to start. So each waits for its request until
  // they've all started, unless that would take much of its time.
  if Starts.is_idle() {
    all_started.wake_all()
  } else {
    _ = all_started.wait(began + time_limit / 4 - Clock.monotonic())
  }

  // This is refused only if the builder didn't start, which its `exited` event reports.
  _ = child.send(key, protocol.encode_request(depot))
  child.close(key)

  ending = gather(edit child, depot, began + time_limit)
  if ending is not :exited(_, _) { kill(edit child) }
  ending
}

fn gather(edit child: Children<Int>, depot: Depot, deadline: MonotonicTime) -> Ending {
  claim is_record_of(result, depot, deadline)
  claim before Children<Int>.next(_) { last Clock.monotonic returned now and now < deadline }

  var output = List<u8>()
  loop {
    invariant output == printed() and output.size <= protocol.max_answer_bytes(depot)

    tasks.limit_waits(deadline - Clock.monotonic(), () => child.wait())
    if Clock.monotonic() >= deadline { return :late }

    while child.next() is some(event) {
      invariant output == printed() and output.size <= protocol.max_answer_bytes(depot)

      match take event {
        :output(_, bytes) => {
          if output.size + bytes.size > protocol.max_answer_bytes(depot) { return :too_long }
          output.append(bytes)
        }
        :exited(_, exit) => return :exited(exit, output)
        :error(_, _) | :writable(_) => {}
      }
    }
  }
}

// Returns once the builder is gone, with whatever it started.
fn kill(edit child: Children<Int>) {
  with_permit(Kills, () => {
    child.stop(key)
    _ = tasks.sleep(0s)
  }) catch _ {
    panic("nothing cancels a run")
  }

  child.stop_all()
}
