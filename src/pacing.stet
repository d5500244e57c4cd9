// Shares the machine between the planner and its builders, of which there may be hundreds.
//
// Nothing says when a builder ended, so it's only on time if it's seen to end in time. That makes
// it matter that the planner is never held up for long, however many builders are busy.
import semaphore { Semaphore, with_permit }
import tasks
import unix { Process }

// Starting or killing a builder holds up every task for a moment, so those take turns, and the
// other builders are attended to in between.
pub shared port Starts = Semaphore
pub shared port Kills = Semaphore

pub fn turns_to_start() -> Semaphore { Semaphore.new(100) }
pub fn turns_to_kill() -> Semaphore { Semaphore.new(1) }

const all_started = tasks.Notify.new()

const builders_per_priority_step = 10
const lowest_priority = 19

// The processor time that it takes to start a builder and get its link, with plenty to spare.
const builder_overhead = 10ms

// Calls `start` in this builder's turn, and returns its deadline. Builders that are at work make
// the rest very slow to start, so this then waits for them all, unless that would take much of the
// builder's time.
pub fn start_with_others(time_limit: Duration, start: fn()) -> MonotonicTime {
  claim any Clock.monotonic() returned now { result == now + time_limit }

  began = with_permit(Starts, () => {
    // The clock is read first, since a builder may have run for a while before `start` returns.
    now = Clock.monotonic()
    start()
    now
  }) catch _ {
    panic("nothing cancels a run")
  }

  if Starts.is_idle() {
    all_started.wake_all()
  } else {
    _ = all_started.wait(began + longest_wait_for_others(time_limit) - Clock.monotonic())
  }

  began + time_limit
}

fn longest_wait_for_others(time_limit: Duration) -> Duration { time_limit / 4 }

// Calls `kill` in this builder's turn.
pub fn kill_in_turn(kill: fn()) {
  with_permit(Kills, () => {
    kill()

    // This lets the other tasks run before the turn passes on. Without it the turn would always be
    // free, so hundreds of kills could come in a row, while a builder's ending went unseen.
    _ = tasks.sleep(0s)
  }) catch _ {
    panic("nothing cancels a run")
  }
}

// Hundreds of busy builders would leave the planner almost no share of the processor. A few keep
// its own priority, so that other programs don't crowd them out.
pub fn priority_for(builder_count: Size) -> i8? {
  :ok(own) = Process.priority() else return none
  i8(min(own + builder_count / builders_per_priority_step, lowest_priority))
}

// How long a builder may look for a shorter link.
pub fn search_time(builder_count: Size, time_limit: Duration) -> Duration {
  max(time_limit - time_to_hand_in(builder_count, time_limit), 0s)
}

// Enough for all the builders to hand in their links, on the cores that they share.
fn time_to_hand_in(builder_count: Size, time_limit: Duration) -> Duration {
  max(time_limit / 4, builder_overhead * builder_count / Process.cpu_count())
}
