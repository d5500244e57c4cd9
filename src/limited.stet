// Builds the link of a depot that has limits.
//
// Any order of the duties makes a valid link. Each is worked on the first day that its crew is
// rested for, or a week later if that would break a limit. A week's wait always starts a new row
// and passes a clear day, so it's enough for every limit at once.
//
// Waiting sooner or for longer never saves a row, so long as the order begins just after a wait, or
// with a row if there's no wait. So trying every order finds the fewest rows.
import ./depots { Depot, Duty, days_per_week, minutes_per_day }
import ./links { Slot }
import ./squeeze

// Up to this many duties, every order is tried.
pub const max_exact_duties = 8

// A link as far as its latest duty. Days count from Monday of the first row. `first_run` is how
// many duties came before the first clear day between two of them, if there has been one.
data Progress {
  first: Size,
  latest: Size,
  day: Int,
  row_duties: Int,
  row_minutes: Int,
  run: Int,
  first_run: Int?,
}

data Best { order: List<Size>, rows: Int }

// `order` has each duty's position once. Trying every order of a few is quick, so that's never cut
// short.
pub fn build(depot: Depot, order: [Size], search_until: MonotonicTime) -> List<Slot> {
  slots = lay_out(depot, order)
  if order.size > max_exact_duties { return squeeze.toward_floor(depot, slots, search_until) }

  var best = Best { order, rows: slots.size / days_per_week }
  for first in order {
    var begun: List<Size> = [first]
    try_every_ending(depot, edit begun, Progress.new(depot, first), edit best)
  }

  lay_out(depot, best.order)
}

fn try_every_ending(depot: Depot, edit begun: List<Size>, progress: Progress, edit best: Best) {
  if progress.day / days_per_week + 1 >= best.rows { return }
  if begun.size == depot.duties.size and progress.rows(depot) < best.rows {
    best = Best { order: begun, rows: progress.rows(depot) }
  }

  for next in 0..depot.duties.size {
    if begun.has(next) { continue }
    begun.push(next)
    try_every_ending(depot, edit begun, progress.then(depot, next), edit best)
    _ = begun.pop()
  }
}

fn lay_out(depot: Depot, order: [Size]) -> List<Slot> {
  var progress = Progress.new(depot, order[0]), slots = List<Slot>()
  for step, position in order {
    if step > 0 { progress = progress.then(depot, position) }
    slots.grow_to(progress.day, none)
    slots.push(position)
  }

  slots.grow_to(progress.rows(depot) * days_per_week, none)
  slots
}

fn Progress.new(depot: Depot, first: Size) -> Progress {
  duty = depot.duties[first]
  Progress {
    first,
    latest: first,
    day: Int(duty.day),
    row_duties: 1,
    row_minutes: duty.minutes(),
    run: 1,
    first_run: none,
  }
}

fn Progress.then(self, depot: Depot, next: Size) -> Progress {
  day = @first_day_for(depot, depot.duties[next])
  soonest = @working(depot, next, day)
  is_too_much = exceeds(soonest.row_duties, depot.max_duties)
    or exceeds(soonest.row_minutes, depot.max_minutes)
    or exceeds(soonest.run, depot.max_run)
  if is_too_much { @working(depot, next, day + days_per_week) } else { soonest }
}

fn Progress.working(self, depot: Depot, next: Size, day: Int) -> Progress {
  is_same_row = day / days_per_week == @day / days_per_week
  is_new_run = @has_clear_day_before(depot, day)
  Progress {
    first: @first,
    latest: next,
    day,
    row_duties: 1 + if is_same_row { @row_duties } else { 0 },
    row_minutes: depot.duties[next].minutes() + if is_same_row { @row_minutes } else { 0 },
    run: 1 + if is_new_run { 0 } else { @run },
    first_run: if is_new_run and @first_run is none { @run } else { @first_run },
  }
}

// How many rows the link has if it wraps after the latest duty.
fn Progress.rows(self, depot: Depot) -> Int {
  first = depot.duties[@first]
  rows = max(@first_day_for(depot, first) / days_per_week, @day / days_per_week + 1)
  most = depot.max_run else return rows
  is_short_enough = @has_clear_day_before(depot, rows * days_per_week + Int(first.day))
    or (@first_run is some(first_run) and @run + first_run <= most)
  if is_short_enough { rows } else { rows + 1 }
}

fn Progress.first_day_for(self, depot: Depot, next: Duty) -> Int {
  wait = depot.duties[@latest].sign_off + depot.min_rest - next.sign_on
  rested = @day + max(wait.ceil_div(minutes_per_day), 1)
  rested + (Int(next.day) - rested).floor_mod(days_per_week)
}

fn Progress.has_clear_day_before(self, depot: Depot, day: Int) -> Bool {
  day > @day + 1 + Int(depot.duties[@latest].is_overnight())
}

fn exceeds(amount: Int, limit: Int?) -> Bool { limit is some(most) and amount > most }
