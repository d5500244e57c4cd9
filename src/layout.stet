// Lays a depot's duties out in rows, in a given order.
//
// Any order makes a valid link. Each duty is worked on the first day that its crew is rested for,
// or a week later if that would break a limit. A week's wait always starts a new row and passes a
// clear day, so it's enough for every limit at once.
import ./depots { Depot, Duty, days_per_week, minutes_per_day }
import ./links { Slot }

// A link as far as its latest duty. Days count from Monday of the first row. `first_run` is how
// many duties came before the first clear day between two of them, if there has been one.
pub type Progress {
  first: Size,
  latest: Size,
  pub readonly day: Int,
  row_duties: Int,
  row_minutes: Int,
  run: Int,
  first_run: Int?,
}

// `order` has each duty's position once.
pub fn lay_out(depot: Depot, order: [Size]) -> List<Slot> {
  var progress = Progress.new(depot, order[0]), slots = List<Slot>()
  for step, position in order {
    if step > 0 { progress = progress.then(depot, position) }
    slots.grow_to(progress.day, none)
    slots.push(position)
  }

  slots.grow_to(progress.rows(depot) * days_per_week, none)
  slots
}

pub fn Progress.new(depot: Depot, first: Size) -> Progress {
  duty = depot.duties[first]
  Progress {
    first,
    latest: first,
    day: Int(duty.day),
    row_duties: 1,
    row_minutes: duty.minutes(),
    run: 1,
    first_run: none,
  }
}

pub inline fn Progress.then(self, depot: Depot, next: Size) -> Progress {
  day = @first_day_for(depot, depot.duties[next])
  soonest = @working(depot, next, day)
  is_too_much = exceeds(soonest.row_duties, depot.max_duties)
    or exceeds(soonest.row_minutes, depot.max_minutes)
    or exceeds(soonest.run, depot.max_run)
  if is_too_much { @working(depot, next, day + days_per_week) } else { soonest }
}

fn Progress.working(self, depot: Depot, next: Size, day: Int) -> Progress {
  is_same_row = day / days_per_week == @day / days_per_week
  is_new_run = @has_clear_day_before(depot, day)
  Progress {
    first: @first,
    latest: next,
    day,
    row_duties: 1 + if is_same_row { @row_duties } else { 0 },
    row_minutes: depot.duties[next].minutes() + if is_same_row { @row_minutes } else { 0 },
    run: 1 + if is_new_run { 0 } else { @run },
    first_run: if is_new_run and @first_run is none { @run } else { @first_run },
  }
}

// How many rows the link has if it wraps after the latest duty.
pub fn Progress.rows(self, depot: Depot) -> Int {
  first = depot.duties[@first]
  rows = max(@first_day_for(depot, first) / days_per_week, @day / days_per_week + 1)
  most = depot.max_run else return rows
  is_short_enough = @has_clear_day_before(depot, rows * days_per_week + Int(first.day))
    or (@first_run is some(first_run) and @run + first_run <= most)
  if is_short_enough { rows } else { rows + 1 }
}

fn Progress.first_day_for(self, depot: Depot, next: Duty) -> Int {
  wait = depot.duties[@latest].sign_off + depot.min_rest - next.sign_on
  rested = @day + max(wait.ceil_div(minutes_per_day), 1)
  rested + (Int(next.day) - rested).floor_mod(days_per_week)
}

fn Progress.has_clear_day_before(self, depot: Depot, day: Int) -> Bool {
  day > @day + 1 + Int(depot.duties[@latest].is_overnight())
}

fn exceeds(amount: Int, limit: Int?) -> Bool { limit is some(most) and amount > most }
