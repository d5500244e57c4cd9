// Takes rows out of a valid link, down to the depot's floor if it can.
//
// The duties of the dropped rows go to rest days in the others, which breaks rules. Each broken
// rule has a cost. Two rows then swap the same few days, again and again, until nothing costs
// anything. A swap that costs a little more is sometimes kept, so that the search doesn't get
// stuck.
//
// The seed is fixed and effort is counted, so a depot always gets the same link, unless the time
// runs out first.
import random
import ./depots { Depot, SignOff, SignOn, days_per_week, minutes_per_day }
import ./fewest
import ./links { Slot }

// A unit of effort is about one look at one day. A floor may be out of reach, so the search has to
// give up somewhere.
const effort_per_duty = 100_000
const max_effort = 2_000_000_000

// These were tuned on generated weeks. A minute over max_minutes costs 1, and a minute of missing
// rest a quarter of that.
const extra_duty_cost = 100
const long_row_cost = 40
const short_rest_cost = 50
const temperature = 7.0
const swaps_per_broken_row = 30

// A slot, with its duty's times. Those are 0 on a rest day.
data Cell { slot: Slot = none, sign_on: SignOn = 0, sign_off: SignOff = 0 }

// Two duties that are `rest_reach` days apart always have enough rest between them.
type Search {
  depot: read Depot,
  cells: List<Cell>,
  rest_reach: Int,
  rng: random.Rng,
  effort: Int = 0,
}

// Returns the best link so far if the search is still going at `until`. `effort` is how much to
// spend for each duty.
pub fn toward_floor(
  depot: Depot,
  slots: [Slot],
  until: MonotonicTime,
  effort: Size = effort_per_duty,
) -> List<Slot> {
  // With more duties than a row can hold, there are always two rows to swap between. Callers have
  // to prove that, so `builder.max_exact_duties` can't be set too low.
  proved require depot.duties.size > days_per_week

  var best = copy slots, fewest_to_try = fewest.floor(depot)
  var effort_left = min(depot.duties.size * effort, max_effort)
  while fewest_to_try < best.size / days_per_week and Clock.monotonic() < until {
    rows = best.size / days_per_week
    target = (fewest_to_try + rows) / 2

    // If even one row can't be dropped, there's no later try to save effort for.
    allowance = if target == rows - 1 { effort_left } else { effort_left / 4 }
    var search = Search.new(depot, best)
    search.drop_rows(rows - target)
    if search.repair(allowance, until) {
      best = search.cells.map(cell => cell.slot)
    } else {
      fewest_to_try = target + 1
    }

    effort_left -= search.effort
  }

  best
}

fn Search.new(depot: Depot, slots: [Slot]) -> Search {
  cells = slots.map(slot => {
    duty = depot.duties[slot else return Cell {}]
    Cell { slot, sign_on: duty.sign_on, sign_off: duty.sign_off }
  })

  latest = cells.map(cell => cell.sign_off).max() else panic("the link has rows")
  rest_reach = (latest + depot.min_rest).ceil_div(minutes_per_day)
  Search { depot, cells, rest_reach, rng: random.new(slots.size) }
}

fn Search.row_count(self) -> Int { @cells.size / days_per_week }

fn Search.row(self, row: Int) -> [Cell] { @cells[row * days_per_week..(row + 1) * days_per_week] }

// Drops the emptiest rows, and puts their duties on rest days at random.
fn Search.drop_rows(edit self, count: Size) {
  var rows = List.filled_by(@row_count(), row => row)
  rows.sort_by(row => @row(row).count(cell => cell.slot is not none))
  dropped = rows[..count].flat_map(row => copy @row(row))
  @cells = rows[count..].sorted().flat_map(row => copy @row(row))

  for day in 0..days_per_week {
    var free = List.filled_by(@row_count(), row => row * days_per_week + day)
    free.retain(at => @cells[at].slot is none)
    @rng.shuffle(edit free)
    for at in day..dropped.size by days_per_week {
      if dropped[at].slot is none { continue }
      @cells[free.pop() else panic("the floor has a row for each of a day's duties")] = dropped[at]
    }
  }
}

// Returns whether the link was made valid in time, with about this much effort or less.
fn Search.repair(edit self, allowance: Int, until: MonotonicTime) -> Bool {
  loop {
    var broken = List<Int>()
    for row in 0..@row_count() {
      if @is_broken(row) { broken.push(row) }
    }

    if broken.is_empty() { return true }
    for row in broken {
      if @effort > allowance or Clock.monotonic() >= until { return false }
      for _ in 0..swaps_per_broken_row { @try_swap(row) }
    }

    // Stirring the other rows moves their slack to where a broken one can use it.
    for row in 0..@row_count() { @try_swap(row) }
  }
}

fn Search.is_broken(edit self, row: Int) -> Bool {
  monday = row * days_per_week
  for at in monday..=monday + days_per_week {
    if @rest_cost(at) > 0 { return true }
  }

  @row_cost(row) > 0 or @run_cost(monday, monday + days_per_week) > 0
}

// Tries swapping some days of this row for the same days of another.
fn Search.try_swap(edit self, row: Int) {
  other = (row + 1 + @rng.below(@row_count() - 1)) % @row_count()
  (one_end, other_end) = (@rng.below(days_per_week), @rng.below(days_per_week))
  (first_day, count) = (min(one_end, other_end), (one_end - other_end).abs() + 1)
  (a, b) = (row * days_per_week + first_day, other * days_per_week + first_day)
  tolerance = -temperature * (1.0 - @rng.float()).ln()

  before =
    @near_cost(a, count) + @near_cost(b, count) + @run_cost(a, a + count) + @run_cost(b, b + count)
  @swap_days(a, b, count)

  // Runs take longest to measure, and most swaps are too costly even without them.
  var rise = @near_cost(a, count) + @near_cost(b, count) - before
  if F64(rise) <= tolerance { rise += @run_cost(a, a + count) + @run_cost(b, b + count) }
  if F64(rise) > tolerance { @swap_days(a, b, count) }
}

fn Search.swap_days(edit self, a: Int, b: Int, count: Int) {
  for offset in 0..count { @cells.swap(a + offset, b + offset) }
}

// All the costs but runs' that moving these days of a row could change.
fn Search.near_cost(edit self, from: Int, count: Int) -> Int {
  @effort += days_per_week + 2 * @rest_reach
  @row_cost(from / days_per_week) + @rest_cost(from) + @rest_cost(from + count)
}

fn Search.row_cost(self, row: Int) -> Int {
  var duties = 0, minutes = 0, cost = 0
  for cell in @row(row) {
    duties += Int(cell.slot is not none)
    minutes += cell.sign_off - cell.sign_on
  }

  if @depot.max_duties is some(most) and duties > most { cost += (duties - most) * extra_duty_cost }
  if @depot.max_minutes is some(most) and minutes > most { cost += long_row_cost + minutes - most }
  cost
}

// The cost of the rest between the last duty before this day and the next one.
inline fn Search.rest_cost(self, at: Int) -> Int {
  (back, earlier) = @duty_before(at, @rest_reach) else return 0
  (ahead, later) = @duty_from(at, @rest_reach - back) else return 0
  missing = @depot.min_rest - ((back + ahead) * minutes_per_day + later.sign_on - earlier.sign_off)
  if missing > 0 { short_rest_cost + missing / 4 } else { 0 }
}

// The nearest duty before this day, with how many days back it is, if that's less than `reach`.
inline fn Search.duty_before(self, at: Int, reach: Int) -> (Int, read Cell)? {
  for back in 1..reach {
    cell = @cell(at - back)
    if cell.slot is not none { return (back, cell) }
  }

  none
}

// The same for this day and those after it.
inline fn Search.duty_from(self, at: Int, reach: Int) -> (Int, read Cell)? {
  for ahead in 0..reach {
    cell = @cell(at + ahead)
    if cell.slot is not none { return (ahead, cell) }
  }

  none
}

// The cost of the runs that the days in from..to could change.
fn Search.run_cost(edit self, from: Int, to: Int) -> Int {
  most = @depot.max_run else return 0

  // At least every other day of a run has a duty, so one that goes further than this is too long.
  // That also catches a link with no clear day.
  reach = 2 * (most + 1)
  var start = from, end = to + 1
  while start > from - reach and not @is_clear(start - 1) { start -= 1 }
  while end < to + reach and not @is_clear(end) { end += 1 }
  @effort += 2 * (end - start)

  var run = 0, cost = 0
  for at in start..end {
    if @cell(at).slot is not none {
      run += 1
      if run > most { cost += extra_duty_cost }
    } else if @is_clear(at) {
      run = 0
    }
  }

  cost
}

fn Search.is_clear(self, at: Int) -> Bool {
  @cell(at).slot is none and @cell(at - 1).sign_off <= minutes_per_day
}

// Days go on round the wrap in both directions.
fn Search.cell(self, at: Int) -> read Cell {
  @cells[if 0 <= at < @cells.size { at } else { at.floor_mod(@cells.size) }]
}
