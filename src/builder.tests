import random
import ./depots { Day, Duty, TooLong, minutes_per_day }
import ./fewest
import ./links { Link }
import ./samples { awkward_depot, depot, duty, has_too_long_a_duty, rows_built }

// The model: tries every order of the duties, and works each one as soon as the rules allow.
fn fewest_rows(duties: [Duty], min_rest: Int, order: [Size] = [0]) -> Int {
  if order.size < duties.size {
    var rows = List<Int>()
    for next in 0..duties.size {
      if not order.has(next) { rows.push(fewest_rows(duties, min_rest, order + [next])) }
    }

    return rows.min() else panic("a duty is left")
  }

  var today = Int(duties[0].day)
  for at, position in order {
    (done, next) = (duties[position], duties[order[(at + 1) % order.size]])
    signed_off = today * 1440 + done.sign_off
    today += 1
    while today % 7 != Int(next.day) or today * 1440 + next.sign_on - signed_off < min_rest {
      today += 1
    }
  }

  today / 7
}

// Times fall on a coarse grid, so that ties are common.
fn random_depot(edit rng: random.Rng, duty_count: Size) -> Depot {
  var duties = List<Duty>()
  for _ in 0..duty_count {
    sign_on = rng.below(4) * 360
    duties.push(duty(Day.all[rng.below(7)], sign_on, sign_on + (1 + rng.below(5)) * 360))
  }

  depot(rng.below(if rng.below(2) == 0 { 5 } else { 29 }) * 360, duties)
}

// Real depots work the same turns on most days, so whole groups of duties are alike. Long turns
// leave so little slack that the groups often can't be traded.
fn depot_of_turns(edit rng: random.Rng, duty_count: Size) -> Depot {
  turns = List.filled_by(2 + rng.below(3), _ => {
    sign_on = rng.below(minutes_per_day)
    (sign_on, sign_on + 600 + rng.below(121))
  })

  var duties = List<Duty>()
  for _ in 0..duty_count.ceil_div(7) {
    (sign_on, sign_off) = turns[rng.below(turns.size)]
    duties.append(Day.all.map(day => duty(day, sign_on, sign_off)))
  }

  rng.shuffle(edit duties)
  depot(720, duties[..duties.size - rng.below(2)])
}

// Times fall on any minute, so that ties are rare.
fn irregular_depot(edit rng: random.Rng, duty_count: Size) -> Depot {
  depot(480 + rng.below(480), List.filled_by(duty_count, _ => {
    sign_on = rng.below(minutes_per_day)
    duty(Day.all[rng.below(7)], sign_on, sign_on + 240 + rng.below(480))
  }))
}

test "a week of day duties fits one row" {
  week = Day.all.map(day => duty(day, 480, 960))
  expect build(depot(720, week)) == [0, 1, 2, 3, 4, 5, 6]
}

test "a late Sunday and an early Monday take two rows, because of the wrap" {
  duties = [duty(:mon, 300, 780), duty(:sun, 900, 1380)]
  expect rows_built(depot(360, duties)) == 1
  expect rows_built(depot(361, duties)) == 2
}

test "two short duties on one day take two rows" {
  expect rows_built(depot(0, [duty(:mon, 0, 60), duty(:mon, 600, 660)])) == 2
}

test "earlies and lates that can't be traded need one more row to form a single link" {
  earlies = Day.all.map(day => duty(day, 300, 1020))
  lates = Day.all.map(day => duty(day, 660, 1380))
  expect rows_built(depot(720, earlies)) == 1 and rows_built(depot(720, lates)) == 1
  expect rows_built(depot(720, earlies + lates)) == 3
}

test "no duties, no rows" { expect build(depot(720, [])) == [] }

test "any depot gets a valid link, unless a duty is too long for any row" (any_depot: Depot) {
  if has_too_long_a_duty(any_depot) {
    expect build(any_depot) fails TooLong { .. }
  } else {
    expect Link.checked(any_depot, build(any_depot)) succeeds
  }
}

test "no order of the duties has fewer rows" (seed: u32) {
  var rng = random.new(seed)
  for duty_count in 1..=6 {
    small = random_depot(edit rng, duty_count)
    expect rows_built(small) == fewest_rows(small.duties, small.min_rest)
    expect rows_built(small) == fewest.rows(small)
  }
}

test "a depot of 40 to 200 duties gets as few rows as the proved bound" (seed: u32) {
  var rng = random.new(seed)
  duty_count = 40 + rng.below(161)
  for real in [
    random_depot(edit rng, duty_count),
    depot_of_turns(edit rng, duty_count),
    irregular_depot(edit rng, duty_count),
  ] {
    expect rows_built(real) == fewest.rows(real)
  }
}

test "196 earlies and lates that can't be traded need just one more row" {
  var duties = List<Duty>()
  for _ in 0..14 {
    duties.append(
      Day.all.map(day => duty(day, 300, 1020)) + Day.all.map(day => duty(day, 660, 1380))
    )
  }

  expect rows_built(depot(720, duties)) == 29 and fewest.rows(depot(720, duties)) == 29
}

test "a busy depot gets a valid link" (seed: u32) {
  var rng = random.new(seed)
  busy = random_depot(edit rng, 300)
  expect Link.checked(busy, build(busy)) succeeds
}

test "limits that can't be reached add no rows" (seed: u32) {
  var rng = random.new(seed)
  free = Depot { ..awkward_depot(edit rng, 30), max_duties: none, max_minutes: none, max_run: none }
  expect rows_built(Depot { ..free, max_duties: 7 }) == rows_built(free)
}
