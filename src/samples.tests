// Short ways to write a test's duties, depots and outcomes, and a model of the limits.
import random
import ./builder
import ./depots { Day, Depot, Duty, Name, Rest, SignOff, SignOn }
import ./links { Link, Slot }
import ./outcomes { Outcome }

// The headings that each input file has to have.
pub const depot_columns = "depot,crews,min_rest"
pub const duty_columns = "duty,depot,day,sign_on,sign_off"

pub fn duty(day: Day, sign_on: SignOn, sign_off: SignOff) -> Duty {
  Duty { name: "{day}-{sign_on}", day, sign_on, sign_off }
}

pub fn depot(min_rest: Rest, duties: [Duty]) -> Depot {
  Depot { name: "Ashford", crews: 2, min_rest, duties: copy duties }
}

pub fn has_too_long_a_duty(given: Depot) -> Bool {
  given.max_minutes is some(most) and given.duties.any(one => one.sign_off - one.sign_on > most)
}

// Fails unless the link is valid, both by the real check and by the model.
pub fn rows_of(given: Depot, slots: [Slot]) -> Size {
  expect broken_limits(given, slots) == []
  Link.checked(given, slots).row_count()
}

pub fn rows_built(given: Depot) -> Size { rows_of(given, builder.build(given)) }

pub fn built(name: Name, crews: Size, duties: [Duty]) -> Outcome {
  named = Depot { name, crews, min_rest: 720, duties }
  :built(Link.checked(named, builder.build(named)))
}

pub fn three_rows() -> List<Duty> {
  [duty(:mon, 0, 480), duty(:mon, 60, 480), duty(:mon, 90, 480)]
}

pub fn timed_out(name: Name, crews: Size) -> Outcome {
  :failed(Depot { name, crews, min_rest: 720, duties: three_rows() }, :timed_out)
}

// Has at least one limit, and any of them may be tight. Times fall on a coarse grid, so that limits
// are often just reached, and duties often end at midnight.
pub fn awkward_depot(edit rng: random.Rng, duty_count: Size) -> Depot {
  first_day = rng.below(7)
  is_daily = rng.below(2) == 0
  duties = List.filled_by(duty_count, at => {
    sign_on = rng.below(4) * 360
    day = if is_daily { (first_day + at) % 7 } else { rng.below(7) }
    duty(Day.all[day], sign_on, sign_on + (1 + rng.below(if is_daily { 2 } else { 5 })) * 360)
  })

  var awkward = depot(rng.below(if rng.below(4) == 0 { 29 } else { 3 }) * 360, duties)
  longest = duties.map(one => one.sign_off - one.sign_on).max() else 360
  while not awkward.has_limits() {
    if rng.below(2) == 0 { awkward.max_duties = 1 + rng.below(7) }
    if rng.below(2) == 0 { awkward.max_minutes = longest + rng.below(8) * 360 }
    if rng.below(2) == 0 {
      awkward.max_run = if rng.below(8) == 0 { 99 } else { 1 + rng.below(8) }
    }
  }

  awkward
}

// The model of the working limits, which shares no code with the check in links.stet. Returns the
// columns of the limits that a link breaks.
pub fn broken_limits(given: Depot, slots: [Slot]) -> List<Text> {
  var broken = List<Text>()
  rows = slots.chunks(7).map(row => row.filter_map(slot => slot.map(at => copy given.duties[at])))
  if given.max_duties is some(most) and rows.any(row => row.size > most) {
    broken.push("max_duties")
  }

  if given.max_minutes is some(most)
      and rows.any(row => row.sum(one => one.sign_off - one.sign_on) > most) {
    broken.push("max_minutes")
  }

  if given.max_run is some(most) and has_longer_run(given, slots, most) { broken.push("max_run") }
  broken
}

fn has_longer_run(given: Depot, slots: [Slot], most: Int) -> Bool {
  var is_clear = List.filled(slots.size, true)
  for day, slot in slots {
    worked = given.duties[slot else continue]
    for minute in [worked.sign_on, worked.sign_off - 1] {
      is_clear[(day + minute / 1440) % slots.size] = false
    }
  }

  if not is_clear.has(true) { return not given.duties.is_empty() }
  for start in 0..slots.size {
    var run = 0, day = start
    while not is_clear[day] {
      if slots[day] is not none { run += 1 }
      day = (day + 1) % slots.size
    }

    if run > most { return true }
  }

  false
}
