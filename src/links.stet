// What makes a link valid. `Link.checked` is the only way to get a Link, so no builder has to be
// trusted.
import ./depots { Depot, Duty, days_per_week, minutes_per_day }

// One day of a link: the position of a duty in its depot's list, or none for a rest day.
pub type Slot = Size?

// `slots` runs from Monday of the first row to Sunday of the last.
pub type Link { pub readonly depot: Depot, pub readonly slots: List<Slot> }
  claim is_valid(@depot, @slots)

pub table Fault | message: Text {
  partial_row   | "a row doesn't have seven days"
  unknown_duty  | "a duty isn't the depot's"
  wrong_day     | "a duty is on the wrong day"
  repeated_duty | "a duty appears twice"
  missing_duty  | "a duty is left out"
  short_rest    | "a rest is shorter than the minimum"
}

pub spec fn is_valid(depot: Depot, slots: [Slot]) -> Bool {
  slots.size % 7 == 0
    and keeps_days(depot.duties, slots)
    and has_each_duty_once(depot.duties, slots)
    and gives_rest(depot, slots)
}

spec fn keeps_days(duties: [Duty], slots: [Slot]) -> Bool {
  every at, slot in slots {
    if slot is some(duty) { duty < duties.size and Int(duties[duty].day) == at % 7 }
  }
}

spec fn has_each_duty_once(duties: [Duty], slots: [Slot]) -> Bool {
  every duty in 0..duties.size { slots.count(slot => slot == duty) == 1 }
}

// This covers any two duties, and not only neighbors. A duty that isn't later in the link is next
// worked after the wrap from the last row to the first.
spec fn gives_rest(depot: Depot, slots: [Slot]) -> Bool {
  every from in 0..slots.size {
    every to in 0..slots.size {
      days_apart = if from < to { to - from } else { to + slots.size - from }
      is_rested(depot, slots[from], slots[to], days_apart)
    }
  }
}

spec fn is_rested(depot: Depot, first: Slot, second: Slot, days_apart: Int) -> Bool {
  if first is some(a) and second is some(b) and a < depot.duties.size and b < depot.duties.size {
    days_apart * 1440 + depot.duties[b].sign_on - depot.duties[a].sign_off >= depot.min_rest
  } else {
    true
  }
}

pub fn Link.checked(depot: Depot, slots: [Slot]) -> Link {
  claim succeeds == is_valid(depot, slots)
  claim if succeeds { result.depot == depot and result.slots == slots }

  if slots.size % days_per_week != 0 { fail Fault.partial_row }
  check_days(depot.duties, slots)
  check_each_duty_once(depot.duties, slots)
  check_rest(depot, slots)
  Link { depot, slots }
}

// Each row takes one crew, so this is also how many crews the depot's duties need.
pub fn Link.row_count(self) -> Size {
  claim result * 7 == @slots.size

  @slots.size / days_per_week
}

fn check_days(duties: [Duty], slots: [Slot]) {
  claim succeeds == keeps_days(duties, slots)

  for at, slot in slots {
    position = slot else continue
    duty = duties.get(position) else fail Fault.unknown_duty
    if Int(duty.day) != at % days_per_week { fail Fault.wrong_day }
  }
}

fn check_each_duty_once(duties: [Duty], slots: [Slot]) {
  proved require keeps_days(duties, slots)
  claim succeeds == has_each_duty_once(duties, slots)

  var counts = List.filled(duties.size, 0)
  for at, slot in slots {
    invariant every duty in 0..duties.size {
      counts[duty] == slots[..at].count(each => each == duty)
    }

    if slot is some(duty) { counts[duty] += 1 }
  }

  if counts.any(count => count > 1) { fail Fault.repeated_duty }
  if counts.has(0) { fail Fault.missing_duty }
}

fn check_rest(depot: Depot, slots: [Slot]) {
  proved require keeps_days(depot.duties, slots)
  claim succeeds == gives_rest(depot, slots)

  first = slots.find_where(slot => slot is not none) else return
  var latest = first
  for at in first + 1..slots.size {
    invariant first <= latest < at and slots[latest] is not none
    invariant every later in latest + 1..at { slots[later] is none }
    invariant every to in 0..at {
      every from in 0..to { is_rested(depot, slots[from], slots[to], to - from) }
    }

    if slots[at] is none { continue }
    if rest_between(depot, slots, latest, at, at - latest) < depot.min_rest {
      fail Fault.short_rest
    }

    latest = at
  }

  if rest_between(depot, slots, latest, first, first + slots.size - latest) < depot.min_rest {
    fail Fault.short_rest
  }
}

fn rest_between(depot: Depot, slots: [Slot], from: Size, to: Size, days_apart: Int) -> Int {
  earlier = depot.duties[slots[from] else panic("it's a working day")]
  later = depot.duties[slots[to] else panic("it's a working day")]
  days_apart * minutes_per_day + later.sign_on - earlier.sign_off
}
