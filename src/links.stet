// What makes a link valid. `Link.checked` is the only way to get a Link, so no builder has to be
// trusted.
import ./depots { Depot, Duty, days_per_week, minutes_per_day }

// One day of a link: the position of a duty in its depot's list, or none for a rest day.
pub type Slot = Size?

// `slots` runs from Monday of the first row to Sunday of the last.
pub type Link { pub readonly depot: Depot, pub readonly slots: List<Slot> }
  claim is_valid(@depot, @slots)

pub table Fault | message: Text {
  partial_row   | "a row doesn't have seven days"
  unknown_duty  | "a duty isn't the depot's"
  wrong_day     | "a duty is on the wrong day"
  repeated_duty | "a duty appears twice"
  missing_duty  | "a duty is left out"
  short_rest    | "a rest is shorter than the minimum"
  many_duties   | "a row has more duties than max_duties"
  many_minutes  | "a row has more minutes of duty than max_minutes"
  no_clear_day  | "no day is clear, which breaks max_run"
  long_run      | "more duties than max_run come between clear days"
}

// A day is spoiled if it has no duty of its own, but the day before's runs into it.
pub type DayKind = worked | spoiled | clear

pub spec fn is_valid(depot: Depot, slots: [Slot]) -> Bool {
  slots.size % 7 == 0
    and keeps_days(depot.duties, slots)
    and has_each_duty_once(depot.duties, slots)
    and gives_rest(depot, slots)
    and keeps_row_limits(depot, slots)
    and keeps_run_limit(depot, slots)
}

spec fn keeps_days(duties: [Duty], slots: [Slot]) -> Bool {
  every at, slot in slots {
    if slot is some(duty) { duty < duties.size and Int(duties[duty].day) == at % 7 }
  }
}

spec fn has_each_duty_once(duties: [Duty], slots: [Slot]) -> Bool {
  every duty in 0..duties.size { slots.count(slot => slot == duty) == 1 }
}

// This covers any two duties, and not only neighbors. A duty that isn't later in the link is next
// worked after the wrap from the last row to the first.
spec fn gives_rest(depot: Depot, slots: [Slot]) -> Bool {
  every from in 0..slots.size {
    every to in 0..slots.size {
      days_apart = if from < to { to - from } else { to + slots.size - from }
      is_rested(depot, slots[from], slots[to], days_apart)
    }
  }
}

spec fn is_rested(depot: Depot, first: Slot, second: Slot, days_apart: Int) -> Bool {
  if first is some(a) and second is some(b) and a < depot.duties.size and b < depot.duties.size {
    days_apart * 1440 + depot.duties[b].sign_on - depot.duties[a].sign_off >= depot.min_rest
  } else {
    true
  }
}

spec fn duty_in(depot: Depot, slot: Slot) -> Duty? {
  if slot is some(position) { depot.duties.get(position) } else { none }
}

pub spec fn minutes_in(depot: Depot, slot: Slot) -> Int {
  if duty_in(depot, slot) is some(duty) { duty.sign_off - duty.sign_on } else { 0 }
}

pub spec fn is_row_allowed(depot: Depot, slots: [Slot], at: Int) -> Bool {
  if not (0 <= at < slots.size / 7) { return false }
  row = slots[at * 7..at * 7 + 7]
  (if depot.max_duties is some(most) { row.count(slot => slot is not none) <= most })
    and (if depot.max_minutes is some(most) { row.sum(slot => minutes_in(depot, slot)) <= most })
}

pub spec fn keeps_row_limits(depot: Depot, slots: [Slot]) -> Bool {
  every row in 0..slots.size / 7 { is_row_allowed(depot, slots, row) }
}

// The day before the first row's Monday is the last row's Sunday.
spec fn kind_of_day(depot: Depot, slots: [Slot], at: Int) -> DayKind {
  if slots.get(at) is some(some(_)) { return :worked }
  eve = slots.get(if at == 0 { slots.size - 1 } else { at - 1 }) else return :clear
  if duty_in(depot, eve) is some(duty) and duty.sign_off > 1440 { :spoiled } else { :clear }
}

pub spec fn kinds_of_days(depot: Depot, slots: [Slot]) -> [DayKind] {
  range_list(0, slots.size).map(at => kind_of_day(depot, slots, at))
}

// Going round the link twice takes in the run that crosses the wrap.
spec fn keeps_run_limit(depot: Depot, slots: [Slot]) -> Bool {
  most = depot.max_run else return true
  days = kinds_of_days(depot, slots)
  (days.has(:clear) or not days.has(:worked)) and has_short_runs(days + days, most)
}

// No stretch of days has more than `most` duties, unless one of those days is clear.
pub spec fn has_short_runs(days: [DayKind], most: Int) -> Bool {
  every to in 0..=days.size {
    every from in 0..to { is_short(days[from..to], most) }
  }
}

spec fn is_short(stretch: [DayKind], most: Int) -> Bool {
  stretch.has(:clear) or stretch.count(day => day is :worked) <= most
}

// As a driver sees it: there's a day off, and never more than max_run working days on end.
pub proof fn days_off_come_round(depot: Depot, slots: [Slot], from: Size, to: Size) {
  require is_valid(depot, slots), from < to <= 2 * slots.size
  claim if depot.max_run is not none { slots.has(none) }
  claim if depot.max_run is some(most) and to - from > most { (slots + slots)[from..to].has(none) }

  most = depot.max_run else return
  days = kinds_of_days(depot, slots)
  prove every at in 0..slots.size { (days[at] is :worked) == (slots[at] is not none) }
  prove is_short((days + days)[from..to], most)
}

pub fn Link.checked(depot: Depot, slots: [Slot]) -> Link {
  claim succeeds == is_valid(depot, slots)
  claim if succeeds { result.depot == depot and result.slots == slots }

  if slots.size % days_per_week != 0 { fail Fault.partial_row }
  check_days(depot.duties, slots)
  check_each_duty_once(depot.duties, slots)
  check_rest(depot, slots)
  check_row_limits(depot, slots)
  check_run_limit(depot, slots)
  Link { depot, slots }
}

// Each row takes one crew, so this is also how many crews the depot's duties need.
pub fn Link.row_count(self) -> Size {
  claim result * 7 == @slots.size

  @slots.size / days_per_week
}

fn check_days(duties: [Duty], slots: [Slot]) {
  claim succeeds == keeps_days(duties, slots)

  for at, slot in slots {
    position = slot else continue
    duty = duties.get(position) else fail Fault.unknown_duty
    if Int(duty.day) != at % days_per_week { fail Fault.wrong_day }
  }
}

fn check_each_duty_once(duties: [Duty], slots: [Slot]) {
  proved require keeps_days(duties, slots)
  claim succeeds == has_each_duty_once(duties, slots)

  var counts = List.filled(duties.size, 0)
  for at, slot in slots {
    invariant every duty in 0..duties.size {
      counts[duty] == slots[..at].count(each => each == duty)
    }

    if slot is some(duty) { counts[duty] += 1 }
  }

  if counts.any(count => count > 1) { fail Fault.repeated_duty }
  if counts.has(0) { fail Fault.missing_duty }
}

fn check_rest(depot: Depot, slots: [Slot]) {
  proved require keeps_days(depot.duties, slots)
  claim succeeds == gives_rest(depot, slots)

  first = slots.find_where(slot => slot is not none) else return
  var latest = first
  for at in first + 1..slots.size {
    invariant first <= latest < at and slots[latest] is not none
    invariant every later in latest + 1..at { slots[later] is none }
    invariant every to in 0..at {
      every from in 0..to { is_rested(depot, slots[from], slots[to], to - from) }
    }

    if slots[at] is none { continue }
    if rest_between(depot, slots, latest, at, at - latest) < depot.min_rest {
      fail Fault.short_rest
    }

    latest = at
  }

  if rest_between(depot, slots, latest, first, first + slots.size - latest) < depot.min_rest {
    fail Fault.short_rest
  }
}

fn rest_between(depot: Depot, slots: [Slot], from: Size, to: Size, days_apart: Int) -> Int {
  earlier = depot.duties[slots[from] else panic("it's a working day")]
  later = depot.duties[slots[to] else panic("it's a working day")]
  days_apart * minutes_per_day + later.sign_on - earlier.sign_off
}

fn check_row_limits(depot: Depot, slots: [Slot]) {
  proved require keeps_days(depot.duties, slots)
  claim succeeds == keeps_row_limits(depot, slots)

  for at in 0..slots.size / days_per_week {
    row = slots[at * days_per_week..at * days_per_week + days_per_week]
    if depot.max_duties is some(most) and row.count(slot => slot is not none) > most {
      fail Fault.many_duties
    }

    if depot.max_minutes is some(most)
        and row.sum(slot => if slot is some(duty) { depot.duties[duty].minutes() } else { 0 })
          > most {
      fail Fault.many_minutes
    }
  }
}

fn check_run_limit(depot: Depot, slots: [Slot]) {
  proved require keeps_days(depot.duties, slots)
  claim succeeds == keeps_run_limit(depot, slots)

  most = depot.max_run else return
  days = classify_days(depot, slots)
  if days.has(:worked) and not days.has(:clear) { fail Fault.no_clear_day }
  check_runs(days + days, most)
}

fn classify_days(depot: Depot, slots: [Slot]) -> List<DayKind> {
  proved require keeps_days(depot.duties, slots)
  claim result == kinds_of_days(depot, slots)

  List.filled_by(slots.size, at => {
    if slots[at] is not none { return :worked }
    eve = slots[if at == 0 { slots.size - 1 } else { at - 1 }]
    if eve is some(duty) and depot.duties[duty].is_overnight() { :spoiled } else { :clear }
  })
}

fn check_runs(days: [DayKind], most: Size) {
  claim succeeds == has_short_runs(days, most)

  var run = 0
  spec var start = 0
  for at, day in days {
    invariant 0 <= start <= at and (start == 0 or days[start - 1] is :clear)
    invariant not days[start..at].has(:clear)
    invariant run == days[start..at].count(each => each is :worked)

    match day {
      :worked => run += 1
      :spoiled => {}
      :clear => {
        run = 0
        spec start = at + 1
      }
    }

    if run > most { fail Fault.long_run }
  }
}
