// Why no valid link has fewer rows than its depot's limits call for.
part of fewest

proof fn link_has_all_duties(depot: Depot, slots: [Slot]) {
  require is_valid(depot, slots)
  claim slots.count(slot => slot is not none) == depot.duties.size

  ones = depot.duties.map(_ => 1)
  weights_add_up(ones, slots, ones.size)
}

proof fn link_has_all_minutes(depot: Depot, slots: [Slot]) {
  require is_valid(depot, slots)
  claim slots.sum(slot => minutes_in(depot, slot)) == depot.duties.sum(duty => duty.minutes())

  lengths = depot.duties.map(duty => duty.minutes())
  weights_add_up(lengths, slots, lengths.size)
}

proof fn rows_hold_so_much(depot: Depot, slots: [Slot], count: Int) {
  require keeps_row_limits(depot, slots), 0 <= count <= slots.size / 7
  decreases count
  claim if depot.max_duties is some(most) {
    slots[..count * 7].count(slot => slot is not none) <= count * most
  }

  claim if depot.max_minutes is some(most) {
    slots[..count * 7].sum(slot => minutes_in(depot, slot)) <= count * most
  }

  if count == 0 { return }
  rows_hold_so_much(depot, slots, count - 1)
  row = count - 1
  prove is_row_allowed(depot, slots, row)
}

// From one clear day to a later one, each run is followed by a clear day of its own.
proof fn runs_end_in_clear_days(days: [DayKind], most: Size, from: Int, to: Int) {
  require has_short_runs(days, most), 0 <= from <= to < days.size
  require days[from] is :clear, days[to] is :clear
  decreases to
  claim days[from..to].count(day => day is :worked)
    <= most * days[from..to].count(day => day is :clear)

  if from == to { return }
  at = days[..to].find_last_where(day => day is :clear) else return
  runs_end_in_clear_days(days, most, from, at)
  prove not days[at + 1..to].has(:clear)
}

proof fn enough_clear_days(days: [DayKind], most: Size) {
  require days.has(:clear) or not days.has(:worked), has_short_runs(days + days, most)
  claim days.count(day => day is :worked) <= most * days.count(day => day is :clear)

  at = days.find_where(day => day is :clear) else return
  runs_end_in_clear_days(days + days, most, at, at + days.size)
}

proof fn days_hold_the_runs(depot: Depot, slots: [Slot]) {
  require is_valid(depot, slots)
  claim if depot.max_run is some(most) {
    depot.duties.size + depot.duties.size.ceil_div(most) <= slots.size
  }

  most = depot.max_run else return
  days = kinds_of_days(depot, slots)
  link_has_all_duties(depot, slots)
  enough_clear_days(days, most)
  prove days.count(day => day is :worked) == slots.count(slot => slot is not none)
}

proof fn rows_hold_the_duties(depot: Depot, slots: [Slot]) {
  require is_valid(depot, slots)
  claim if depot.max_duties is some(most) { depot.duties.size.ceil_div(most) <= slots.size / 7 }
  claim if depot.max_minutes is some(most) {
    depot.duties.sum(duty => duty.minutes()).ceil_div(most) <= slots.size / 7
  }

  link_has_all_duties(depot, slots)
  link_has_all_minutes(depot, slots)
  rows_hold_so_much(depot, slots, slots.size / 7)
}
