// Why no valid link has fewer rows than `rows` says.
part of fewest

// The peaks that pass while the duty in this slot keeps its crew.
spec fn peaks_in(depot: Depot, peaks: Peaks, slot: Slot) -> Int {
  if slot is some(position) and depot.duties.get(position) is some(duty) {
    peaks.during(duty, depot.min_rest)
  } else {
    0
  }
}

// What the duty in this slot weighs, if it's one of the depot's first `count`.
spec fn weight_in(weights: [Int], slot: Slot, count: Int) -> Int {
  if slot is some(position) and position < count { weights.get(position) else 0 } else { 0 }
}

spec fn total_weight(weights: [Int], slots: [Slot], count: Int) -> Int {
  opaque
  slots.sum(slot => weight_in(weights, slot, count))
}

spec fn times_worked(slots: [Slot], position: Int) -> Int { slots.count(slot => slot == position) }

proof fn one_more_duty(weights: [Int], slots: [Slot], next: Size) {
  require next < weights.size
  claim total_weight(weights, slots, next + 1)
    == total_weight(weights, slots, next) + times_worked(slots, next) * weights[next]
}

// Each duty is in the link once, so a total over its slots is a total over the duties.
proof fn weights_add_up(weights: [Int], slots: [Slot], count: Int) {
  require every position in 0..weights.size { times_worked(slots, position) == 1 }
  require 0 <= count <= weights.size
  decreases count
  claim total_weight(weights, slots, count) == weights[..count].sum()

  if count == 0 { return }
  weights_add_up(weights, slots, count - 1)
  one_more_duty(weights, slots, count - 1)
}

// A crew that signs on `weeks` rows further down has passed at least as many peaks as when it
// became ready, and if it has passed no more, it's still in the same lull.
proof fn waiting_passes_peaks(peaks: Peaks, ready: Minute, weeks: Int, sign_on: Minute) {
  require sign_on < minutes_per_week, ready <= weeks * minutes_per_week + sign_on
  claim peaks.before(ready) + Int(peaks.lull(ready) != peaks.lull(sign_on))
    <= weeks * peaks.count + peaks.before(sign_on)
}

spec fn duty_at(depot: Depot, slots: [Slot], at: Int) -> Duty? {
  if slots.get(at) is some(some(position)) { depot.duties.get(position) } else { none }
}

// Whether, by the slot at `last`, the link has a duty on the other side of the group from `first`.
spec fn is_mixed(
  depot: Depot,
  slots: [Slot],
  peaks: Peaks,
  group: [Bool],
  first: Duty,
  last: Int,
) -> Bool {
  any at in 0..=last {
    duty_at(depot, slots, at) is some(duty)
      and group.get(peaks.lull(start(duty))) != group.get(peaks.lull(start(first)))
  }
}

// From a link's first duty to a later one, a crew passes the peaks of every duty on the way, and
// one more if it has had to wait in order to change groups.
proof fn peaks_so_far(
  depot: Depot,
  slots: [Slot],
  peaks: Peaks,
  group: [Bool],
  from: Int,
  first: Duty,
  to: Int,
  last: Duty,
) {
  require is_valid(depot, slots), group.size == peaks.count, 0 <= from <= to < slots.size
  require duty_at(depot, slots, from) == first, duty_at(depot, slots, to) == last
  require every at in 0..from { slots[at] is none }
  decreases to
  claim slots[..to + 1].sum(slot => peaks_in(depot, peaks, slot))
      + Int(is_split(depot, peaks, group) and is_mixed(depot, slots, peaks, group, first, to))
    <= (to / 7 - from / 7) * peaks.count
      + peaks.before(end(last, depot.min_rest))
      - peaks.before(start(first))

  if from == to { return }
  at = slots[..to].find_last_where(slot => slot is not none) else return
  previous = duty_at(depot, slots, at) else return
  peaks_so_far(depot, slots, peaks, group, from, first, at, previous)
  waiting_passes_peaks(peaks, end(previous, depot.min_rest), to / 7 - at / 7, start(last))
  prove slots[..to + 1].sum(slot => peaks_in(depot, peaks, slot))
    == slots[..at + 1].sum(slot => peaks_in(depot, peaks, slot))
      + peaks.during(last, depot.min_rest)
}

proof fn rows_pass_enough_peaks(depot: Depot, slots: [Slot], peaks: Peaks, group: [Bool]) {
  require is_valid(depot, slots), group.size == peaks.count
  claim depot.duties.sum(duty => peaks.during(duty, depot.min_rest))
      + Int(is_split(depot, peaks, group))
    <= slots.size / 7 * peaks.count

  passes = depot.duties.map(duty => peaks.during(duty, depot.min_rest))
  weights_add_up(passes, slots, passes.size)
  sum_same(
    slots,
    slot => weight_in(passes, slot, passes.size),
    slot => peaks_in(depot, peaks, slot),
  )
  prove slots.sum(slot => peaks_in(depot, peaks, slot))
    == depot.duties.sum(duty => peaks.during(duty, depot.min_rest))
  prove every position in 0..depot.duties.size { slots.has(position) }

  from = slots.find_where(slot => slot is not none) else return
  to = slots.find_last_where(slot => slot is not none) else return
  first = duty_at(depot, slots, from) else return
  last = duty_at(depot, slots, to) else return
  peaks_so_far(depot, slots, peaks, group, from, first, to, last)
  waiting_passes_peaks(
    peaks,
    end(last, depot.min_rest),
    slots.size / 7 + from / 7 - to / 7,
    start(first),
  )
  prove slots[..to + 1].sum(slot => peaks_in(depot, peaks, slot))
    == slots.sum(slot => peaks_in(depot, peaks, slot))

  // Every duty is in the link, so if they're split, the crew has to change groups somewhere.
  prove if is_split(depot, peaks, group) { is_mixed(depot, slots, peaks, group, first, to) } by {
    side = group[peaks.lull(start(first))]
    other = depot.duties.find_where(duty => group[peaks.lull(start(duty))] != side) else 0
    at = slots.find_where(slot => slot == other) else 0
    prove group[peaks.lull(start(depot.duties[other]))] != side
    prove at <= to and duty_at(depot, slots, at) == depot.duties[other]
  }
}
