import ./samples { depot, duty }

// A link of this many rows, with each (slot, duty) filled in.
fn slots_of(rows: Size, worked: [(Size, Size)]) -> List<Slot> {
  var slots = List<Slot>.filled(rows * 7, none)
  for (at, position) in worked { slots[at] = position }
  slots
}

test "exactly the minimum rest is enough, and a minute less isn't" {
  duties = [duty(:mon, 840, 1320), duty(:tue, 600, 1080)]
  slots = slots_of(1, [(0, 0), (1, 1)])
  expect Link.checked(depot(720, duties), slots).row_count() == 1
  expect Link.checked(depot(721, duties), slots) fails Fault.short_rest
}

test "the rest from the last row back to the first counts" {
  late_and_early = depot(720, [duty(:sun, 900, 1380), duty(:mon, 300, 780)])
  expect Link.checked(late_and_early, slots_of(2, [(0, 1), (13, 0)])) fails Fault.short_rest
  expect Link.checked(late_and_early, slots_of(2, [(0, 1), (6, 0)])) succeeds
}

test "a rest day doesn't excuse a short rest" {
  duties = [duty(:mon, 1380, 1860), duty(:wed, 60, 500)]
  expect Link.checked(depot(1200, duties), slots_of(1, [(0, 0), (2, 1)])) fails Fault.short_rest
}

test "a lone duty needs its rest before it comes round again" {
  lone = depot(10_000, [duty(:mon, 0, 480)])
  expect Link.checked(lone, slots_of(1, [(0, 0)])) fails Fault.short_rest
  expect Link.checked(lone, slots_of(2, [(0, 0)])) succeeds
}

test "each duty has to be there once, on its own day, in whole rows" {
  one = depot(720, [duty(:mon, 360, 840)])
  expect Link.checked(one, []) fails Fault.missing_duty
  expect Link.checked(one, slots_of(2, [(0, 0), (7, 0)])) fails Fault.repeated_duty
  expect Link.checked(one, slots_of(1, [(1, 0)])) fails Fault.wrong_day
  expect Link.checked(one, slots_of(2, [(0, 0), (7, 1)])) fails Fault.unknown_duty
  expect Link.checked(one, [0]) fails Fault.partial_row
}

test "a depot with no duties needs no rows" {
  expect Link.checked(depot(720, []), []).row_count() == 0
}
