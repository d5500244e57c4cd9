import random
import ./builder
import ./depots { Day }
import ./samples { awkward_depot, broken_limits, depot, duty }

// A link of this many rows, with each (slot, duty) filled in.
fn slots_of(rows: Size, worked: [(Size, Size)]) -> List<Slot> {
  var slots = List<Slot>.filled(rows * 7, none)
  for (at, position) in worked { slots[at] = position }
  slots
}

test "exactly the minimum rest is enough, and a minute less isn't" {
  duties = [duty(:mon, 840, 1320), duty(:tue, 600, 1080)]
  slots = slots_of(1, [(0, 0), (1, 1)])
  expect Link.checked(depot(720, duties), slots).row_count() == 1
  expect Link.checked(depot(721, duties), slots) fails Fault.short_rest
}

test "the rest from the last row back to the first counts" {
  late_and_early = depot(720, [duty(:sun, 900, 1380), duty(:mon, 300, 780)])
  expect Link.checked(late_and_early, slots_of(2, [(0, 1), (13, 0)])) fails Fault.short_rest
  expect Link.checked(late_and_early, slots_of(2, [(0, 1), (6, 0)])) succeeds
}

test "a rest day doesn't excuse a short rest" {
  duties = [duty(:mon, 1380, 1860), duty(:wed, 60, 500)]
  expect Link.checked(depot(1200, duties), slots_of(1, [(0, 0), (2, 1)])) fails Fault.short_rest
}

test "a lone duty needs its rest before it comes round again" {
  lone = depot(10_000, [duty(:mon, 0, 480)])
  expect Link.checked(lone, slots_of(1, [(0, 0)])) fails Fault.short_rest
  expect Link.checked(lone, slots_of(2, [(0, 0)])) succeeds
}

test "each duty has to be there once, on its own day, in whole rows" {
  one = depot(720, [duty(:mon, 360, 840)])
  expect Link.checked(one, []) fails Fault.missing_duty
  expect Link.checked(one, slots_of(2, [(0, 0), (7, 0)])) fails Fault.repeated_duty
  expect Link.checked(one, slots_of(1, [(1, 0)])) fails Fault.wrong_day
  expect Link.checked(one, slots_of(2, [(0, 0), (7, 1)])) fails Fault.unknown_duty
  expect Link.checked(one, [0]) fails Fault.partial_row
}

test "a depot with no duties needs no rows" {
  expect Link.checked(depot(720, []), []).row_count() == 0
}

test "a row may reach its limits, and a Sunday night counts whole in its own row" {
  nights = depot(720, [duty(:sat, 1320, 1800), duty(:sun, 1320, 1800)])
  slots = slots_of(2, [(5, 0), (6, 1)])
  expect Link.checked(Depot { ..nights, max_duties: 2, max_minutes: 960 }, slots) succeeds
  expect Link.checked(Depot { ..nights, max_duties: 1 }, slots) fails Fault.many_duties
  expect Link.checked(Depot { ..nights, max_minutes: 959 }, slots) fails Fault.many_minutes
}

test "a run goes on across the wrap" {
  duties = depot(720, [duty(:mon, 480, 960), duty(:sat, 480, 960), duty(:sun, 480, 960)])
  slots = slots_of(2, [(0, 0), (12, 1), (13, 2)])
  expect Link.checked(Depot { ..duties, max_run: 3 }, slots) succeeds
  expect Link.checked(Depot { ..duties, max_run: 2 }, slots) fails Fault.long_run
}

test "a sign-off after midnight spoils the next day, even across the wrap" {
  slots = slots_of(1, [(1, 0), (6, 1)])
  until_midnight = depot(720, [duty(:tue, 480, 960), duty(:sun, 960, 1440)])
  past_midnight = depot(720, [duty(:tue, 480, 960), duty(:sun, 960, 1441)])
  expect Link.checked(Depot { ..until_midnight, max_run: 1 }, slots) succeeds
  expect Link.checked(Depot { ..past_midnight, max_run: 1 }, slots) fails Fault.long_run
  expect Link.checked(Depot { ..past_midnight, max_run: 2 }, slots) succeeds
}

test "under max_run, a link needs a clear day, unless it has no duties" {
  week = Depot { ..depot(720, Day.all.map(day => duty(day, 480, 960))), max_run: 99 }
  expect Link.checked(week, [0, 1, 2, 3, 4, 5, 6]) fails Fault.no_clear_day
  expect Link.checked(Depot { ..week, duties: [] }, []) succeeds
}

test "a link is refused just when the model finds a broken limit, and that one is named" (
  seed: u32,
) {
  var rng = random.new(seed)
  for duty_count in 1..20 {
    awkward = awkward_depot(edit rng, duty_count)
    slots = builder.build(Depot { ..awkward, max_duties: none, max_minutes: none, max_run: none })
    broken = broken_limits(awkward, slots)
    _ = Link.checked(awkward, slots) catch fault {
      expect broken.any(column => fault.message.contains(column))
      continue
    }

    expect broken == []
  }
}
