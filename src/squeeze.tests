import clock { FakeClock }
import ./builder
import ./depots { Day }
import ./links { Link }
import ./samples { awkward_depot, broken_limits, depot, duty }

const no_hurry = MonotonicTime.distant_future()

// A valid link for any limits: each duty has a row of its own, and two empty ones after it.
fn spread_out(for_depot: Depot) -> List<Slot> {
  var slots = List<Slot>.filled(for_depot.duties.size * 21, none)
  for position, one in for_depot.duties { slots[position * 21 + Int(one.day)] = position }
  slots
}

test "a link stays valid however soon the effort runs out" (seed: u32) {
  var rng = random.new(seed)
  for effort in [0, 500, 5000] {
    duty_count = 9 + rng.below(24)
    awkward = awkward_depot(edit rng, duty_count)
    slots = toward_floor(awkward, spread_out(awkward), no_hurry, effort)
    expect broken_limits(awkward, slots) == []
    expect Link.checked(awkward, slots).row_count() >= fewest.floor(awkward)
    expect toward_floor(awkward, spread_out(awkward), no_hurry, effort) == slots
  }
}

// Each look at this clock takes a millisecond.
test "a link stays valid however soon the time runs out, and the search stops then" (seed: u32)
    with Clock = FakeClock { step: 1 } {
  var rng = random.new(seed)
  duty_count = 9 + rng.below(60)
  awkward = awkward_depot(edit rng, duty_count)
  until = Clock.monotonic() + rng.below(200) * 1ms
  slots = toward_floor(awkward, spread_out(awkward), until)
  expect Clock.monotonic() <= until + 5ms
  expect broken_limits(awkward, slots) == []
  expect Link.checked(awkward, slots) succeeds
}

test "rows aren't dropped if that would leave no clear day" {
  week = Day.all.map(day => duty(day, 480, 960))
  nights = Day.all[..6].map(day => duty(day, 1200, 1441))
  long_runs = Depot { ..depot(0, week + nights[..5]), max_run: 99 }
  expect Link.checked(long_runs, builder.build(long_runs)).row_count() == 2

  // The one rest day of two rows would follow a night, whichever row it was in.
  spoiled = Depot { ..depot(0, nights + nights + [duty(:sun, 480, 960)]), max_run: 99 }
  expect fewest.floor(spoiled) == 2
  expect Link.checked(spoiled, builder.build(spoiled)).row_count() == 3
}
