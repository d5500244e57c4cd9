import random
import ./depots { Day }
import ./samples { awkward_depot, depot, duty, rows_of }

test "a duty that would overfill its row waits a week" {
  week = depot(720, Day.all.map(day => duty(day, 480, 960)))
  expected: List<Slot> = [0, 1, 2, 3, 4, none, none, none, none, none, none, none, 5, 6]
  expect lay_out(Depot { ..week, max_duties: 5 }, [0, 1, 2, 3, 4, 5, 6]) == expected
  expect lay_out(Depot { ..week, max_minutes: 2400 }, [0, 1, 2, 3, 4, 5, 6]) == expected
}

test "any order of the duties is laid out as a valid link" (seed: u32) {
  var rng = random.new(seed)
  for duty_count in [1, 2, 3, 5, 8, 13, 60] {
    awkward = awkward_depot(edit rng, duty_count)
    var order = List<Size>.filled_by(duty_count, position => position)
    rng.shuffle(edit order)
    expect rows_of(awkward, lay_out(awkward, order)) >= 1
  }
}
