import random
import ./builder
import ./depots { Day }
import ./links { Link, Slot }
import ./samples { awkward_depot, depot, duty, rows_built }

// The model: tries each duty from `next` on in every row that's free on its day. The rows form a
// cycle, so the first duty only needs trying in the first.
fn can_fill(for_depot: Depot, edit slots: [Slot], next: Size = 0) -> Bool {
  if next == for_depot.duties.size {
    _ = Link.checked(for_depot, slots) catch _ { return false }
    return true
  }

  for at in Int(for_depot.duties[next].day)..slots.size by 7 {
    if slots[at] is not none or (next == 0 and at >= 7) { continue }
    slots[at] = next
    if can_fill(for_depot, edit slots, next + 1) { return true }
    slots[at] = none
  }

  false
}

test "a full week needs an empty row for its clear day" {
  week = depot(720, Day.all.map(day => duty(day, 480, 960)))
  expect rows_built(Depot { ..week, max_run: 99 }) == 2
}

// An empty row can be added to any valid link, so it's enough to try one row fewer.
test "up to eight duties can't be put in fewer rows, even with no time to search" (seed: u32) {
  var rng = random.new(seed)
  for duty_count in 1..=8 {
    // The model is too slow for many duties in many rows, so those are drawn again.
    var small = awkward_depot(edit rng, duty_count)
    while (rows_built(small) - 1).pow(duty_count - 1) > 5000 {
      small = awkward_depot(edit rng, duty_count)
    }

    var slots = List<Slot>.filled((rows_built(small) - 1) * 7, none)
    expect not can_fill(small, edit slots)
    expect builder.build(small, search_until: MonotonicTime.distant_past()) == builder.build(small)
  }
}
