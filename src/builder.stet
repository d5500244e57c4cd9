// The built-in builder, which chooses how to find a depot's link.
import ./depots { Depot, days_per_week }
import ./every_order
import ./fewest
import ./layout { lay_out }
import ./links { Slot, is_valid }
import ./rest_order
import ./squeeze

// Up to this many duties, every order is tried. That's quick, so it's never cut short.
pub const max_exact_duties = 8

pub spec fn has_fewest_rows(depot: Depot, slots: [Slot]) -> Bool {
  every other: List<Slot> {
    if is_valid(depot, other) { slots.size <= other.size }
  }
}

// From `search_until` on, a depot with limits may get more rows, so that it gets its link in time.
pub fn build(
  depot: Depot,
  search_until: MonotonicTime = MonotonicTime.distant_future(),
) -> List<Slot> {
  claim if succeeds and not depot.has_limits() { has_fewest_rows(depot, result) }

  for duty in depot.duties { depot.check_length(duty) }
  if depot.duties.is_empty() { return [] }

  order = rest_order.find(depot)
  slots = lay_out(depot, order)
  if not depot.has_limits() {
    // One row too many would pass for a valid link, and quietly change the loans.
    if slots.size > fewest.rows(depot) * days_per_week { panic("the link has the fewest rows") }
    slots
  } else if depot.duties.size <= max_exact_duties {
    lay_out(depot, every_order.improve(depot, order, rows: slots.size / days_per_week))
  } else {
    squeeze.toward_floor(depot, slots, search_until)
  }
}
