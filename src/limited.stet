// Builds the link of a depot that has limits.
//
// `lay_out` waits only when it has to. Waiting sooner or for longer never saves a row, so long as
// the order begins just after a wait, or with a row if there's no wait. So trying every order finds
// the fewest rows.
import ./depots { Depot, days_per_week }
import ./layout { Progress, lay_out }
import ./links { Slot }
import ./squeeze

// Up to this many duties, every order is tried.
pub const max_exact_duties = 8

data Best { order: List<Size>, rows: Int }

// `order` has each duty's position once. Trying every order of a few is quick, so that's never cut
// short.
pub fn build(depot: Depot, order: [Size], search_until: MonotonicTime) -> List<Slot> {
  slots = lay_out(depot, order)
  if order.size > max_exact_duties { return squeeze.toward_floor(depot, slots, search_until) }

  var best = Best { order, rows: slots.size / days_per_week }
  for first in order {
    var begun: List<Size> = [first]
    try_every_ending(depot, edit begun, Progress.new(depot, first), edit best)
  }

  lay_out(depot, best.order)
}

fn try_every_ending(depot: Depot, edit begun: List<Size>, progress: Progress, edit best: Best) {
  if progress.day / days_per_week + 1 >= best.rows { return }
  if begun.size == depot.duties.size and progress.rows(depot) < best.rows {
    best = Best { order: begun, rows: progress.rows(depot) }
  }

  for next in 0..depot.duties.size {
    if begun.has(next) { continue }
    begun.push(next)
    try_every_ending(depot, edit begun, progress.then(depot, next), edit best)
    _ = begun.pop()
  }
}
