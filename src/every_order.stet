// Finds the order of a few duties that takes the fewest rows under their depot's limits.
//
// `lay_out` waits only when it has to. Waiting sooner or for longer never saves a row, so long as
// the order begins just after a wait, or with a row if there's no wait. So trying every order finds
// the fewest rows.
import ./depots { Depot, days_per_week }
import ./layout { Progress }

data Best { order: List<Size>, rows: Int }

// Returns `order` itself, which takes this many rows, unless another takes fewer.
pub fn improve(depot: Depot, order: [Size], rows: Int) -> List<Size> {
  var best = Best { order, rows }
  for first in order {
    var begun: List<Size> = [first]
    try_every_ending(depot, edit begun, Progress.new(depot, first), edit best)
  }

  best.order
}

fn try_every_ending(depot: Depot, edit begun: List<Size>, progress: Progress, edit best: Best) {
  if progress.day / days_per_week + 1 >= best.rows { return }
  if begun.size == depot.duties.size and progress.rows(depot) < best.rows {
    best = Best { order: begun, rows: progress.rows(depot) }
  }

  for next in 0..depot.duties.size {
    if begun.has(next) { continue }
    begun.push(next)
    try_every_ending(depot, edit begun, progress.then(depot, next), edit best)
    _ = begun.pop()
  }
}
