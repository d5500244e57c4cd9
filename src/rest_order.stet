// Finds the order of a depot's duties that takes the fewest rows, if only the minimum rest counts.
//
// A duty keeps a crew from its sign-on until the crew is ready again. Laid round one week, those
// spans overlap most at some busiest moment, and no link has fewer rows than that overlap. Starting
// there, each duty is handed to the crew that has waited longest. That uses just that many crews,
// but may form several separate cycles. Two crews that wait at the same time can trade their next
// duties, which joins their cycles for free. If cycles are still apart after that, no link has so
// few rows, and one more crew is enough to join them all.
import graph
import ./depots { Depot, Duty, Rest, minutes_per_day, minutes_per_week }

// A duty's sign-on, or the moment when its crew is ready again.
data Event { minute: Int, is_sign_on: Bool, duty: Size }

// Returns each duty's position once. The depot has to have duties.
pub fn find(depot: Depot) -> List<Size> {
  events = from_busiest_moment(week_of_events(depot))
  sign_ons = events.filter(event => event.is_sign_on)
  ready = events.filter(event => not event.is_sign_on)
  cycle = single_cycle(ready, sign_ons)
    else single_cycle(with_extra_crew(ready), sign_ons)
    else panic("with an extra crew, someone is always waiting, so every cycle can be joined")
  from_earliest(depot, cycle)
}

// Minutes count from the midnight that begins Monday.
fn sign_on_minute(duty: Duty) -> Int { Int(duty.day) * minutes_per_day + duty.sign_on }

// A row has one duty a day, so even a rested crew isn't ready until the next day.
fn ready_minute(duty: Duty, min_rest: Rest) -> Int {
  Int(duty.day) * minutes_per_day + max(duty.sign_off + min_rest, minutes_per_day)
}

// At a tie the crew comes first, since it can take a duty in the minute that it's ready.
fn week_of_events(depot: Depot) -> List<Event> {
  var events = List<Event>()
  for position, duty in depot.duties {
    ready_at = ready_minute(duty, depot.min_rest) % minutes_per_week
    events.push(Event { minute: ready_at, is_sign_on: false, duty: position })
    events.push(Event { minute: sign_on_minute(duty), is_sign_on: true, duty: position })
  }

  events.sort_by_int(event => 2 * event.minute + Int(event.is_sign_on))
  events
}

// Starts the week when the fewest crews are waiting. From there, the nth crew is always ready by
// the nth sign-on.
fn from_busiest_moment(events: [Event]) -> List<Event> {
  var waiting = 0, fewest = 0, start = 0
  for at, event in events {
    waiting += if event.is_sign_on { -1 } else { 1 }
    if waiting < fewest {
      fewest = waiting
      start = at + 1
    }
  }

  events[start..] + events[..start].map(event => shifted(event, weeks: 1))
}

// With one more crew, the last to become ready is still waiting when the next week starts.
fn with_extra_crew(ready: [Event]) -> List<Event> {
  last = ready.size - 1
  [shifted(ready[last], weeks: -1)] + ready[..last]
}

fn shifted(event: Event, weeks: Int) -> Event {
  Event { ..event, minute: event.minute + weeks * minutes_per_week }
}

// Gives the nth sign-on to the nth ready crew, and joins the cycles that result. Returns the duties
// in the order that a crew works them, or none if they don't form one cycle.
fn single_cycle(ready: [Event], sign_ons: [Event]) -> List<Size>? {
  var previous = List<Size>.filled(sign_ons.size, 0), cycles = graph.UnionFind.new()
  for n, sign_on in sign_ons {
    previous[sign_on.duty] = ready[n].duty
    _ = cycles.union(sign_on.duty, ready[n].duty)
  }

  // This has to go forward in time, since a trade can leave a crew waiting for the next one.
  for n in 1..sign_ons.size {
    (earlier, later) = (sign_ons[n - 1], sign_ons[n])
    are_both_waiting = ready[n].minute <= earlier.minute
    if are_both_waiting and cycles.union(earlier.duty, later.duty) {
      previous.swap(earlier.duty, later.duty)
    }
  }

  var order: List<Size> = [0], duty = previous[0]
  while duty != 0 {
    order.push(duty)
    duty = previous[duty]
  }

  if order.size == sign_ons.size { order.reversed() } else { none }
}

// Starting with the week's earliest duty means that no other one falls beyond the last row.
fn from_earliest(depot: Depot, cycle: [Size]) -> List<Size> {
  start = cycle.find_min_by(position => sign_on_minute(depot.duties[position]))
    else panic("the depot has duties")
  cycle[start..] + cycle[..start]
}
