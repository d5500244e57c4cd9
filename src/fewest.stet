// How few rows a depot's link could have. This is worked out apart from the builder, so that it can
// check the builder's links at any size.
//
// A duty keeps its crew from sign-on until the crew is ready again. Call the minutes of the week in
// which most crews are kept the peaks. Each row passes every peak once, so the rows have to pass as
// many peaks as the duties do. With no row to spare, no crew can wait through a peak, so a crew
// that becomes ready between two peaks has to sign on between the same two. If that splits the
// duties into groups that no crew can move between, a single link needs one more row.
//
// The bound is proved for any choice of peaks and groups, so finding them needs no proof.
part proofs/fewest, proofs/floor

import graph
import ./depots { Depot, Duty, Rest, days_per_week, minutes_per_day, minutes_per_week }
import ./links {
  DayKind, Slot, has_short_runs, is_row_allowed, is_valid, keeps_row_limits, kinds_of_days,
  minutes_in,
}

// Counts from the midnight that begins Monday. A late duty and a long rest can reach a third week.
type Minute = Int where 0 <= it < 3 * minutes_per_week

// `earlier` says how many peaks come before each minute of the week.
type Peaks { count: Size, earlier: List<Size> }
  claim 1 <= @count <= minutes_per_week and @earlier.size == minutes_per_week
  claim every minute, passed in @earlier {
    passed <= @count and every before in 0..minute { @earlier[before] <= passed }
  }

// Each limit gives a bound of its own, beside the one for rest alone.
pub fn floor(depot: Depot) -> Int {
  claim every slots: List<Slot> {
    if is_valid(depot, slots) { slots.size >= result * 7 }
  } by {
    rows_hold_the_duties(depot, slots)
    days_hold_the_runs(depot, slots)
  }

  duty_count = depot.duties.size
  var least = rows(depot)
  if depot.max_duties is some(most) { least = max(least, duty_count.ceil_div(most)) }
  if depot.max_minutes is some(most) {
    least = max(least, depot.duties.sum(duty => duty.minutes()).ceil_div(most))
  }

  if depot.max_run is some(most) {
    clear_days = duty_count.ceil_div(most)
    least = max(least, (duty_count + clear_days).ceil_div(days_per_week))
  }

  least
}

// The bound for rest alone, whatever the depot's limits.
pub fn rows(depot: Depot) -> Int {
  claim every slots: List<Slot> {
    if is_valid(depot, slots) { slots.size >= result * 7 }
  } by {
    rows_pass_enough_peaks(depot, slots, find_peaks(depot), first_group(depot, find_peaks(depot)))
  }

  peaks = find_peaks(depot)
  passes = depot.duties.sum(duty => peaks.during(duty, depot.min_rest))
  must_wait = is_split(depot, peaks, first_group(depot, peaks))
  (passes + Int(must_wait)).ceil_div(peaks.count)
}

fn start(duty: Duty) -> Minute { Int(duty.day) * minutes_per_day + duty.sign_on }

// A row has one duty a day, so even a rested crew is kept until midnight.
fn end(duty: Duty, min_rest: Rest) -> Minute {
  Int(duty.day) * minutes_per_day + max(duty.sign_off + min_rest, minutes_per_day)
}

fn find_peaks(depot: Depot) -> Peaks {
  // This leaves out the crews that are kept from the week before, which shifts every minute alike.
  var kept = List.filled(minutes_per_week, 0)
  for duty in depot.duties {
    kept[start(duty)] += 1
    kept[end(duty, depot.min_rest) % minutes_per_week] -= 1
  }

  for minute in 1..minutes_per_week { kept[minute] += kept[minute - 1] }

  most = kept.max() else panic("a week has minutes")
  var count = 0, earlier = List<Size>()
  for minute, crews in kept {
    invariant count >= 1 or not kept[..minute].has(most)

    earlier.push(count)
    if crews == most { count += 1 }
  }

  Peaks { count, earlier }
}

fn Peaks.before(self, minute: Minute) -> Int {
  minute / minutes_per_week * @count + @earlier[minute % minutes_per_week]
}

fn Peaks.during(self, duty: Duty, min_rest: Rest) -> Int {
  @before(end(duty, min_rest)) - @before(start(duty))
}

// Numbers the lulls between one peak and the next. The week ends in the lull that it began in.
fn Peaks.lull(self, minute: Minute) -> Size {
  passed = @earlier[minute % minutes_per_week]
  if passed == @count { 0 } else { passed }
}

// Marks the lulls that duties join to the one in which the first duty starts.
fn first_group(depot: Depot, peaks: Peaks) -> List<Bool> {
  claim result.size == peaks.count

  var groups = graph.UnionFind.new()
  for duty in depot.duties {
    _ = groups.union(peaks.lull(start(duty)), peaks.lull(end(duty, depot.min_rest)))
  }

  first = groups.find(if depot.duties.first() is some(duty) { peaks.lull(start(duty)) } else { 0 })
  List.filled_by(peaks.count, lull => groups.find(lull) == first)
}

// Whether there are duties both inside and outside the group, and none leads from one to the other.
fn is_split(depot: Depot, peaks: Peaks, group: [Bool]) -> Bool {
  depot.duties.any(duty => group[peaks.lull(start(duty))])
    and depot.duties.any(duty => not group[peaks.lull(start(duty))])
    and depot.duties.all(duty => {
      group[peaks.lull(start(duty))] == group[peaks.lull(end(duty, depot.min_rest))]
    })
}
