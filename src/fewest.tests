import ./depots { Day, MaxDuties, MaxMinutes, MaxRun }
import ./samples { depot, duty }

test "no duties, no rows" { expect rows(depot(720, [])) == 0 }

test "a crew that's ready in the minute of a sign-on can take it" {
  duties = [duty(:mon, 300, 780), duty(:sun, 900, 1380)]
  expect rows(depot(360, duties)) == 1 and rows(depot(361, duties)) == 2
}

test "a duty whose rest is over a week passes the peak more than once" {
  expect rows(depot(minutes_per_week, [duty(:sun, 0, 2880)])) == 2
}

test "groups of duties that no crew can move between need one more row" {
  earlies = Day.all.map(day => duty(day, 300, 1020))
  lates = Day.all.map(day => duty(day, 660, 1380))
  expect rows(depot(720, earlies + lates)) == 3
  expect rows(depot(360, earlies + lates)) == 2
}

// Duties of 480 minutes, spread evenly over the week.
fn floor_of(
  duty_count: Size,
  max_duties: MaxDuties?,
  max_minutes: MaxMinutes?,
  max_run: MaxRun?,
) -> Int {
  duties = List.filled_by(duty_count, at => duty(Day.all[at % 7], 480, 960))
  floor(Depot { ..depot(720, duties), max_duties, max_minutes, max_run })
}

test floor_of {
  0, 1, 480, 1         => 0
  15, 7, 10080, 99     => 3
  15, 3, none, none    => 5
  16, 3, none, none    => 6
  15, none, 1440, none => 5
  15, none, 1439, none => 6
  18, none, none, 6    => 3
  18, none, none, 5    => 4
  15, 3, 1200, 1       => 6
  15, 2, 1200, 1       => 8
}

test "the floor allows for rest, even where the limits need fewer rows" {
  mondays = depot(720, [duty(:mon, 0, 60), duty(:mon, 600, 660)])
  expect floor(Depot { ..mondays, max_duties: 5, max_minutes: 2640, max_run: 6 }) == 2
}
