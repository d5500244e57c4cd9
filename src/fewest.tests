import ./depots { Day }
import ./samples { depot, duty }

test "no duties, no rows" { expect rows(depot(720, [])) == 0 }

test "a crew that's ready in the minute of a sign-on can take it" {
  duties = [duty(:mon, 300, 780), duty(:sun, 900, 1380)]
  expect rows(depot(360, duties)) == 1 and rows(depot(361, duties)) == 2
}

test "a duty whose rest is over a week passes the peak more than once" {
  expect rows(depot(minutes_per_week, [duty(:sun, 0, 2880)])) == 2
}

test "groups of duties that no crew can move between need one more row" {
  earlies = Day.all.map(day => duty(day, 300, 1020))
  lates = Day.all.map(day => duty(day, 660, 1380))
  expect rows(depot(720, earlies + lates)) == 3
  expect rows(depot(360, earlies + lates)) == 2
}
