#!/bin/sh
# Under working limits, ordinary weeks get valid links that come close to their floors.
. "$(dirname "$0")/common.sh"
lock_machine --shared

# weeks DEPOTS FEWEST MOST LIMITS: writes that many ordinary weeks, of FEWEST to MOST duties. They
# last 7 to 9.5 hours, and are earlies, lates and nights, with fewer at weekends.
weeks() {
  start_files $limit_columns
  awk -v depots="$1" -v fewest="$2" -v most="$3" -v limits="$4" '
    # Each awk has a rand of its own, and the weeks have to be the same everywhere.
    function between(low, high) { seed = seed * 16807 % 2147483647; return low + seed % (high - low + 1) }
    BEGIN {
      seed = 1
      split("mon tue wed thu fri sat sun", days)
      for (depot = 0; depot < depots; depot++) {
        print "P" depot ",40,720," limits >> "depots.csv"
        percent[6] = between(40, 90)
        percent[7] = between(20, 70)
        for (left = between(fewest, most); left > 0; turn++) {
          kind = between(1, 5)
          on = kind <= 2 ? between(300, 480) : kind <= 4 ? between(780, 960) : between(1260, 1380)
          off = on + between(420, 570)
          for (day = 1; day <= 7 && left > 0; day++) {
            if (day > 5 && between(1, 100) > percent[day]) continue
            print "D" (turn + 0) ",P" depot "," days[day] "," on "," off >> "duties.csv"
            left--
          }
        }
      }
    }'
}

# expect_above COUNT ROWS: at most COUNT depots are above their floor, and none by more than ROWS.
expect_above() {
  awk -v count="$1" -v rows="$2" '
    /no link has fewer than/ { print; if (++above > count || $2 - $NF > rows) exit 1 }
  ' summary
}

# No link can reach the floor of three of these. P10 and P22 have too few short duties for enough
# rows of five, and for P186 every link of three rows was tried.
weeks 200 9 300 5,2640,6
plan 0
check_roster
expect_above 3 1
mv roster.csv first.csv
plan 0
check_roster
cmp first.csv roster.csv

weeks 1 1000 1000 5,2640,6
plan 0 --time-limit 5s
check_roster
expect_above 0 0

# These floors are out of reach, so the builder spends all of its effort.
for limits in 7,900,99 7,10080,1; do
  weeks 1 1000 1000 "$limits"
  plan 0 --time-limit 5s
  check_roster
done

weeks 1 100000 100000 5,2640,6
plan 0
check_roster
expect_above 1 100
