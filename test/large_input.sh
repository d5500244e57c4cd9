#!/bin/sh
# Plans far more than any operator has: 200 depots and 200,000 duties, half of them at one depot.
# The roster is then checked against the two input files alone.
. "$(dirname "$0")/common.sh"
lock_machine --shared

start_files
awk 'BEGIN {
  srand(1)
  split("mon tue wed thu fri sat sun", days)
  for (n = 0; n < 200; n++) print "P" n "," 70 + n % 50 "," 600 + 60 * (n % 20) >> "depots.csv"
  for (n = 0; n < 200000; n++) {
    on = int(rand() * 1440)
    depot = n % 2 ? 0 : int(rand() * 200)
    print "D" n ",P" depot "," days[1 + int(rand() * 7)] "," on "," on + 240 + int(rand() * 400) >> "duties.csv"
  }
}'

plan 0
check_roster
expect_text summary ' lends '

# The same week again, with partners that are shared, listed later, short or too small.
awk -F, 'NR == 1 { print $0 ",borrows_from"; next }
  { n = NR - 2; print $0 "," (n % 5 == 4 ? "" : "p" (n + 30 + n % 2) % 200) }' depots.csv > partners.csv
mv partners.csv depots.csv
mv roster.csv first.csv
plan 0
cmp first.csv roster.csv
check_roster
expect_text summary '(partner)'
