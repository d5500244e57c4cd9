#!/bin/sh
# Plans far more than any operator has: 200 depots and 200,000 duties, half of them at one depot.
# The roster is then checked against the two input files alone.
. "$(dirname "$0")/common.sh"
lock_machine --shared

start_files
awk 'BEGIN {
  srand(1)
  split("mon tue wed thu fri sat sun", days)
  for (n = 0; n < 200; n++) print "P" n "," 70 + n % 50 "," 600 + 60 * (n % 20) >> "depots.csv"
  for (n = 0; n < 200000; n++) {
    on = int(rand() * 1440)
    depot = n % 2 ? 0 : int(rand() * 200)
    print "D" n ",P" depot "," days[1 + int(rand() * 7)] "," on "," on + 240 + int(rand() * 400) >> "duties.csv"
  }
}'

plan 0

awk -F, '
  function reject(why) { print why; failed = 1; exit 1 }
  FNR == 1 { if (FILENAME == "roster.csv") split($0, heading); next }
  FILENAME == "depots.csv" { crews[$1] = $2; rest[$1] = $3 }
  FILENAME == "duties.csv" { home[$1] = $2; day[$1] = $3; on[$1] = $4; off[$1] = $5; left++ }
  FILENAME == "roster.csv" {
    if ($2 != ++rows[$1]) reject("row " $2 " of " $1 " is out of order")
    for (column = 3; column <= 9; column++) {
      duty = $column
      if (duty == "") continue
      if (home[duty] != $1 || day[duty] != heading[column] || seen[duty]++) reject(duty " is misplaced")
      midnight = (($2 - 1) * 7 + column - 3) * 1440
      if (!($1 in first)) first[$1] = midnight + on[duty]
      else if (midnight + on[duty] - last[$1] < rest[$1]) reject("short rest before " duty)
      last[$1] = midnight + off[duty]
      left--
    }
  }
  FILENAME == "summary" && / lends / { split($0, word, " "); lent[word[1]] += word[3]; loans++ }
  END {
    if (failed) exit 1
    if (left != 0) reject(left " duties are left out")
    if (loans == 0) reject("no loan was proposed")
    for (depot in rows) {
      if (first[depot] + rows[depot] * 10080 - last[depot] < rest[depot]) reject("short wrap at " depot)
      if (depot in lent && crews[depot] - lent[depot] < rows[depot]) reject(depot " lends too many")
    }
  }
' depots.csv duties.csv roster.csv summary

# The same week again, with partners that are shared, listed later, short or too small.
awk -F, 'NR == 1 { print $0 ",borrows_from"; next }
  { n = NR - 2; print $0 "," (n % 5 == 4 ? "" : "p" (n + 30 + n % 2) % 200) }' depots.csv > partners.csv
mv partners.csv depots.csv
mv roster.csv first.csv
plan 0
cmp first.csv roster.csv

awk -F, '
  function reject(why) { print why; failed = 1; exit 1 }
  FNR == 1 { next }
  FILENAME == "depots.csv" { spare[$1] = $2; partner[$1] = toupper($4) }
  FILENAME == "roster.csv" { spare[$1]-- }
  FILENAME == "summary" && / lends / {
    split($0, word, " ")
    lender = word[1]; crews = word[3]; borrower = word[6]
    if ((spare[lender] -= crews) < 0) reject(lender " lends too many")
    if ((spare[borrower] += crews) > 0) reject(borrower " borrows too many")
    if ((word[7] == "(partner)") != (partner[borrower] == lender)) reject("wrongly marked: " $0)
    if (word[7] == "(partner)") marked++
  }
  END { if (!failed && marked == 0) reject("no partner lends") }
' depots.csv roster.csv summary
