# Checks a run in which no builder failed against its input alone, and prints the first fault.
# Give it depots.csv, duties.csv, roster.csv and summary, in that order. No cell may have quotes.
BEGIN { FS = ","; split("mon tue wed thu fri sat sun", days, " ") }

function reject(why) { print why; failed = 1; exit 1 }

# The cell under this heading, which is empty if the file has no such column.
function cell(heading) { return (FILENAME, heading) in column ? $column[FILENAME, heading] : "" }

function exceeds(amount, limit) { return limit != "" && amount > limit + 0 }

FNR == 1 { for (at = 1; at <= NF; at++) column[FILENAME, $at] = at; next }

FILENAME == "depots.csv" {
  depot = cell("depot")
  spare[depot] = cell("crews")
  min_rest[depot] = cell("min_rest") + 0
  max_duties[depot] = cell("max_duties")
  max_minutes[depot] = cell("max_minutes")
  max_run[depot] = cell("max_run")
  partner[depot] = toupper(cell("borrows_from"))
}

FILENAME == "duties.csv" {
  duty = cell("duty") SUBSEP cell("day")
  home[duty] = cell("depot")
  sign_on[duty] = cell("sign_on")
  sign_off[duty] = cell("sign_off")
  unplaced++
}

FILENAME == "roster.csv" {
  depot = cell("depot")
  if (cell("row") + 0 != ++rows[depot]) reject("row " cell("row") " of " depot " is out of order")
  spare[depot]--

  duties = minutes = 0
  for (day = 1; day <= 7; day++) {
    name = cell(days[day])
    if (name == "") continue
    duty = name SUBSEP days[day]
    if (home[duty] != depot || seen[duty]++) reject(name " is misplaced")
    unplaced--

    today = (rows[depot] - 1) * 7 + day - 1
    start = today * 1440 + sign_on[duty]
    if (!(depot in first_start)) first_start[depot] = start
    else if (start - last_end[depot] < min_rest[depot]) reject("short rest before " name)
    last_end[depot] = today * 1440 + sign_off[duty]
    ends[depot, today] = sign_off[duty] + 0

    duties++
    minutes += sign_off[duty] - sign_on[duty]
  }

  if (exceeds(duties, max_duties[depot]) || exceeds(minutes, max_minutes[depot])) {
    reject("row " rows[depot] " of " depot " is too full")
  }
}

FILENAME == "summary" && / lends / {
  split($0, word, " ")
  lender = word[1]; crews = word[3]; borrower = word[6]
  if ((spare[lender] -= crews) < 0) reject(lender " lends too many")
  if ((spare[borrower] += crews) > 0) reject(borrower " borrows too many")
  if ((word[7] == "(partner)") != (partner[borrower] == toupper(lender))) reject("wrongly marked: " $0)
}

# Going round the link twice takes in the run that crosses the wrap.
function check_runs(depot,    day_count, at, run, clear_days) {
  day_count = rows[depot] * 7
  for (at = 1; at <= 2 * day_count; at++) {
    if (ends[depot, at % day_count] > 0) run++
    else if (ends[depot, (at - 1) % day_count] <= 1440) { run = 0; clear_days++ }
    if (exceeds(run, max_run[depot])) reject("long run at " depot)
  }

  if (clear_days == 0) reject("no clear day at " depot)
}

END {
  if (failed) exit 1
  if (unplaced != 0) reject(unplaced " duties are left out")
  for (depot in rows) {
    wrap = first_start[depot] + rows[depot] * 10080 - last_end[depot]
    if (wrap < min_rest[depot]) reject("short wrap at " depot)
    if (max_run[depot] != "") check_runs(depot)
  }
}
