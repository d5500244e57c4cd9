import random
import ./csv_file { InvalidInput }
import ./depots { MaxDuties, MaxMinutes, MaxRun, SignOn }
import ./samples { depot_columns, duty_columns }

const two_depots = "{depot_columns}\nAshford,3,720\nDover,0,660\n"

fn read_both(depots_text: Str, duties_text: Str) -> List<Depot> {
  var all_depots = parse_depots(depots_text)
  add_duties(edit all_depots, duties_text)
  all_depots
}

fn problem_in(depots_text: Str, duties_text: Str = duty_columns) -> Text {
  _ = read_both(depots_text, duties_text) catch e { return e.message }
  "accepted"
}

test "each duty goes to its depot" {
  duties = "{duty_columns}\nN1,Dover,sun,1320,1800\n"
  night = Duty { name: "N1", day: :sun, sign_on: 1320, sign_off: 1800 }
  expect read_both(two_depots, duties) == [
    Depot { name: "Ashford", crews: 3, min_rest: 720 },
    Depot { name: "Dover", crews: 0, min_rest: 660, duties: [night] },
  ]
}

test "a spreadsheet's export is read, whatever its columns' order, case and spacing" {
  duties =
    "\u{feff}Day, Duty,Note,Depot,sign_off,sign_on\r\nmon, \u{c9}1 ,\"a, b\",DOVER ,840, 360\r\n"
  expect read_both(two_depots, duties)[1].duties
    == [Duty { name: "\u{c9}1", day: :mon, sign_on: 360, sign_off: 840 }]
}

test "other columns are ignored, even if they have the same heading" {
  depots_text = "depot,Note,crews,note,min_rest, , \nAshford,a,3,b,720, , \nDover,c,0,d,660, , \n"
  expect parse_depots(depots_text) == parse_depots(two_depots)
}

test "a column that's needed can't be there twice" {
  expect parse_depots("depot,crews,note,min_rest, Crews\nDover,1,a,720,2\n") fails InvalidInput {
    message: "two columns have the same name, on line 1",
  }
}

test "blank lines count toward a mistake's line number" {
  start = "\nnote,{depot_columns}\n,Dover,1,720\r\n\r\n"
  expect parse_depots("{start},dover,1,720\n") fails InvalidInput {
    message: "depot dover is listed twice, on line 5",
  }

  expect parse_depots("{start},Deal,1,10081\n") fails InvalidInput {
    message: "min_rest: must be 0 to 10080, on line 5",
  }
}

test "a heading of two lines is refused" {
  expect parse_depots("\n\"last\nnote\",{depot_columns}\n,Dover,1,720\n") fails InvalidInput {
    message: "a quote isn't closed, on line 2 (a cell can't hold a line break)",
  }
}

test "spaces around a cell are ignored, even if it's in quotes" {
  expect parse_depots("crews, depot, min_rest\n3, \"Ashford, Kent\" , 720\n")
    == [Depot { name: "Ashford, Kent", crews: 3, min_rest: 720 }]
}

test "ditto marks after spaces don't swallow a row" {
  expect parse_depots(
    "depot, crews, min_rest, note\nDeal, 1, 720, \"\nDover, 1, 720, \"\n"
  ) fails InvalidInput {
    message: "a quote isn't closed, on line 2 (a cell can't hold a line break)",
  }
}

data DrawnDuty { is_at_dover: Bool, day: Day, sign_on: SignOn, length: Length }
type Length = Int where 1 <= it <= 1441

// The claims begin with the rows that the csv library decodes, so this covers the step before them.
test "each cell reaches its own field, in any order of columns" (
  lines: List<DrawnDuty>,
  seed: u32,
) {
  var order: List<Size> = [0, 1, 2, 3, 4], rng = random.new(seed)
  rng.shuffle(edit order)

  var rows: List<List<Text>> = [["duty", "depot", "day", "sign_on", "sign_off"]]
  var ashford = List<Duty>(), dover = List<Duty>()
  for number, line in lines {
    (name, sign_off) = ("{number} up", line.sign_on + line.length)
    depot = if line.is_at_dover { "dover" } else { "Ashford" }
    rows.push([name, depot, "{line.day}", "{line.sign_on}", "{sign_off}"])

    edit duties = if line.is_at_dover { dover } else { ashford }
    duties.push(Duty { name, day: line.day, sign_on: line.sign_on, sign_off })
  }

  text = rows.map(row => order.map(column => copy row[column]).join(",")).join("\n")
  expect read_both(two_depots, text).map(depot => copy depot.duties) == [ashford, dover]
}

// Most of these are alike in some way, and some look like a column that's needed.
const other_cells: [Str] = [
  "", " ", "note", "Note", "note ", "1", "1 note", "days", "a, \"b\"", "a, \"b\" ",
]

const spaces: [Str] = ["", "", " ", " \t"]

// Writes the rows with up to four other columns among theirs, and with spaces around some cells.
fn disguised(rows: [List<Text>], edit rng: random.Rng) -> Text {
  var grid = copy rows
  for _ in 0..rng.below(5) {
    column = rng.below(grid[0].size + 1)
    for edit row in grid { row.insert(column, other_cells[rng.below(other_cells.size)]) }
  }

  var text: Text = if rng.below(2) == 0 { "\u{feff}" } else { "" }
  for row in grid {
    text += row.map(cell => written(cell, edit rng)).join(",")
    text += if rng.below(2) == 0 { "\r\n" } else { "\n" }
  }

  text
}

fn written(cell: Str, edit rng: random.Rng) -> Text {
  (before, after) = (spaces[rng.below(spaces.size)], spaces[rng.below(spaces.size)])
  if not cell.has(',') and rng.below(2) == 0 { return "{before}{cell}{after}" }

  quoted = "\"{cell.replace("\"", "\"\"")}\""
  "{before}{quoted}{after}"
}

// The claims say nothing of a file that can't be read, so they'd allow any file to be refused.
test "a file's layout doesn't change what's read from it" (seed: u32) {
  var rng = random.new(seed)
  depots_text = disguised(
    [["depot", "crews", "min_rest"], ["Ashford, Kent", "3", "720"], ["Dover", "0", "660"]],
    edit rng,
  )
  duties_text = disguised(
    [["Duty", "Depot", "Day", "sign_on", "sign_off"], ["N1", "Ashford, Kent", "sun", "60", "500"]],
    edit rng,
  )
  night = Duty { name: "N1", day: :sun, sign_on: 60, sign_off: 500 }
  expect read_both(depots_text, duties_text) == [
    Depot { name: "Ashford, Kent", crews: 3, min_rest: 720, duties: [night] },
    Depot { name: "Dover", crews: 0, min_rest: 660 },
  ]
}

const line_breaks: [Str] = ["\n", "\r\n", "\r", "\n\n", "\n \r "]

test "a line break in any cell is refused, at the line where its row starts" (seed: u32) {
  var rng = random.new(seed)
  var grid: List<List<Text>> = [["depot", "note", "crews", "min_rest", "more"]]
  for number in 0..rng.below(4) { grid.push(["D{number}", "a, b", "1", "720", ""]) }

  (bad_row, bad_column) = (rng.below(grid.size), rng.below(grid[0].size))
  var text = "", bad_line = 0
  for at, row in grid {
    text += "\n".repeat(rng.below(3))
    var cells = row.map(cell => written(cell, edit rng))
    if at == bad_row {
      (cell, line_break) = (row[bad_column], line_breaks[rng.below(line_breaks.size)])
      cut = rng.below(cell.size + 1)
      cells[bad_column] =
        "\"{cell.first_bytes(cut)}{line_break}{cell.last_bytes(cell.size - cut)}\""
      bad_line = text.count("\n") + 1
    }

    text += cells.join(",") + if rng.below(2) == 0 { "\r\n" } else { "\n" }
  }

  _ = parse_depots(text) catch e {
    expect e.message.contains(", on line {bad_line} (")
    return
  }

  panic("the file was accepted")
}

// The csv library reads all of these forms as whole numbers.
test "a time is read as minutes, unless it has a 0 in front or is a rest in hours" (
  minutes: SignOn,
  seed: u32,
) {
  column: Str = each("min_rest", "sign_on", "sign_off")
  (sign, zeros, fraction) = (each("", "+"), each("", "0", "00"), each("", ".0"))
  var times = Map.of_pairs([("min_rest", 720), ("sign_on", 0), ("sign_off", 1440)])
  times[column] = if column == "sign_off" { minutes + 1 } else { minutes }

  var cells = Map<Text, Text>(), rng = random.new(seed)
  for name, time in times {
    cells[name] = if name == column { "{sign}{zeros}{time}{fraction}" } else { "{time}" }
  }

  // Each file also has the other's time column, which is one to ignore there.
  depots_text = disguised(
    [["depot", "crews", "Min_Rest", "sign_on"], ["007", "01", cells["min_rest"], "0600"]],
    edit rng,
  )
  duties_text = disguised(
    [
      ["duty", "depot", "day", "SIGN_ON", "sign_off", "min_rest"],
      ["0800", "007", "mon", cells["sign_on"], cells["sign_off"], "0600"],
    ],
    edit rng,
  )
  is_plain = zeros == "" and (times[column] > 0 or fraction == "")
  is_in_hours = 1 <= times["min_rest"] <= 59
  found = read_both(depots_text, duties_text) catch e {
    if is_plain {
      expect is_in_hours and e.message.starts_with("min_rest: can't be 1 to 59")
    } else {
      expect e.message
        == "{column}: can't start with 0, on line 2 (times are in minutes, so 08:00 is 480)"
    }

    return
  }

  duty = Duty { name: "0800", day: :mon, sign_on: times["sign_on"], sign_off: times["sign_off"] }
  expect is_plain and not is_in_hours
  expect found == [Depot { name: "007", crews: 1, min_rest: times["min_rest"], duties: [duty] }]
}

// The claims stop at parse_row, so this covers what it and the csv library make of a line.
test "no character at the start of a line makes it a comment" {
  name = "{Char(each(u8('!')..='~'))}2"
  cell = if name.has(',') or name.has('"') { "\"{name.replace("\"", "\"\"")}\"" } else { name }
  expect parse_depots("{depot_columns}\nRye,1,720\n{cell},2,660\n")
    == [Depot { name: "Rye", crews: 1, min_rest: 720 }, Depot { name, crews: 2, min_rest: 660 }]
}

test "a file with no header is refused" {
  expect read_both(two_depots, "") fails InvalidInput { message: "there's no column named duty" }
}

fn depots_problem(rows: Str) -> Text { problem_in("{depot_columns}\n{rows}") }

test depots_problem {
  "A,1,10080"        => "accepted"
  "A,1,720\na,2,720" => "depot a is listed twice, on line 3"
  "A,-1,720"         => "crews: must be at least 0, and not too large, on line 2"
  "A,1,10081"        => "min_rest: must be 0 to 10080, on line 2"
  "A,1,-1"           => "min_rest: must be 0 to 10080, on line 2"
  "A,1,12.00"        => "min_rest: can't be 1 to 59 (times are in minutes, so 12 hours is 720), on line 2"
  " ,1,720"          => "depot: can't be blank, on line 2"
  "A\tB,1,720"       => "depot: can't have a control character, on line 2"
  "A,1"              => "a row has a different number of cells than the header, on line 2"
}

fn duties_problem(rows: Str) -> Text { problem_in(two_depots, "{duty_columns}\n{rows}") }

test duties_problem {
  "D1,Dover,mon,0,2880\nD1,Dover,tue,1439,1440" => "accepted"
  "D1,Dover,mon,0,60\nd1,Ashford,mon,90,120"    => "duty d1 is listed twice on mon, on line 3"
  "D1,Deal,mon,0,60"                            => "depot Deal isn't in the depots file, on line 2"
  "D1,Dover,mon,1320,360"                       => "sign_off has to be after sign_on (add 1440 for the next day), on line 2"
  "D1,Dover,mon,60,60"                          => "sign_off has to be after sign_on (add 1440 for the next day), on line 2"
  "D1,Dover,mon,1440,1500"                      => "sign_on: must be 0 to 1439, on line 2"
  "D1,Dover,mon,0,2881"                         => "sign_off: must be 0 to 2880, on line 2"
  "D1,Dover,mon,0,08:00"                        => "sign_off: can't start with 0, on line 2 (times are in minutes, so 08:00 is 480)"
  "D1,Dover,moon,0,60"                          => "day: must be one of the allowed values (mon, tue, wed, thu, fri, sat, sun), on line 2"
}

test "each limit reaches its own field, and an empty cell or a missing column sets none" (
  max_duties: MaxDuties?,
  max_minutes: MaxMinutes?,
  max_run: MaxRun?,
  seed: u32,
) {
  limits: List<(Text, Int?)> = [
    ("MAX_RUN", max_run),
    ("max_duties", max_duties),
    ("Max_Minutes", max_minutes),
  ]
  var rows: List<List<Text>> = [["depot", "crews", "min_rest"], ["Rye", "2", "720"]]
  var rng = random.new(seed)
  for (heading, limit) in limits {
    if limit is none and rng.below(2) == 0 { continue }
    column = rng.below(rows[0].size + 1)
    rows[0].insert(column, heading)
    rows[1].insert(column, if limit is some(most) { "{most}" } else { "" })
  }

  expect parse_depots(disguised(rows, edit rng))
    == [Depot { name: "Rye", crews: 2, min_rest: 720, max_duties, max_minutes, max_run }]
}

fn limits_problem(headings: Str, cells: Str) -> Text {
  problem_in("\n{headings},{depot_columns}\n{cells},Rye,2,720")
}

test limits_problem {
  "max_duties,max_minutes,max_run", "1,1,1"        => "accepted"
  "max_duties,max_minutes,max_run", "7,10080,99"   => "accepted"
  "max_duties,max_minutes,max_run", "05,2640.0,06" => "accepted"
  "max_duties,max_minutes,max_run", "\"\", ,\" \"" => "accepted"
  "max_duties", "0"                                => "max_duties: must be 1 to 7, on line 3"
  "max_duties", "8"                                => "max_duties: must be 1 to 7, on line 3"
  "max_duties", "5.5"                              => "max_duties: must be a whole number, on line 3"
  "max_minutes", "0"                               => "max_minutes: must be 1 to 10080, on line 3"
  "max_minutes", "10081"                           => "max_minutes: must be 1 to 10080, on line 3"
  "max_minutes", "0900"                            => "max_minutes: can't start with 0, on line 3 (times are in minutes, so 08:00 is 480)"
  "max_run", "0"                                   => "max_run: must be 1 to 99, on line 3"
  "max_run", "100"                                 => "max_run: must be 1 to 99, on line 3"
  "max_run", "none"                                => "max_run: must be a whole number, on line 3"
  "max_run, Max_Run", "6,"                         => "column max_run is given twice, on line 2"
  " Max Hours ", ""                                => "column Max Hours isn't max_duties, max_minutes or max_run, on line 2"
  "max", ""                                        => "column max isn't max_duties, max_minutes or max_run, on line 2"
  "\u{a0}max_run", "6"                             => "column \u{a0}max_run isn't max_duties, max_minutes or max_run, on line 2"
  "climax", "6"                                    => "accepted"
}

test "a misspelled limit is refused after a byte-order mark, and with no depots" {
  expect parse_depots("\u{feff}max_runs,{depot_columns}\n") fails InvalidInput {
    message: "column max_runs isn't max_duties, max_minutes or max_run, on line 1",
  }
}

test "in the duties file, a heading that begins with max is one to ignore" {
  duties = "{duty_columns},max_speed,max_minutes,max_minutes\nN1,Dover,sun,0,60,90,01,"
  expect read_both(two_depots, duties)[1].duties.size == 1
}

fn partners_in(text: Str) -> List<Size?> { parse_depots(text).map(depot => depot.partner) }

test "a partner may be listed earlier or later, be shared, and name its borrower in turn" (
  seed: u32,
) {
  rows: List<List<Text>> = [
    ["depot", "Borrows_From", "crews", "min_rest"],
    ["Rye", "ASHFORD, kent", "1", "720"],
    ["Ashford, Kent", "rye", "1", "720"],
    ["Deal", "", "1", "720"],
    ["Lydd", "Rye", "1", "720"],
  ]
  var rng = random.new(seed)
  expect partners_in(disguised(rows, edit rng)) == [1, 0, none, 0]
}

test "a partner's name is matched like any depot's, whatever it looks like" {
  (listed, named): (Str, Str) =
    each(("\u{c9}tap", "e\u{301}TAP\u{a0}"), ("007", "007"), ("None", "none"), ("NULL", "null"))
  expect partners_in("{depot_columns},borrows_from\nRye,1,720,{named}\n{listed},1,720,\n")
    == [1, none]
}

fn partners_problem(rye: Str, deal: Str) -> Text {
  problem_in("{depot_columns},borrows_from\nRye,1,720,{rye}\n\nDeal,1,720,{deal}\n")
}

test partners_problem {
  " ", "\" \""    => "accepted"
  "Deal", "Ry"    => "partner Ry isn't in the depots file, on line 4"
  "Lydd", "Hythe" => "partner Lydd isn't in the depots file, on line 2"
  "", " DEAL "    => "depot Deal can't be its own partner, on line 4"
  "De\tal", ""    => "borrows_from: can't have a control character, on line 2"
}

test "in the duties file, borrows_from is a column to ignore" {
  duties = "{duty_columns},borrows_from,borrows_from\nN1,Dover,sun,0,60,Ashford,x"
  expect read_both(two_depots, duties).map(depot => depot.partner) == [none, none]
}
