// The columns of the depots file and the duties file, and how they have to be written.
import csv
import unicode
import ./csv_file { RowRules, invalid }
import ./depots { Day, MaxDuties, MaxMinutes, MaxRun, Name, Rest, SignOff, SignOn }

const limit_columns: List<Str> = ["max_duties", "max_minutes", "max_run"]

// Nobody asks for so short a rest, so whoever wrote it meant hours.
type GivenRest = Rest
  where it == 0 or it >= 60, "can't be 1 to 59 (times are in minutes, so 12 hours is 720)"

pub data DepotRow {
  depot: Name,
  crews: Size,
  min_rest: GivenRest,
  max_duties: MaxDuties?,
  max_minutes: MaxMinutes?,
  max_run: MaxRun?,
  borrows_from: Name?,
}

DepotRow is csv.Csv

pub DepotRow is RowRules {
  optional_columns = limit_columns + ["borrows_from"]

  fn check_headings(headings: [Text], line: Size) { check_limit_headings(headings, line) }

  fn check_cells(cells: csv.LineReader, line: Size) {
    refuse_clock_times(cells, ["min_rest", "max_minutes"], line)
  }
}

pub data DutyRow { duty: Name, depot: Name, day: Day, sign_on: SignOn, sign_off: SignOff }

DutyRow is csv.Csv

pub DutyRow is RowRules {
  // This file has no limits, so a heading that begins with max is one to ignore.
  fn check_headings(_headings: [Text], _line: Size) {}

  fn check_cells(cells: csv.LineReader, line: Size) {
    refuse_clock_times(cells, ["sign_on", "sign_off"], line)
  }
}

// A limit's column is optional, so a misspelled one would be ignored like any other column. So
// would one with a no-break space in front.
fn check_limit_headings(headings: [Text], line: Size) {
  var seen = Set<Text>()
  for heading in headings {
    name = heading.trim().lower_ascii()
    if not unicode.trim(name).starts_with("max") { continue }
    if not limit_columns.has(name) {
      fail invalid(line, "column {heading.trim()} isn't max_duties, max_minutes or max_run")
    }

    if not seen.add(name) { fail invalid(line, "column {name} is given twice") }
  }
}

// 0800 would be read as 800 minutes, though whoever wrote it meant 08:00.
fn refuse_clock_times(cells: csv.LineReader, time_columns: [Str], line: Size) {
  for column in time_columns {
    if cells.get(column) is some(cell) and has_leading_zero(cell) {
      fail invalid(
        line,
        "{column}: can't start with 0",
        hint: "times are in minutes, so 08:00 is 480",
      )
    }
  }
}

// This looks at just the digits, since a number may have spaces or a sign before them.
fn has_leading_zero(cell: [u8]) -> Bool {
  cell.first_where(byte => byte.is_digit()) is some('0') and cell.count(byte => byte.is_digit()) > 1
}
