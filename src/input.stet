// Reads the planners' two CSV files.
import csv
import system
import unicode
import ./depots { Day, Depot, Duty, MaxDuties, MaxMinutes, MaxRun, Name, Rest, SignOff, SignOn }

// Nobody asks for so short a rest, so whoever wrote it meant hours.
type GivenRest = Rest
  where it == 0 or it >= 60, "can't be 1 to 59 (times are in minutes, so 12 hours is 720)"

data DepotRow {
  depot: Name,
  crews: Size,
  min_rest: GivenRest,
  max_duties: MaxDuties?,
  max_minutes: MaxMinutes?,
  max_run: MaxRun?,
  borrows_from: Name?,
}

data DutyRow { duty: Name, depot: Name, day: Day, sign_on: SignOn, sign_off: SignOff }

DepotRow is csv.Csv
DutyRow is csv.Csv

const time_columns: [Str] = ["min_rest", "max_minutes", "sign_on", "sign_off"]
const limit_columns: [Str] = ["max_duties", "max_minutes", "max_run"]
const optional_columns: [Str] = ["max_duties", "max_minutes", "max_run", "borrows_from"]

pub data InvalidInput { message: Text }

spec fn is_same_name(a: Str, b: Str) -> Bool { unicode.name_key(a) == unicode.name_key(b) }

pub spec fn have_own_names(all_depots: [Depot]) -> Bool {
  every later, depot in all_depots {
    every earlier in 0..later { not is_same_name(all_depots[earlier].name, depot.name) }
  }
}

spec fn is_depot_in(row: DepotRow, depot: Depot) -> Bool {
  depot.name == row.depot
    and depot.crews == row.crews
    and depot.min_rest == row.min_rest
    and depot.max_duties == row.max_duties
    and depot.max_minutes == row.max_minutes
    and depot.max_run == row.max_run
}

// Whether this line's `borrows_from` names the depot at that position, and not its own. An empty
// cell names none.
spec fn names_partner(rows: [(Size, DepotRow)], at: Int, partner: Int?) -> Bool {
  (_, row) = rows.get(at) else return false
  name = row.borrows_from else return partner is none
  partner is some(position)
    and position != at
    and rows.get(position) is some((_, named))
    and is_same_name(named.depot, name)
}

// Whether these are the file's depots, in its order and with its numbers and partners.
pub spec fn are_depots_of(text: Str, all_depots: [Depot]) -> Bool {
  parse_rows<DepotRow>(text) returns rows
    and rows.size == all_depots.size
    and every at, depot in all_depots {
      is_depot_in(rows[at].1, depot) and names_partner(rows, at, depot.partner)
    }
}

// Returns the depots in the file's order, with no duties yet.
pub fn parse_depots(text: Str) -> List<Depot> {
  claim if succeeds { are_depots_of(text, result) and have_own_names(result) }
  claim if succeeds {
    every depot in result { depot.duties.is_empty() }
  }

  claim if fails and parse_rows<DepotRow>(text) returns rows {
    (any later in 0..rows.size {
      any earlier in 0..later { is_same_name(rows[earlier].1.depot, rows[later].1.depot) }
    })
      or any at, (_, row) in rows {
        row.borrows_from is not none
          and every position in 0..rows.size { not names_partner(rows, at, position) }
      }
  }

  var found = List<Depot>(), positions = Map<Text, Size>()
  rows = parse_rows<DepotRow>(text)
  for at, (line, row) in rows {
    invariant found.size == at and have_own_names(found)
    invariant every done, depot in found {
      is_depot_in(rows[done].1, depot) and depot.partner is none
    }

    invariant every key, position in positions {
      position < at and unicode.name_key(rows[position].1.depot) == key
    }

    invariant every done in 0..at { positions.get(unicode.name_key(rows[done].1.depot)) == done }

    name = unicode.name_key(row.depot)
    if positions.has(name) { fail invalid(line, "depot {row.depot} is listed twice") }

    positions[name] = at
    found.push(Depot {
      name: row.depot,
      crews: row.crews,
      min_rest: row.min_rest,
      max_duties: row.max_duties,
      max_minutes: row.max_minutes,
      max_run: row.max_run,
    })
  }

  // A partner may be listed later, so this waits until every depot is known.
  for at, (line, row) in rows {
    invariant found.size == rows.size and have_own_names(found)

    // The depots so far have their partners, and nothing else has changed.
    invariant every position, depot in found {
      is_depot_in(rows[position].1, depot)
        and if position < at {
          names_partner(rows, position, depot.partner)
        } else {
          depot.partner is none
        }
    }

    name = row.borrows_from else continue
    partner = positions.get(unicode.name_key(name))
      else fail invalid(line, "partner {name} isn't in the depots file")
    if partner == at {
      fail invalid(line, "depot {row.depot} can't be its own partner")
    }

    found[at].partner = partner
  }

  found
}

spec fn duty_in(row: DutyRow) -> Duty? {
  if row.sign_on >= row.sign_off { return none }
  Duty { name: row.duty, day: row.day, sign_on: row.sign_on, sign_off: row.sign_off }
}

// The duties of the lines that name this depot, in order.
spec fn duties_at(name: Str, rows: [(Size, DutyRow)]) -> List<Duty> {
  (_, row) = rows.last() else return []
  earlier = duties_at(name, rows[..rows.size - 1])
  if is_same_name(row.depot, name) and duty_in(row) is some(duty) {
    earlier + [duty]
  } else {
    earlier
  }
}

spec fn is_short_enough(row: DutyRow, depot: Depot) -> Bool {
  if depot.max_minutes is some(most) { row.sign_off - row.sign_on <= most }
}

// Whether this line names a depot, has a duty that fits in one of its rows, and doesn't repeat an
// earlier line's.
spec fn is_acceptable(rows: [(Size, DutyRow)], at: Int, all_depots: [Depot]) -> Bool {
  (_, row) = rows.get(at) else return false
  (any depot in all_depots {
    is_same_name(row.depot, depot.name) and is_short_enough(row, depot)
  })
    and row.sign_on < row.sign_off
    and every earlier in 0..at {
      not (is_same_name(rows[earlier].1.duty, row.duty) and rows[earlier].1.day == row.day)
    }
}

// Whether each of the file's duties is at its own depot, once and unchanged, and there are no
// others.
pub spec fn have_duties_of(text: Str, all_depots: [Depot]) -> Bool {
  parse_rows<DutyRow>(text) returns rows
    and (every at in 0..rows.size { is_acceptable(rows, at, all_depots) })
    and (every depot in all_depots { depot.duties == duties_at(depot.name, rows) })
    and all_depots.sum(depot => depot.duties.size) == rows.size
}

// No two crews are sent to work the same duty, whether they're from one depot or from two.
pub spec fn share_no_duty(all_depots: [Depot]) -> Bool {
  every a, one in all_depots {
    every b, other in all_depots {
      every i, first in one.duties {
        every j, second in other.duties {
          if is_same_name(first.name, second.name) and first.day == second.day { a == b and i == j }
        }
      }
    }
  }
}

spec fn differ_only_in_duties(a: [Depot], b: [Depot]) -> Bool {
  a.size == b.size and every at, depot in a {
    Depot { ..depot, duties: [] } == Depot { ..b[at], duties: [] }
  }
}

// Gives each duty in the file to its depot. A duty is known by its name and day, and one that two
// depots both listed would end up in two links.
pub fn add_duties(edit all_depots: [Depot], text: Str) {
  proved require have_own_names(all_depots)
    and every depot in all_depots { depot.duties.is_empty() }
  claim differ_only_in_duties(all_depots, old all_depots)
  claim if succeeds {
    have_duties_of(text, all_depots) and share_no_duty(all_depots)
  }

  claim if fails and parse_rows<DutyRow>(text) returns rows {
    any at in 0..rows.size { not is_acceptable(rows, at, old all_depots) }
  }

  var positions = Map<Text, Size>(), seen = Set<(Text, Day)>()
  for position, depot in all_depots {
    invariant every key, found in positions {
      found < position and unicode.name_key(all_depots[found].name) == key
    }

    invariant every done in 0..position { positions.has(unicode.name_key(all_depots[done].name)) }

    positions[unicode.name_key(depot.name)] = position
  }

  rows = parse_rows<DutyRow>(text)
  for at, (line, row) in rows {
    invariant every done in 0..at { is_acceptable(rows, done, old all_depots) }
    invariant every depot in all_depots { depot.duties == duties_at(depot.name, rows[..at]) }
    invariant all_depots.sum(depot => depot.duties.size) == at
    invariant share_no_duty(all_depots)
    invariant every depot in all_depots {
      every duty in depot.duties { seen.has((unicode.name_key(duty.name), duty.day)) }
    }

    invariant every key: (Text, Day) {
      seen.has(key) == any done in 0..at {
        (unicode.name_key(rows[done].1.duty), rows[done].1.day) == key
      }
    }

    position = positions.get(unicode.name_key(row.depot))
      else fail invalid(line, "depot {row.depot} isn't in the depots file")
    if row.sign_off <= row.sign_on {
      fail invalid(line, "sign_off has to be after sign_on (add 1440 for the next day)")
    }

    if not seen.add((unicode.name_key(row.duty), row.day)) {
      fail invalid(line, "duty {row.duty} is listed twice on {row.day}")
    }

    duty = Duty { name: row.duty, day: row.day, sign_on: row.sign_on, sign_off: row.sign_off }
    all_depots[position].check_length(duty) catch e { fail invalid(line, "{e}") }
    all_depots[position].duties.push(duty)
  }
}

// A line of a file, without its ending. They're numbered from 1.
data Line { number: Size, text: Str }

spec fn is_line_of(text: Str, line: Line) -> Bool {
  1 <= line.number <= text.lines().size
    and line.text == text.lines()[line.number - 1]
    and not line.text.is_empty()
}

const leniency = csv.Leniency { trim_around_quotes: true }

// Returns each row with its line number. The header is checked even if no rows follow it, or an
// empty duties file would make every crew look spare.
fn parse_rows<Row: csv.Csv + Owned>(text: Str) -> List<(Size, Row)> {
  // There's a row for each line of the file as it was given, but for the header and blank lines.
  claim if succeeds {
    result.size == text.lines().count(line => not line.is_empty()) - 1
  }

  // Each row was read from a line of its own, unchanged, and they're in the file's order.
  claim if succeeds {
    every at, (number, row) in result {
      (at == 0 or result[at - 1].0 < number) and any parse_row<Row>(_, line) returned read_row {
        line.number == number and is_line_of(text, line) and identical(read_row, row)
      }
    }
  }

  // None of those lines is the header.
  claim if succeeds {
    any header: Line {
      is_line_of(text, header) and every (number, _) in result { header.number < number }
    }
  }

  columns = csv.column_names<Row>()
  lines = filled_lines(text)
  header = lines.first() else fail no_column(columns[0])
  var reader = reader_for(header, columns), rows = List<(Size, Row)>()
  for at, line in lines[1..] {
    invariant rows.size == at
    invariant every done, (number, row) in rows {
      number == lines[done + 1].number and any parse_row<Row>(_, given) returned read_row {
        given == lines[done + 1] and identical(read_row, row)
      }
    }

    rows.push((line.number, parse_row<Row>(edit reader, line)))
  }

  rows
}

// The lines that aren't blank.
fn filled_lines(text: Str) -> List<Line> {
  claim result.size == text.lines().count(line => not line.is_empty())
  claim every at, line in result {
    is_line_of(text, line) and (at == 0 or result[at - 1].number < line.number)
  }

  var lines = List<Line>()
  for at, content in text.lines() {
    if not content.is_empty() { lines.push(Line { number: at + 1, text: content }) }
  }

  lines
}

// Returns a reader for the lines that follow this header.
fn reader_for(header: Line, columns: [Text]) -> csv.LineReader {
  refuse_lone_cr(header)
  repaired = csv.repair(header.text, ',', leniency)
  var headings = csv.reader_with_blank_lines(repaired, ',')
  _ = headings.next() catch e { fail malformed(header, e.kind) }
  if columns.any(column => limit_columns.has(column)) { check_limit_headings(header, headings.row) }

  // The reader refuses any repeated name, so the columns that aren't needed get a number for one.
  names = List.filled_by(headings.row.size, column => {
    name = headings.row[column].trim().lower_ascii()
    if columns.has(name) { name } else { "{column}" }
  })

  var reader = csv.named_line_reader_with(csv.Options { leniency, max_row_bytes: system.no_limit })
  if reader.add_line(names.join(",")) is :invalid(kind) { fail malformed(header, kind) }
  for column in columns {
    if not names.has(column) and not optional_columns.has(column) { fail no_column(column) }
  }

  reader
}

// A limit's column is optional, so a misspelled one would be ignored like any other column. So
// would one with a no-break space in front.
fn check_limit_headings(header: Line, headings: [Text]) {
  var seen = Set<Text>()
  for heading in headings {
    name = heading.trim().lower_ascii()
    if not unicode.trim(name).starts_with("max") { continue }
    if not limit_columns.has(name) {
      fail invalid(
        header.number,
        "column {heading.trim()} isn't max_duties, max_minutes or max_run",
      )
    }

    if not seen.add(name) { fail invalid(header.number, "column {name} is given twice") }
  }
}

fn parse_row<Row: csv.Csv + Owned>(edit reader: csv.LineReader, line: Line) -> Row {
  refuse_lone_cr(line)
  match reader.add_line(line.text) {
    :row => {}
    :need_input => fail malformed(line, :unclosed_quote)
    :invalid(kind) => fail malformed(line, kind)
  }

  refuse_clock_times(reader, line)
  reader.decode<Row>(csv.RecordOptions {
    allow_missing: optional_columns,
    trim_cells: true,
  }) catch e {
    // The reader's own count leaves out the blank lines.
    fail InvalidInput { message: "{csv.RecordError { ..e, line: line.number }}" }
  }
}

// 0800 would be read as 800 minutes, though whoever wrote it meant 08:00.
fn refuse_clock_times(reader: csv.LineReader, line: Line) {
  for column in time_columns {
    if reader.get(column) is some(cell) and has_leading_zero(cell) {
      problem = invalid(line.number, "{column}: can't start with 0")
      fail InvalidInput { message: "{problem.message} (times are in minutes, so 08:00 is 480)" }
    }
  }
}

// This looks at just the digits, since a number may have spaces or a sign before them.
fn has_leading_zero(cell: [u8]) -> Bool {
  cell.first_where(byte => byte.is_digit()) is some('0') and cell.count(byte => byte.is_digit()) > 1
}

// The csv library allows a lone CR between quotes, but an editor may show it as a line break.
fn refuse_lone_cr(line: Line) {
  if line.text.has('\r') { fail malformed(line, :bare_cr) }
}

fn no_column(name: Str) -> InvalidInput {
  InvalidInput { message: "there's no column named {name}" }
}

fn malformed(line: Line, kind: csv.ErrorKind) -> InvalidInput {
  problem = csv.ParseError { line: line.number, kind }
  hint = if kind is :unclosed_quote { " (a cell can't hold a line break)" } else { "" }
  InvalidInput { message: "{problem}{hint}" }
}

fn invalid(line: Size, reason: Str) -> InvalidInput {
  InvalidInput { message: "{reason}, on line {line}" }
}
