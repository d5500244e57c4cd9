// Reads a CSV file that has a header, and then a row on each line.
import csv
import system

// What a kind of row asks of its file, beyond a column for each field and a value in each cell.
pub trait RowRules {
  // The columns that a file may lack.
  const optional_columns: [Str] = []

  // These see the text as it was written, before any of it is decoded.
  check_headings(headings: [Text], line: Size) fails InvalidInput
  check_cells(cells: csv.LineReader, line: Size) fails InvalidInput
}

pub data InvalidInput { message: Text }

// A line of a file, without its ending. They're numbered from 1.
data Line { number: Size, text: Str }

spec fn is_line_of(text: Str, line: Line) -> Bool {
  1 <= line.number <= text.lines().size
    and line.text == text.lines()[line.number - 1]
    and not line.text.is_empty()
}

const leniency = csv.Leniency { trim_around_quotes: true }

// Returns each row with its line number. The header is checked even if no rows follow it, or an
// empty file would pass for one that lists nothing.
pub fn parse_rows<Row: RowRules + csv.Csv + Owned>(text: Str) -> List<(Size, Row)> {
  // There's a row for each line of the file as it was given, but for the header and blank lines.
  claim if succeeds {
    result.size == text.lines().count(line => not line.is_empty()) - 1
  }

  // Each row was read from a line of its own, unchanged, and they're in the file's order.
  claim if succeeds {
    every at, (number, row) in result {
      (at == 0 or result[at - 1].0 < number) and any parse_row<Row>(_, line) returned read_row {
        line.number == number and is_line_of(text, line) and identical(read_row, row)
      }
    }
  }

  // None of those lines is the header.
  claim if succeeds {
    any header: Line {
      is_line_of(text, header) and every (number, _) in result { header.number < number }
    }
  }

  columns = csv.column_names<Row>()
  lines = filled_lines(text)
  header = lines.first() else fail no_column(columns[0])
  var reader = reader_for<Row>(header, columns), rows = List<(Size, Row)>()
  for at, line in lines[1..] {
    invariant rows.size == at
    invariant every done, (number, row) in rows {
      number == lines[done + 1].number and any parse_row<Row>(_, given) returned read_row {
        given == lines[done + 1] and identical(read_row, row)
      }
    }

    rows.push((line.number, parse_row<Row>(edit reader, line)))
  }

  rows
}

// The lines that aren't blank.
fn filled_lines(text: Str) -> List<Line> {
  claim result.size == text.lines().count(line => not line.is_empty())
  claim every at, line in result {
    is_line_of(text, line) and (at == 0 or result[at - 1].number < line.number)
  }

  var lines = List<Line>()
  for at, content in text.lines() {
    if not content.is_empty() { lines.push(Line { number: at + 1, text: content }) }
  }

  lines
}

// Returns a reader for the lines that follow this header.
fn reader_for<Row: RowRules>(header: Line, columns: [Text]) -> csv.LineReader {
  refuse_lone_cr(header)
  repaired = csv.repair(header.text, ',', leniency)
  var headings = csv.reader_with_blank_lines(repaired, ',')
  _ = headings.next() catch e { fail malformed(header, e.kind) }
  Row.check_headings(headings.row, header.number)

  // The reader refuses any repeated name, so the columns that aren't needed get a number for one.
  names = List.filled_by(headings.row.size, column => {
    name = headings.row[column].trim().lower_ascii()
    if columns.has(name) { name } else { "{column}" }
  })

  var reader = csv.named_line_reader_with(csv.Options { leniency, max_row_bytes: system.no_limit })
  if reader.add_line(names.join(",")) is :invalid(kind) { fail malformed(header, kind) }
  for column in columns {
    if not names.has(column) and not Row.optional_columns.has(column) { fail no_column(column) }
  }

  reader
}

fn parse_row<Row: RowRules + csv.Csv + Owned>(edit reader: csv.LineReader, line: Line) -> Row {
  refuse_lone_cr(line)
  match reader.add_line(line.text) {
    :row => {}
    :need_input => fail malformed(line, :unclosed_quote)
    :invalid(kind) => fail malformed(line, kind)
  }

  Row.check_cells(reader, line.number)
  reader.decode<Row>(csv.RecordOptions {
    allow_missing: Row.optional_columns,
    trim_cells: true,
  }) catch e {
    // The reader's own count leaves out the blank lines.
    fail InvalidInput { message: "{csv.RecordError { ..e, line: line.number }}" }
  }
}

// The csv library allows a lone CR between quotes, but an editor may show it as a line break.
fn refuse_lone_cr(line: Line) {
  if line.text.has('\r') { fail malformed(line, :bare_cr) }
}

fn no_column(name: Str) -> InvalidInput {
  InvalidInput { message: "there's no column named {name}" }
}

fn malformed(line: Line, kind: csv.ErrorKind) -> InvalidInput {
  problem = csv.ParseError { line: line.number, kind }
  hint = if kind is :unclosed_quote { " (a cell can't hold a line break)" } else { "" }
  InvalidInput { message: "{problem}{hint}" }
}

pub fn invalid(line: Size, reason: Str, hint: Str = "") -> InvalidInput {
  aside = if hint.is_empty() { "" } else { " ({hint})" }
  InvalidInput { message: "{reason}, on line {line}{aside}" }
}
