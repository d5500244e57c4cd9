// Reads the planners' two CSV files.
import csv
import unicode
import ./depots { Day, Depot, Duty, Name, Rest, SignOff, SignOn }

data DepotRow { depot: Name, crews: Size, min_rest: Rest }
data DutyRow { duty: Name, depot: Name, day: Day, sign_on: SignOn, sign_off: SignOff }

DepotRow is csv.Csv
DutyRow is csv.Csv

pub data InvalidInput { message: Text }

// Returns the depots in the file's order, with no duties yet.
pub fn parse_depots(text: Str) -> List<Depot> {
  var found = List<Depot>(), names = Set<Text>()
  for (line, row) in parse_rows<DepotRow>(text) {
    if not names.add(unicode.name_key(row.depot)) {
      fail invalid(line, "depot {row.depot} is listed twice")
    }

    found.push(Depot { name: row.depot, crews: row.crews, min_rest: row.min_rest })
  }

  found
}

// Gives each duty in the file to its depot. A duty is known by its name and day, and one that two
// depots both listed would end up in two links.
pub fn add_duties(edit all_depots: [Depot], text: Str) {
  var positions = Map<Text, Size>(), seen = Set<(Text, Day)>()
  for position, depot in all_depots { positions[unicode.name_key(depot.name)] = position }

  for (line, row) in parse_rows<DutyRow>(text) {
    position = positions.get(unicode.name_key(row.depot))
      else fail invalid(line, "depot {row.depot} isn't in the depots file")
    if row.sign_off <= row.sign_on {
      fail invalid(line, "sign_off has to be after sign_on (add 1440 for the next day)")
    }

    if not seen.add((unicode.name_key(row.duty), row.day)) {
      fail invalid(line, "duty {row.duty} is listed twice on {row.day}")
    }

    duty = Duty { name: row.duty, day: row.day, sign_on: row.sign_on, sign_off: row.sign_off }
    all_depots[position].duties.push(duty)
  }
}

// Returns each row with its line number. The header is checked even if no rows follow it, or an
// empty duties file would make every crew look spare.
fn parse_rows<Row: csv.Csv + Owned>(text: Str) -> List<(Size, Row)> {
  var rows = List<(Size, Row)>()
  {
    var reader = csv.named_reader(text, ',')
    reader.rename_columns(name => name.trim().lower_ascii())
    for column in csv.column_names<Row>() {
      if not reader.names.has(column) {
        fail InvalidInput { message: "there's no column named {column}" }
      }
    }

    while reader.next() {
      rows.push((reader.line, reader.decode<Row>(csv.RecordOptions { trim_cells: true })))
    }
  } catch e {
    fail match e {
      InvalidInput(problem) => problem
      csv.ParseError(problem) => InvalidInput { message: "{problem}" }
      csv.RecordError(problem) => InvalidInput { message: "{problem}" }
    }
  }

  rows
}

fn invalid(line: Size, reason: Str) -> InvalidInput {
  InvalidInput { message: "{reason}, on line {line}" }
}
