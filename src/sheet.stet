// Lays a roster out as a CSV file for planners.
import csv
import system
import ./depots { days_per_week }
import ./links { Link }
import ./outcomes { Outcome }
import ./rosters { Roster }

// Whether `text` is CSV with a header, a line for each row of each link in order, and nothing else.
pub spec fn shows_links(text: [u8], all_outcomes: [Outcome]) -> Bool {
  header: [Text] = ["depot", "row", "mon", "tue", "wed", "thu", "fri", "sat", "sun"]
  reads_back(text, [header] + all_outcomes.flat_map(outcome => lines_for(outcome)))
}

spec fn lines_for(outcome: Outcome) -> List<List<Text>> {
  :built(link) = outcome else return []
  range_list(0, link.slots.size / 7).map(row => {
    [link.depot.name, "{row + 1}"] + range_list(0, 7).map(day => name_at(link, row * 7 + day))
  })
}

// A rest day is an empty cell, which can't be mistaken for a duty since no name is blank.
spec fn name_at(link: Link, at: Int) -> Text {
  if link.slots.get(at) is some(some(position)) and link.depot.duties.get(position) is some(duty) {
    duty.name
  } else {
    ""
  }
}

// Whether a CSV reader finds these cells, once it has removed any ' that guards against a formula.
spec fn reads_back(text: [u8], lines: [List<Text>]) -> Bool {
  found = csv.table_of(text, ',')
  csv.is_table(text, ',', system.no_limit)
    and found.size == lines.size
    and every at, line in lines {
      found[at].size == line.size
        and every column, cell in line { csv.reads_back_as(found[at][column], cell, true) }
    }
}

pub fn roster_csv(roster: Roster) -> Text {
  claim shows_links(result, roster.outcomes)
  claim csv.is_formula_free(result)

  header: List<Text> = ["depot", "row", "mon", "tue", "wed", "thu", "fri", "sat", "sun"]
  to_csv([header] + roster.outcomes.flat_map(outcome => link_lines(outcome)))
}

fn link_lines(outcome: Outcome) -> List<List<Text>> {
  claim result == lines_for(outcome)

  :built(link) = outcome else return []
  List.filled_by(link.row_count(), row => row_cells(link, row))
}

fn row_cells(link: Link, row: Size) -> List<Text> {
  var cells: List<Text> = [link.depot.name, "{row + 1}"]
  for slot in link.slots[row * days_per_week..(row + 1) * days_per_week] {
    cells.push(if slot is some(duty) { link.depot.duties[duty].name } else { "" })
  }

  cells
}

fn to_csv(lines: [List<Text>]) -> Text {
  proved require every line in lines { line.size > 0 }
  claim reads_back(result, lines)
  claim csv.is_formula_free(result)

  var writer = csv.Writer.for_people(',', line_ending: :lf)
  for at, line in lines {
    // The text so far reads back as the lines so far.
    invariant csv.is_written_table(writer.pending_text(), lines[..at], ',', true)

    spec start = writer.pending_text()
    for column, cell in line {
      spec before = writer
      writer.write_cell(cell)
      proof csv.started_row_grows(writer, before, start, line, column)
    }

    proof csv.started_row_ends(writer, start, line)
    writer.end_row()
    proof csv.written_table_grows(writer.pending_text(), start, lines, at, writer)
  }

  proof csv.written_table_reads_back(writer.pending_text(), lines, ',', true)
  writer.take_text()
}
