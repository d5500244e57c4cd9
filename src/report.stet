// Lays a roster out as a summary for the terminal.
import unicode
import ./builder
import ./fewest
import ./links { Link }
import ./loans { Loan, borrowed, lent }
import ./outcomes { Outcome }
import ./rosters { Roster, spare_crews }

const alignments: [unicode.Align] = [:left, :right, :right, :right, :right, :right]

// The cells of a depot's line in the table, as bytes.
spec fn depot_cells(outcome: Outcome, made: [Loan], position: Int) -> List<List<u8>> {
  depot = outcome.depot()
  spare = spare_crews(outcome, made, position)
  given: List<List<u8>> = [
    depot.name,
    signed_decimal(depot.duties.size),
    signed_decimal(depot.crews),
  ]
  :built(link) = outcome else return given + ["-", "-", "-", "builder failed"]
  given + [
    signed_decimal(link.slots.size / 7),
    signed_decimal(lent(made, position)),
    signed_decimal(borrowed(made, position)),
    if spare == 0 {
      "covered"
    } else {
      signed_decimal(spare.abs()) + if spare > 0 { " spare" } else { " short" }
    },
  ]
}

spec fn loan_line(all_outcomes: [Outcome], loan: Loan) -> [u8] {
  lender = all_outcomes.get(loan.lender) else return ""
  borrower = all_outcomes.get(loan.borrower) else return ""
  crews = decimal_with_commas(loan.crews) + if loan.crews == 1 { " crew" } else { " crews" }
  ending: [u8] = if loan.is_from_partner { " (partner)\n" } else { "\n" }
  "  " + lender.depot().name + " lends " + crews + " to " + borrower.depot().name + ending
}

spec fn floor_line(outcome: Outcome) -> [u8] {
  :built(link) = outcome else return ""
  depot = link.depot
  has_a_limit =
    not (depot.max_duties is none and depot.max_minutes is none and depot.max_run is none)
  (rows, floor) = (link.slots.size / 7, fewest.floor(depot))
  if not (has_a_limit and depot.duties.size > 8 and rows > floor) { return "" }
  "  "
    + depot.name
    + ": "
    + signed_decimal(rows)
    + " rows, and no link has fewer than "
    + signed_decimal(floor)
    + "\n"
}

spec fn failure_line(outcome: Outcome) -> [u8] {
  :failed(depot, reason) = outcome else return ""
  "  " + depot.name + ": its builder " + reason.message() + "\n"
}

spec fn loans_text(all_outcomes: [Outcome], made: [Loan]) -> [u8] {
  if made.is_empty() { return "" }
  "\nProposed loans:\n" + made.flat_map(loan => loan_line(all_outcomes, loan))
}

spec fn floors_text(all_outcomes: [Outcome]) -> [u8] {
  lines = all_outcomes.flat_map(outcome => floor_line(outcome))
  if lines.is_empty() { "" } else { "\nMay have more rows than needed:\n" + lines }
}

spec fn failures_text(all_outcomes: [Outcome]) -> [u8] {
  if all_outcomes.all(outcome => outcome is :built(_)) { return "" }
  "\nFailed, and left out of the roster:\n"
    + all_outcomes.flat_map(outcome => failure_line(outcome))
}

pub fn summary(roster: Roster) -> Text {
  claim result
    == unicode.format_table(depot_rows(roster), alignments)
      + loans_text(roster.outcomes, roster.loans)
      + floors_text(roster.outcomes)
      + failures_text(roster.outcomes)

  // No depot's duties go missing from the roster without the summary saying so.
  claim every position, outcome in roster.outcomes {
    if outcome is :failed(depot, _) { result.bytes.contains(depot.name.bytes + ": its builder ") }
  } by {
    failure_is_named(
      unicode.format_table(depot_rows(roster), alignments)
        + loans_text(roster.outcomes, roster.loans)
        + floors_text(roster.outcomes),
      roster.outcomes,
      position,
    )
  }

  unicode.format_table(depot_rows(roster), alignments)
    + loan_list(roster)
    + floor_list(roster)
    + failure_list(roster)
}

fn depot_rows(roster: Roster) -> List<List<Text>> {
  claim result.size == roster.outcomes.size + 1
  claim result[0] == ["Depot", "Duties", "Crews", "Rows", "Lends", "Borrows", "Result"]
  claim every position, outcome in roster.outcomes {
    result[position + 1].map(cell => cell.bytes) == depot_cells(outcome, roster.loans, position)
  }

  var rows: List<List<Text>> = [["Depot", "Duties", "Crews", "Rows", "Lends", "Borrows", "Result"]]
  for position, outcome in roster.outcomes {
    depot = outcome.depot()
    given: List<Text> = [depot.name, "{depot.duties.size}", "{depot.crews}"]
    rows.push(
      given + match outcome {
        :built(link) => staffing_cells(roster, position, link)
        :failed(_, _) => ["-", "-", "-", "builder failed"]
      }
    )
  }

  rows
}

fn staffing_cells(roster: Roster, position: Size, link: Link) -> List<Text> {
  lends = roster.loans.sum(loan => if loan.lender == position { loan.crews } else { 0 })
  borrows = roster.loans.sum(loan => if loan.borrower == position { loan.crews } else { 0 })
  spare = link.depot.crews - link.row_count() - lends + borrows
  verdict: Text = if spare > 0 {
    "{spare} spare"
  } else if spare < 0 {
    "{-spare} short"
  } else {
    "covered"
  }

  ["{link.row_count()}", "{lends}", "{borrows}", verdict]
}

fn loan_list(roster: Roster) -> Text {
  claim result == loans_text(roster.outcomes, roster.loans)

  lines = roster.loans.map(loan => {
    lender = roster.outcomes[loan.lender].depot()
    borrower = roster.outcomes[loan.borrower].depot()
    mark = if loan.is_from_partner { " (partner)" } else { "" }
    "{lender.name} lends {loan.crews.with_noun("crew", "crews")} to {borrower.name}{mark}"
  })

  proof flat_map_same(
    lines,
    line => "  " + line.bytes + "\n",
    roster.loans,
    loan => loan_line(roster.outcomes, loan),
  )
  section("Proposed loans", lines)
}

fn floor_list(roster: Roster) -> Text {
  claim result == floors_text(roster.outcomes)

  var lines = List<Text>()
  for outcome in roster.outcomes {
    :built(link) = outcome else continue
    depot = link.depot
    if not depot.has_limits() or depot.duties.size <= builder.max_exact_duties { continue }

    (rows, floor) = (link.row_count(), fewest.floor(depot))
    if rows > floor {
      lines.push("{depot.name}: {rows} rows, and no link has fewer than {floor}")
    }
  }

  section("May have more rows than needed", lines)
}

fn failure_list(roster: Roster) -> Text {
  claim result == failures_text(roster.outcomes)

  var lines = List<Text>()
  for outcome in roster.outcomes {
    if outcome is :failed(depot, reason) {
      lines.push("{depot.name}: its builder {reason.message()}")
    }
  }

  section("Failed, and left out of the roster", lines)
}

fn section(title: Str, lines: [Text]) -> Text {
  claim result
    == if lines.is_empty() {
      ""
    } else {
      "\n" + title + ":\n" + lines.flat_map(line => "  " + line.bytes + "\n")
    }

  if lines.is_empty() { return "" }
  "\n{title}:\n" + lines.map(line => "  {line}\n").join("")
}

proof fn failure_is_named(start: [u8], all_outcomes: [Outcome], position: Int) {
  require 0 <= position < all_outcomes.size
  claim if all_outcomes[position] is :failed(depot, _) {
    (start + failures_text(all_outcomes)).contains(depot.name.bytes + ": its builder ")
  }

  :failed(depot, reason) = all_outcomes[position] else return
  earlier = all_outcomes[..position].flat_map(outcome => failure_line(outcome))
  later = all_outcomes[position + 1..].flat_map(outcome => failure_line(outcome))
  prove all_outcomes.flat_map(outcome => failure_line(outcome))
    == earlier + failure_line(all_outcomes[position]) + later
  front = start + "\nFailed, and left out of the roster:\n" + earlier + "  "
  named = depot.name.bytes + ": its builder "
  prove start + failures_text(all_outcomes) == front + named + (reason.message() + "\n" + later)
  prove appears_at(start + failures_text(all_outcomes), named, front.size)
}
