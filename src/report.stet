// Lays a roster out as a summary for the terminal.
import unicode
import ./links { Link }
import ./rosters { Roster }

pub fn summary(roster: Roster) -> Text {
  depot_table(roster) + loan_list(roster) + failure_list(roster)
}

fn depot_table(roster: Roster) -> Text {
  var rows: List<List<Text>> = [["Depot", "Duties", "Crews", "Rows", "Lends", "Borrows", "Result"]]
  for position, outcome in roster.outcomes {
    depot = outcome.depot()
    given: List<Text> = [depot.name, "{depot.duties.size}", "{depot.crews}"]
    rows.push(
      given + match outcome {
        :built(link) => staffing_cells(roster, position, link)
        :failed(_, _) => ["-", "-", "-", "builder failed"]
      }
    )
  }

  unicode.format_table(rows, [:left, :right, :right, :right, :right, :right])
}

fn staffing_cells(roster: Roster, position: Size, link: Link) -> List<Text> {
  lends = roster.loans.sum(loan => if loan.lender == position { loan.crews } else { 0 })
  borrows = roster.loans.sum(loan => if loan.borrower == position { loan.crews } else { 0 })
  spare = link.depot.crews - link.row_count() - lends + borrows
  verdict: Text = if spare > 0 {
    "{spare} spare"
  } else if spare < 0 {
    "{-spare} short"
  } else {
    "covered"
  }

  ["{link.row_count()}", "{lends}", "{borrows}", verdict]
}

fn loan_list(roster: Roster) -> Text {
  section("Proposed loans", roster.loans.map(loan => {
    lender = roster.outcomes[loan.lender].depot()
    borrower = roster.outcomes[loan.borrower].depot()
    "{lender.name} lends {loan.crews.with_noun("crew", "crews")} to {borrower.name}"
  }))
}

fn failure_list(roster: Roster) -> Text {
  var lines = List<Text>()
  for outcome in roster.outcomes {
    if outcome is :failed(depot, reason) {
      lines.push("{depot.name}: its builder {reason.message()}")
    }
  }

  section("Failed, and left out of the roster", lines)
}

fn section(title: Str, lines: [Text]) -> Text {
  if lines.is_empty() { return "" }
  "\n{title}:\n" + lines.map(line => "  {line}\n").join("")
}
