// The loans that a run proposes, with partners and without.
import exec { Script }
import random
import server/scenarios { read_file, run_command, write_file }
import ../main {
  duties_csv, expect_summary, mondays, plan_command, turn, weekdays, with_tool, write_duties,
}
import ../samples { depot_columns }

const partners_header = "{depot_columns},borrows_from\n"

test "the shortest depot borrows first, and a tie goes to the one that's listed first"
    with scenarios {
  duties = mondays("Rye", "R1")
    + mondays("Deal", "D1 D2 D3")
    + mondays("Hythe", "H1 H2 H3")
    + mondays("Ashford", "A1")
  summary = """
    Depot    Duties  Crews  Rows  Lends  Borrows  Result
    Rye           1      0     1      0        0  1 short
    Deal          3      0     3      0        2  1 short
    Hythe         3      0     3      0        2  1 short
    Ashford       1      3     1      2        0  covered
    Lydd          0      2     0      2        0  covered

    Proposed loans:
      Ashford lends 2 crews to Deal
      Lydd lends 2 crews to Hythe

    """
  expect_summary(
    "{depot_columns}\nRye,0,720\nDeal,0,720\nHythe,0,720\nAshford,3,720\nLydd,2,720\n",
    duties,
    summary,
  )
}

test "a short depot borrows from its partner, though another has more to spare" with scenarios {
  duties = mondays("Ashford", "A1")
    + mondays("Brighton", "B1")
    + mondays("Dover", "D1 D2 D3")
    + mondays("Rye", "R1 R2")
  summary = """
    Depot     Duties  Crews  Rows  Lends  Borrows  Result
    Ashford        1      4     1      2        0  1 spare
    Brighton       1      6     1      1        0  4 spare
    Dover          3      1     3      0        2  covered
    Rye            2      1     2      0        1  covered

    Proposed loans:
      Ashford lends 2 crews to Dover (partner)
      Brighton lends 1 crew to Rye

    """
  expect_summary(
    "{partners_header}Ashford,4,720,\nBrighton,6,720,\nDover,1,720,Ashford\nRye,1,720,\n",
    duties,
    summary,
  )
}

test "depots may share a partner that's listed later, and the other loans come from what's left"
    with scenarios {
  duties = mondays("Rye", "R1 R2")
    + mondays("Dover", "D1 D2 D3")
    + mondays("Lewes", "L1 L2 L3")
    + mondays("Brighton", "B1")
    + mondays("Ashford", "A1 A2")
  summary = """
    Depot     Duties  Crews  Rows  Lends  Borrows  Result
    Rye            2      1     2      0        1  covered
    Dover          3      0     3      0        3  covered
    Lewes          3      1     3      0        2  covered
    Brighton       1      4     1      2        0  1 spare
    Ashford        2      7     2      4        0  1 spare

    Proposed loans:
      Ashford lends 1 crew to Rye (partner)
      Ashford lends 3 crews to Dover (partner)
      Brighton lends 2 crews to Lewes

    """
  expect_summary(
    "{partners_header}Rye,1,720,ASHFORD\nDover,0,720,ashford\nLewes,1,720,\nBrighton,4,720,\nAshford,7,720,\n",
    duties,
    summary,
  )
}

test "two depots may name each other, and one that isn't short borrows nothing" with scenarios {
  duties = mondays("Ashford", "A1")
    + mondays("Dover", "D1 D2")
    + mondays("Brighton", "B1")
    + mondays("Rye", "R1 R2")
  summary = """
    Depot     Duties  Crews  Rows  Lends  Borrows  Result
    Ashford        1      3     1      1        0  1 spare
    Dover          2      1     2      0        1  covered
    Brighton       1      5     1      0        0  4 spare
    Rye            2      2     2      0        0  covered

    Proposed loans:
      Ashford lends 1 crew to Dover (partner)

    """
  expect_summary(
    "{partners_header}Ashford,3,720,Dover\nDover,1,720,Ashford\nBrighton,5,720,\nRye,2,720,Brighton\n",
    duties,
    summary,
  )
}

test "a partner's loan comes before that of a depot that's shorter" with scenarios {
  duties = mondays("Lewes", "L1 L2 L3 L4") + mondays("Ashford", "A1") + mondays("Rye", "R1 R2")
  summary = """
    Depot    Duties  Crews  Rows  Lends  Borrows  Result
    Lewes         4      0     4      0        3  1 short
    Ashford       1      5     1      4        0  covered
    Rye           2      1     2      0        1  covered

    Proposed loans:
      Ashford lends 1 crew to Rye (partner)
      Ashford lends 3 crews to Lewes

    """
  expect_summary(
    "{partners_header}Lewes,0,720,\nAshford,5,720,\nRye,1,720,Ashford\n",
    duties,
    summary,
  )
}

test "a partner doesn't lend on the crews that it borrowed" with scenarios {
  duties = mondays("Rye", "R1 R2") + mondays("Deal", "D1") + mondays("Ashford", "A1")
  summary = """
    Depot    Duties  Crews  Rows  Lends  Borrows  Result
    Rye           2      1     2      0        1  covered
    Deal          1      0     1      0        1  covered
    Ashford       1      6     1      2        0  3 spare

    Proposed loans:
      Ashford lends 1 crew to Rye (partner)
      Ashford lends 1 crew to Deal

    """
  expect_summary(
    "{partners_header}Rye,1,720,Ashford\nDeal,0,720,Rye\nAshford,6,720,\n",
    duties,
    summary,
  )
}

test "a partner's loan covers the rows that a limit adds" with scenarios {
  duties = mondays("Brighton", "B1") + turn("D1", "Dover", "{weekdays} sat", 360, 840)
  summary = """
    Depot     Duties  Crews  Rows  Lends  Borrows  Result
    Brighton       1      9     1      0        0  8 spare
    Dover          6      1     2      0        1  covered
    Ashford        0      3     0      1        0  2 spare

    Proposed loans:
      Ashford lends 1 crew to Dover (partner)

    """
  expect_summary(
    "{depot_columns},max_duties,borrows_from\nBrighton,9,720,,\nDover,1,720,5,Ashford\nAshford,3,720,,\n",
    duties,
    summary,
  )
}

test "a partner lends just its one spare crew, and first, though another could cover the shortage"
    with scenarios {
  (depots, other_duties, figures): (Str, Text, Str) = each(
    (
      "Ashford,3,720,\nDover,1,720,Ashford\nBrighton,5,720,\n",
      mondays("Ashford", "A1 A2"),
      """
        Ashford        2      3     2      1        0  covered
        Dover          4      1     4      0        3  covered
        Brighton       0      5     0      2        0  3 spare
        """,
    ),
    (
      "Ashford,2,720,\nBrighton,6,720,\nDover,1,720,Ashford\n",
      mondays("Ashford", "A1") + mondays("Brighton", "B1"),
      """
        Ashford        1      2     1      1        0  covered
        Brighton       1      6     1      2        0  3 spare
        Dover          4      1     4      0        3  covered
        """,
    ),
  )
  summary = """
    Depot     Duties  Crews  Rows  Lends  Borrows  Result
    {figures}

    Proposed loans:
      Ashford lends 1 crew to Dover (partner)
      Brighton lends 2 crews to Dover

    """
  expect_summary(partners_header + depots, other_duties + mondays("Dover", "D1 D2 D3 D4"), summary)
}

test "a failed depot neither lends to the depot that names it, nor borrows from its own partner"
    with scenarios {
  summary = """
    Depot    Duties  Crews  Rows  Lends  Borrows  Result
    Ashford       1      9     -      -        -  builder failed
    Deal          1      0     -      -        -  builder failed
    Dover         2      1     2      0        1  covered
    Rye           0      3     0      1        0  2 spare

    Proposed loans:
      Rye lends 1 crew to Dover

    Failed, and left out of the roster:
      Ashford: its builder exited with code 101
      Deal: its builder exited with code 101

    """
  depots = "Ashford,9,720,\nDeal,0,720,Rye\nDover,1,720,Ashford\nRye,3,720,\n"
  with_tool(() => {
    write_file("depots.csv", partners_header + depots)
    write_file("duties.csv", duties_csv + "\n" + mondays("Deal", "L1"))
    for _ in 0..2 {
      Exec.register_once("/proc/self/exe", Script { steps: [:read_to_end], code: 101 })
    }

    result = run_command(plan_command)
    expect result.exit_code == 1 and result.stdout == summary
  })
}

// The model of the loans, a crew at a time. `spare` is negative for a depot that's short.
fn model_loans(edit spare: [Int], partners: [Size?]) -> List<Text> {
  var lines = List<Text>()
  for borrower, partner in partners {
    if partner is some(lender) and model_loan(edit spare, lender, borrower) is some(line) {
      lines.push("{line} (partner)")
    }
  }

  loop {
    var lender = 0, borrower = 0
    for at, crews in spare {
      if crews > spare[lender] { lender = at }
      if crews < spare[borrower] { borrower = at }
    }

    lines.push(model_loan(edit spare, lender, borrower) else return lines)
  }
}

fn model_loan(edit spare: [Int], lender: Size, borrower: Size) -> Text? {
  var crews = 0
  while spare[lender] > 0 and spare[borrower] < 0 {
    spare[lender] -= 1
    spare[borrower] += 1
    crews += 1
  }

  if crews == 0 { return none }
  "  P{lender} lends {crews} {if crews == 1 { "crew" } else { "crews" }} to P{borrower}"
}

test "naming partners changes the loans as the model does, and never the roster" (seed: u32)
    with scenarios {
  var rng = random.new(seed), spare = List<Int>(), partners = List<Size?>()
  var plain = "", partnered = "", duties = ""
  count = 2 + rng.below(4)
  for at in 0..count {
    (crews, rows) = (rng.below(5), rng.below(5))
    partner = rng.below(count)
    spare.push(crews - rows)
    partners.push(if partner == at { none } else { partner })
    plain += "P{at},{crews},720\n"
    partnered += "P{at},{crews},720,{if partner == at { "" } else { "p{partner}" }}\n"
    for row in 0..rows { duties += mondays("P{at}", "{at}/{row}") }
  }

  expected = model_loans(edit spare, partners)
  with_tool(() => {
    write_duties(duties)
    write_file("depots.csv", "{depot_columns}\n{plain}")
    expect run_command(plan_command).exit_code == 0
    roster = read_file("roster.csv")

    write_file("roster.csv", "last week's")
    write_file("depots.csv", partners_header + partnered)
    result = run_command(plan_command)
    expect result.exit_code == 0 and read_file("roster.csv") == roster
    expect result.stdout.lines().filter(line => line.contains(" lends ")).join("\n")
      == expected.join("\n")
  })
}
