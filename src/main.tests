// Runs the real main on a simulated machine. The tests in end_to_end/ share these helpers, and have
// a file for each subject.
import server/scenarios { CommandResult, read_file, run_command, write_file }
import ./samples { depot_columns, duty_columns }

pub const plan_command = "plan --depots depots.csv --duties duties.csv --out roster.csv"
pub const roster_header = "depot,row,mon,tue,wed,thu,fri,sat,sun\n"

pub const weekdays = "mon tue wed thu fri"
pub const every_day = "{weekdays} sat sun"

// The files that each test starts with, and the links that they give.
pub const depots_csv = "{depot_columns}\nAshford,3,720\nDover,1,720\n"
pub const duties_csv = """
  {duty_columns}
  A1,Ashford,mon,360,840
  D1,Dover,mon,300,780
  D2,Dover,sun,900,1380
  """

pub const ashford_rows = "Ashford,1,A1,,,,,,\n"
pub const dover_rows = "Dover,1,D1,,,,,,D2\nDover,2,,,,,,,\n"

// A builder that has no script is this same program.
pub fn with_files(files: [(Str, [u8])], scene: fn()) {
  scenarios.run(main, autostart: false, files: files, other_programs: _ => main(), scene)
}

pub fn with_tool(scene: fn()) {
  files: [(Str, [u8])] = [
    ("depots.csv", depots_csv),
    ("duties.csv", duties_csv),
    ("roster.csv", "last week's"),
  ]
  with_files(files, scene)
}

pub fn write_duties(rows: Str) { write_file("duties.csv", "{duty_columns}\n{rows}") }

// The lines of a duty that's worked at the same times on each of these days.
pub fn turn(name: Str, depot: Str, days: Str, sign_on: Int = 480, sign_off: Int = 960) -> Text {
  days.words().map(day => "{name},{depot},{day},{sign_on},{sign_off}\n").join("")
}

// A duty on Monday for each of these names, so each one takes a row.
pub fn mondays(depot: Str, names: Str) -> Text {
  names.words().map(name => turn(name, depot, "mon", 360, 840)).join("")
}

pub fn expect_summary(depots: Str, duties: Str, summary: Str) {
  with_tool(() => {
    write_file("depots.csv", depots)
    write_duties(duties)
    expect run_command(plan_command) == CommandResult { stdout: summary }
  })
}

test "plan runs a builder for each depot, writes the roster and proposes loans" with scenarios {
  summary = """
    Depot    Duties  Crews  Rows  Lends  Borrows  Result
    Ashford       1      3     1      1        0  1 spare
    Dover         2      1     2      0        1  covered

    Proposed loans:
      Ashford lends 1 crew to Dover

    """
  with_tool(() => {
    expect run_command(plan_command) == CommandResult { stdout: summary }
    expect read_file("roster.csv") == roster_header + ashford_rows + dover_rows
  })
}
