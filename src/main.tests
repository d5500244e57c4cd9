// These tests run the real main on a simulated machine.
import exec { Script }
import server/scenarios { CommandResult, read_file, run_command, write_file }

const depots_csv = "depot,crews,min_rest\nAshford,3,720\nDover,1,720\n"

const duties_csv = """
  duty,depot,day,sign_on,sign_off
  A1,Ashford,mon,360,840
  D1,Dover,mon,300,780
  D2,Dover,sun,900,1380
  """

const plan_command = "plan --depots depots.csv --duties duties.csv --out roster.csv"

const ashford_rows = "depot,row,mon,tue,wed,thu,fri,sat,sun\nAshford,1,A1,,,,,,\n"
const dover_rows = "Dover,1,D1,,,,,,D2\nDover,2,,,,,,,\n"

// A builder that has no script is this same program.
fn with_tool(scene: fn()) {
  files: [(Str, [u8])] = [
    ("depots.csv", depots_csv),
    ("duties.csv", duties_csv),
    ("roster.csv", "last week's"),
  ]
  scenarios.run(main, autostart: false, files: files, other_programs: _ => main(), scene)
}

test "plan runs a builder for each depot, writes the roster and proposes loans" with scenarios {
  summary = """
    Depot    Duties  Crews  Rows  Lends  Borrows  Result
    Ashford       1      3     1      1        0  1 spare
    Dover         2      1     2      0        1  covered

    Proposed loans:
      Ashford lends 1 crew to Dover

    """
  with_tool(() => {
    expect run_command(plan_command) == CommandResult { stdout: summary }
    expect read_file("roster.csv") == ashford_rows + dover_rows
  })
}

test "a depot whose builder crashes is named, and left out of the roster and the loans"
    with scenarios {
  with_tool(() => {
    answer = `{"rows":[[0,null,null,null,null,null,null]]}`
    crash = Script { steps: [:read_to_end, :stdout(answer)], code: 101 }
    Exec.register_once("/proc/self/exe", crash)
    result = run_command(plan_command)
    expect result.exit_code == 1 and not result.stdout.contains("Proposed loans")
    expect result.stdout.ends_with("  Ashford: its builder exited with code 101\n")
    expect read_file("roster.csv") == "depot,row,mon,tue,wed,thu,fri,sat,sun\n" + dover_rows
  })
}

test "--builder chooses the program, and --time-limit how long it gets" with scenarios {
  with_tool(() => {
    answer = `{"rows":[[0,null,null,null,null,null,null]]}`
    Exec.register("slow", Script { steps: [:read_to_end, :sleep(4s), :stdout(answer)] })
    expect run_command("{plan_command} --builder slow --time-limit 3s").stdout
      .contains("Ashford: its builder ran past the time limit")
    _ = run_command("{plan_command} --builder slow --time-limit 5s")
    expect read_file("roster.csv") == ashford_rows
  })
}

fn expect_refusal(command: Str, message: Str) {
  expect run_command(command) == CommandResult { exit_code: 2, stderr: "roster: {message}\n" }
  expect read_file("roster.csv") == "last week's"
}

test "bad input is refused, and changes nothing" with scenarios {
  with_tool(() => {
    expect_refusal(plan_command.replace("depots.csv", "x"), `"x": no such file or folder`)
    expect_refusal(
      plan_command.replace("roster.csv", "./duties.csv"),
      "--out would overwrite duties.csv",
    )
    expect run_command("{plan_command} --time-limit 0s").exit_code == 2

    write_file("duties.csv", duties_csv.replace("D2,Dover", "D2,Deal"))
    expect_refusal(plan_command, "duties.csv: depot Deal isn't in the depots file, on line 4")
  })
}

test "a roster that can't be saved is reported" with scenarios {
  with_tool(() => {
    result = run_command(plan_command.replace("roster.csv", "nowhere/roster.csv"))
    expect result.exit_code == 3 and result.stderr.starts_with("roster: couldn't save the roster")
  })
}

test "link answers one depot's request" with scenarios {
  duty = `{"name":"A1","day":"tue","sign_on":360,"sign_off":840}`
  request = `{"name":"Ashford","crews":1,"min_rest":720,"duties":[` + duty + "]}"
  with_tool(() => {
    expect run_command("link", input: request)
      == CommandResult { stdout: `{"rows":[[null,0,null,null,null,null,null]]}` + "\n" }

    cut_short = run_command("link", input: request.first_bytes(60))
    expect cut_short.exit_code == 2 and cut_short.stdout == ""
  })
}
