// The command lines and input files that a run accepts, and those that it refuses.
import csv
import exec
import server/scenarios { CommandResult, read_file, run_command, write_file }
import ../main {
  depots_csv, duties_csv, plan_command, roster_header, weekdays, with_files, with_tool,
  write_duties,
}
import ../samples { depot_columns, duty_columns }

fn expect_refusal(command: Str, message: Str) {
  expect run_command(command) == CommandResult { exit_code: 2, stderr: "roster: {message}\n" }
  expect read_file("roster.csv") == "last week's"
}

fn expect_repeat_refused(command: Str, option: Str) {
  result = run_command(command)
  expect result.exit_code == 2 and result.stdout == ""
  expect result.stderr.contains("{option} was given twice")
  expect read_file("roster.csv") == "last week's" and Exec.spawn never called
}

test "a spreadsheet's export is read, whatever its columns' order, case and spacing"
    with scenarios {
  depots = "\u{feff}Min_Rest, Note ,DEPOT,note,crews\r\n720,a, \"Ashford, Kent\" ,b, 3\r\n\r\n720,,Dover,,1\r\n"
  duties = "\u{feff}Day,Sign_Off,Depot,max_speed,Duty,Sign_On\r\n"
    + "mon,840,\"ASHFORD, KENT\",90,A1,360\r\nmon,840, dover ,90,D1,360.0\r\nmon,840,Dover,,D2,360"
  summary = """
    Depot          Duties  Crews  Rows  Lends  Borrows  Result
    Ashford, Kent       1      3     1      1        0  1 spare
    Dover               2      1     2      0        1  covered

    Proposed loans:
      Ashford, Kent lends 1 crew to Dover

    """
  with_files([("depots.csv", depots), ("duties.csv", duties)], () => {
    expect run_command(plan_command) == CommandResult { stdout: summary }
  })
}

test "a line that starts with # is a duty like any other" with scenarios {
  duties = "{duty_columns}\nR1,Rye,mon,360,840\n#2,Rye,mon,400,880\n"
  summary = """
    Depot  Duties  Crews  Rows  Lends  Borrows  Result
    Rye         2      2     2      0        0  covered

    """
  with_tool(() => {
    write_file("depots.csv", "{depot_columns}\nRye,2,720\n")
    write_file("duties.csv", duties)
    expect run_command(plan_command) == CommandResult { stdout: summary }
    saved = read_file("roster.csv") else panic("the roster is there")
    expect csv.rows(saved, ',') == csv.rows(roster_header + "Rye,1,R1,,,,,,\nRye,2,#2,,,,,,\n", ',')
  })
}

test "a time may be a plain 0, and other columns may start with one" with scenarios {
  duties = "{duty_columns},note\r\n"
    + "007,Rye,mon,0,480,\"Shed, then \"\"A\"\" road\"\r\n\r\n008,Rye,tue,60,540,0600"
  summary = """
    Depot  Duties  Crews  Rows  Lends  Borrows  Result
    Rye         2      1     1      0        0  covered

    """
  with_tool(() => {
    write_file("depots.csv", "{depot_columns}\nRye,01,0\n")
    write_file("duties.csv", duties)
    expect run_command(plan_command) == CommandResult { stdout: summary }
    expect read_file("roster.csv") == roster_header + "Rye,1,007,008,,,,,\n"
  })
}

test "bad input is refused, and changes nothing" with scenarios {
  with_tool(() => {
    expect_refusal(plan_command.replace("depots.csv", "x"), `"x": no such file or folder`)
    expect_refusal(
      plan_command.replace("roster.csv", "./duties.csv"),
      "--out would overwrite duties.csv",
    )
    expect_refusal(
      plan_command.replace("roster.csv", "depots.csv"),
      "--out would overwrite depots.csv",
    )
    expect read_file("depots.csv") == depots_csv and read_file("duties.csv") == duties_csv
    expect run_command("{plan_command} --time-limit 0s").exit_code == 2

    write_file("duties.csv", duties_csv.replace("D2,Dover", "D2,Deal"))
    expect_refusal(plan_command, "duties.csv: depot Deal isn't in the depots file, on line 4")
    write_file("depots.csv", depots_csv + "DOVER,2,720\n")
    expect_refusal(plan_command, "depots.csv: depot DOVER is listed twice, on line 4")
  })
}

test "a duty's name may be used again on another day, but not on the same one" with scenarios {
  with_tool(() => {
    write_file("depots.csv", "{depot_columns}\nRye,1,720\nDeal,1,720\n")
    write_duties("X1,Rye,mon,360,840\nX1,Deal,tue,360,840\n\nx1,Deal,mon,900,1380\n")
    expect_refusal(plan_command, "duties.csv: duty x1 is listed twice on mon, on line 5")
  })
}

test "a second duties file is refused, and doesn't take the place of the first" with scenarios {
  with_tool(() => {
    write_file("depots.csv", "{depot_columns}\nNorth,1,720\nSouth,1,720\n")
    write_file("north.csv", "{duty_columns}\nN1,North,mon,360,840\n")
    write_file("south.csv", "{duty_columns}\nS1,South,mon,360,840\nS2,South,mon,420,900\n")
    expect_repeat_refused(
      "plan --depots depots.csv --duties north.csv --duties south.csv --out roster.csv",
      "--duties",
    )
  })
}

test "any option that's given twice is refused, even with the same value" with scenarios {
  command = "{plan_command} --time-limit 30s --builder other"
  words = command.words().list()
  at = 1 + 2 * each(0..5)
  (option, value) = (words[at], words[at + 1])
  with_tool(() => expect_repeat_refused("{command} {option}{each(" ", "=")}{value}", option))
}

test "ditto marks are refused in either file, before any builder starts" with scenarios {
  duties = """
    {duty_columns},note
    R1,Rye,mon,360,840,Route learning
    R2,Rye,mon,400,880,"
    R3,Rye,mon,420,900,"

    """
  with_tool(() => {
    write_file("depots.csv", "{depot_columns}\nRye,3,720\n")
    write_file("duties.csv", duties)
    expect_refusal(
      plan_command,
      "duties.csv: a quote isn't closed, on line 3 (a cell can't hold a line break)",
    )

    write_file("depots.csv", "{depot_columns},note\nRye,1,720,\"\nDeal,2,720,\"\n")
    write_duties("R1,Rye,mon,360,840\n")
    expect_refusal(
      plan_command,
      "depots.csv: a quote isn't closed, on line 2 (a cell can't hold a line break)",
    )
    expect Exec.spawn never called
  })
}

test "clock times are refused in either file" with scenarios {
  duties = weekdays.words().map(day => "R1,Rye,{day},0800,1600\n").join("")
  problem = "can't start with 0, on line 2 (times are in minutes, so 08:00 is 480)"
  with_tool(() => {
    write_file("depots.csv", "{depot_columns}\nRye,1,720\n")
    write_duties(duties)
    expect_refusal(plan_command, "duties.csv: sign_on: {problem}")

    write_file("depots.csv", "{depot_columns}\nRye,1,0930\n")
    write_duties("R1,Rye,mon,360,840\n")
    expect_refusal(plan_command, "depots.csv: min_rest: {problem}")
  })
}

test "a rest in hours is refused" with scenarios {
  problem = "min_rest: can't be 1 to 59 (times are in minutes, so 12 hours is 720)"
  with_tool(() => {
    write_file("depots.csv", "{depot_columns}\nAshford,2,12\n")
    write_duties("AL,Ashford,mon,840,1320\nAE,Ashford,tue,240,720\n")
    expect_refusal(plan_command, "depots.csv: {problem}, on line 2")

    write_file("depots.csv", "{depot_columns}\nRye,1,720\nAshford,1,{each(1, 59)}\n")
    expect_refusal(plan_command, "depots.csv: {problem}, on line 3")
  })
}

test "a misspelled limit is refused" with scenarios {
  with_tool(() => {
    write_file("depots.csv", "{depot_columns},max_duties,max_hours\nRye,2,720,5,44\n")
    write_duties("R1,Rye,mon,360,840\n")
    expect_refusal(
      plan_command,
      "depots.csv: column max_hours isn't max_duties, max_minutes or max_run, on line 1",
    )
  })
}

test "a duty that's longer than its depot's max_minutes is refused by plan and by link"
    with scenarios {
  duties = "{duty_columns}\nR1,Rye,mon,360,840\nR2,Rye,tue,360,841\n"
  duty = `{"name":"R2","day":"tue","sign_on":360,"sign_off":841}`
  request = `{"name":"Rye","crews":2,"min_rest":720,"max_minutes":480,"duties":[` + duty + "]}"
  problem = "duty R2 lasts 481 minutes, but its depot's max_minutes is 480"
  with_tool(() => {
    write_file("depots.csv", "{depot_columns},max_minutes\nRye,2,720,480\n")
    write_file("duties.csv", duties)
    expect_refusal(plan_command, "duties.csv: {problem}, on line 3")
    expect run_command("link", input: request)
      == CommandResult { exit_code: 2, stderr: "roster: {problem}\n" }
  })
}

test "an unknown partner, a depot that names itself and a second borrows_from are refused"
    with scenarios {
  (more_columns, rows, problem): (Str, Str, Str) = each(
    (
      "",
      "Ashford,3,720,\nDover,0,720,Ashfrod\n",
      "partner Ashfrod isn't in the depots file, on line 3",
    ),
    ("", "Ashford,3,720,\nDover,1,720,DOVER\n", "depot Dover can't be its own partner, on line 3"),
    (
      ",Borrows_From",
      "Ashford,3,720,,\nDover,0,720,Ashford,Ashford\n",
      "two columns have the same name, on line 1",
    ),
  )
  with_tool(() => {
    write_file("depots.csv", "{depot_columns},borrows_from{more_columns}\n{rows}")
    write_duties("D1,Dover,mon,360,840\n")
    expect_refusal(plan_command, "depots.csv: {problem}")
    expect Exec.spawn never called
  })
}
