// Runs the real main on a simulated machine. The tests in end_to_end/ share these helpers, and have
// a file for each subject.
import exec { Script }
import server/scenarios {
  CommandResult, check_all_or_nothing, read_file, run_command, start_command, wait, write_file,
}
import ./samples { depot_columns, duty_columns }

pub const plan_command = "plan --depots depots.csv --duties duties.csv --out roster.csv"
pub const roster_header = "depot,row,mon,tue,wed,thu,fri,sat,sun\n"

pub const weekdays = "mon tue wed thu fri"
pub const every_day = "{weekdays} sat sun"

// The files that each test starts with, and the links that they give.
pub const depots_csv = "{depot_columns}\nAshford,3,720\nDover,1,720\n"
pub const duties_csv = """
  {duty_columns}
  A1,Ashford,mon,360,840
  D1,Dover,mon,300,780
  D2,Dover,sun,900,1380
  """

const ashford_rows = "Ashford,1,A1,,,,,,\n"
const dover_rows = "Dover,1,D1,,,,,,D2\nDover,2,,,,,,,\n"

// A builder that has no script is this same program.
pub fn with_tool(scene: fn()) {
  files: [(Str, [u8])] = [
    ("depots.csv", depots_csv),
    ("duties.csv", duties_csv),
    ("roster.csv", "last week's"),
  ]
  scenarios.run(main, autostart: false, files: files, other_programs: _ => main(), scene)
}

pub fn write_duties(rows: Str) { write_file("duties.csv", "{duty_columns}\n{rows}") }

// The lines of a duty that's worked at the same times on each of these days.
pub fn turn(name: Str, depot: Str, days: Str, sign_on: Int = 480, sign_off: Int = 960) -> Text {
  days.words().map(day => "{name},{depot},{day},{sign_on},{sign_off}\n").join("")
}

// A duty on Monday for each of these names, so each one takes a row.
pub fn mondays(depot: Str, names: Str) -> Text {
  names.words().map(name => turn(name, depot, "mon", 360, 840)).join("")
}

pub fn expect_summary(depots: Str, duties: Str, summary: Str) {
  with_tool(() => {
    write_file("depots.csv", depots)
    write_duties(duties)
    expect run_command(plan_command) == CommandResult { stdout: summary }
  })
}

test "plan runs a builder for each depot, writes the roster and proposes loans" with scenarios {
  summary = """
    Depot    Duties  Crews  Rows  Lends  Borrows  Result
    Ashford       1      3     1      1        0  1 spare
    Dover         2      1     2      0        1  covered

    Proposed loans:
      Ashford lends 1 crew to Dover

    """
  with_tool(() => {
    expect run_command(plan_command) == CommandResult { stdout: summary }
    expect read_file("roster.csv") == roster_header + ashford_rows + dover_rows
  })
}

test "a depot whose builder crashes is named, and left out of the roster and the loans"
    with scenarios {
  with_tool(() => {
    answer = `{"rows":[[0,null,null,null,null,null,null]]}`
    crash = Script { steps: [:read_to_end, :stdout(answer)], code: 101 }
    Exec.register_once("/proc/self/exe", crash)
    result = run_command(plan_command)
    expect result.exit_code == 1 and not result.stdout.contains("Proposed loans")
    expect result.stdout.ends_with("  Ashford: its builder exited with code 101\n")
    expect result.stderr == "roster: the builder failed for Ashford\n"
    expect read_file("roster.csv") == roster_header + dover_rows
  })
}

test "--builder chooses the program, and --time-limit how long it gets" with scenarios {
  with_tool(() => {
    answer = `{"rows":[[0,null,null,null,null,null,null]]}`
    Exec.register("slow", Script { steps: [:read_to_end, :sleep(4s), :stdout(answer)] })
    expect run_command("{plan_command} --builder slow --time-limit 3s").stdout
      .contains("Ashford: its builder ran past the time limit")
    _ = run_command("{plan_command} --builder slow --time-limit 5s")
    expect read_file("roster.csv") == roster_header + ashford_rows
  })
}

test "another builder's link that breaks a limit fails its depot" with scenarios {
  (column, limit, fault): (Str, Int, Str) = each(
    ("max_duties", 1, "a row has more duties than max_duties"),
    ("max_minutes", 959, "a row has more minutes of duty than max_minutes"),
    ("max_run", 1, "more duties than max_run come between clear days"),
  )
  answer = `{"rows":[[0,1,null,null,null,null,null]]}`
  rows = ["R1,Rye,mon", "R2,Rye,tue", "D1,Deal,mon", "D2,Deal,tue"].map(row => "{row},360,840\n")
  with_tool(() => {
    write_file("depots.csv", "{depot_columns},{column}\nRye,2,720,{limit}\nDeal,0,720,\n")
    write_duties(rows.join(""))
    Exec.register("other", Script { steps: [:read_to_end, :stdout(answer)] })
    result = run_command("{plan_command} --builder other")
    expect result.exit_code == 1 and not result.stdout.contains("Proposed loans")
    expect result.stdout.ends_with("  Rye: its builder gave a link in which {fault}\n")
    expect read_file("roster.csv") == roster_header + "Deal,1,D1,D2,,,,,\n"
  })
}

test "if every builder fails, the roster isn't replaced or created" with scenarios {
  summary = """
    Depot  Duties  Crews  Rows  Lends  Borrows  Result
    Rye         1      1     -      -        -  builder failed
    Deal        0      2     -      -        -  builder failed

    Failed, and left out of the roster:
      Rye: its builder couldn't be started: no such file or folder
      Deal: its builder couldn't be started: no such file or folder

    """
  stderr = """
    roster: the builder failed for Rye, Deal
    roster: every builder failed, so nothing was written

    """
  files: [(Str, [u8])] = [
    ("depots.csv", "{depot_columns}\nRye,1,720\nDeal,2,720\n"),
    ("duties.csv", "{duty_columns}\nR1,Rye,mon,360,840\n"),
  ]
  last_roster: Text? = each(roster_header + "Rye,1,R1,,,,,,\n", none)
  scenarios.run(main, autostart: false, files: files, () => {
    Exec.only_scripts = true
    if last_roster is some(text) { write_file("roster.csv", text) }
    expect run_command("{plan_command} --builder ./nosuch")
      == CommandResult { exit_code: 1, stdout: summary, stderr }
    expect read_file("roster.csv") == last_roster
  })
}

test "the roster is replaced if only an idle depot's builder succeeds, or there are no depots"
    with scenarios {
  with_tool(() => {
    write_duties("A1,Ashford,mon,360,840\n")
    Exec.register_once("/proc/self/exe", Script { steps: [:read_to_end], code: 101 })
    result = run_command(plan_command)
    expect result.exit_code == 1 and result.stderr == "roster: the builder failed for Ashford\n"
    expect read_file("roster.csv") == roster_header

    write_file("roster.csv", "last week's")
    write_file("depots.csv", "{depot_columns}\n")
    write_duties("")
    expect run_command(plan_command) is CommandResult { exit_code: 0, stderr: "", .. }
    expect read_file("roster.csv") == roster_header
  })
}

test "a roster that can't be saved is reported" with scenarios {
  with_tool(() => {
    result = run_command(plan_command.replace("roster.csv", "nowhere/roster.csv"))
    expect result.exit_code == 3 and result.stderr.starts_with("roster: couldn't save the roster")
  })
}

test "link answers one depot's request" with scenarios {
  duty = `{"name":"A1","day":"tue","sign_on":360,"sign_off":840}`
  request = `{"name":"Ashford","crews":1,"min_rest":720,"duties":[` + duty + "]}"
  with_tool(() => {
    expect run_command("link", input: request)
      == CommandResult { stdout: `{"rows":[[null,0,null,null,null,null,null]]}` + "\n" }

    cut_short = run_command("link", input: request.first_bytes(60))
    expect cut_short.exit_code == 2 and cut_short.stdout == ""
  })
}

test "link takes a rest of under an hour" with scenarios {
  duty = `{"name":"R1","day":"tue","sign_on":360,"sign_off":840}`
  request = `{"name":"Rye","crews":1,"min_rest":12,"duties":[` + duty + "]}"
  with_tool(() => {
    expect run_command("link", input: request)
      == CommandResult { stdout: `{"rows":[[null,0,null,null,null,null,null]]}` + "\n" }
  })
}

test "link refuses a time to search until that it can't read" with scenarios {
  request = `{"name":"Rye","crews":1,"min_rest":720}`
  with_tool(() => {
    result = run_command("ROSTER_SEARCH_UNTIL=soon link", input: request)
    expect result.exit_code == 2 and result.stderr.contains("ROSTER_SEARCH_UNTIL")
  })
}

test "link refuses a bad limit" with scenarios {
  column: Str = each("max_duties", "max_minutes", "max_run")
  limit: Str = each("0", "10081", "1.5", `"5"`)
  request = `{"name":"Rye","crews":1,"min_rest":720,` + "\"{column}\":{limit}}"
  with_tool(() => {
    result = run_command("link", input: request)
    expect result.exit_code == 2 and result.stdout == "" and result.stderr.contains(column)
  })
}

test "the roster is written only after every builder has exited" with scenarios {
  with_tool(() => {
    // Either one may be the last to end, by itself or at the time limit, with a link or without.
    answers: [Str] = [
      `{"rows":[[0,null,null,null,null,null,null]]}`,
      `{"rows":[[0,null,null,null,null,null,1],[null,null,null,null,null,null,null]]}`,
    ]
    var has_link = false
    for answer in answers {
      (duration, output) = (each(1s, 30s, 1h), each(answer, ""))
      script = Script { steps: [:read_to_end, :sleep(duration), :stdout(output)] }
      Exec.register_once("/proc/self/exe", script)
      if duration < 1m and output == answer { has_link = true }
    }

    _ = run_command(plan_command)
    expect Disk.draft.calls.size == if has_link { 1 } else { 0 }
    expect (read_file("roster.csv") != "last week's") == has_link
    expect before Disk.draft(_, _, _, _) {
      Exec.has_ended.calls.count(call => call.result == true) == 2
    }
  })
}

test "a run that's interrupted leaves the old roster alone" with scenarios {
  with_tool(() => {
    Exec.register_once("/proc/self/exe", Script { steps: [:sleep(1h)] })
    planner = start_command(plan_command)
    wait(10s)
    planner.signal(each(:int, :term, :kill))
    expect planner.wait_for_exit(1m) != 0
    expect read_file("roster.csv") == "last week's"
  })
}

// With no depots there's no builder to kill, so there's only one new roster. The next test has
// them.
test "a kill, a power cut or a failing disk leaves the old roster or the new one" with scenarios {
  with_tool(() => {
    write_file("depots.csv", "{depot_columns}\n")
    write_duties("")
    check_all_or_nothing(plan_command)
  })
}

// A fault may lose either stream.
fn is_named_as_failed(result: CommandResult, depot: Str) -> Bool {
  result.stderr.contains(depot) or result.stdout.contains("{depot}: its builder")
}

fn expect_linked_or_named(result: CommandResult) {
  var expected: Text = roster_header
  if not is_named_as_failed(result, "Ashford") { expected += ashford_rows }
  if not is_named_as_failed(result, "Dover") { expected += dover_rows }
  if expected == roster_header { expected = "last week's" }

  saved = read_file("roster.csv")
  if result.exit_code is 0 | 1 {
    expect saved == expected
    expect (result.exit_code == 0) == (saved == roster_header + ashford_rows + dover_rows)
  } else if saved != "last week's" and Stderr.write returned :failed(_) {
    // Both the summary and standard error were lost, so there was no way to name a depot.
    whole_links: [Str] = [ashford_rows, dover_rows, ashford_rows + dover_rows]
    expect whole_links.any(rows => saved == roster_header + rows)
  } else {
    // The command itself failed or was stopped, before or after its save.
    expect saved == "last week's" or saved == expected
  }
}

test "whatever fails, a depot's whole link is in the roster or its failure is named"
    with scenarios {
  with_tool(() => expect_linked_or_named(simulate(() => run_command(plan_command))))
}

const lost_answer = "error(Stdout.write_unbuffered, 1, failed(other))"

test "a failed depot is named even if the summary is lost" with scenarios {
  faults = "{lost_answer}, error(Stdout.write_unbuffered, 3, failed(other))"
  with_tool(() => {
    result = simulate(replay: faults, () => run_command(plan_command))
    expect result.exit_code == 3 and result.stderr.contains("the builder failed for Dover")
    expect_linked_or_named(result)
  })
}

test "with nowhere to report a failure, the roster still has only whole links" with scenarios {
  faults = "{lost_answer}, error(Stderr.write, 1, failed(other)), crash(Disk.sync_yielding, 2)"
  with_tool(() => expect_linked_or_named(simulate(replay: faults, () => run_command(plan_command))))
}
