// What a run makes of builders that crash, run late or give a bad link.
import exec { Script }
import server/scenarios { CommandResult, read_file, run_command, write_file }
import ../main {
  ashford_rows, dover_rows, plan_command, roster_header, with_files, with_tool, write_duties,
}
import ../samples { depot_columns, duty_columns }

test "--builder chooses the program, and --time-limit how long it gets" with scenarios {
  with_tool(() => {
    answer = `{"rows":[[0,null,null,null,null,null,null]]}`
    Exec.register("slow", Script { steps: [:read_to_end, :sleep(4s), :stdout(answer)] })
    expect run_command("{plan_command} --builder slow --time-limit 3s").stdout
      .contains("Ashford: its builder ran past the time limit")
    _ = run_command("{plan_command} --builder slow --time-limit 5s")
    expect read_file("roster.csv") == roster_header + ashford_rows
  })
}

test "a depot whose builder crashes is named, and left out of the roster and the loans"
    with scenarios {
  with_tool(() => {
    answer = `{"rows":[[0,null,null,null,null,null,null]]}`
    crash = Script { steps: [:read_to_end, :stdout(answer)], code: 101 }
    Exec.register_once("/proc/self/exe", crash)
    result = run_command(plan_command)
    expect result.exit_code == 1 and not result.stdout.contains("Proposed loans")
    expect result.stdout.ends_with("  Ashford: its builder exited with code 101\n")
    expect result.stderr == "roster: the builder failed for Ashford\n"
    expect read_file("roster.csv") == roster_header + dover_rows
  })
}

test "another builder's link that breaks a limit fails its depot" with scenarios {
  (column, limit, fault): (Str, Int, Str) = each(
    ("max_duties", 1, "a row has more duties than max_duties"),
    ("max_minutes", 959, "a row has more minutes of duty than max_minutes"),
    ("max_run", 1, "more duties than max_run come between clear days"),
  )
  answer = `{"rows":[[0,1,null,null,null,null,null]]}`
  rows = ["R1,Rye,mon", "R2,Rye,tue", "D1,Deal,mon", "D2,Deal,tue"].map(row => "{row},360,840\n")
  with_tool(() => {
    write_file("depots.csv", "{depot_columns},{column}\nRye,2,720,{limit}\nDeal,0,720,\n")
    write_duties(rows.join(""))
    Exec.register("other", Script { steps: [:read_to_end, :stdout(answer)] })
    result = run_command("{plan_command} --builder other")
    expect result.exit_code == 1 and not result.stdout.contains("Proposed loans")
    expect result.stdout.ends_with("  Rye: its builder gave a link in which {fault}\n")
    expect read_file("roster.csv") == roster_header + "Deal,1,D1,D2,,,,,\n"
  })
}

test "if every builder fails, the roster isn't replaced or created" with scenarios {
  summary = """
    Depot  Duties  Crews  Rows  Lends  Borrows  Result
    Rye         1      1     -      -        -  builder failed
    Deal        0      2     -      -        -  builder failed

    Failed, and left out of the roster:
      Rye: its builder couldn't be started: no such file or folder
      Deal: its builder couldn't be started: no such file or folder

    """
  stderr = """
    roster: the builder failed for Rye, Deal
    roster: every builder failed, so nothing was written

    """
  files: [(Str, [u8])] = [
    ("depots.csv", "{depot_columns}\nRye,1,720\nDeal,2,720\n"),
    ("duties.csv", "{duty_columns}\nR1,Rye,mon,360,840\n"),
  ]
  last_roster: Text? = each(roster_header + "Rye,1,R1,,,,,,\n", none)
  with_files(files, () => {
    Exec.only_scripts = true
    if last_roster is some(text) { write_file("roster.csv", text) }
    expect run_command("{plan_command} --builder ./nosuch")
      == CommandResult { exit_code: 1, stdout: summary, stderr }
    expect read_file("roster.csv") == last_roster
  })
}

test "the roster is replaced if only an idle depot's builder succeeds, or there are no depots"
    with scenarios {
  with_tool(() => {
    write_duties("A1,Ashford,mon,360,840\n")
    Exec.register_once("/proc/self/exe", Script { steps: [:read_to_end], code: 101 })
    result = run_command(plan_command)
    expect result.exit_code == 1 and result.stderr == "roster: the builder failed for Ashford\n"
    expect read_file("roster.csv") == roster_header

    write_file("roster.csv", "last week's")
    write_file("depots.csv", "{depot_columns}\n")
    write_duties("")
    expect run_command(plan_command) is CommandResult { exit_code: 0, stderr: "", .. }
    expect read_file("roster.csv") == roster_header
  })
}
