// When the roster is saved, and what a run leaves there if something goes wrong.
import exec { Script }
import server/scenarios {
  CommandResult, check_all_or_nothing, read_file, run_command, start_command, wait, write_file,
}
import ../main { ashford_rows, dover_rows, plan_command, roster_header, with_tool, write_duties }
import ../samples { depot_columns }

// A fault may lose either stream.
fn is_named_as_failed(result: CommandResult, depot: Str) -> Bool {
  result.stderr.contains(depot) or result.stdout.contains("{depot}: its builder")
}

fn expect_linked_or_named(result: CommandResult) {
  var expected: Text = roster_header
  if not is_named_as_failed(result, "Ashford") { expected += ashford_rows }
  if not is_named_as_failed(result, "Dover") { expected += dover_rows }
  if expected == roster_header { expected = "last week's" }

  saved = read_file("roster.csv")
  if result.exit_code is 0 | 1 {
    expect saved == expected
    expect (result.exit_code == 0) == (saved == roster_header + ashford_rows + dover_rows)
  } else if saved != "last week's" and Stderr.write returned :failed(_) {
    // Both the summary and standard error were lost, so there was no way to name a depot.
    whole_links: [Str] = [ashford_rows, dover_rows, ashford_rows + dover_rows]
    expect whole_links.any(rows => saved == roster_header + rows)
  } else {
    // The command itself failed or was stopped, before or after its save.
    expect saved == "last week's" or saved == expected
  }
}

const lost_answer = "error(Stdout.write_unbuffered, 1, failed(other))"

test "the roster is written only after every builder has exited" with scenarios {
  with_tool(() => {
    // Either one may be the last to end, by itself or at the time limit, with a link or without.
    answers: [Str] = [
      `{"rows":[[0,null,null,null,null,null,null]]}`,
      `{"rows":[[0,null,null,null,null,null,1],[null,null,null,null,null,null,null]]}`,
    ]
    var has_link = false
    for answer in answers {
      (duration, output) = (each(1s, 30s, 1h), each(answer, ""))
      script = Script { steps: [:read_to_end, :sleep(duration), :stdout(output)] }
      Exec.register_once("/proc/self/exe", script)
      if duration < 1m and output == answer { has_link = true }
    }

    _ = run_command(plan_command)
    expect Disk.draft.calls.size == if has_link { 1 } else { 0 }
    expect (read_file("roster.csv") != "last week's") == has_link
    expect before Disk.draft(_, _, _, _) {
      Exec.has_ended.calls.count(call => call.result == true) == 2
    }
  })
}

test "a roster that can't be saved is reported" with scenarios {
  with_tool(() => {
    result = run_command(plan_command.replace("roster.csv", "nowhere/roster.csv"))
    expect result.exit_code == 3 and result.stderr.starts_with("roster: couldn't save the roster")
    expect result.stdout == "" and read_file("nowhere/roster.csv") is none
    expect read_file("roster.csv") == "last week's"
  })
}

test "a run that's interrupted leaves the old roster alone" with scenarios {
  with_tool(() => {
    Exec.register_once("/proc/self/exe", Script { steps: [:sleep(1h)] })
    planner = start_command(plan_command)
    wait(10s)
    planner.signal(each(:int, :term, :kill))
    expect planner.wait_for_exit(1m) != 0
    expect read_file("roster.csv") == "last week's"
  })
}

// With no depots there's no builder to kill, so there's only one new roster. The next test has
// them.
test "a kill, a power cut or a failing disk leaves the old roster or the new one" with scenarios {
  with_tool(() => {
    write_file("depots.csv", "{depot_columns}\n")
    write_duties("")
    check_all_or_nothing(plan_command)
  })
}

test "whatever fails, a depot's whole link is in the roster or its failure is named"
    with scenarios {
  with_tool(() => expect_linked_or_named(simulate(() => run_command(plan_command))))
}

test "a failed depot is named even if the summary is lost" with scenarios {
  faults = "{lost_answer}, error(Stdout.write_unbuffered, 3, failed(other))"
  with_tool(() => {
    result = simulate(replay: faults, () => run_command(plan_command))
    expect result.exit_code == 3 and result.stderr.contains("the builder failed for Dover")
    expect_linked_or_named(result)
  })
}

test "with nowhere to report a failure, the roster still has only whole links" with scenarios {
  faults = "{lost_answer}, error(Stderr.write, 1, failed(other)), crash(Disk.sync_yielding, 2)"
  with_tool(() => expect_linked_or_named(simulate(replay: faults, () => run_command(plan_command))))
}
