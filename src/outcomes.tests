import ./samples { depot, duty }

const good_answer = `{"rows":[[0,null,null,null,null,null,null]]}`

fn verdict(status: exec.ExitStatus, output: Str, complete: Bool = true) -> Text {
  run = exec.RunResult { status, complete }
  match judge(depot(720, [duty(:mon, 360, 840)]), run, output) {
    :built(link) => "{link.row_count()} row"
    :failed(_, reason) => reason.message()
  }
}

test "even a whole, valid answer counts only if the builder then exits with 0" {
  expect verdict(:exited(0), good_answer) == "1 row"
  expect verdict(:exited(3), good_answer) == "exited with code 3"
  expect verdict(:killed(11), good_answer) == "was killed by signal 11"
  expect verdict(:timed_out, good_answer) == "ran past the time limit"
  expect verdict(:canceled, good_answer) == "was stopped before it finished"
  expect verdict(:exited(0), good_answer, complete: false).starts_with("left a process running")
}

test "a builder that exits with 0 isn't taken at its word" {
  expect verdict(:exited(0), "").starts_with("gave an answer that can't be read")
  expect verdict(:exited(0), good_answer.replace("0", "-1"))
    .starts_with("gave an answer that can't be read")
  expect verdict(:exited(0), `{"rows":[]}`) == "gave a link in which a duty is left out"
}
