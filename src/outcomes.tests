import ./samples { depot, duty }

const good_answer = `{"rows":[[0,null,null,null,null,null,null]]}`

fn exited(status: exec.ExitStatus, output: Str, complete: Bool = true) -> Ending {
  :exited(exec.RunResult { status, complete }, copy output.bytes)
}

fn verdict(ending: Ending) -> Text {
  match judge(depot(720, [duty(:mon, 360, 840)]), ending) {
    :built(link) => "{link.row_count()} row"
    :failed(_, reason) => reason.message()
  }
}

test "even a whole, valid answer counts only if the builder then exits with 0" {
  expect verdict(exited(:exited(0), good_answer)) == "1 row"
  expect verdict(exited(:exited(3), good_answer)) == "exited with code 3"
  expect verdict(exited(:killed(11), good_answer)) == "was killed by signal 11"
  expect verdict(exited(:exited(0), good_answer, complete: false))
    .starts_with("left a process running")
}

test "nor does it count if the library stopped the builder" {
  status: exec.ExitStatus = each(:canceled, :needs_terminal, :timed_out, :too_large)
  expect verdict(exited(status, good_answer)) == "was stopped before it finished"
}

test "a builder that passes a limit fails for that reason" {
  expect verdict(:late) == "ran past the time limit"
  expect verdict(:too_long) == "printed far more than a link"
}

test "a builder that exits with 0 isn't taken at its word" {
  expect verdict(exited(:exited(0), "")).starts_with("gave an answer that can't be read")
  expect verdict(exited(:exited(0), good_answer.replace("0", "-1")))
    .starts_with("gave an answer that can't be read")
  expect verdict(exited(:exited(0), `{"rows":[]}`)) == "gave a link in which a duty is left out"
}
