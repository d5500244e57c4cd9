import exec { FakeExec, FakeStreams, Script, ScriptStep, Scripts }
import ./samples { depot, duty }

with Exec, Scripts = FakeExec.new(), Net = FakeStreams.new()

const answer = `{"rows":[[0,null,null,null,null,null,null]]}`

fn one_duty() -> Depot { depot(720, [duty(:mon, 360, 840)]) }

fn playing(steps: [ScriptStep]) -> Script { Script { steps: [ScriptStep.read_to_end] + steps } }

// Gives each script a depot, and allows a minute.
fn verdicts(scripts: [Script]) -> List<Text> {
  for script in scripts { Exec.register_once("builder", script) }
  build_links(scripts.map(_ => one_duty()), "builder", 1m).map(outcome => match outcome {
    :built(_) => "built"
    :failed(_, reason) => reason.message()
  })
}

test "the builders run at the same time, and each is sent its depot" {
  slow = playing([:sleep(50s), :stdout(answer)])
  started = Clock.monotonic()
  expect verdicts([slow, slow, slow]) == ["built", "built", "built"]
  expect Clock.monotonic() - started < 51s
  expect Exec.stdin_of(2) == protocol.encode_request(one_duty())
}

test "answers that arrive in pieces aren't mixed up" {
  (front, back) = (answer[..12], answer[12..])
  first = playing([:stdout(front), :sleep(2s), :stdout(back)])
  second = playing([:sleep(1s), :stdout(front), :sleep(2s), :stdout(back)])
  expect verdicts([first, second]) == ["built", "built"]
}

test "a builder that hangs or crashes fails only its own depot" {
  hangs = Script { ..playing([:stdout(answer), :sleep(24h)]), ignores_signals: true }
  crashes = Script { ..playing([:stdout(answer)]), code: 101 }
  never_reads = Script { steps: [:sleep(24h)] }
  started = Clock.monotonic()
  expect verdicts([hangs, crashes, playing([:sleep(59s), :stdout(answer)]), never_reads])
    == ["ran past the time limit", "exited with code 101", "built", "ran past the time limit"]
  expect Clock.monotonic() - started < 61s
}

test "a builder that can't be started fails only its own depot" {
  expect verdicts([Script { runnable: false }, playing([:stdout(answer)])])
    == ["couldn't be started: it isn't a program", "built"]
}

test "a builder that prints too much fails, even if its answer came first" {
  flood = playing([:stdout(answer), :stdout(" ".repeat(2 << 20))])
  expect verdicts([flood, playing([:stdout(answer)])]) == ["printed far more than a link", "built"]
}

test "no depots, no builders" { expect verdicts([]) == [] and Exec.calls == [] }
