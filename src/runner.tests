import exec { FakeExec, FakeStreams, Script, ScriptStep, Scripts }
import random
import sim
import unix { FakeProcess }
import ./samples { depot, duty }

with Exec, Scripts = FakeExec.new(), Net = FakeStreams.new(), Process = FakeProcess.new()

const answer = `{"rows":[[0,null,null,null,null,null,null]]}`

fn one_duty() -> Depot { depot(720, [duty(:mon, 360, 840)]) }

fn playing(steps: [ScriptStep]) -> Script { Script { steps: [ScriptStep.read_to_end] + steps } }

// Gives each script a depot, and allows a minute.
fn verdicts(scripts: [Script]) -> List<Text> {
  for script in scripts { Exec.register_once("builder", script) }
  build_links(scripts.map(_ => one_duty()), "builder", 1m).map(outcome => match outcome {
    :built(_) => "built"
    :failed(_, reason) => reason.message()
  })
}

test "the builders run at the same time, and each is sent its depot" {
  slow = playing([:sleep(50s), :stdout(answer)])
  started = Clock.monotonic()
  expect verdicts([slow, slow, slow]) == ["built", "built", "built"]
  expect Clock.monotonic() - started < 51s
  expect Exec.stdin_of(2) == protocol.encode_request(one_duty())
}

// Monday's duty, followed by rest days to fill this many rows.
fn padded(rows: Size) -> Text {
  answer.replace("]]", "]" + ",[null,null,null,null,null,null,null]".repeat(rows - 1) + "]")
}

// Any of these answers is valid for any of these depots, so the check of a link can't hide a
// mix-up.
test "requests, answers that arrive in pieces and exit codes aren't mixed up" {
  all_depots = ["Ashford", "Dover", "Hythe"].map(name => Depot { ..one_duty(), name })
  crashed = each(0..=3)  // With 3, none does.
  for position in 0..3 {
    (front, back) = (padded(position + 1)[..12], padded(position + 1)[12..])
    script = playing([:sleep(each(1s, 2s, 4s)), :stdout(front), :sleep(2s), :stdout(back)])
    Exec.register_once("builder", Script {
      ..script,
      code: if position == crashed { 7 } else { 0 },
    })
  }

  for position, outcome in build_links(all_depots, "builder", 1m) {
    expect Exec.stdin_of(position) == protocol.encode_request(all_depots[position])
    expect outcome.depot() == all_depots[position]
    if position == crashed {
      expect outcome is :failed(_, :exit_code(7))
    } else {
      expect outcome is :built(link) and link.row_count() == position + 1
    }
  }
}

test "an answer may fill its limit of 1 MiB plus 1 KiB for each duty" {
  full = answer.pad_end((1 << 20) + 1024)
  expect verdicts([playing([:stdout(full)]), playing([:stdout(full + " ")])])
    == ["built", "printed far more than a link"]
}

test "a builder that hangs or crashes fails only its own depot" {
  hangs = Script { ..playing([:stdout(answer), :sleep(24h)]), ignores_signals: true }
  crashes = Script { ..playing([:stdout(answer)]), code: 101 }
  never_reads = Script { steps: [:sleep(24h)] }
  started = Clock.monotonic()
  expect verdicts([hangs, crashes, playing([:sleep(59s), :stdout(answer)]), never_reads])
    == ["ran past the time limit", "exited with code 101", "built", "ran past the time limit"]
  expect Clock.monotonic() - started < 61s
}

// On a busy machine, each of the planner's waits may last much longer than it asked for.
test "no late answer is taken, however long the planner is held up" (seed: u32) {
  var rng = random.new(seed)
  sim.set_max_delay(each(1ms, 1s, 20s))
  latest_ms = each(10, 30_000)
  lateness = List.filled_by(1 + rng.below(8), _ => (1 + rng.below(latest_ms)) * 1ms)
  waits_for_request = each(true, false)
  scripts = lateness.map(late => {
    steps: List<ScriptStep> = [:sleep(1m + late), :stdout(answer)]
    if waits_for_request { playing(steps) } else { Script { steps } }
  })

  for verdict in verdicts(scripts) { expect verdict == "ran past the time limit" }
}

test "a builder that can't be started fails only its own depot" {
  expect verdicts([Script { runnable: false }, playing([:stdout(answer)])])
    == ["couldn't be started: it isn't a program", "built"]
}

test "a builder that prints too much fails, even if its answer came first" {
  flood = playing([:stdout(answer), :stdout(" ".repeat(2 << 20))])
  expect verdicts([flood, playing([:stdout(answer)])]) == ["printed far more than a link", "built"]
}

test "among hundreds that hang, a builder that ends just in time keeps its link" {
  sim.set_max_delay(0ms)
  in_time = playing([:sleep(59.9s), :stdout(answer)])
  scripts = List.filled_by(250, position => if position % 83 == 0 {
    in_time
  } else {
    playing([:sleep(24h)])
  })

  started = Clock.monotonic()
  for position, verdict in verdicts(scripts) {
    expect verdict == if position % 83 == 0 { "built" } else { "ran past the time limit" }
  }

  expect Clock.monotonic() - started < 61s
}

test "no depots, no builders" { expect verdicts([]) == [] and Exec.calls == [] }
