// The command line, the files and the exit codes.
import cli
import exec
import io
import system
import ./builder
import ./depots { Depot }
import ./input
import ./outcomes { Outcome }
import ./protocol
import ./report
import ./rosters { Roster }
import ./runner
import ./sheet

// Builds each depot's cyclic roster link, and proposes loans of crews between depots.
type Action =
  | plan(Plan)  // build every depot's link, write the roster and print a summary
  | link        // build one depot's link, from JSON on standard input (plan runs this)

data Plan {
  depots: cli.File,  // a CSV file with depot, crews and min_rest, and any limits or borrows_from
  duties: cli.File,  // a CSV file with the columns duty, depot, day, sign_on and sign_off
  out: cli.File,  // where to write the roster, as CSV
  time_limit: TimeLimit = 60s,  // how long each builder may take
  builder: cli.Setting?,  // a program to run in place of the built-in builder
}

type TimeLimit = Duration where it > 0s, "has to be more than 0s"

Action is cli.Cli
Plan is cli.Cli { builder as "--builder PROGRAM" }

table Exit       | code: u8 {
  done           | 0
  builder_failed | 1
  bad_input      | 2
  output_lost    | 3
}

data Failure { exit: Exit, message: Text }

// The roster isn't saved until `build_links` has seen every builder exit, it shows just their
// links, and there's no other way to write it. Starting a child counts as using files, since its
// streams could be files.
claim before io.save(_, contents, _) {
  any runner.build_links(_, _, _) returned all_outcomes {
    sheet.shows_links(contents, all_outcomes)
  }
}

// A run in which every builder fails never changes the roster.
claim before io.save(_, _, _) {
  any runner.build_links(_, _, _) returned all_outcomes { not have_all_failed(all_outcomes) }
}

// A depot that asks for any rest is never planned with less than an hour of it.
claim before runner.build_links(given, _, _) {
  every depot in given { depot.min_rest == 0 or depot.min_rest >= 60 }
}

claim before runner.build_links(_, _, _) { not runner.build_links called }
claim never uses programs except [runner.build_links]
claim never uses files except [files.read, io.save, exec.start]

fn plan(options: Plan) -> Exit {
  claim before runner.build_links(given, _, time_limit) {
    time_limit == options.time_limit and is_read_from(options.depots, options.duties, given)
  }

  claim before io.save(path, _, is_durable) { path == options.out.path() and is_durable }
  claim if succeeds {
    any runner.build_links(_, _, _) returned all_outcomes {
      have_all_failed(all_outcomes) or io.save returned _
    }
  }

  claim if succeeds {
    any runner.build_links(_, _, _) returned all_outcomes {
      io.printed() == report.summary(Roster.merge(all_outcomes)).bytes
        and result
          == if all_outcomes.all(outcome => outcome is :built(_)) { :done } else { :builder_failed }
    }
  }

  all_depots = read_depots(options.depots, options.duties)
  refuse_overwriting(options.depots, options.out)
  refuse_overwriting(options.duties, options.out)

  command: Command = if options.builder is some(program) {
    "{program.setting()}"
  } else {
    "/proc/self/exe link"
  }

  roster = Roster.merge(runner.build_links(all_depots, command, options.time_limit))

  // This comes before the save, so that no depot goes missing unnamed if the summary is lost.
  failed = roster.failed_depots()
  if not failed.is_empty() {
    io.print_error("roster: the builder failed for {failed.join(", ")}")
  }

  if not failed.is_empty() and failed.size == all_depots.size {
    io.print_error("roster: every builder failed, so nothing was written")
  } else {
    io.save(options.out.path(), sheet.roster_csv(roster)) catch e {
      fail Failure { exit: :output_lost, message: "couldn't save the roster: {e}" }
    }
  }

  print(report.summary(roster))
  if failed.is_empty() { :done } else { :builder_failed }
}

spec fn have_all_failed(all_outcomes: [Outcome]) -> Bool {
  all_outcomes.size > 0 and every outcome in all_outcomes { outcome is :failed(_, _) }
}

spec fn is_read_from(depots_file: cli.File, duties_file: cli.File, all_depots: [Depot]) -> Bool {
  input.have_own_names(all_depots)
    and input.share_no_duty(all_depots)
    and (any io.read_text(path, _) returned text {
      path == depots_file.path() and input.are_depots_of(text, all_depots)
    })
    and (any io.read_text(path, _) returned text {
      path == duties_file.path() and input.have_duties_of(text, all_depots)
    })
}

fn read_depots(depots_file: cli.File, duties_file: cli.File) -> List<Depot> {
  claim if succeeds { is_read_from(depots_file, duties_file, result) }

  depots_text = io.read_text(depots_file.path()) catch e { fail bad_input("{e}") }
  duties_text = io.read_text(duties_file.path()) catch e { fail bad_input("{e}") }
  var all_depots = input.parse_depots(depots_text) catch e {
    fail bad_input("{depots_file.text()}: {e.message}")
  }

  input.add_duties(edit all_depots, duties_text) catch e {
    fail bad_input("{duties_file.text()}: {e.message}")
  }

  all_depots
}

fn refuse_overwriting(source: cli.File, out: cli.File) {
  is_same = io.is_same_file(source.path(), out.path()) catch e { fail bad_input("{e}") }
  if is_same { fail bad_input("--out would overwrite {source.text()}") }
}

// The built-in builder.
fn link() -> Exit {
  // It prints the link that was built for the depot that it was sent, and nothing else.
  claim if succeeds {
    any builder.build(depot, until) returned slots {
      (any io.read_stdin(_) returned request { depot == protocol.decode_request(request) })
        and protocol.read_search_until returned until
        and any protocol.encode_answer(_) returned answer {
          protocol.is_answer(answer, slots) and io.printed() == answer.bytes + "\n"
        }
    }
  }

  search_until = protocol.read_search_until() catch e { fail bad_input("{e}") }
  request = io.read_stdin() catch e { fail bad_input("{e}") }
  depot = protocol.decode_request(request) catch e { fail bad_input("{e}") }
  slots = builder.build(depot, search_until) catch e { fail bad_input("{e}") }
  print("{protocol.encode_answer(slots)}\n")
  :done
}

fn print(text: Str) {
  io.write_stdout(text) catch e {
    fail Failure { exit: :output_lost, message: "output was lost: {e}" }
  }
}

fn bad_input(message: Str) -> Failure { Failure { exit: :bad_input, message } }

fn run(action: Action) -> Exit {
  match action {
    :plan(options) => plan(options)
    :link => link()
  }
}

fn main() -> u8 {
  action = cli.read<Action>("roster", reject_repeats: true) catch e { return cli.report(e) }
  exit = run(action) catch failure {
    return io.report(failure.exit.code, "roster: {system.unquoted_line(failure.message)}")
  }

  exit.code
}
