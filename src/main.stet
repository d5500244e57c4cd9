// The command line, the files and the exit codes.
import cli
import io
import system
import ./protocol

// Builds each depot's cyclic roster link, and proposes loans of crews between depots.
type Command =
  | link  // build one depot's link, from JSON on standard input

Command is cli.Cli

table Exit    | code: u8 {
  done        | 0
  bad_input   | 2
  output_lost | 3
}

data Failure { exit: Exit, message: Text }

fn link() {
  request = io.read_stdin() catch e { fail Failure { exit: :bad_input, message: "{e}" } }
  answer = protocol.answer(request) catch e { fail Failure { exit: :bad_input, message: "{e}" } }
  print("{answer}\n")
}

fn print(text: Str) {
  io.write_stdout(text) catch e {
    fail Failure { exit: :output_lost, message: "output was lost: {e}" }
  }
}

fn main() -> u8 {
  command = cli.read<Command>("roster") catch e { return cli.report(e) }
  match command {
    :link => link()
  } catch failure {
    return io.report(failure.exit.code, "roster: {system.unquoted_line(failure.message)}")
  }

  Exit.done.code
}
