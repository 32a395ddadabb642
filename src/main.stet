// share-code report FILE [--all-pairs]
// share-code why FILE FIRST SECOND
// share-code plan FILE [--stub N] [--map]
//
// Reads type layouts and summaries of generic routines, and says which copies can share a body.
import cli
import io
import system
import ./bodies { Bodies }
import ./copies { Copies }
import ./plan
import ./program { Program }
import ./report
import ./syntax { BadInput }
import ./why

// Finds the copies of generic routines that can share one body. A FILE of - is standard input.
type Command =
  | report(file: cli.FileOrDash, ReportOptions)  // list each routine's bodies, and the bytes saved
  | why(file: cli.FileOrDash, first: Text, second: Text)  // compare two copies, such as 'swap<A>'
  | plan(file: cli.FileOrDash, PlanOptions)  // choose which near matches to use

data ReportOptions {
  all_pairs: Bool,  // give a difference for every pair of bodies, and not just for neighbors
}

data PlanOptions {
  stub: ByteCount = 10,  // the bytes of the stub that passes a body's offset
  map: Bool,             // print only a line for each copy, with its group and its offset
}

type ByteCount = Int where it >= 0

Command is cli.Cli
ReportOptions is cli.Cli
PlanOptions is cli.Cli { stub as "--stub N" }

// The ways that a run can fail. Each one holds the message for the user.
type Failure = bad_input(Text) | read_failed(Text) | unknown_copy(Text)

fn load(file: cli.FileOrDash) -> Bodies {
  input = io.reader_or_stdin(file.path()).read_all() catch e { fail Failure.read_failed("{e}") }
  copies = Copies.find_all(Program.parse(input)) catch BadInput(bad) {
    fail Failure.bad_input("line {bad.line}: {bad.message}")
  }

  Bodies.new(copies)
}

fn find_copy(copies: Copies, spelling: Str) -> Size {
  copies.find(spelling) else fail Failure.unknown_copy("the program has no copy {spelling}")
}

fn run(command: Command) {
  match command {
    :report(file, options) => {
      bodies = load(file)
      io.with_stdout(add => report.write(bodies, options.all_pairs, add))
    }
    :why(file, first, second) => {
      bodies = load(file)
      answer =
        why.explain(bodies, find_copy(bodies.copies, first), find_copy(bodies.copies, second))
      io.with_stdout(add => add(answer))
    }
    :plan(file, options) => {
      bodies = load(file)
      io.with_stdout(add => if options.map {
        plan.write_map(bodies, options.stub, add)
      } else {
        plan.write(bodies, options.stub, add)
      })
    }
  }
}

// Prints the message on standard error, with any control characters escaped, and returns the code.
fn report_error(exit_code: u8, message: Str) -> u8 {
  io.report(exit_code, "share-code: {system.unquoted_line(message)}")
}

fn main() -> u8 {
  command = cli.read<Command>("share-code") catch e { return cli.report(e) }
  run(command) catch failure {
    return match failure {
      Failure(:bad_input(message)) => report_error(1, message)
      Failure(:read_failed(message) | :unknown_copy(message)) => report_error(2, message)
      io.Error(e) => report_error(3, "the output is incomplete: {e.text()}")
    }
  }

  0
}
