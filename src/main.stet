import cli
import io
import printf
import system
import ./improvise
import ./session { Mistake, Session }

const byte_order_mark = "\u{feff}"

// Simulates coauthors' laptops as they merge a paper's results and proofs.
type Command =
  | run(script: cli.FileOrDash?)  // carry out a script, or standard input
  | improvise(improvise.Options)  // print a script of random edits, splits and crashes

Command is cli.Cli

// An ordinary file is read whole before any line is handled, so that saving it can't change the
// run. Anything else is handled as it arrives.
fn each_line<E>(script: cli.FileOrDash?, handle: fn([u8]) fails E) {
  path = script?.path() else return io.stdin().each_line(handle)
  file = io.open(path)
  if file.stat().kind is not :file { return file.into_reader().each_line(handle) }

  // The readers above drop a leading byte-order mark and the CR of each CR LF by themselves.
  // `read_all` doesn't, so that's done here, to give a file the same lines as a pipe.
  contents = file.read_all()
  for line in (contents.strip_prefix(byte_order_mark) else contents).split('\n') {
    handle(line.strip_suffix("\r") else line)
  }
}

fn run(script: cli.FileOrDash?) {
  var session = Session(), line_number = 0
  each_line(script, line => {
    line_number += 1
    output = session.run_line(line) catch e {
      fail Mistake { message: "line {line_number}: {e.message}" }
    }

    for printed in output.lines() { Console.print(printf.replace_control_chars(printed)) }
  })
}

fn main() -> u8 {
  command = cli.read<Command>("lemmas") catch e { return cli.report(e) }
  match command {
    :improvise(options) => for line in improvise.script(options) { Console.print(line) }
    :run(script) => run(script) catch e {
      return match e {
        Mistake(mistake) => io.report(1, "lemmas: {system.unquoted_line(mistake.message)}")
        io.Error(error) => io.report(2, "lemmas: {error}")
      }
    }
  }

  0
}
