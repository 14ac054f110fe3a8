// The `tremor` command. It reads the files and prints the results, and other modules do the rest.
import cli
import io
import system
import ./audit
import ./compiler
import ./listing
import ./parser
import ./program { Program }
import ./recording { Recording }
import ./rulebook { Rulebook }
import ./station
import ./timeline

// Compiles rules about recent sensor history into monitors with fixed memory.
type Command =
  | compile(Compile)  // print the update program and its memory requirement
  | check(Replay)     // print them, then check the monitor against direct evaluation
  | run(Replay)       // print the monitor's verdicts on a recorded series, as CSV

data Compile {
  rules: cli.File,
  c: Bool,  // print it as C, to build into a station
}

data Replay {
  rules: cli.File,
  series: cli.File,
  max_gap: Duration = 8784h,  // refuse rows further apart than this, as a clock's fault
}

Command is cli.Cli
Compile is cli.Cli { rules as "RULES", c as "--c" }
Replay is cli.Cli { rules as "RULES", series as "SERIES" }

type BadInput { message: Text }

fn main() -> u8 {
  command = cli.read<Command>("tremor") catch e { return cli.report(e) }
  perform(command) catch e {
    match e {
      BadInput(bad) => io.report(2, "tremor: {system.unquoted_line(bad.message)}")
      io.Error(reason) => io.report(2, "tremor: {reason}")
    }
  }
}

// Returns the exit code.
fn perform(command: Command) -> u8 {
  match command {
    :compile(options) => print_program(options)
    :check(replay) => if not print_check(replay).has_passed() { return 1 }
    :run(replay) => print_verdicts(replay)
  }

  0
}

fn print_program(options: Compile) {
  book = read_rules(options.rules)
  program = compiler.compile(book)
  if options.c { print(station.render(program, book)) } else { print_listing(program, book) }
}

fn print_listing(program: Program, book: Rulebook) {
  print(listing.render(program, book, station.declared_bytes(program)))
}

fn print_check(replay: Replay) -> audit.Report {
  book = read_rules(replay.rules)
  series = read_series(replay, book)
  program = compiler.compile(book)
  print_listing(program, book)
  report = audit.check(program, book, series)
  print("\n{report.render()}")
  report
}

fn print_verdicts(replay: Replay) {
  book = read_rules(replay.rules)
  timeline.print(book, read_series(replay, book))
}

fn print(text: Str) { io.with_stdout(add => add(text)) }

fn read_rules(file: cli.File) -> Rulebook {
  text = io.read_text(file.path())
  parser.parse(text) catch e {
    fail BadInput { message: "{file.text()}:{e.line}:{e.column}: {e.message}" }
  }
}

fn read_series(replay: Replay, book: Rulebook) -> Recording {
  text = io.read_text(replay.series.path())
  recording.read(text, book, replay.max_gap) catch e {
    fail BadInput { message: "{replay.series.text()}:{e.line}: {e.message}" }
  }
}
