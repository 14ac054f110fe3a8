// The `tremor` command. It reads the files and prints the results, and other modules do the rest.
import cli
import io
import system
import ./audit
import ./bulletin
import ./compiler { is_translation }
import ./discards
import ./listing
import ./output
import ./parser
import ./period { Period }
import ./program { Program }
import ./recording { Recording }
import ./rulebook { Rulebook }
import ./series_csv
import ./station
import ./timeline

// Compiles rules about recent sensor history into monitors with fixed memory.
type Command =
  | compile(Compile)   // print the update program and its memory requirement
  | check(Replay)      // print them, then check the monitor against direct evaluation
  | run(Replay, Rows)  // print the monitor's verdicts on a recorded series, as CSV

data Compile {
  rules: cli.File,
  c: Bool,  // print it as C, to build into a station
}

data Replay {
  rules: cli.File,
  series: cli.File,
  max_gap: Duration = 8784h,  // refuse rows further apart than this, as a clock's fault
}

data Rows {
  // print a row for each period, such as 1h, counted from midnight UTC
  // a rule reads true if any tick did, false if all did, and else unknown
  // TIME has to be a whole number of ticks, and divide a day evenly
  period: Duration?,
}

Command is cli.Cli
Compile is cli.Cli { rules as "RULES", c as "--c" }
Replay is cli.Cli { rules as "RULES", series as "SERIES" }
Rows is cli.Cli { period as "--every" }

type BadInput { message: Text }

// A program is only printed if it was compiled from the rules that were read.
claim before listing.render(program, book, bytes) {
  is_from_the_rules(program, book) and bytes == station.declared_bytes(program)
}

claim before station.render(program, book) { is_from_the_rules(program, book) }

// No command judges a series until it has read both files, and warned of the readings thrown away.
claim before timeline.print(book, series) { is_ready_to_judge(book, series) }

claim before bulletin.print(book, series, _) { is_ready_to_judge(book, series) }

claim before audit.check(program, book, series) {
  is_ready_to_judge(book, series) and is_translation(program, book) and was_listed(program)
}

spec fn is_ready_to_judge(book: Rulebook, series: Recording) -> Bool {
  was_parsed(book) and was_read(series) and was_warned_of(series, book)
}

spec fn is_from_the_rules(program: Program, book: Rulebook) -> Bool {
  was_parsed(book) and is_translation(program, book)
}

spec fn was_parsed(book: Rulebook) -> Bool {
  last parser.parse returned parsed and identical(parsed, book)
}

spec fn was_read(series: Recording) -> Bool {
  last series_csv.read returned recorded and identical(recorded, series)
}

spec fn was_warned_of(series: Recording, book: Rulebook) -> Bool {
  last discards.warn(sensors, counted) returned _
    and identical(sensors, book.sensors)
    and identical(counted, series)
}

// The program that is checked is the one that was printed.
spec fn was_listed(program: Program) -> Bool {
  last print_listing(printed, _) returned _ and identical(printed, program)
}

fn main() -> u8 {
  command = cli.read<Command>("tremor") catch e { return cli.report(e) }
  perform(command) catch e {
    match e {
      BadInput(bad) => io.report(2, "tremor: {system.unquoted_line(bad.message)}")
      io.Error(reason) => io.report(2, "tremor: {reason}")
    }
  }
}

// Returns the exit code.
fn perform(command: Command) -> u8 {
  // The exit code of `check` comes from the report of its comparison.
  claim if succeeds and command is :check(_) {
    last audit.check returned report
      and last audit.Report.exit_code(judged) returned code
      and identical(judged, report)
      and result == code
  }

  match command {
    :compile(options) => print_program(options)
    :check(replay) => return print_check(replay).exit_code()
    :run(replay, Rows { period: none }) => print_verdicts(replay)
    :run(replay, Rows { period: some(length) }) => print_bulletin(replay, length)
  }

  0
}

fn print_program(options: Compile) {
  claim if succeeds and options.c {
    any station.render returned text { io.printed() == text.bytes }
  }

  claim if succeeds and not options.c {
    any listing.render returned text { io.printed() == text.bytes }
  }

  book = read_rules(options.rules)
  program = compiler.compile(book)
  if options.c { output.print(station.render(program, book)) } else { print_listing(program, book) }
}

fn print_listing(program: Program, book: Rulebook) {
  proved require is_translation(program, book) and program.sensor_count == book.sensors.size
  claim if succeeds {
    any listing.render(shown, _, _) returned text {
      identical(shown, program) and io.printed() == text.bytes
    }
  }

  output.print(listing.render(program, book, station.declared_bytes(program)))
}

fn print_check(replay: Replay) -> audit.Report {
  book = read_rules(replay.rules)
  series = read_series(replay, book)
  discards.warn(book.sensors, series)
  program = compiler.compile(book)
  print_listing(program, book)
  report = audit.check(program, book, series)
  output.print("\n{report.render()}")
  report
}

fn print_verdicts(replay: Replay) {
  claim if succeeds {
    any timeline.print(book, series) returned _ {
      io.printed() == timeline.expected_table(book, series, series.last_tick() + 1)
    }
  }

  book = read_rules(replay.rules)
  series = read_series(replay, book)
  discards.warn(book.sensors, series)
  timeline.print(book, series)
}

fn print_bulletin(replay: Replay, length: Duration) {
  claim if succeeds {
    any bulletin.print(book, series, period) returned _ {
      period.length == length and io.printed() == bulletin.expected_table(book, series, period)
    }
  }

  book = read_rules(replay.rules)
  period = Period(length, book.tick_ms) catch e { fail BadInput { message: "--every {e.message}" } }
  series = read_series(replay, book)
  discards.warn(book.sensors, series)
  bulletin.print(book, series, period)
}

fn read_rules(file: cli.File) -> Rulebook {
  text = io.read_text(file.path())
  parser.parse(text) catch e {
    fail BadInput { message: "{file.text()}:{e.line}:{e.column}: {e.message}" }
  }
}

fn read_series(replay: Replay, book: Rulebook) -> Recording {
  bytes = io.read(replay.series.path())
  series_csv.read(bytes, book, replay.max_gap) catch e {
    match e {
      series_csv.NotUtf8(_) => fail io.error(replay.series.path(), :not_utf8)
      series_csv.Mistake(mistake) => fail BadInput {
        message: "{replay.series.text()}:{mistake.line}: {mistake.message}",
      }
    }
  }
}
