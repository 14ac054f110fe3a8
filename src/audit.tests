import tasks
import ./compiler
import ./model { random_sample, recorded }
import ./parser
import ./series_csv

const sample_series =
  "time,x\n2027-01-07T00:00:00Z,0\n2027-01-07T00:01:00Z,0\n2027-01-07T00:03:00Z,5\n"

fn book_of(condition: Str) -> Rulebook { parser.parse("tick 1m sensor x rule calm = {condition}") }

// The real compiler never differs from its rules, so a test compiles other rules in their place.
fn check_as_compiled(condition: Str) -> Report {
  book = book_of("x < 1 for 2m")
  check(compiler.compile(book_of(condition)), book, series_csv.read(sample_series, book, 1h))
}

test "a faithful program passes" {
  report = check_as_compiled("x < 1 for 2m")
  expected = """
    Checked against direct evaluation of 4 ticks
          true      false    unknown  rule
             1          1          2  calm

    Verdicts that differ: 0
    Most values held: 4 of 4 declared
    Passed.
    """
  expect report.has_passed() and report.render() == "{expected}\n"
}

test "a program that says false for unknown fails, and its first difference is shown" {
  report = check_as_compiled("not (x < 1 within 2m)")
  expect not report.has_passed() and report.differences == 4 and report.exit_code() == 1
  expect report.render().contains(
    "first at 2027-01-07T00:00:00Z, in calm\n  the monitor says false, and the history unknown\n"
  )
}

test "the report has the model's count of each verdict, for each rule" (seed: u32) {
  sample = random_sample(seed)
  book = parser.parse(sample.rules)
  report = check(compiler.compile(book), book, recorded(sample.history, book)).render()
  for at, rule in book.rules {
    counts = [Verdict.yes, :no, :unknown].map(
      verdict => "{sample.verdicts.count(verdicts => verdicts[at] == verdict)}"
    )
    expect report.lines()[2 + at].words().list().join(" ") == "{counts.join(" ")} {rule.name}"
  }
}

test "holding more than was declared fails" {
  report = Report { ..check_as_compiled("x < 1 for 2m"), declared: 3 }
  expect not report.has_passed() and report.render().ends_with("4 of 3 declared\nFAILED.\n")
}

fn passes_in_a_megabyte(book: Rulebook, series: Recording) -> Bool {
  program = compiler.compile(book)
  tasks.isolated(
    limits: tasks.Limits { memory: 1 << 20 },
    () => check(program, book, series).has_passed(),
  )
}

test "two rows that are a year apart are checked in little memory" {
  book = book_of("x < 1 for 2m")
  series = series_csv.read("time,x\n2026-01-07T00:00:00Z,0\n2027-01-07T00:01:00Z,0\n", book, 8784h)
  expect passes_in_a_megabyte(book, series)
}

test "whatever the rules, an outage takes no memory for each of its ticks" (
  seed: u32,
  first: u8,
  second: u8,
) {
  book = parser.parse(random_sample(seed).rules)
  levels = "{first % 3},{second % 3},{first / 3 % 3},{second / 3 % 3}"
  text = "time,s0,s1,s2,s3\n2027-01-01T00:00:00Z,{levels}\n2027-01-04T00:00:00Z,{levels}\n"
  expect passes_in_a_megabyte(book, series_csv.read(text, book, 72h))
}
