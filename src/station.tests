import ./c_machine { Input, Machine }
import ./compiler
import ./level { Level }
import ./model { random_sample }
import ./monitor { Monitor }
import ./parser
import ./reading { Readings }
import ./rounding_cases { random_cases }

fn bytes_for(condition: Str) -> Int {
  declared_bytes(compiler.compile(parser.parse("tick 1s sensor x rule r = {condition}")))
}

test "a timer is as narrow as its window allows" {
  expect bytes_for("x > 1 for 255s") == 4
  expect bytes_for("x > 1 for 256s") == 6 and bytes_for("x > 1 for 65535s") == 6
  expect bytes_for("x > 1 for 65536s") == 12  // Two of these are padding.
}

test "a queue packs four verdicts in a byte" {
  expect bytes_for("x > 1 99s ago") == 28 and bytes_for("x > 1 100s ago") == 29
}

fn machine_for(book: Rulebook) -> Machine {
  Machine(render(compiler.compile(book), book), book.rules.size)
}

fn expect_c_follows_monitor(take machine: Machine, book: Rulebook, history: [Readings]) {
  var monitor = Monitor(compiler.compile(book))
  expect machine.struct_bytes() == declared_bytes(monitor.program)
  for readings in history {
    monitor.tick(readings)
    inputs =
      readings.map(reading => Input { present: reading is not none, level: reading else 0.0 })
    expect machine.tick(inputs) == List.filled_by(book.rules.size, rule => monitor.verdict(rule))
  }
}

test "the C gives the monitor's verdicts, and stays inside its declared memory" (seed: u32) {
  sample = random_sample(seed)
  book = parser.parse(sample.rules)
  expect_c_follows_monitor(machine_for(book), book, sample.history)
}

test "the C tells a threshold from the levels on either side of it" (threshold: F64) {
  if not threshold.is_finite() { return }
  book = parser.parse("tick 1s sensor x rule low = x < {threshold} rule high = x > {threshold}")
  bits = threshold.bits()
  history = [bits -% 1, bits, bits +% 1].flat_map(near => run_of(1, Level.of(F64.from_bits(near))))
  expect_c_follows_monitor(machine_for(book), book, history)
}

test "a level just outside its range is missing, and one at either end isn't" {
  var machine =
    machine_for(parser.parse("tick 1s sensor x from -0.3 to 0.7 step 0.1 rule r = x < 1"))
  end = each(-0.3, 0.7)
  expect machine.tick([Input { present: true, level: end }]) == [:yes]
  expect machine.tick([Input { present: true, level: F64.from_bits(end.bits() + 1) }]) == [:unknown]
}

test "the C rounds levels as their decimal text does, in ranges of any size" (seed: u32) {
  var machine =
    machine_for(parser.parse("tick 1s sensor x from 0 to 1 step 1 rule r = mean(x, 1s) < 1"))
  (range, cases) = random_cases(seed)
  for (level, expected) in cases {
    steps = expected else continue
    expect machine.to_steps(level, range.step.numerator, range.step.denominator) == steps
  }
}

test "measures reach their extremes, on both sides of each change in a number's width" {
  high = (1 << each(6, 7, 8, 14, 15, 16, 30, 31, 32)) - each(0, 1, 2)
  book = parser.parse("""
    tick 1s sensor x from 0 to {high} step 1
    rule full = mean(x, 2s) >= {high}
    rule fell = change(x, 2s) <= -{high}
    """)
  history = run_of(2, 0.0) + run_of(2, F64(high)) + run_of(2, 0.0) + run_of(3, none)
  expect_c_follows_monitor(machine_for(book), book, history)
}

test "a measure takes a level that's out of range, not finite or not present as missing" {
  var machine =
    machine_for(parser.parse("tick 1s sensor x from 0 to 9 step 1 rule quiet = mean(x, 1s) < 1"))
  (present, level) = each(
    (true, -999.0),
    (true, -0.1),
    (true, 9.1),
    (true, F64.nan()),
    (true, -F64.infinity()),
    (false, 0.0),
  )
  expect machine.tick([Input { present, level }]) == [:unknown]
  expect machine.tick([Input { present: true, level: -0.0 }]) == [:yes]
}

// Its stores are called timer1, queue3 and counter5.
fn book_with_windows(span: Span) -> Rulebook {
  parser.parse("""
    tick 1s sensor x
    rule timed = x > 1 for {span}s
    rule delayed = x > 1 {span}s ago
    rule all = x > 1 for {span}s of {span}s
    rule one = x > 1 for 1s of {span}s
    rule recent = x > 1 2s ago
    """)
}

fn run_of(ticks: Size, reading: Level?) -> List<Readings> { List.filled(ticks, [reading]) }

test "windows fill and empty, around the size of a packed byte and the limit of a one-byte count" {
  span = each(1, 2, 3, 4, 5, 255, 256)
  book = book_with_windows(span)
  history = run_of(span + 2, 2.0) + run_of(1, none) + run_of(span + 2, 0.0)
  expect_c_follows_monitor(machine_for(book), book, history)
}

test "a long queue wraps inside its ring, and each number has room for its window" {
  span = each(65_535, 65_536)
  book = book_with_windows(span)
  var machine = machine_for(book)

  // A new queue has only unknowns, so it's the same wherever its cursor starts.
  machine.set("queue3_newest", span - 3)
  expect_c_follows_monitor(machine, book, run_of(3, 2.0) + run_of(1, none) + run_of(4, 0.0))
  for field in ["timer1_true", "timer1_possible", "counter5_trues", "counter5_falses"] {
    expect machine.set(field, span) succeeds
  }
}

test "a level that isn't finite is a missing reading, and never a quiet one" {
  var machine = machine_for(parser.parse("tick 1s sensor x rule quiet = x < 1 rule calm = x <= 1"))
  level = each(F64.nan(), F64.infinity(), -F64.infinity())
  expect machine.tick([Input { present: true, level }]) == [:unknown, :unknown]
  expect machine.tick([Input { present: true, level: -F64.max_value() }]) == [:yes, :yes]
  expect machine.tick([Input { present: true, level: F64.max_value() }]) == [:no, :no]
}

test "the heading says how often to call it, and what each input and output is" {
  book = parser.parse("tick 1500ms sensor órói, tilt rule tilted = tilt > 1 rule quiet = órói < 1")
  expected = """
    // Written by `tremor compile --c`. Memory: 2 values, which take 2 bytes on a station.
    // Call tremor_start once, and then tremor_tick every 1.5s, even if no sensor answered.
    //   in[0] is órói
    //   in[1] is tilt
    //   out[0] is tilted
    //   out[1] is quiet
    """
  expect render(compiler.compile(book), book).starts_with("{expected}\n\n")
}
