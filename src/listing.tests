import ./compiler
import ./level { Level }
import ./listing_reader { ListingReader }
import ./model { random_sample }
import ./monitor { Monitor }
import ./parser
import ./reading { Readings }

test "every kind of step" {
  book = parser.parse("""
    tick 10s
    sensor x
    let high = x > 4.5
    let unused = x > 9
    rule steady = high for 1m ever since high 20s ago
    rule bursts = high for 30s of 2m or x <= 4.5
    """)
  expected = """
    Update program, run once every 10s
      values  step
           1  v0 = x > 4.5                                   # high
           2  timer1: ticks since not v0, up to 6
           1  v2 = timer1 < 6
          14  queue3: push v0, keep ages 0 to 12
           1  v4 = queue3[2]
           1  latch5 = v4 or (not v2 and latch5)             # steady
           2  counter6: add queue3[0], drop queue3[12]
           1  v7 = counter6 >= 3
           1  v8 = v0 and not v7                             # not bursts

    Verdicts
      steady = latch5
      bursts = not v8

    Memory: 24 values, which take 15 bytes on a station
    """
  expect render(compiler.compile(book), book, bytes: 15) == "{expected}\n"
}

test "ranges, and each step of a measure" {
  book = parser.parse("""
    tick 1m
    sensor tremor from 0 to 50 step 0.01, wind, tilt from -5 to 5 step 0.1
    rule surge = mean(tremor, 10m) > 2.5 * mean(tremor, 1h)
    rule steady = change(tilt, 2m) >= -1
    """)
  expected = """
    Update program, run once every 60s
      values  step
          62  readings0: push tremor in steps, keep ages 0 to 60
           2  sum1: add readings0[0], drop readings0[10]
           2  sum2: add readings0[0], drop readings0[60]
           1  v3 = 12 * sum1 > 5 * sum2                      # surge
           4  readings4: push tilt in steps, keep ages 0 to 2
           2  change5 = readings4[0] - readings4[2]
           1  v6 = change5 < -10                             # not steady

    Ranges
      tremor from 0 to 50 step 0.01
      tilt from -5 to 5 step 0.1

    Verdicts
      surge = v3
      steady = not v6

    Memory: 74 values, which take 148 bytes on a station
    """
  expect render(compiler.compile(book), book, bytes: 148) == "{expected}\n"
}

fn expect_listing_follows_monitor(rules: Str, history: [Readings]) {
  book = parser.parse(rules)
  program = compiler.compile(book)
  var monitor = Monitor(program), reader = ListingReader(render(program, book, bytes: 0))
  for readings in history {
    monitor.tick(readings)
    levels = List.filled_by(readings.size, at => (book.sensors[at].name, readings[at]))
    reader.tick(Map.of_pairs(levels))
    for at, rule in book.rules { expect reader.verdict(rule.name) == monitor.verdict(at) }
    expect reader.held_counts() == reader.printed_counts
    expect reader.held_counts().sum() == reader.printed_total
    expect reader.printed_total == monitor.held_values()
  }
}

test "following a listing gives the monitor's verdicts, in as many values" (seed: u32) {
  sample = random_sample(seed)
  expect_listing_follows_monitor(sample.rules, sample.history)
}

test "a printed threshold tells apart the levels on either side of it" (threshold: F64) {
  if not threshold.is_finite() { return }
  bits = threshold.bits()
  levels = [bits -% 1, bits, bits +% 1].map(near => F64.from_bits(near))
  expect_listing_follows_monitor(
    "tick 1s sensor x rule low = x < {threshold} rule high = x > {threshold}",
    levels.map(level => List.filled(1, Level.of(level))),
  )
}

test "a sensor can't be mistaken for a step of the same name" {
  name = each("timer1", "v0", "queue3", "counter4", "latch6")
  expect_listing_follows_monitor(
    "tick 1m sensor {name} rule r = {name} < 5 within 5m for 1m of 2m ever since {name} < 5",
    [[9.0], [0.0], [none], [9.0]],
  )
}

test "a sensor can't be mistaken for a measure's step of the same name" {
  name = each("readings0", "sum1", "change2")
  expect_listing_follows_monitor(
    "tick 1m sensor {name} from 0 to 9 step 1 rule r = mean({name}, 2m) > change({name}, 1m) rule q = {name} < 5",
    [[9.0], [0.0], [none], [9.0]],
  )
}

test "a rule can't be mistaken for any step of the same name" (seed: u32, step: Size) {
  sample = random_sample(seed)
  program = compiler.compile(parser.parse(sample.rules))
  name = step_name(program, step % program.steps.size)
  expect_listing_follows_monitor(sample.rules.replace("rule r0", "rule {name}"), sample.history)
}

test "a rule that's named like a step is marked" {
  book = parser.parse("tick 1m sensor x rule v1 = x > 4 rule v2 = x > 6 rule alarm = v2")
  expect render(compiler.compile(book), book, bytes: 2)
    .contains("Verdicts\n  rule v1 = v0\n  rule v2 = v1\n  alarm = v1\n")
}
