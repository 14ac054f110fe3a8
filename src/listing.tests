import ./compiler
import ./parser

test "every kind of step" {
  book = parser.parse("""
    tick 10s
    sensor x
    let high = x > 4.5
    let unused = x > 9
    rule steady = high for 1m ever since high 20s ago
    rule bursts = high for 30s of 2m or x <= 4.5
    """)
  expected = """
    Update program, run once every 10s
      values  step
           1  v0 = x > 4.5                                   # high
           2  timer1: ticks since not v0, up to 6
           1  v2 = timer1 < 6
          14  queue3: push v0, keep ages 0 to 12
           1  v4 = queue3[2]
           1  latch5 = v4 or (not v2 and latch5)             # steady
           2  counter6: add queue3[0], drop queue3[12]
           1  v7 = counter6 >= 3
           1  v8 = v0 and not v7                             # not bursts

    Verdicts
      steady = latch5
      bursts = not v8

    Memory: 24 values, which take 15 bytes on a station
    """
  expect render(compiler.compile(book), book, bytes: 15) == "{expected}\n"
}
