# Notes

## Open questions
- **What came before the first reading?** SPEC.md doesn't say. Those ticks count as missed, so a
  station that has just started says unknown, and not true, to "quiet for ten minutes".
- **How clever is unknown?** Each part of a rule is judged by itself (Kleene's logic). So
  `x > 1 or x <= 1` is unknown when x is missing, though any reading would make it true.
- **What is "high for ten minutes since the last quiet spell"?** It may mean that this has happened
  at some time since then, or that it has held all along. The language has both, `once since` and
  `ever since`, and refuses a bare `since`. In `p for 10m once since q`, the ten minutes have to end
  after q, and may begin before it if p and q can hold together.
- **What if there has been no quiet spell yet?** `p once since q` is true as soon as p holds, even if
  q has never been recorded, so a station that starts during unrest raises the alarm. It could say
  unknown until the first q, as `ever since` does.
- **Should a series whose last line has no line end be refused?** It's accepted, as CSV allows. But
  if a file was cut off inside its last cell, `0.9e2` is read as `0.9`, which may count as quiet.
- **Do stations record leap seconds?** 23:59:60 is read as the next 00:00:00, so a series that has
  both rows is refused. It could be given a tick of its own.
- **Should `--max-gap` limit ticks too?** With `tick 1s`, a mistyped year in the last row is within
  the default, and adds 31 million missed ticks. `check` takes some 20 seconds on those.
- **Do stations mark a missed reading with a number, such as -999?** Every number is taken as a real
  reading, so such marks have to be blanked first.

## Rules that must always hold
1. At every tick, the monitor gives the same true, false or unknown verdict as the full history.
2. A missing reading never counts as a quiet one, or as any other: a verdict of true or false would
   be the same whatever the missing readings had been.
3. The monitor never holds more values than the compiler declared.
4. A part that is written twice is computed and stored once. A chain groups from the left, so
   `a and b` is a part of `a and b and c`, and not of `c and a and b`.
5. The program that is printed is the program that was checked.

## Other rules
- A window is at most 4,294,967,295 ticks, since a station's counters have at most 32 bits.
- A tick is at most about 36,000 years.
- Parentheses nest fewer than 500 deep.
- Both files are UTF-8, and their lines end with LF or CR LF. A rules file with any other line break
  is refused, even in a comment.
- A name is defined once, before it's used. It may have any letters, and can't be a keyword or `time`.
- A listing writes `sensor timer1 < 5` or `rule v1 = v0` if the name is like a step's.
- A rules file needs at least one `rule`. A `let` that no rule uses takes no memory.
- Readings and thresholds are compared as 64-bit floats. An infinite one is refused, except by the C,
  which takes an infinite reading as missing.
- The C refuses to build with `-ffast-math` or `-Ofast`, which would drop its test for NaN.
- A series needs at least one row, and a column for every declared sensor. Other columns are ignored.
- A row that's off the ticks, repeated or out of order is refused, and never moved to a near tick.
- A mistake in either file stops the command before it prints any verdict.
- Times are read to the microsecond, and printed in UTC. A leap second is read as the one after it.
- `run` and `check` keep a queued verdict in a byte, where the C packs four into one. So the longest
  queue takes them 4 GB, however short the series.
