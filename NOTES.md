# Notes

## Open questions
None.

## Rules that must always hold
1. At every tick, the monitor gives the same true, false or unknown verdict as the full history.
2. A missing or out-of-range reading never counts as a quiet one, or as any other: a verdict of true
   or false would be the same whatever those readings had been, within any range that's declared.
   That goes for a period's cell too, which is `false` only if the rule was false at all its ticks.
3. The monitor never holds more values than the compiler declared, kept readings included.
4. A part that is written twice is computed and stored once. A chain groups from the left, so
   `a and b` is a part of `a and b and c`, and not of `c and a and b`.
5. The program that is printed is the program that was checked.
6. A measure never drifts or overflows. However long a station has run, its verdict is the one that
   exact arithmetic gives on the full history.
7. No alarm is lost: a rule that's true at any tick shows `true` in that period's row.
8. Each line of readings in an accepted series counts whole, at its own time.
9. `run` and `check` throw away no reading as out of range without counting it in a warning.

## Other rules
- Each part of a rule is judged by itself. So `x > 1 or x <= 1` is unknown when x is missing.
- A window is at most 4,294,967,295 ticks, since a station's counters have at most 32 bits.
- A tick is at most about 36,000 years.
- Parentheses nest fewer than 500 deep.
- Both files are UTF-8, and their lines end with LF or CR LF. A rules file with any other line break
  is refused, even in a comment. In a series' quoted cell, a lone CR is only text.
- A name is defined once, before it's used. It may have any letters, and can't be a keyword or `time`.
- An accent in a name is any of Unicode's spacing or nonspacing marks, except an invisible one such as
  a variation selector. It can't start a name, or follow a digit or `_`.
- A listing writes `sensor timer1 < 5` or `rule v1 = v0` if the name is like a step's.
- A rules file needs at least one `rule`. A `let` that no rule uses takes no memory.
- Readings are compared with plain thresholds and a range's ends as 64-bit floats. An infinite one is
  refused, even for a sensor with a range. Only the C takes an infinite reading as missing.
- A comparison of measures that's beyond the limits is refused even in a `let` that no rule uses.
- The C refuses to build with `-ffast-math` or `-Ofast`, which would drop its test for NaN.
- A series needs at least one row, and a column for every declared sensor. Other columns are ignored.
- A series with no last line end is refused for that, whatever else is wrong with its lines.
- A row that's off the ticks, repeated or out of order is refused, and never moved to a near tick.
- A mistake in either file stops the command before it prints any verdict.
- Times are read to the microsecond, and printed in UTC. A leap second is read as the one after it,
  so a series that has both is refused.
- `--every` is written as `--max-gap` is, so `1h30m` and `1.5h` work too.
- `run` and `check` keep a queued verdict in a byte, where the C packs four into one. So the longest
  queue takes them 4 GB, however short the series. They reserve 8 bytes for each kept reading, and
  exit with 102 if the machine can't: the longest measure needs 34 GB.
