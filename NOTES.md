# Notes

## Rules that must always hold
1. At every tick, the monitor gives the same true, false or unknown verdict as exact arithmetic on the
   full history. So a measure never drifts or overflows, however long a station has run.
2. A missing or out-of-range reading never counts as a quiet one, or as any other: a verdict of true
   or false would be the same whatever those readings had been, within any range that's declared.
3. A period's row loses no alarm and hides no gap. Its cell is `true` if the rule was true at any of
   its ticks, and `false` only if the rule was false at all of them.
4. The monitor never holds more values than the compiler declared, kept readings included.
5. A part that is written twice is computed and stored once. A chain groups from the left, so
   `a and b` is a part of `a and b and c`, and not of `c and a and b`.
6. The program that is printed is the program that was checked.
7. Each line of readings in an accepted series counts whole, at its own time.
8. `run` and `check` throw away no reading as out of range without counting it in a warning.

## Other rules
### Both files
- They're UTF-8, and their lines end with LF or CR LF. A rules file with any other line break is
  refused, even in a comment. In a series' quoted cell, a lone CR is only text.
- A mistake in either stops the command before it prints any verdict.

### The rules file
- It needs at least one `rule`.
- Each part of a rule is judged by itself. So `x > 1 or x <= 1` is unknown when x is missing.
- A tick is at most about 36,000 years, and a window at most 4,294,967,295 ticks, since a station's
  counters have at most 32 bits.
- Parentheses nest fewer than 500 deep.
- A name is defined once, before it's used, and can't be a keyword or `time`. It may have any letters.
  Their accents are Unicode's spacing and nonspacing marks, except invisible ones such as variation
  selectors. An accent can't start a name, or follow a digit or `_`.
- README.md's limits on measures apply even in a `let` that no rule uses.

### The series
- It needs at least one row, and a column even for a sensor that no rule uses. Other columns are
  ignored.
- A missing last line end is reported before any other mistake in its lines.
- Readings are compared with plain thresholds and a range's ends as 64-bit floats. An infinite reading
  is refused, even for a sensor with a range.
- Times are read to the microsecond, and printed in UTC. A leap second is read as the one after it,
  so a series that has both is refused.

### The commands and the C
- A listing writes `sensor timer1 < 5` or `rule v1 = v0` if the name is like a step's.
- `--every` is written as `--max-gap` is, so `1h30m` and `1.5h` work too.
- The C takes a NaN or infinite reading as missing. It refuses to build with `-ffast-math` or `-Ofast`,
  which would drop that test.
- `run` and `check` keep a queued verdict in a byte, where the C packs four into one. So the longest
  queue takes them 4 GB, however short the series. They reserve 8 bytes for each kept reading, and
  exit with 102 if the machine can't: the longest measure needs 34 GB.
