# Reviews

## 2027-01-08, at b80ac87

**No bug was found.**

### What was tried
- 2,171 random rules files with series, against a new model in exact fractions, written from README.md.
  `run`, `run --every` and the built C agreed with it, and `check` passed. They had every operator,
  ties, ranges at the edge of each integer width, gaps, mixed UTC offsets, times before 1970, and
  ticks that miss a period's start.
- 27 spellings of `--every`, the years 0 and 9999, a leap second and impossible dates.
- Series with a byte-order mark, CR line ends, quotes, NUL bytes or a second header. A series from a
  pipe, `run` piped into itself, and output to a full disk.
- Names that look like keywords or steps, the longest windows (compiled only), and 499 and 500
  parentheses.
- 50,000 rules, a chain of 400,000 operators and 20,000 sensors, each in about a second or less. A
  year of 10-second readings took about 1 s in `run`, with or without `--every`, and 3 s in `check`.

### For the owner to decide
None of these breaks a stated rule, but each could hurt a user. All exit with 0 and no warning. The
rules have `tick 1m`, and each series starts at 03:00.

1. **A real reading above the range can make a period `false`.** With `sensor tremor from 0 to 50 step
   0.01` and `mean(tremor, 2m) > 30`, take the readings 2, 90, 2, 2, after a 2 at 02:59. `--every 2m`
   says `false` for both 03:00 and 03:02, where a range up to 100 says `true`. README.md warns of
   this. Should `run` and `check` say how many readings they threw away?
2. **A series cut off in its last cell can lose an alarm.** With `x > 4.5` and the readings 0 and 12.5,
   cut after the `1`, `--every 2m` says `false`. The owner chose to accept such files, before there
   was a bulletin. A copy of a file that's still being written can end so. Is a warning wanted?
3. **Without a range, a logger's -999 counts as quiet.** With `sensor x`, `x < 1` is `true` for it, and
   `x > 4.5` is `false`. The owner's answer was ranges, but nothing reminds a user to declare one.
4. **Ditto marks in a column of notes hide rows.** Under `time,x,note`, give the 03:01 row the note `"`,
   and the 03:02 row, where x is 9, the same. CSV makes that one cell of two lines, so 03:02 has no
   row, and `x > 4.5` is `unknown` and not `true`. Should a cell with a line break be refused?
5. **One missed reading makes a quiet day `unknown`.** With 1,439 readings of 0 and one blank, `x > 4.5`
   reads `unknown` under `--every 1d`, just as a whole day's outage does. The ticket asks for `false`,
   but SPEC.md supports `unknown`. On a real station, few days may ever read `false`. This bears on
   both open questions in NOTES.md.

## 2027-01-08, at 50c6768

**No bug was found.** This review looked where the one above didn't. Its five cases are still open.

### What was tried
- 6,000 comparisons of measures, drawn at and around README.md's limits. Just the 1,929 within them
  were accepted. On those, with readings at ties, at a range's ends and one float to either side,
  `run` and the built C agreed with exact fractions, and `check` passed.
- The built C for 4.39 billion ticks, with the longest queue, counter, timer, mean and change. Every
  verdict was right, also after the cursors wrapped.
- NaN and infinite readings in the C under 14 sets of gcc's flags, such as
  `-funsafe-math-optimizations`, which gets past the guard against fast math. All stayed unknown.
- The example's series cut at every byte, started late, and with stretches of rows removed, with and
  without `--every`. No `true` or `false` differed from the whole series'.
- A series replaced or emptied while it's being read, links, odd file names and a closed output.
- About 100 slips and odd spellings in rules, cells, times and options, such as decimal commas,
  `1 < y < 2`, `for 1h 30m`, Latin-1 and UTF-16. Each was read rightly or refused with 2.
- Plain `run` against the build from before `--every`: the same output, and no more instructions.
- `check` with means of 20 seconds to 180 days, which all took about the same time.

### For the owner to decide
None of these gives a wrong verdict.

1. **`check` gets slow with many means on a long series.** Take a year of 10-second readings from 20
   sensors, each with `x > 4.5 for 10m once since x < 1 for 5m` and `mean(x, 10m) > 2.5 * mean(x, 1h)`.
   `run` takes 5 s or less. `check` takes 49 s on constant readings, 68 s on drifting ones and about
   110 s on noise, with up to 3.4 GB. On the drifting ones, one sensor's rules take only 1.5 s. This
   came nearest to a bug, but the file is about 360 MB, and no speed is promised. Is it fast enough?
2. **`check` passes a series that has no readings.** Give the example's rules two rows, at 03:00 and
   04:00, with every cell blank. It says `Passed.` and exits with 0, having compared only unknowns.
   The tallies show that, but a script wouldn't see it. A series with no rows is refused. Should this
   one be too?
3. **`run` holds the whole series in memory,** though README.md only says so of `check`. A year of
   1-second readings from three sensors takes 3 GB under `--every 1d`, and 5.6 GB in `check`.
4. **A name can't have a combining accent,** though NOTES.md says "any letters". `sensor órói` is
   refused if each ó is an o and then U+0301, as pasted text can have it. The message is "expected an
   operator, or `sensor`, `let` or `rule`", for a line that looks just like one that works.
