# Tremor rules to monitors

`tremor` is for remote volcano stations, which have little memory and sometimes miss readings. You
write rules about recent sensor history, such as "tremor has been low for two minutes". It compiles
them into a *monitor*, a small program with fixed memory that runs once for each *tick*, the time
between readings. At each tick, the monitor says whether each rule is true, false or unknown.

## A first example

examples/first.rules has two rules, for a station that reads its tremor once a minute:

    tick 1m
    sensor tremor
    rule quiet = tremor < 1 for 2m
    rule high = tremor > 4.5

examples/first.csv is a *series* of five readings, and the one at 03:02 is missing:

    time,tremor
    2027-01-07T03:00:00Z,0.4
    2027-01-07T03:01:00Z,0.3
    2027-01-07T03:02:00Z,
    2027-01-07T03:03:00Z,0.5
    2027-01-07T03:04:00Z,6.2

From the top of this project, build the program and run the rules on the series:

    stet build
    tmp/main run examples/first.rules examples/first.csv

The second command prints each rule's verdict at each tick:

    time,quiet,high
    2027-01-07T03:00:00Z,unknown,false
    2027-01-07T03:01:00Z,true,false
    2027-01-07T03:02:00Z,unknown,unknown
    2027-01-07T03:03:00Z,unknown,false
    2027-01-07T03:04:00Z,false,true

`quiet` needs two low readings in a row. It's unknown at 03:00, since there's no earlier reading, and
at 03:02 and 03:03, since the missing one could have been high. **A missing reading never counts as a
quiet one.**

That's proved of the monitor that `run` uses. It's also proved that this monitor gives the same
verdicts as the rules would on every reading so far, and never holds more values than the compiler
declared. The reading of the two files is only tested, and so is the C that's printed for a station.
[What's proved](#whats-proved) and [What's only tested](#whats-only-tested) have the full lists.

## Commands

- `tmp/main run RULES SERIES` prints each tick's verdicts, as above. With `--every 1h`, it prints
  [one row for each hour](#one-row-for-each-period).
- `tmp/main compile RULES` prints the monitor's [update program](#the-update-program) and the memory
  that it needs. With `--c`, it prints that program as C11, to build into a station.
- `tmp/main check RULES SERIES` prints what `compile` does. Then it compares the monitor with direct
  evaluation of the full history, at every tick.

For a larger example, try them on examples/katla.rules and examples/katla.csv. On the first example,
`check` ends with this report:

    Checked against direct evaluation of 5 ticks
          true      false    unknown  rule
             1          1          3  quiet
             1          3          1  high

    Verdicts that differ: 0
    Most values held: 5 of 5 declared
    Passed.

`Passed.` says that the monitor agreed with the full history, within its declared memory. **It's
printed even if every verdict was unknown,** so look at the tallies too.

The exit code is 1 if a check fails, and 2 for bad input or if a command's output is lost. A closed
pipe, as with `| head`, ends a command quietly with 141.

## Rules

A rules file gives the tick, then declares sensors and names conditions on them:

    tick 1m                           # the time between readings comes first
    sensor tremor                     # or several, with commas
    let high = tremor > 4.5           # names a condition
    let quiet_spell = tremor < 1 for 5m
    rule unrest = high for 10m once since quiet_spell    # names one, and reports it

A condition takes one of these forms, in which x is a sensor, and p and q are conditions:

| Condition | True when | Kept in |
|-|-|-|
| `x > 4.5`, and `>=`, `<`, `<=` | this tick's reading compares so | |
| `mean(x, 10m) > 4.5`, and other measures | see below | a queue of readings, and two bounds |
| `not p`, `p and q`, `p or q` | as usual | |
| `p for 10m` | p held at every tick of the last 10 minutes | a timer |
| `p within 10m` | p held at some tick of them | a timer |
| `p for 3m of 10m` | p held for at least 3 of them in all | a queue and a counter |
| `p 10m ago` | p held at the tick 10 minutes before this one | a queue |
| `p ever since q` | q held at some tick, and p at every later one | a latch |
| `p once since q` | p held at some tick, and q neither then nor later | a latch |

These nest freely. Windows bind tightest, from left to right, then `since`, `and` and `or`. `not p
for 5m` could mean two things, so it needs parentheses. A duration is a whole number of `ms`, `s`,
`m`, `h` or `d`, and of ticks. A window includes the current tick, so with `tick 1m`, `for 10m` is
ten readings.

A letter in a name may be followed by combining accents, as in pasted text. Spellings with the same
composed form (Unicode's NFC) are one name, in the rules and in a series' header, and are printed in
that form. `órói`, `oroi` and `Órói` are three names.

A plain comparison is unknown if its reading is missing, and so is everything before the first tick.
Any other condition is unknown if its unknown parts could change the answer. So one missed reading
among nine quiet ones makes "quiet for 10m" unknown, but one loud reading makes it false.

If q has been false at every tick so far, it may still have held before the first. So `p ever since
q` is unknown until p is false, and false from then on. `p once since q` is unknown until p holds, and
true from then on: a station that starts during unrest raises the alarm with no quiet spell on record.

## Ranges and measures

A *measure* is a mean or a change of a sensor's readings. These rules use both:

    tick 1m
    sensor tremor from 0 to 50 step 0.01, wind, tilt from -5 to 5 step 0.1
    rule surge = mean(tremor, 10m) > 2.5 * mean(tremor, 1h)
    rule steady = change(tilt, 2m) >= -1

A sensor may declare what it can read. The step is positive, both ends are multiples of it, and the
first is below the second. A reading outside the range, such as a logger's -999, is missing for every
rule, on a station too. **Without a range, a logger's -999 is a real reading,** and can count as
quiet: `tremor < 1` is true of it.

**A range must cover all that the instrument can really measure.** With the range above, a real
tremor of 60 is thrown away, and `tremor > 4.5` is unknown just when it matters most. A measure takes
it to have been 50 at most, and so can be wrongly true or false. So `run` and `check` warn on
standard error, before any other output:

    tremor: warning: 1 reading of tremor is above its range, first at 2027-01-07T03:01:00Z
    tremor: warning: 1,200 readings of tilt are below its range, first at 2027-01-07T03:05:00Z

There's a line for each sensor and side that has such readings, in the order declared, above before
below, even if no rule uses the sensor. A warning changes neither standard output nor the exit code,
and input that's refused gets only its error. The C for a station gives no warning.

A measure needs a sensor with a range:

- `mean(x, 10m)` averages x over the same ticks as `for 10m`.
- `change(x, 10m)` is x now, minus x at the tick 10 minutes before.

It's followed by `>`, `>=`, `<` or `<=`, and then a number, a measure of any sensor, or a positive
number times one. That goes wherever `x > 4.5` can. `mean`, `change`, `from`, `to` and `step` can
still be names.

In a measure, a reading counts as the nearest multiple of the step. **A tie goes away from zero,** so
with a step of 0.1, 0.15 counts as 0.2 and -0.15 as -0.2. Readings are 64-bit floats, and one that's
the same float as a tie is a tie. The range and a plain `x > 4.5` judge the unrounded reading. From
there the arithmetic is exact, on the rules' numbers as written: the mean of 0.1 and 0.2 equals 0.15.

A missing reading, or one before the first tick, could have been anything in the range. So a measure
has a least and a greatest possible value. The comparison is true if it holds for all values between
them, false if for none, and otherwise unknown. Each side is bounded by itself, even when both lack
the same reading.

A station computes in 64-bit integers, so rules are refused beyond these **limits**:

- A number in a range or beside a measure has at most 18 digits and 18 decimal places, written out.
- A range's ends have at most 15 digits, when written to as many decimal places as its step. Neither
  limit counts leading zeros, and a step of 0.50 has one place.
- A comparison is made into `a * L > b * R`, where a and b are whole numbers in lowest terms. L and R
  are counted in steps, a mean as its window's sum, and R is 1 if there's only a number. For any
  readings in range, each side has to stay within ±(2^63 - 1), or about 9.2e18.

At `tick 1s`, with x from 0 to 10000 step 0.001, `mean(x, 1h) > 2.5 * mean(x, 1d)` is `48 * L > 5 *
R`, and reaches only 4.3e12.

## Series

A series is CSV with a `time` column, as in `2027-01-07T03:00:00Z`, and a column for each sensor.
A cell that's blank, `NA` or `NaN` is a missing reading, and so is every reading of a tick that has no
row.

Rows have to be in order, and a whole number of ticks apart. A row that's off the ticks, repeated or
out of order is refused, and never moved to a near tick. Rows more than 366 days apart are refused as
a clock's fault, unless you raise `--max-gap`, as in `--max-gap 20000h`.

**The last line needs a line end.** A series without one is refused, since it may have been cut off,
and what's left of `12.5` could count as a quiet `1`. If it's whole, add the line end. A rules file
needs none.

**A row is one line.** A cell may be quoted, but one that runs over a line end is refused, in any
column and in the header. That goes for a real note of two lines too, since two ditto marks (`"`)
look just the same, and would swallow a row. The message gives the line on which the row begins.

`run` and `check` both hold the whole series in memory. Only the monitor's memory is fixed. `check`
also keeps the full history of verdicts. For the Katla example's rules on a year of 10-second
readings, it takes about 2 seconds and 300 MB. A tick with no row takes about as long as any other,
but an outage's length costs no memory.

## One row for each period

`run --every 1h` prints a row for each hour in place of one for each tick, under the same header. The
length, such as `30s`, `10m`, `1h` or `1d`, has to be positive, be a whole number of ticks, and divide
a day evenly. Any other exits with 2 before any output. `check` and `compile` don't take the option.

Periods follow the UTC clock from midnight, and each includes its start and excludes its end. Ticks
needn't fall on a start. There's a row for every period from that of the series' first row to that of
its last, and its time is the period's start. With `--every 30m`, the Katla example gives:

    time,unrest,onset,pulsing,alarm
    2027-01-07T03:00:00Z,unknown,true,unknown,false
    2027-01-07T03:30:00Z,true,true,true,true
    2027-01-07T04:00:00Z,true,false,unknown,unknown
    2027-01-07T04:30:00Z,unknown,unknown,unknown,unknown

The rules are still judged at every tick, and windows, measures and `since` reach across periods. A
cell says whether its rule fired:

- `true` if the rule was true at any of the period's ticks.
- `false` if it was false at all of them.
- `unknown` otherwise, since it may have fired unseen. **An outage isn't reported as a quiet hour.**

A period's ticks before the first row or after the last count as unknown. So a period that the series
only partly covers is never `false`, like the last above, where the series ends at 04:39.

## The update program

The file that's shown under [Rules](#rules) compiles to this:

    Update program, run once every 60s
      values  step
           1  v0 = tremor > 4.5                              # high
           1  v1 = tremor < 1
           2  timer2: ticks since not v1, up to 5
           1  v3 = timer2 < 5                                # not quiet_spell
           2  timer4: ticks since not v0, up to 10
           1  v5 = timer4 < 10
           1  latch6 = not v3 or (v5 and latch6)             # not unrest

    Verdicts
      unrest = not latch6

    Memory: 9 values, which take 9 bytes on a station

The steps run in order. Each uses three-valued logic, and keeps what it needs to tell false from
unknown:

- A **timer** has two ages: since its input was last true, and since it was last true or unknown.
  They start at its limit and at 0. `timer < n` is true if both are below n, and unknown if only the
  second is.
- A **queue** has a verdict for each age, and a cursor. It starts full of unknowns.
- A **counter** has the numbers of true and of false verdicts in a window, which start at 0. The
  window has as many ticks as the age that it drops. `counter >= n` is true if there are n trues,
  and unknown if it would take some of the window's unknown ticks to reach n.
- A **latch** has one verdict, which starts as unknown.

A `let` that no rule uses takes no memory. Windows of one kind on the same input share a timer or a
queue, whatever their lengths. The compiler doesn't look for every condition that means the same. It
doesn't regroup `a and b and c` to match `c and b and a`, so name such a part with `let`. And
`p for 1d of 1d` takes a queue, where `p for 1d` takes a timer.

The file under [Ranges and measures](#ranges-and-measures) compiles to this:

    Update program, run once every 60s
      values  step
          62  readings0: push tremor in steps, keep ages 0 to 60
           2  sum1: add readings0[0], drop readings0[10]
           2  sum2: add readings0[0], drop readings0[60]
           1  v3 = 12 * sum1 > 5 * sum2                      # surge
           4  readings4: push tilt in steps, keep ages 0 to 2
           2  change5 = readings4[0] - readings4[2]
           1  v6 = change5 < -10                             # not steady

    Ranges
      tremor from 0 to 50 step 0.01
      tilt from -5 to 5 step 0.1

    Verdicts
      surge = v3
      steady = not v6

    Memory: 74 values, which take 148 bytes on a station

Every step takes a reading outside those ranges as missing.

- A queue of **readings** has one for each age, as a whole number of steps from zero, and a cursor.
  They all start as missing. A sensor's measures share one, sized for the longest. A range alone
  keeps none.
- A **sum** has the least and the greatest total of a mean's window, in which a missing reading is the
  bottom and the top of the range. It starts with a whole window of those.
- A **change** has the least and the greatest difference of two readings.
- A comparison of those is the `a * L > b * R` above, with any factor of 1 left out. A measure that's
  written twice is computed once.

A tick's work doesn't grow with a window's length. On a station, a kept reading takes 1, 2, 4 or 8
bytes, as its range needs.

The bytes are those of the C program's one struct, and leave out its code, its stack and the current
readings.

## What's proved

"The full history" means the rules as they were written, judged on every reading so far.
src/rulebook.stet defines its verdict, with src/windows.stet, src/measure.stet and
src/inequality.stet. All of the proofs have these limits:

- They're about the monitor that `run` and `check` use. **The C for a station is only tested.**
- They start from the rules, times and readings that were read from the two files. That those are
  read correctly is only tested.
- They take a sensor's real value to be within its range. If it isn't, a measure can be wrongly true
  or false, and so can a period's cell.
- They assume that memory doesn't run out.

**Verdicts** (src/playback.stet, which both `run` and `check` use)
- At every tick, the compiled monitor gives the same verdict as the full history.
- A missing or out-of-range reading never counts as a quiet one. If the monitor says true or false,
  no values for those readings, for absent rows or for the time before the first row would change it.
- A measure never drifts or overflows. After any number of ticks, its verdict is the one that exact
  arithmetic gives on the rounded readings. Rounding stays in the range. That it finds the nearest
  step is only tested.
- The monitor gets every tick from the first row to the last, once and in order.
- A row's time is accepted just when it's a whole number of ticks after the row before, and within
  `--max-gap` of it. The row counts at exactly that time (src/recording.stet).

**Memory** (src/monitor.stet)
- The monitor always holds exactly as many values as the compiler declared. A queue is counted by
  its real length, whether of verdicts or of readings, and a timer, a counter, a sum or a change as
  its two numbers. A tick never allocates memory.

**Compiling** (src/parser.stet and src/compiler.stet)
- Parsing rules never crashes, unless the stack runs out. The limit on nesting guards against
  that, and is only tested.
- Any rules that are accepted compile, with no crash. Each step reads only earlier steps of the right
  kinds, and each timer and queue is long enough for the windows that read it.
- No step appears twice in a program.

**Commands** (src/timeline.stet, src/audit.stet and src/main.stet)
- If `run` succeeds without `--every`, its table is exactly a header, and then each tick's time with
  the verdicts of the full history. Parsing a series and printing that table never crash.
- `check` compares every rule at every tick with the verdict of the full history, and passes just
  when none differs. A compiled program always passes. The exit code that `check` chooses is 0 just
  when it has passed.
- The listing and the C are made from a program with the verdicts of the rules that were read, and
  `check` runs the same program that it listed. That their text describes it is only tested.
- If `compile` succeeds, it has printed exactly that text. Making it never crashes, unless the total
  of its memory overflows 64 bits.

**Periods** (src/period.stet, src/bulletin.stet and src/proofs/cells.stet)
- A length is accepted just when it's positive, is a whole number of ticks and divides a day.
- If `run --every` succeeds, its table is exactly the header, and then each period's start and cells,
  as described above, from the verdicts of the full history. Printing it never crashes.
- No alarm is lost. If a rule is true at any tick, that tick's period has a row, which says `true`.
- A cell says `false` only if the series covers the whole period, and the rule was false at each of
  its ticks. No values within the sensors' ranges, in place of the missing and out-of-range readings,
  would change that.

**Warnings** (src/discards.stet and src/main.stet)
- A sensor's two counts, above and below, add up to exactly the number of its readings that the rules
  take as missing for being out of range.
- `run` and `check` go through the warnings for the series that they read before they judge any of
  it, and that never crashes. That each count is printed, with the right side and time, is only tested.

## What's only tested

- **The tables** for `not`, `and`, `or` and the four comparisons are tested directly, since the proofs
  share them with the code.
- **Reading the two files** is tested against a slow model, on random rules and series. A rule's text
  has to mean what this page says. Each line of a series has to become a row with the right time and
  levels, and with none for a blank, `NA` or `NaN`. Other tests cut a series at a random byte, give it
  stray quotes, or spell a name in several ways.
- **Ranges and rounding** are tested in ranges of any size. A range's ends have to become the right
  floats, and a reading has to go to the nearest step, at and beside ties.
- **The limits** have tests that rules within them are accepted.
- **Sharing** has tests that `a and b` is shared with `b and a`, and a condition with its opposite.
  Others show that an unused `let` is free, and that no queue is longer than it need be.
- **The listing** of the update program is tested on random rules. A reader that has only its text
  follows it as this page explains, and has to get the monitor's verdicts and its count of values.
- **The C** isn't run by `check`. On random rules, it has to give the proved monitor's verdicts in two
  ways:
  - It's run in an interpreter, which needs no C compiler. That fails at any access outside a queue, a
    read of what was never set, an integer that would wrap, or a constant that compilers could round
    differently. It also compares the struct's size with the declared bytes.
  - It's built by `cc`, if there is one: optimized, and again with a fence after each queue and traps
    for undefined behavior. Some thresholds and ties are also tried with x87 arithmetic and with
    single-precision constants, and some measures near 2^63. No station's own compiler or processor
    is tried, but any C compiler checks that the struct fits in the declared bytes.
- **The command line** has tests that its commands, files and options reach the proved code, and that
  the program exits with the right codes.
- **The wording** of messages, times and `check`'s report is only tested, as are that report's tallies.
- **The warnings' text** is compared with a slow model's, and has to come before any other output.
- **`check`'s comparison** has tests that it never crashes, and that an outage's length costs it no
  memory.
- **A tick's work** mustn't grow with a window's length, which is tried on a year of readings with
  windows of 180 days.
