# Tremor rules to monitors

`tremor` compiles rules about recent sensor history into an update program with fixed memory, for
stations that have little of it and sometimes miss readings. At each tick, each rule is true, false
or unknown.

    stet build    # writes tmp/main

    tmp/main compile examples/katla.rules                     # the program and its memory
    tmp/main check examples/katla.rules examples/katla.csv    # those, then a check of them
    tmp/main run examples/katla.rules examples/katla.csv      # each tick's verdicts, as CSV
    tmp/main compile --c examples/katla.rules                 # the program as C11, for a station

`check` compares the monitor with direct evaluation of the full history, at every tick. The exit
code is 1 if that fails, and 2 for bad input or if a command's output is lost. A closed pipe, as
with `| head`, ends it quietly with 141.

## Rules

    tick 1m                           # the time between readings comes first
    sensor tremor                     # or several, with commas
    let high = tremor > 4.5           # names a condition
    let quiet_spell = tremor < 1 for 5m
    rule unrest = high for 10m once since quiet_spell    # names one, and reports it

| Condition | True when | Kept in |
|-|-|-|
| `x > 4.5`, and `>=`, `<`, `<=` | this tick's reading compares so | |
| `not p`, `p and q`, `p or q` | as usual | |
| `p for 10m` | p held at every tick of the last 10 minutes | a timer |
| `p within 10m` | p held at some tick of them | a timer |
| `p for 3m of 10m` | p held for at least 3 of them in all | a queue and a counter |
| `p 10m ago` | p held at the tick 10 minutes before this one | a queue |
| `p ever since q` | q held at some tick, and p at every later one | a latch |
| `p once since q` | p held at some tick, and q neither then nor later | a latch |

These nest freely. Windows bind tightest, from left to right, then `since`, `and` and `or`. `not p
for 5m` could mean two things, so it needs parentheses. A duration is a whole number of `ms`, `s`,
`m`, `h` or `d`, and of ticks. A window includes the current tick, so with `tick 1m`, `for 10m` is
ten readings.

A comparison is unknown if its reading is missing, and everything is unknown before the first tick.
Any other condition is unknown if its unknown parts could change the answer. So one missed reading
among nine quiet ones makes "quiet for 10m" unknown, but one loud reading makes it false.

## Series

A series is CSV with a `time` column, as in `2027-01-07T03:00:00Z`, and a column for each sensor.
Rows are in order, and a whole number of ticks apart. A cell that's blank, `NA` or `NaN` is a missing
reading, and so is every reading of a tick that has no row. Rows more than 366 days apart are refused
as a clock's fault, unless you raise `--max-gap`, as in `--max-gap 20000h`.

`check` keeps the full history. For the example's rules on a year of 10-second readings, it takes
about 2 seconds and 300 MB. A tick with no row takes about as long as any other, but an outage's
length costs no memory.

## The update program

The rules above compile to this:

    Update program, run once every 60s
      values  step
           1  v0 = tremor > 4.5                              # high
           1  v1 = tremor < 1
           2  timer2: ticks since not v1, up to 5
           1  v3 = timer2 < 5                                # not quiet_spell
           2  timer4: ticks since not v0, up to 10
           1  v5 = timer4 < 10
           1  latch6 = not v3 or (v5 and latch6)             # not unrest

    Verdicts
      unrest = not latch6

    Memory: 9 values, which take 9 bytes on a station

The steps run in order. Each uses three-valued logic, and keeps what it needs to tell false from
unknown:

- A **timer** has two ages: since its input was last true, and since it was last true or unknown.
  They start at its limit and at 0. `timer < n` is true if both are below n, and unknown if only the
  second is.
- A **queue** has a verdict for each age, and a cursor. It starts full of unknowns.
- A **counter** has the numbers of true and of false verdicts in a window, which start at 0. The
  window has as many ticks as the age that it drops. `counter >= n` is true if there are n trues,
  and unknown if it would take some of the window's unknown ticks to reach n.
- A **latch** has one verdict, which starts as unknown.

Windows of one kind on the same input share a timer or a queue, whatever their lengths. The compiler
doesn't look for every condition that means the same. It doesn't regroup `a and b and c` to match
`c and b and a`, so name such a part with `let`. And `p for 1d of 1d` takes a queue, where `p for 1d`
takes a timer.

The bytes are those of the C program's one struct, and leave out its code, its stack and the current
readings.

## What's proved

The proofs start from the parsed rules, and from the time and the levels that were read from each
row. They assume that memory doesn't run out. src/windows.stet and src/rulebook.stet define the
verdict of the full history.

**Verdicts** (src/playback.stet, which both `run` and `check` use)
- At every tick, the compiled monitor gives the same verdict as the full history.
- A missing reading never counts as a quiet one. If the monitor says true or false, that's the
  verdict whatever the missing readings and absent rows had held, and whatever came before the first.
- The monitor gets every tick from the first row to the last, once and in order. A row's time is
  accepted just when it's later than the last by whole ticks, and within `--max-gap`. The row is
  then played at exactly that time (src/recording.stet).

**Memory** (src/monitor.stet)
- The monitor always holds exactly as many values as the compiler declared. A queue is counted by
  its real length, and a timer or a counter as its two numbers. A tick never allocates memory.

**Compiling** (src/parser.stet and src/compiler.stet)
- The parser never panics, unless it runs out of stack. That its limit on nesting prevents that is
  only tested.
- Whatever it accepts compiles. The compiler finishes with no panic, with each step wired to earlier
  steps of the right kinds, and each timer and queue long enough for the windows that read it.
- No step appears twice in a program.

**Commands** (src/timeline.stet, src/audit.stet and src/main.stet)
- If `run` succeeds, its table is exactly a header, and then each tick's time with the verdicts of
  the full history. Reading a series and printing that table never panic.
- `check` compares every rule at every tick with the verdict of the full history, and passes just
  when none differs. A compiled program always passes. The exit code that `check` chooses is 0 just
  when it has passed.
- The listing and the C are made from a program with the verdicts of the rules that were read, and
  `check` runs the same program that it listed. That their text describes it is only tested.
- If `compile` succeeds, it has printed exactly that text. Making it never panics, unless the total
  of its memory overflows 64 bits.

## What's only tested

- **The tables** for `not`, `and`, `or` and the four comparisons, which the proofs share with the code.
- **Reading text:** that a rule's text means what this page says, and that each line of a series
  becomes a row with the right time and levels, and with none for a blank, `NA` or `NaN`. Random
  rules and series are compared with a slow model.
- **Sharing:** that `a and b` is shared with `b and a`, and a condition with its opposite, that an
  unused `let` is free, and that no queue is longer than it need be.
- **The listing.** A reader that has only its text follows it as this page explains, on random rules.
  Its verdicts and its count of values have to be the monitor's.
- **The C,** which `check` doesn't run. On random rules, it has to give the proved monitor's verdicts
  in two ways:
  - In an interpreter, which needs no C compiler. It fails at any access outside a queue, a read of
    what was never set, an integer that would wrap, or a constant that compilers could round
    differently. It also compares the struct's size with the declared bytes.
  - Built by `cc`, if there is one: optimized, and again with a fence after each queue and traps for
    undefined behavior. Some thresholds are also tried with x87 arithmetic and with single-precision
    constants. No station's own compiler or processor is tried, but any C compiler checks that the
    struct fits in the declared bytes.
- **The command line:** that its commands, files and options reach the proved code, and that the
  program exits with the right codes.
- **The wording** of messages, times and `check`'s report, and that report's tallies.
- **That `check`'s comparison never panics,** and that an outage's length costs it no memory.
