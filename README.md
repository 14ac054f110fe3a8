# Tremor rules to monitors

`tremor` compiles rules about recent sensor history into an update program with fixed memory, for
stations that have little of it and sometimes miss readings. At each tick, each rule is true, false
or unknown.

    stet build    # writes tmp/main

    tmp/main compile examples/katla.rules                     # the program and its memory
    tmp/main check examples/katla.rules examples/katla.csv    # those, then a check of them
    tmp/main run examples/katla.rules examples/katla.csv      # each tick's verdicts, as CSV
    tmp/main compile --c examples/katla.rules                 # the program as C11, for a station

`check` compares the monitor with direct evaluation of the full history, at every tick. The exit
code is 1 if that fails, and 2 for bad input or lost output.

## Rules

    tick 1m                           # the time between readings comes first
    sensor tremor                     # or several, with commas
    let high = tremor > 4.5           # names a condition
    let quiet_spell = tremor < 1 for 5m
    rule unrest = high for 10m once since quiet_spell    # names one, and reports it

| Condition | True when | Kept in |
|-|-|-|
| `x > 4.5`, and `>=`, `<`, `<=` | this tick's reading compares so | |
| `not p`, `p and q`, `p or q` | as usual | |
| `p for 10m` | p held at every tick of the last 10 minutes | a timer |
| `p within 10m` | p held at some tick of them | a timer |
| `p for 3m of 10m` | p held for at least 3 of them in all | a queue and a counter |
| `p 10m ago` | p held at the tick 10 minutes before this one | a queue |
| `p ever since q` | q held at some tick, and p at every later one | a latch |
| `p once since q` | p held at some tick after the last one at which q did | a latch |

These nest freely. Windows bind tightest, from left to right, then `since`, `and` and `or`. `not p
for 5m` could mean two things, so it needs parentheses. A duration is a whole number of `ms`, `s`,
`m`, `h` or `d`, and of ticks. A window includes the current tick, so with `tick 1m`, `for 10m` is
ten readings.

A comparison is unknown if its reading is missing, and everything is unknown before the first tick.
Any other condition is unknown if its unknown parts could change the answer. So one missed reading
among nine quiet ones makes "quiet for 10m" unknown, but one loud reading makes it false.

## Series

A series is CSV with a `time` column, as in `2027-01-07T03:00:00Z`, and a column for each sensor.
Rows are in order, and a whole number of ticks apart. A cell that's blank, `NA` or `NaN` is a missing
reading, and so is every reading of a tick that has no row. Rows more than 366 days apart are refused
as a clock's fault, unless you raise `--max-gap`, as in `--max-gap 20000h`.

`check` keeps the full history. For the example's rules on a year of 10-second readings, it takes
about 2 seconds and 1.2 GB.

## The update program

The rules above compile to this:

    Update program, run once every 60s
      values  step
           1  v0 = tremor > 4.5                              # high
           1  v1 = tremor < 1
           2  timer2: ticks since not v1, up to 5
           1  v3 = timer2 < 5                                # not quiet_spell
           2  timer4: ticks since not v0, up to 10
           1  v5 = timer4 < 10
           1  latch6 = not v3 or (v5 and latch6)             # not unrest

    Verdicts
      unrest = not latch6

    Memory: 9 values, which take 9 bytes on a station

The steps run in order. Each uses three-valued logic, and keeps what it needs to tell false from
unknown:

- A **timer** has two ages: since its input was last true, and since it was last true or unknown.
  They start at its limit and at 0. `timer < n` is true if both are below n, and unknown if only the
  second is.
- A **queue** has a verdict for each age, and a cursor. It starts full of unknowns.
- A **counter** has the numbers of true and of false verdicts in a window, which start at 0. The
  window has as many ticks as the age that it drops. `counter >= n` is true if there are n trues,
  and unknown if it would take some of the window's unknown ticks to reach n.
- A **latch** has one verdict, which starts as unknown.

Windows of different lengths on the same input share a timer or a queue. The bytes are those of the
C program's one struct, and leave out its code, its stack and the current readings.

## What's proved

These hold for all parsed rules and all histories. src/windows.stet and src/rulebook.stet define the
verdict of the full history, and src/playback.stet states the first two.

- At every tick, the compiled monitor gives the same verdict as the full history.
- A missing reading never counts as a quiet one. If the monitor says true or false, it would say
  the same whatever the missing readings had been, and whatever came before the first tick.
- The monitor always holds exactly as many values as the compiler declared. A queue is counted by
  its real length, and a timer or a counter as its two numbers. A tick never allocates memory, and
  never panics if it has one reading or gap for each sensor.
- The direct evaluation in `check` gives the verdict of the full history too.
- No step appears twice in a program.
- The compiler always finishes, unless memory runs out, with each step wired to earlier steps of the
  right kinds, and each timer and queue long enough for the windows that read it.

These are only tested: the tables for `not`, `and`, `or` and the four comparisons, which the proofs
share with the code; reading rules, and the cells of a series; that
different spellings of one condition are shared; and all that's printed. `check` runs the update
program itself, and not the C. The C is tested against the proved monitor on random rules, and a C
compiler checks its size in bytes whenever it's built.
