# Notes

## Open questions
- **What came before the first reading?** SPEC.md doesn't say. Those ticks count as missed, so a
  station that has just started says unknown, and not true, to "quiet for ten minutes".
- **How clever is unknown?** Each part of a rule is judged by itself (Kleene's logic). So
  `x > 1 or x <= 1` is unknown when x is missing, though any reading would make it true.
- **What is "high for ten minutes since the last quiet spell"?** It may mean that this has happened
  at some time since then, or that it has held all along. The language has both, `once since` and
  `ever since`, and refuses a bare `since`.

## Rules that must always hold
1. At every tick, the monitor gives the same true, false or unknown verdict as the full history.
2. A missing reading never counts as a quiet one, or as any other: a verdict of true or false would
   be the same whatever the missing readings had been.
3. The monitor never holds more values than the compiler declared.
4. A part that is written twice is computed and stored once.
5. The program that is printed is the program that was checked.
