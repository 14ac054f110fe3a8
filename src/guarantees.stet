// The promises of SPEC.md, stated from end to end. Nothing here is run outside the tests.
import ./compiler
import ./monitor { Monitor }
import ./reading { Readings }
import ./rulebook { Rulebook }
import ./verdict { Verdict }

// Compiles the rules, gives a monitor one tick at a time, and returns its last verdict on a rule.
pub fn monitored(book: Rulebook, history: [Readings], rule: Size) -> Verdict {
  require rule < book.rules.size
  require every readings in history { readings.size == book.sensors.size }

  // At every tick, the monitor gives the same verdict as the full history.
  claim result == book.verdict(book.rules[rule].condition, history)

  program = compiler.compile(book)
  var monitor = Monitor(program)
  for tick, readings in history {
    invariant identical(monitor.program, program) and identical(monitor.history, history[..tick])

    monitor.tick(readings)
  }

  proof compiler.same_verdicts(program, book, book.rules[rule].condition, history)
  monitor.verdict(rule)
}
