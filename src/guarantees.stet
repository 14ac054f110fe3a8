// The promises of SPEC.md, stated from end to end. Nothing here is run outside the tests.
part proofs/gaps

import ./compiler
import ./monitor { Monitor }
import ./reading { Level, Readings }
import ./rulebook { Rulebook }
import ./verdict { Verdict }
import ./windows

// Compiles the rules, gives a monitor one tick at a time, and returns its last verdict on a rule.
pub fn monitored(book: Rulebook, history: [Readings], rule: Size) -> Verdict {
  require rule < book.rules.size
  require every readings in history { readings.size == book.sensors.size }

  // At every tick, the monitor gives the same verdict as the full history.
  claim result == book.verdict(book.rules[rule].condition, history)

  program = compiler.compile(book)
  var monitor = Monitor(program)
  for tick, readings in history {
    invariant identical(monitor.program, program) and identical(monitor.history, history[..tick])

    monitor.tick(readings)
  }

  proof compiler.same_verdicts(program, book, book.rules[rule].condition, history)
  monitor.verdict(rule)
}

// `fuller` has every reading that `history` has. It may also have any readings at all in place of
// the missing ones, and any number of ticks before the first.
pub spec fn fills_in(history: [Readings], fuller: [Readings]) -> Bool {
  earlier = fuller.size - history.size
  earlier >= 0
    and every tick, readings in history { keeps_readings(readings, fuller[earlier + tick]) }
}

pub spec fn keeps_readings(readings: [Level?], fuller: [Level?]) -> Bool {
  readings.size == fuller.size
    and every sensor, reading in readings { reading is none or identical(reading, fuller[sensor]) }
}

pub proof fn gaps_decide_nothing(
  book: Rulebook,
  history: [Readings],
  fuller: [Readings],
  rule: Size,
) {
  require rule < book.rules.size, fills_in(history, fuller)
  require every readings in history { readings.size == book.sensors.size }
  require every readings in fuller { readings.size == book.sensors.size }

  // If the monitor says true or false, it would say so whatever the missing readings had been.
  claim if monitored(book, history, rule) returns said
      and monitored(book, fuller, rule) returns truth {
    said == :unknown or said == truth
  }

  past_is_refined(book, book.rules[rule].condition, history, fuller)
}
