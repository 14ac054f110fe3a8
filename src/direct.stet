// Evaluates the rules as they were written, from the full history. The monitor is checked against
// this, so it must not use the compiler or the monitor's timers, queues, counters or latches.
import ./column { Column }
import ./ledger { Ledger }
import ./measure { Bounds, Measure }
import ./reading { Readings }
import ./rulebook { Condition, Rulebook }
import ./verdict { Verdict, both, either }

pub type Evaluator {
  pub readonly book: Rulebook,
  columns: List<Column>,
  ledgers: List<Ledger?>,  // For each sensor, its readings, if a measure needs them.
  pub readonly history: ProofOnly<List<Readings>>,
}
  claim @columns.size == @book.conditions.size
  claim every id, column in @columns { column.verdicts == @book.past(id, @history) }
  claim every ledger in @ledgers { is_current(ledger, @history) }

spec fn is_current(ledger: Ledger?, history: [Readings]) -> Bool {
  if ledger is some(kept) { kept.past == kept.gauge.past(history) } else { true }
}

pub fn Evaluator.new(book: Rulebook) -> Evaluator {
  claim identical(result.book, book) and result.history.size == 0

  var ledgers: List<Ledger?> = List.filled(book.sensors.size, none)
  for condition in book.conditions {
    :compare_measures(inequality) = condition else continue
    (left, right) = inequality.terms.gauges()
    ledgers[left.sensor] = Ledger(left)
    ledgers[right.sensor] = Ledger(right)
  }

  columns = List.filled(book.conditions.size, Column())
  Evaluator { book, columns, ledgers, history: proof_only([]) }
}

pub fn Evaluator.tick(edit self, readings: Readings) {
  claim identical(@history, old @history + [readings]) and identical(@book, old @book)

  spec history = @history + [readings]
  for sensor in 0..@ledgers.size {
    if edit @ledgers[sensor] is some(ledger) {
      ledger.record(ledger.gauge.range.round(readings[ledger.gauge.sensor]))
    }
  }

  for id in 0..@columns.size {
    invariant every done in 0..id { @columns[done].verdicts == @book.past(done, history) }

    verdict = evaluate(@book.conditions[id], @columns, @ledgers, readings, proof_only(history))
    prove verdict == @book.verdict(id, history)
    @columns[id].push(verdict)
  }

  @history = proof_only(history)
}

pub fn Evaluator.verdict(self, rule: Size) -> Verdict {
  require rule < @book.rules.size

  // Direct evaluation gives the verdict of the full history.
  claim result == @book.verdict(@book.rules[rule].condition, @history)

  @columns[@book.rules[rule].condition].ago(0)
}

fn evaluate(
  condition: Condition,
  columns: [Column],
  ledgers: [Ledger?],
  readings: Readings,
  history: ProofOnly<List<Readings>>,
) -> Verdict {
  proved require every ledger in ledgers { is_current(ledger, history) }

  match condition {
    :compare(comparison) => comparison.judge(readings[comparison.sensor])
    :compare_measures(inequality) => {
      right = inequality.terms.right.map(measure => bounds_of(measure, ledgers))
      inequality.judge(bounds_of(inequality.terms.left, ledgers), right, history)
    }
    :opposite(a) => columns[a].ago(0).opposite()
    :both(a, b) => both(columns[a].ago(0), columns[b].ago(0))
    :either(a, b) => either(columns[a].ago(0), columns[b].ago(0))
    :within(a, span) => columns[a].within(span)
    :throughout(a, span) => columns[a].throughout(span)
    :ago(a, age) => columns[a].ago(age)
    :at_least(a, needed, span) => columns[a].at_least(needed, span)
    :ever_since(a, b) => columns[a].ever_since(columns[b])
    :once_since(a, b) => columns[a].once_since(columns[b])
  }
}

fn bounds_of(measure: Measure, ledgers: [Ledger?]) -> Bounds {
  if ledgers[measure.gauge.sensor] is some(ledger) and ledger.gauge == measure.gauge {
    return ledger.bounds(measure)
  }

  panic("each sensor that's measured has a ledger")
}
