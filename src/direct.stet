// Evaluates the rules as they were written, from the full history. The monitor is checked against
// this, so it must not use the compiler or the monitor's timers, queues, counters or latches.
import ./column { Column }
import ./reading { Readings }
import ./rulebook { Condition, Rulebook }
import ./verdict { Verdict, both, either }

pub type Evaluator {
  pub readonly book: Rulebook,
  columns: List<Column>,
  pub readonly history: ProofOnly<List<Readings>>,
}
  claim @columns.size == @book.conditions.size
  claim every id, column in @columns { column.verdicts == @book.past(id, @history) }

pub fn Evaluator.new(book: Rulebook) -> Evaluator {
  claim identical(result.book, book) and result.history.size == 0

  Evaluator { book, columns: List.filled(book.conditions.size, Column()), history: proof_only([]) }
}

pub fn Evaluator.tick(edit self, readings: Readings) {
  claim identical(@history, old @history + [readings]) and identical(@book, old @book)

  spec history = @history + [readings]
  prove identical(history[..history.size - 1], @history)
  for id in 0..@columns.size {
    invariant @columns.size == @book.conditions.size
    invariant every done in 0..id { @columns[done].verdicts == @book.past(done, history) }
    invariant every left in id..@columns.size {
      @columns[left].verdicts == @book.past(left, @history)
    }

    verdict = evaluate(@book.conditions[id], @columns, readings)
    prove verdict == @book.verdict(id, history)
    @columns[id].push(verdict)
  }

  @history = proof_only(history)
}

pub fn Evaluator.verdict(self, rule: Size) -> Verdict {
  require rule < @book.rules.size

  // Direct evaluation gives the verdict of the full history.
  claim result == @book.verdict(@book.rules[rule].condition, @history)

  @columns[@book.rules[rule].condition].ago(0)
}

fn evaluate(condition: Condition, columns: [Column], readings: Readings) -> Verdict {
  match condition {
    :compare(comparison) => comparison.judge(readings[comparison.sensor])
    :opposite(a) => columns[a].ago(0).opposite()
    :both(a, b) => both(columns[a].ago(0), columns[b].ago(0))
    :either(a, b) => either(columns[a].ago(0), columns[b].ago(0))
    :within(a, span) => columns[a].within(span)
    :throughout(a, span) => columns[a].throughout(span)
    :ago(a, age) => columns[a].ago(age)
    :at_least(a, needed, span) => columns[a].at_least(needed, span)
    :ever_since(a, b) => columns[a].ever_since(columns[b])
    :once_since(a, b) => columns[a].once_since(columns[b])
  }
}
