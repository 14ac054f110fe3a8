// What the bulletin has to say, in terms of the full history. Times are in microseconds since 1970.
part of bulletin

pub spec fn expected_table(book: Rulebook, series: Recording, period: Period) -> [u8] {
  table_of(expected_starts(series, period), book, series, period)
}

// Each period from that of the series' first row to that of its last.
spec fn expected_starts(series: Recording, period: Period) -> [Int] {
  starts_until(period.end_micros(series.micros_at(series.last_tick())), series, period)
}

spec fn starts_until(end: Int, series: Recording, period: Period) -> [Int] {
  claim every start in result {
    series.start.micros() < start + period.length.micros() <= end
  }

  decreases max(end - series.start.micros(), 0)

  if end <= series.start.micros() { return [] }
  start = end - period.length.micros()
  starts_until(start, series, period) + [start]
}

spec fn table_of(starts: [Int], book: Rulebook, series: Recording, period: Period) -> [u8] {
  start = starts.last() else return expected_header(book)
  cells = book.rules.map(rule => expected_cell(book, series, period, start, rule.condition))
  table_of(starts[..starts.size - 1], book, series, period) + expected_row(start, cells)
}

spec fn expected_row(start: Int, cells: [Verdict]) -> [u8] {
  if not -(1 << 59) <= start <= 1 << 59 { return [] }
  moment = Moment.checked_from_micros(start) else return []
  "{time.Timestamp.of(moment)}".bytes + cells.flat_map(cell => [','] + cell.word.bytes) + ['\n']
}

// True if the rule was true at any of the period's ticks, and false if it was false at them all.
spec fn expected_cell(
  book: Rulebook,
  series: Recording,
  period: Period,
  start: Int,
  condition: Id,
) -> Verdict {
  ticks = series.last_tick() + 1
  has_fired = any tick in 0..ticks {
    period.holds(start, series.micros_at(tick))
      and verdict_at(book, series, condition, tick) == :yes
  }

  stayed_false = every tick in 0..ticks {
    if period.holds(start, series.micros_at(tick)) {
      verdict_at(book, series, condition, tick) == :no
    }
  }

  overhangs =
    period.holds(start, series.micros_at(-1)) or period.holds(start, series.micros_at(ticks))
  if has_fired { :yes } else if stayed_false and not overhangs { :no } else { :unknown }
}

spec fn verdict_at(book: Rulebook, series: Recording, condition: Id, tick: Int) -> Verdict {
  book.verdict(condition, series.history(tick + 1))
}

// What a cell is once the ticks from `first` up to `end` have been added to it.
spec fn cell_after(
  initial: Verdict,
  book: Rulebook,
  series: Recording,
  condition: Id,
  first: Int,
  end: Int,
) -> Verdict {
  claim (result == :yes)
    == (initial == :yes
      or any tick in first..end { verdict_at(book, series, condition, tick) == :yes })
  claim (result == :no)
    == (initial == :no
      and every tick in first..end { verdict_at(book, series, condition, tick) == :no })
  decreases max(end - first, 0)

  if end <= first { return initial }
  either(
    cell_after(initial, book, series, condition, first, end - 1),
    verdict_at(book, series, condition, end - 1),
  )
}

pub proof fn no_alarm_is_lost(
  book: Rulebook,
  series: Recording,
  period: Period,
  rule: Size,
  tick: Size,
) {
  spec start = period.start_micros(series.micros_at(tick))

  require rule < book.rules.size, tick <= series.last_tick()
  require verdict_at(book, series, book.rules[rule].condition, tick) == :yes

  // The tick's period has a row, which says true.
  claim expected_starts(series, period).has(start)
  claim expected_cell(book, series, period, start, book.rules[rule].condition) == :yes

  no_period_is_left_out(
    period.end_micros(series.micros_at(series.last_tick())),
    series,
    period,
    start,
  )
}

proof fn no_period_is_left_out(end: Int, series: Recording, period: Period, start: Int) {
  spec length = period.length.micros()

  require start.floor_mod(length) == 0, end.floor_mod(length) == 0
  require series.start.micros() - length < start < end
  decreases end - start

  claim starts_until(end, series, period).has(start)

  if start < end - length { no_period_is_left_out(end - length, series, period, start) }
}

// `tick` is any of the period's ticks, even one that's before the first row or after the last.
pub proof fn no_gap_is_reported_as_quiet(
  book: Rulebook,
  series: Recording,
  period: Period,
  start: Int,
  rule: Size,
  tick: Int,
  truth: [Readings],
) {
  require rule < book.rules.size, expected_starts(series, period).has(start)
  require expected_cell(book, series, period, start, book.rules[rule].condition) == :no
  require period.holds(start, series.micros_at(tick))

  // A cell says false only if the series reaches that tick, and the rule was false at it whatever
  // the missing and out-of-range readings had been.
  claim 0 <= tick <= series.last_tick()
  claim if could_have_happened(truth, series, tick + 1, book.sensors) {
    book.verdict(book.rules[rule].condition, truth) == :no
  }

  if could_have_happened(truth, series, tick + 1, book.sensors) {
    history_is_refined(series, tick + 1, book, rule, truth)
  }
}
