// Why a gap decides nothing: when an operator learns more, it never takes back a true or a false.
part of playback

// `fuller` has every reading that `history` has. It may also have any readings at all in place of
// the missing and out-of-range ones, and any number of ticks before the first.
spec fn fills_in(history: [Readings], fuller: [Readings], sensors: [Sensor]) -> Bool {
  earlier = fuller.size - history.size
  earlier >= 0 and every tick, readings in history {
    keeps_readings(readings, fuller[earlier + tick], sensors)
  }
}

proof fn history_has_each_tick(series: Recording, ticks: Int) {
  claim every tick in 0..ticks {
    identical(series.history(ticks)[tick], series.readings_at(tick))
  }

  if ticks > 0 { history_has_each_tick(series, ticks - 1) }
}

spec fn is_kept(verdict: Verdict, fuller: Verdict) -> Bool {
  verdict == :unknown or verdict == fuller
}

// The two pasts end at the same tick.
spec fn is_refined(past: [Verdict], fuller: [Verdict]) -> Bool {
  earlier = fuller.size - past.size
  earlier >= 0 and every tick in 0..past.size { is_kept(past[tick], fuller[earlier + tick]) }
}

proof fn past_is_refined(book: Rulebook, id: Int, history: [Readings], fuller: [Readings]) {
  require fills_in(history, fuller, book.sensors), 0 <= id < book.conditions.size
  decreases (history.size, id)
  claim is_kept(book.verdict(id, history), book.verdict(id, fuller))
  claim is_refined(book.past(id, history), book.past(id, fuller))

  if history.size == 0 { return }
  past_is_refined(book, id, history[..history.size - 1], fuller[..fuller.size - 1])
  match book.conditions[id] {
    :compare(_) => {}
    :compare_measures(inequality) => {
      (left, right) = inequality.terms.gauges()

      // Both sides keep their readings, so their bounds can only narrow.
      readings_are_kept(left, history, fuller, book.sensors)
      readings_are_kept(right, history, fuller, book.sensors)
      inequality_is_kept(inequality, history, fuller)
    }
    :opposite(a) | :ago(a, _) => past_is_refined(book, a, history, fuller)
    :within(a, span) | :throughout(a, span) | :at_least(a, _, span) => {
      past_is_refined(book, a, history, fuller)
      windows_are_kept(book.past(a, history), book.past(a, fuller), span)
      tallies_grow(book.past(a, history), book.past(a, fuller), span)
    }
    :both(a, b) | :either(a, b) | :ever_since(a, b) | :once_since(a, b) => {
      past_is_refined(book, a, history, fuller)
      past_is_refined(book, b, history, fuller)
      since_is_kept(
        book.past(a, history),
        book.past(a, fuller),
        book.past(b, history),
        book.past(b, fuller),
      )
    }
  }
}

proof fn windows_are_kept(past: [Verdict], fuller: [Verdict], span: Int) {
  require is_refined(past, fuller)
  claim is_kept(windows.within(past, span), windows.within(fuller, span))
  claim is_kept(windows.throughout(past, span), windows.throughout(fuller, span))
}

proof fn tallies_grow(past: [Verdict], fuller: [Verdict], span: Int) {
  require is_refined(past, fuller)
  claim windows.tally(past, span, :yes) <= windows.tally(fuller, span, :yes)
  claim windows.tally(past, span, :no) <= windows.tally(fuller, span, :no)
  claim windows.tally(fuller, span, :yes) + windows.tally(fuller, span, :no) <= max(span, 0)

  if span > 0 { tallies_grow(past, fuller, span - 1) }
}

proof fn since_is_kept(
  past: [Verdict],
  fuller: [Verdict],
  anchor: [Verdict],
  fuller_anchor: [Verdict],
) {
  require is_refined(past, fuller), is_refined(anchor, fuller_anchor)
  require past.size == anchor.size, fuller.size == fuller_anchor.size
  claim is_kept(windows.ever_since(past, anchor), windows.ever_since(fuller, fuller_anchor))
  claim is_kept(windows.once_since(past, anchor), windows.once_since(fuller, fuller_anchor))
}

// The two pasts end at the same tick.
spec fn keeps_steps(past: [Steps?], fuller: [Steps?]) -> Bool {
  earlier = fuller.size - past.size
  earlier >= 0
    and every tick in 0..past.size { past[tick] is none or past[tick] == fuller[earlier + tick] }
}

proof fn readings_are_kept(
  gauge: Gauge,
  history: [Readings],
  fuller: [Readings],
  sensors: [Sensor],
) {
  require fills_in(history, fuller, sensors)
  require gauge.sensor < sensors.size and sensors[gauge.sensor].range == gauge.range
  claim keeps_steps(gauge.past(history), gauge.past(fuller))

  if history.size == 0 { return }
  readings_are_kept(gauge, history[..history.size - 1], fuller[..fuller.size - 1], sensors)
}

proof fn inequality_is_kept(inequality: Inequality, history: [Readings], fuller: [Readings]) {
  spec left = inequality.terms.left
  spec right = inequality.terms.right else left

  require keeps_steps(left.gauge.past(history), left.gauge.past(fuller))
  require keeps_steps(right.gauge.past(history), right.gauge.past(fuller))

  claim is_kept(inequality.terms.verdict(history), inequality.terms.verdict(fuller))

  past = left.gauge.past(fuller)
  bounds_narrow(left, left.gauge.past(history), past)

  // The right side narrows too, so the fuller history's extremes are among the possible values.
  bounds_narrow(right, right.gauge.past(history), right.gauge.past(fuller))
  (least, greatest) = inequality.terms.right_bounds(fuller)
  holds_for_every_value(inequality, history, left.least(past), greatest)
  holds_for_every_value(inequality, history, left.greatest(past), least)
}

proof fn bounds_narrow(measure: Measure, past: [Steps?], fuller: [Steps?]) {
  require keeps_steps(past, fuller), is_within(fuller, measure.gauge.range)
  claim measure.least(past)
    <= measure.least(fuller)
    <= measure.greatest(fuller)
    <= measure.greatest(past)
}
