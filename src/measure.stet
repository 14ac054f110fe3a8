// Means and changes, and what they mean for a full history.
//
// A `past` has a sensor's rounded reading for each tick so far, and ends with the current tick.
import ./fraction { Fraction }
import ./level { Level }
import ./range { Range, Steps }
import ./reading { Readings }
import ./span { Span }
import ./verdict { Verdict }

// A sensor that has a range.
pub data Gauge { sensor: Size, range: Frozen<Range> }

pub type Kind = mean | change

// A measure is counted in steps. A mean is kept as its window's sum, so that it's a whole number.
pub data Measure { kind: Kind, gauge: Gauge, span: Span }

// What a measure could be, given the readings that are missing.
pub data Bounds { least: Int, greatest: Int }

pub fn Bounds.times(self, weight: Int) -> Bounds {
  Bounds { least: @least * weight, greatest: @greatest * weight }
}

pub fn Bounds.exceeds(self, other: Bounds) -> Verdict {
  if @least > other.greatest { :yes } else if @greatest > other.least { :unknown } else { :no }
}

pub fn Measure.step(self) -> Fraction { @gauge.range.step }

// How many ticks it's averaged over.
pub fn Measure.ticks(self) -> Span {
  if @kind == :mean { @span } else { 1 }
}

// How far from zero any readings could take the measure.
pub fn Measure.magnitude(self) -> i128 {
  claim result > 0

  range = @gauge.range
  match @kind {
    :mean => i128(@span) * max(range.high, -range.low)
    :change => range.high - range.low
  }
}

// Its bounds when every reading is missing.
pub fn Measure.widest(self) -> Bounds {
  require @magnitude() <= Int.max_value()
  claim @has_bounds(result, [])
  claim never panics

  (low, high) = (@gauge.range.low, @gauge.range.high)
  match @kind {
    :mean => Bounds { least: @span * low, greatest: @span * high }
    :change => Bounds { least: low - high, greatest: high - low }
  }
}

pub spec fn Measure.is_current(self, bounds: Bounds, history: [Readings]) -> Bool {
  @has_bounds(bounds, @gauge.past(history))
}

pub spec fn Measure.has_bounds(self, bounds: Bounds, past: [Steps?]) -> Bool {
  bounds.least == @least(past) and bounds.greatest == @greatest(past)
}

pub spec fn Measure.least(self, past: [Steps?]) -> Int {
  @supposing(past, @gauge.range.low, @gauge.range.high)
}

pub spec fn Measure.greatest(self, past: [Steps?]) -> Int {
  @supposing(past, @gauge.range.high, @gauge.range.low)
}

// The measure, with a value for the missing readings that it adds, and another for one that it
// subtracts.
pub spec fn Measure.supposing(self, past: [Steps?], added: Int, subtracted: Int) -> Int {
  match @kind {
    :mean => window_sum(past, @span, added)
    :change => steps_ago(past, 0, added) - steps_ago(past, @span, subtracted)
  }
}

pub spec fn window_sum(past: [Steps?], span: Int, if_missing: Int) -> Int {
  claim if past.size == 0 and span >= 0 { result == span * if_missing }

  if span <= 0 { return 0 }
  window_sum(past, span - 1, if_missing) + steps_ago(past, span - 1, if_missing)
}

pub spec fn steps_ago(past: [Steps?], age: Int, if_missing: Int) -> Int {
  reading_ago(past, age) else if_missing
}

// The readings before the first tick are missing.
pub spec fn reading_ago(past: [Steps?], age: Int) -> Steps? {
  if 0 <= age < past.size { past[past.size - 1 - age] } else { none }
}

pub spec fn Gauge.past(self, history: [Readings]) -> [Steps?] {
  claim result.size == history.size and is_within(result, @range)

  if history.size == 0 { return [] }
  @past(history[..history.size - 1]) + [@reading(history[history.size - 1])]
}

pub spec fn Gauge.reading(self, readings: [Level?]) -> Steps? {
  if @sensor < readings.size { @range.round(readings[@sensor]) } else { none }
}

pub spec fn is_within(past: [Steps?], range: Range) -> Bool {
  every reading in past {
    if reading is some(steps) { range.low <= steps <= range.high }
  }
}

// A measure whose readings are all there has just one value, which is their plain sum or
// difference.
pub proof fn is_exact_if_complete(measure: Measure, past: [Steps?]) {
  spec window = past[max(past.size - measure.span, 0)..]
  claim if measure.kind == :mean and window.size == measure.span and not window.has(none) {
    measure.least(past) == window.sum(reading => reading else 0)
      and measure.greatest(past) == measure.least(past)
  }

  claim if measure.kind == :change
      and past.last() is some(some(now))
      and past.get(past.size - 1 - measure.span) is some(some(then)) {
    measure.least(past) == now - then and measure.greatest(past) == now - then
  }

  sum_is_plain(past, measure.span, measure.gauge.range.low)
}

proof fn sum_is_plain(past: [Steps?], span: Size, if_missing: Int) {
  claim if span <= past.size and not past[past.size - span..].has(none) {
    window_sum(past, span, if_missing) == past[past.size - span..].sum(reading => reading else 0)
  }

  if span > 0 { sum_is_plain(past, span - 1, if_missing) }
}

// No history takes a measure past its magnitude, however long it is.
pub proof fn is_bounded(measure: Measure, past: [Steps?]) {
  require is_within(past, measure.gauge.range)
  claim -measure.magnitude() <= measure.least(past) <= measure.greatest(past) <= measure.magnitude()
}
