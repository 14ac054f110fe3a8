// Makes numbers and ranges from decimal text, for the other tests.
import ./fraction { Fraction }
import ./measure { Gauge }
import ./range { Range }

pub fn exact(text: Str) -> Fraction {
  Fraction.read(text) else panic("expected a number of at most 18 digits")
}

pub fn range_of(from: Str, to: Str, step: Str) -> Range {
  Range(exact(from), exact(to), exact(step))
}

// The first sensor, with this range.
pub fn gauge_of(from: Str, to: Str, step: Str) -> Gauge {
  Gauge { sensor: 0, range: Frozen.of(range_of(from, to, step)) }
}
