// Compares a measure with a number, or with a multiple of another measure, in whole numbers.
import ./fraction { Fraction }
import ./measure { Bounds, Gauge, Measure, is_bounded }
import ./reading { Readings, Relation }
import ./verdict { Verdict }

// As it's written: `left relation number * right`, or with no `right`, `left relation number`.
pub data Terms { left: Measure, relation: Relation, number: Fraction, right: Measure? }
  where right is none or number.numerator > 0

// The sensors that it reads, which may be the same one twice.
pub fn Terms.gauges(self) -> (Gauge, Gauge) { (@left.gauge, (@right else @left).gauge) }

// The terms, with a weight for each side that clears their steps, windows and decimal places.
pub type Inequality {
  pub readonly terms: Terms,
  pub readonly left_weight: Int,
  pub readonly right_weight: Int,
}
  claim @left_weight > 0 and (@terms.right is none or @right_weight > 0)
  claim @left_weight * product(@terms.right_factors())
    == @right_weight * product(@terms.left_factors())
  // No readings can make either side overflow.
  claim @left_weight * @terms.left.magnitude() <= Int.max_value()
  claim if @terms.right is some(right) { @right_weight * right.magnitude() <= Int.max_value() }

// C has no literal for the least Int.
type Factor = Int where it > Int.min_value()
type Factors = [Factor; 4]

// Returns none if a station couldn't compute it in 64 bits.
pub fn Inequality.of(terms: Terms) -> Inequality? {
  claim never panics
  claim if result is some(inequality) { inequality.terms == terms }

  (left, right) = canceled(terms.left_factors(), terms.right_factors())
  (left_weight, right_weight) = (try checked_product(left), try checked_product(right))
  if not fits(left_weight, terms.left) { return none }
  if terms.right is some(measure) and not fits(right_weight, measure) { return none }
  Inequality { terms, left_weight, right_weight }
}

fn fits(weight: Int, measure: Measure) -> Bool { weight <= Int.max_value() / measure.magnitude() }

// Each side is multiplied by the other's denominators.
fn Terms.left_factors(self) -> Factors {
  (denominator, ticks) = if @right is some(right) {
    (right.step().denominator, right.ticks())
  } else {
    (1, 1)
  }

  [@number.denominator, @left.step().numerator, denominator, ticks]
}

fn Terms.right_factors(self) -> Factors {
  numerator = if @right is some(right) { right.step().numerator } else { 1 }
  [@number.numerator, numerator, @left.step().denominator, @left.ticks()]
}

// Brings the ratio of two products to its lowest terms, without working either out.
fn canceled(take left: Factors, take right: Factors) -> (Factors, Factors) {
  proved require every factor in left { factor > 0 }
  claim never panics
  claim every factor in result.0 { factor > 0 }
  claim product(result.0) * product(old right) == product(result.1) * product(old left)

  spec var removed = 1
  for pair in 0..16 {
    invariant every factor in left { factor > 0 }
    invariant product(left) * removed == product(old left)
    invariant product(right) * removed == product(old right)

    (i, j) = (pair / 4, pair % 4)
    common = left[i].gcd(right[j])
    divide(edit left, i, common)
    divide(edit right, j, common)
    spec removed *= common
  }

  (left, right)
}

fn divide(edit factors: Factors, at: Size, divisor: Int) {
  require at < 4, divisor > 0, factors[at] % divisor == 0
  claim product(factors) * divisor == product(old factors)

  factors[at] /= divisor
}

spec fn product(factors: Factors) -> Int { factors[0] * factors[1] * factors[2] * factors[3] }

fn checked_product(factors: Factors) -> Factor? {
  claim if result is some(total) { total == product(factors) }

  Factor.of(
    try factors[0].checked_mul(factors[1])?.checked_mul(factors[2])?.checked_mul(factors[3])
  )
}

pub fn Inequality.with_relation(self, relation: Relation) -> Inequality {
  Inequality { ..self, terms: Terms { ..@terms, relation } }
}

// `right` is none if the right side is just a number.
pub fn Inequality.judge(
  self,
  left: Bounds,
  right: Bounds?,
  history: ProofOnly<List<Readings>>,
) -> Verdict {
  proved require @terms.left.is_current(left, history)
  proved require match @terms.right {
    some(measure) => right is some(bounds) and measure.is_current(bounds, history)
    none => right is none
  }

  // Its 64-bit arithmetic gives the verdict of exact arithmetic.
  claim result == @terms.verdict(history)
  claim never panics

  plain = right else Bounds { least: 1, greatest: 1 }
  proof side_fits(@terms.left, left, @left_weight, history)
  proof side_fits(@terms.right, plain, @right_weight, history)
  (a, b) = (left.times(@left_weight), plain.times(@right_weight))
  proof weights_keep_order(self, left.least, plain.greatest)
  proof weights_keep_order(self, left.greatest, plain.least)
  match @terms.relation {
    :above => a.exceeds(b)
    :below => b.exceeds(a)
    :at_most => a.exceeds(b).opposite()
    :at_least => b.exceeds(a).opposite()
  }
}

// A fraction of any size, whose denominator is positive.
pub spec data Ratio { numerator: Int, denominator: Int }

pub spec fn Ratio.times(self, other: Ratio) -> Ratio {
  Ratio { numerator: @numerator * other.numerator, denominator: @denominator * other.denominator }
}

// The verdict of exact arithmetic on the full history.
pub spec fn Terms.verdict(self, history: [Readings]) -> Verdict {
  past = @left.gauge.past(history)
  (right_least, right_greatest) = @right_bounds(history)

  // Every other pair of possible values is between these two.
  at_lowest = @holds(@left.least(past), right_greatest)
  at_highest = @holds(@left.greatest(past), right_least)
  if at_lowest == at_highest { Verdict.known(at_lowest) } else { :unknown }
}

pub spec fn Terms.right_bounds(self, history: [Readings]) -> (Int, Int) {
  right = @right else return (1, 1)
  (right.least(right.gauge.past(history)), right.greatest(right.gauge.past(history)))
}

// Whether it's true when its measures come to these numbers of steps.
pub spec fn Terms.holds(self, left_steps: Int, right_steps: Int) -> Bool {
  opaque

  left = value_of(@left, left_steps)
  number = Ratio { numerator: @number.numerator, denominator: @number.denominator }
  right = if @right is some(measure) {
    number.times(value_of(measure, right_steps))
  } else {
    number
  }

  relates(left.numerator * right.denominator, @relation, right.numerator * left.denominator)
}

// The measure in its sensor's own units.
pub spec fn value_of(measure: Measure, steps: Int) -> Ratio {
  step = measure.gauge.range.step
  count = if measure.kind == :mean { measure.span } else { 1 }
  Ratio { numerator: steps * step.numerator, denominator: step.denominator * count }
}

pub spec fn relates(left: Int, relation: Relation, right: Int) -> Bool {
  match relation {
    :at_most => left <= right
    :at_least => left >= right
    :below => left < right
    :above => left > right
  }
}

proof fn side_fits(side: Measure?, bounds: Bounds, weight: Int, history: [Readings]) {
  require if side is some(measure) {
    measure.is_current(bounds, history)
      and 0 < weight
      and weight * measure.magnitude() <= Int.max_value()
  }

  claim if side is not none {
    -Int.max_value() <= bounds.least * weight <= bounds.greatest * weight <= Int.max_value()
  }

  measure = side else return
  is_bounded(measure, measure.gauge.past(history))
}

// True or false is so for every pair of values, from each side's least to its greatest.
pub proof fn holds_for_every_value(
  inequality: Inequality,
  history: [Readings],
  left: Int,
  right: Int,
) {
  spec terms = inequality.terms
  spec past = terms.left.gauge.past(history)
  spec ends = terms.right_bounds(history)

  require terms.left.least(past) <= left <= terms.left.greatest(past), ends.0 <= right <= ends.1

  claim terms.verdict(history) == :unknown
    or terms.verdict(history) == Verdict.known(terms.holds(left, right))

  weights_keep_order(inequality, terms.left.least(past), ends.1)
  weights_keep_order(inequality, left, right)
  weights_keep_order(inequality, terms.left.greatest(past), ends.0)
}

proof fn weights_keep_order(inequality: Inequality, left: Int, right: Int) {
  require inequality.terms.right is not none or right == 1
  claim inequality.terms.holds(left, right) == relates(
    left * inequality.left_weight,
    inequality.terms.relation,
    right * inequality.right_weight,
  )

  (c, d) = (product(inequality.terms.left_factors()), product(inequality.terms.right_factors()))
  prove inequality.terms.holds(left, right)
    == relates(left * c, inequality.terms.relation, right * d)
}
