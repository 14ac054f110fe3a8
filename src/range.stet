// What a sensor can read, and the steps that measures round its readings to.
import ./fraction { Fraction }
import ./level { Level, LevelBits }

// A level, as a number of steps from zero.
pub type Steps = Int where -1_000_000_000_000_000 < it < 1_000_000_000_000_000

pub type Range {
  pub readonly step: Fraction,
  pub readonly low: Steps,
  pub readonly high: Steps,
  // These are the same two ends, as floats.
  pub readonly floor: LevelBits,
  pub readonly ceiling: LevelBits,
}
  claim @step.numerator > 0 and @low < @high
  claim fits_a_float(@low, @step) and fits_a_float(@high, @step)

pub table BadRange | message: Str {
  bad_step         | "a range's step has to be positive"
  off_the_steps    | "both ends of a range have to be multiples of its step"
  empty            | "a range's first end has to be below its second"
  too_many_digits  | "this range is too large or too fine for a station to compute exactly"
}

pub fn Range.new(first: Fraction, second: Fraction, step: Fraction) -> Range {
  claim never panics
  claim if succeeds {
    result.step == step
      and is_multiple(first, result.low, step)
      and is_multiple(second, result.high, step)
  }

  if step.numerator <= 0 { fail BadRange.bad_step }
  (low, high) = (count_steps(first, step), count_steps(second, step))
  if low >= high { fail BadRange.empty }
  (floor, ceiling) = (level_at(2 * low, step), level_at(2 * high, step))
  Range { step, low, high, floor: LevelBits(floor), ceiling: LevelBits(ceiling) }
}

pub spec fn is_multiple(number: Fraction, steps: Int, step: Fraction) -> Bool {
  number.numerator * step.denominator == steps * step.numerator * number.denominator
}

fn count_steps(end: Fraction, step: Fraction) -> Steps {
  require step.numerator > 0

  dividend = i128(end.numerator) * step.denominator
  divisor = i128(step.numerator) * end.denominator
  if dividend % divisor != 0 { fail BadRange.off_the_steps }
  steps = Steps.of(dividend / divisor) else fail BadRange.too_many_digits
  if not fits_a_float(steps, step) { fail BadRange.too_many_digits }
  steps
}

// Readings are floats, which tell apart all numbers of up to 15 digits and the halves between them.
fn fits_a_float(steps: Steps, step: Fraction) -> Bool {
  (i128(steps) * step.numerator).abs() < 1_000_000_000_000_000
}

// Both operands are exact, so this is the very float that the level's decimal text is read as.
fn level_at(half_steps: Int, step: Fraction) -> Level {
  F64(half_steps * step.numerator) / F64(2 * step.denominator)
}

pub spec fn is_missing(reading: Level?, range: Range?) -> Bool {
  level = reading else return true
  range is some(declared) and (level < declared.floor.level() or level > declared.ceiling.level())
}

pub fn Range.has(self, level: Level) -> Bool { @floor.level() <= level <= @ceiling.level() }

// Rounds a reading to the nearest step.
pub fn Range.round(self, reading: Level?) -> Steps? {
  claim never panics
  claim terminates
  claim (result is none) == is_missing(reading, self)
  claim if result is some(steps) and reading is some(level) {
    @low <= steps <= @high
      and (steps == @low or @rounds_above(steps - 1, level))
      and (steps == @high or not @rounds_above(steps, level))
  }

  level = try reading
  if not @has(level) { return none }

  // Float arithmetic only gives a guess, which may be one step out near a tie.
  guess = level * F64(@step.denominator) / F64(@step.numerator)
  var steps = guess.round().to_int_clamped(@low, @high)
  while steps > @low and not @rounds_above(steps - 1, level) { steps -= 1 }
  while steps < @high and @rounds_above(steps, level) { steps += 1 }
  steps
}

// A tie goes away from zero.
pub fn Range.rounds_above(self, steps: Int, level: Level) -> Bool {
  require @low <= steps < @high

  halfway = level_at(2 * steps + 1, @step)
  if steps < 0 { level > halfway } else { level >= halfway }
}

pub fn Range.text(self) -> Text {
  step = F64(@step.numerator) / F64(@step.denominator)
  "from {@floor.level()} to {@ceiling.level()} step {step}"
}
