// Makes ranges of any size and fineness, with levels that are hard to round and the step for each.
// The levels come from decimal text, and share no arithmetic with the code.
import random
import ./literals { range_of }
import ./range { Range }

pub fn random_cases(seed: u32) -> (Range, List<(F64, Int?)>) {
  var rng = random.new(seed)
  places = rng.below(19)
  units = 1 + below_a_power(edit rng, 14)
  most = 999_999_999_999_999 / units
  high = if rng.below(3) == 0 { most } else { min(1 + below_a_power(edit rng, 15), most) }
  end = "{high * units}e-{places}"
  var cases: List<(F64, Int?)> = [
    (0.0, 0),
    (5e-324, 0),
    (float(end), high),
    (next_to(float(end), 1), none),
  ]
  for steps in [0, high - 1, rng.below(high), rng.below(high)] {
    tie = float("{(10 * steps + 5) * units}e-{places + 1}")
    cases.push((float("{steps * units}e-{places}"), steps))
    cases += [(next_to(tie, -1), steps), (tie, steps + 1), (next_to(tie, 1), steps + 1)]
  }

  mirrored = cases.map(((level, steps)) => (-level, steps.map(count => -count)))
  (range_of("-{end}", end, "{units}e-{places}"), cases + mirrored)
}

fn below_a_power(edit rng: random.Rng, max_digits: Int) -> Int {
  digits = rng.below(max_digits + 1)
  rng.below(Int(10).pow(digits))
}

fn float(text: Str) -> F64 { text.to_float() else panic("expected a number") }
fn next_to(level: F64, offset: Int) -> F64 { F64.from_bits(u64(Int(level.bits()) + offset)) }
