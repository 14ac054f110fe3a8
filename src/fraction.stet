// The rules' decimal numbers, kept exactly.
import decimal

const max_digits = 18

pub type Numerator = Int where -1_000_000_000_000_000_000 < it < 1_000_000_000_000_000_000
pub type Denominator = Int where 1 <= it <= 1_000_000_000_000_000_000

pub data Fraction { numerator: Numerator, denominator: Denominator = 1 }

// Returns none if the number has too many digits or decimal places. The denominator is the least
// power of ten that will do, so two spellings of a number are equal.
pub fn Fraction.read(text: Str) -> Fraction? {
  for places in 0..=max_digits {
    units = decimal.read(text, places) else continue
    return Fraction { numerator: try Numerator.of(units), denominator: Int(10).pow(places) }
  }

  none
}

test "a number is read exactly, however it's spelled" {
  (text, numerator, denominator) = each(
    ("0.15", 15, 100),
    ("+.1500000000000000000000", 15, 100),
    ("15e-2", 15, 100),
    ("-2.5E3", -2500, 1),
    ("-0.0", 0, 1),
    ("1e-18", 1, 1_000_000_000_000_000_000),
    ("999999999999999999", 999_999_999_999_999_999, 1),
  )
  expect Fraction.read(text) == Fraction { numerator, denominator }
}

expect Fraction.read(each("1e-19", "1e18", "1.000000000000000001", "1e300")) is none
