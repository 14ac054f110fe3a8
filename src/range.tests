import ./literals { range_of }
import ./rounding_cases { random_cases }

test "a tie goes away from zero, even if its float is a little nearer to zero" {
  range = range_of("-1", "1", "0.1")
  (level, steps) =
    each((0.0, 0), (0.04, 0), (0.05, 1), (0.15, 2), (0.25, 3), (0.35, 4), (5e-324, 0))
  expect range.round(level) == steps and range.round(-level) == -steps
}

test "a reading is judged by the range before it's rounded" {
  range = range_of("0", "50", "0.01")
  expect range.round(0.0) == 0 and range.round(50.0) == 5000
  expect range.round(each(-999.0, -0.001, 50.001)) is none and range.round(none) is none
}

test "levels round as their decimal text does, in ranges of any size" (seed: u32) {
  (range, cases) = random_cases(seed)
  for (level, steps) in cases { expect range.round(level) == steps }
}

test "a range is printed exactly" (seed: u32) {
  range = random_cases(seed).0
  text = range.text()
  words = text.words().list()
  expect range_of(words[1], words[3], words[5]) == range
}
