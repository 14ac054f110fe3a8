import ./literals { exact, gauge_of }
import ./measure { Kind }
import ./span { Span }

fn measure_of(kind: Kind, span: Span, high: Str, step: Str) -> Measure {
  Measure { kind, gauge: gauge_of("0", high, step), span }
}

fn weights(left: Measure, number: Str, right: Measure? = none) -> (Int, Int)? {
  inequality = try Inequality.of(Terms { left, relation: :above, number: exact(number), right })
  (inequality.left_weight, inequality.right_weight)
}

test "the weights are in lowest terms" {
  tenths = measure_of(:mean, 2, "1", "0.1")
  expect weights(tenths, "0.15") == (1, 3) and weights(tenths, "-0.125") == (2, -5)
  expect weights(tenths, "0") == (1, 0) and weights(tenths, "1", tenths) == (1, 1)
  expect weights(tenths, "1.5", measure_of(:change, 9, "4", "0.25")) == (2, 15)
}

test "an hour's mean can be compared with a day's, to a ten-millionth of their range" {
  (hour, day) =
    (measure_of(:mean, 3600, "10000", "0.001"), measure_of(:mean, 86_400, "10000", "0.001"))
  expect weights(hour, "2.5", day) == (48, 5)
}

test "factors that cancel don't count toward the limit" {
  fine = measure_of(:mean, 4_294_967_295, "1e-9", "1e-18")
  expect weights(fine, "1", fine) == (1, 1) and weights(fine, "0") == (1, 0)
}

test "either side may reach 2^63 - 1, and no further" {
  // These two numbers multiply to 2^63 - 1.
  (span, high) = (153_092_023, "60247241209")
  (largest, too_large) =
    (measure_of(:mean, span, high, "1"), measure_of(:mean, span + 1, high, "1"))
  small = measure_of(:change, 1, "1", "1")
  expect weights(largest, "0") == (1, 0) and weights(small, "1", largest) == (span, 1)
  expect weights(too_large, "0") is none and weights(small, "1", too_large) is none
  expect weights(largest, "0.5") is none and weights(small, "2", largest) is none
  expect weights(largest, "-{high}") == (1, -Int.max_value())
  expect weights(largest, "60247241210") is none
  expect weights(measure_of(:mean, 1 << 31, "1", "1"), "-4294967296") is none
}
