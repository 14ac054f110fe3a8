fn could_be(verdict: Verdict, value: Bool) -> Bool { verdict.word != "{not value}" }

fn could_give(left: Verdict, right: Verdict, wanted: fn(Bool, Bool) -> Bool) -> Bool {
  [false, true].any(
    a => [false, true].any(b => could_be(left, a) and could_be(right, b) and wanted(a, b))
  )
}

test "a verdict allows just the values that its operands allow" {
  (left, right, value) = (each(Verdict.all), each(Verdict.all), each(false, true))
  expect could_be(left.opposite(), value) == could_be(left, not value)
  expect could_be(both(left, right), value) == could_give(left, right, (a, b) => (a and b) == value)
  expect could_be(either(left, right), value)
    == could_give(left, right, (a, b) => (a or b) == value)
}
