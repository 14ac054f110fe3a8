// Each tick is a pair of the condition's verdict and the anchor's.
fn verdict_after(ticks: [(Verdict, Verdict)]) -> Verdict {
  var latch = Latch()
  for (held, anchor) in ticks { latch.record(held, anchor) }
  latch.verdict
}

test "the anchor may have held before the first tick" {
  expect verdict_after([(:yes, :no)]) == :unknown
  expect verdict_after([(:no, :no), (:yes, :no)]) == :no
}

test "a missed tick leaves doubt until the next anchor" {
  expect verdict_after([(:no, :yes), (:yes, :no)]) == :yes
  expect verdict_after([(:no, :yes), (:unknown, :no), (:yes, :no)]) == :unknown
  expect verdict_after([(:no, :yes), (:unknown, :no), (:no, :yes)]) == :yes
}
