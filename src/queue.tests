import ./verdict { Verdict }

test "a queue gives back the latest verdicts, and unknown before them" (verdicts: List<Verdict>) {
  var queue = Queue(3, blank: Verdict.unknown)
  for verdict in verdicts { queue.record(verdict) }
  for age in 0..=3 {
    expect queue.ago(age) == (verdicts.reversed().get(age) else :unknown)
  }

  expect queue.slots.size == 4
}
