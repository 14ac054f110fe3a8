test "a queue gives back the latest verdicts, and unknown before them" (verdicts: List<Verdict>) {
  var queue = Queue(3)
  for verdict in verdicts { queue.record(verdict) }
  for age in 0..=3 {
    expect queue.ago(age) == (verdicts.reversed().get(age) else :unknown)
  }

  expect queue.slots.size == 4
}

fn two_of_three(verdicts: [Verdict]) -> Verdict {
  var queue = Queue(5), counter = Counter(3)
  for verdict in verdicts {
    queue.record(verdict)
    counter.slide(queue)
  }

  counter.at_least(2)
}

test "a count is unknown only if the missed ticks could decide it" {
  expect two_of_three([:yes, :unknown, :yes]) == :yes
  expect two_of_three([:no, :unknown, :no]) == :no
  expect two_of_three([:yes, :unknown, :no]) == :unknown
}

test "a counter drops what leaves its window, though the queue is longer" {
  expect two_of_three([:yes, :yes, :no]) == :yes
  expect two_of_three([:yes, :yes, :no, :no]) == :no
}
