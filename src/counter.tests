fn two_of_three(verdicts: [Verdict]) -> Verdict {
  var queue = Queue(5, blank: Verdict.unknown), counter = Counter(3)
  for verdict in verdicts {
    queue.record(verdict)
    counter.slide(queue)
  }

  counter.at_least(2)
}

test "a count is unknown only if the missed ticks could decide it" {
  expect two_of_three([:yes, :unknown, :yes]) == :yes
  expect two_of_three([:no, :unknown, :no]) == :no
  expect two_of_three([:yes, :unknown, :no]) == :unknown
}

test "a counter drops what leaves its window, though the queue is longer" {
  expect two_of_three([:yes, :yes, :no]) == :yes
  expect two_of_three([:yes, :yes, :no, :no]) == :no
}
