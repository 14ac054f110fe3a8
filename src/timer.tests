fn timer_after(verdicts: [Verdict]) -> Timer {
  var timer = Timer(3)
  for verdict in verdicts { timer.record(verdict) }
  timer
}

test "a window that reaches before the first tick can't be false" {
  expect timer_after([:no, :no]).within(3) == :unknown
  expect timer_after([:no, :no, :no]).within(3) == :no
  expect timer_after([:yes]).within(3) == :yes
}

test "one timer serves every shorter window" {
  timer = timer_after([:yes, :unknown, :no])
  expect timer.within(1) == :no and timer.within(2) == :unknown and timer.within(3) == :yes
}

test "a verdict is forgotten when it leaves the window" {
  expect timer_after([each(Verdict.all), :no, :no, :no]).within(3) == :no
}
