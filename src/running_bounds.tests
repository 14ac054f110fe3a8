import ./literals { gauge_of }
import ./measure { Kind }

// The range is from -10 to 100, and the queue is longer than the measure's two ticks.
fn bounds_after(kind: Kind, readings: [Steps?]) -> (Int, Int) {
  measure = Measure { kind, gauge: gauge_of("-10", "100", "1"), span: 2 }
  var queue = Queue<Steps?>(3, blank: none), bounds = measure.widest()
  for reading in readings {
    queue.record(reading)
    bounds = slide(measure, bounds, queue)
  }

  (bounds.least, bounds.greatest)
}

test "a missing reading widens a sum until it leaves the window" {
  expect bounds_after(:mean, []) == (-20, 200)
  expect bounds_after(:mean, [1]) == (-9, 101)
  expect bounds_after(:mean, [1, 2]) == (3, 3)
  expect bounds_after(:mean, [1, 2, none, 4]) == (-6, 104)
  expect bounds_after(:mean, [1, 2, none, 4, 5]) == (9, 9)
}

test "a change depends on just two readings" {
  expect bounds_after(:change, [none]) == (-110, 110)
  expect bounds_after(:change, [1, 2]) == (-98, 12)
  expect bounds_after(:change, [1, 2, none]) == (-11, 99)
  expect bounds_after(:change, [1, 2, 7, none, 4]) == (-3, -3)
}
