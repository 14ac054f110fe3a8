// Keeps a measure's least and greatest value up to date, as its window slides along a queue.
import ./measure { Bounds, Measure, is_bounded, is_within, steps_ago, window_sum }
import ./queue { Queue }
import ./range { Steps }

// Returns the measure's bounds, given those from before the reading that the queue just recorded.
pub fn slide(measure: Measure, before: Bounds, queue: Queue<Steps?>) -> Bounds {
  require measure.span < queue.slots.size
  proved require identical(queue.blank, none)
  proved require measure.magnitude() <= Int.max_value()
    and is_within(queue.past, measure.gauge.range)
  proved require queue.past.size > 0
    and measure.has_bounds(before, queue.past[..queue.past.size - 1])

  // A measure never drifts or overflows.
  claim measure.has_bounds(result, queue.past)
  claim never panics

  (low, high) = (measure.gauge.range.low, measure.gauge.range.high)
  (now, then) = (queue.ago(0), queue.ago(measure.span))
  proof is_bounded(measure, queue.past)
  proof sum_slides(queue.past, measure.span, low)
  proof sum_slides(queue.past, measure.span, high)
  match measure.kind {
    :mean => Bounds {
      least: before.least + ((now else low) - (then else low)),
      greatest: before.greatest + ((now else high) - (then else high)),
    }
    :change => Bounds {
      least: (now else low) - (then else high),
      greatest: (now else high) - (then else low),
    }
  }
}

proof fn sum_slides(past: [Steps?], span: Size, if_missing: Int) {
  require past.size > 0
  claim window_sum(past, span, if_missing) - window_sum(past[..past.size - 1], span, if_missing)
    == steps_ago(past, 0, if_missing) - steps_ago(past, span, if_missing)

  if span > 0 { sum_slides(past, span - 1, if_missing) }
}
