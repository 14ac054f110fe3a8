// Keeps a sensor's latest readings in a ring that never grows, and moves its measures on by a tick.
import ./measure { Bounds, Measure, is_bounded, is_within, reading_ago, steps_ago, window_sum }
import ./range { Steps }
import ./timer { Span }

pub type ReadingQueue {
  pub readonly slots: List<Steps?>,
  newest: Size,
  pub readonly past: ProofOnly<List<Steps?>>,
}
  claim @newest < @slots.size
  claim every slot in 0..@slots.size {
    @slots[slot]
      == reading_ago(@past, @newest - slot + if slot > @newest { @slots.size } else { 0 })
  }

// Returns a queue that can look back `reach` ticks. It has one more slot, for the current tick.
pub fn ReadingQueue.new(reach: Span) -> ReadingQueue {
  claim result.slots.size == reach + 1 and result.past == []

  ReadingQueue { slots: List.filled(reach + 1, none), newest: 0, past: proof_only([]) }
}

pub fn ReadingQueue.record(edit self, reading: Steps?) {
  claim @past == old @past + [reading] and @slots.size == old @slots.size

  @newest = if @newest + 1 == @slots.size { 0 } else { @newest + 1 }
  @slots[@newest] = reading
  @past = proof_only(@past + [reading])
}

fn ReadingQueue.ago(self, age: Size) -> Steps? {
  require age < @slots.size
  claim result == reading_ago(@past, age)
  claim never panics

  @slots[if age <= @newest { @newest - age } else { @newest + @slots.size - age }]
}

// Returns the measure's bounds, given those from before the reading that was just recorded.
pub fn ReadingQueue.advance(self, measure: Measure, before: Bounds) -> Bounds {
  require measure.span < @slots.size
  proved require measure.magnitude() <= Int.max_value() and is_within(@past, measure.gauge.range)
  proved require @past.size > 0 and measure.has_bounds(before, @past[..@past.size - 1])

  // A measure never drifts or overflows.
  claim measure.has_bounds(result, @past)
  claim never panics

  (low, high) = (measure.gauge.range.low, measure.gauge.range.high)
  (now, then) = (@ago(0), @ago(measure.span))
  proof is_bounded(measure, @past)
  proof sum_slides(@past, measure.span, low)
  proof sum_slides(@past, measure.span, high)
  match measure.kind {
    :mean => Bounds {
      least: before.least + ((now else low) - (then else low)),
      greatest: before.greatest + ((now else high) - (then else high)),
    }
    :change => Bounds {
      least: (now else low) - (then else high),
      greatest: (now else high) - (then else low),
    }
  }
}

proof fn sum_slides(past: [Steps?], span: Size, if_missing: Int) {
  require past.size > 0
  claim window_sum(past, span, if_missing) - window_sum(past[..past.size - 1], span, if_missing)
    == steps_ago(past, 0, if_missing) - steps_ago(past, span, if_missing)

  if span > 0 { sum_slides(past, span - 1, if_missing) }
}
