// Keeps the latest verdicts, or a sensor's latest readings, in a ring that never grows.
import ./span { Span }

pub type Queue<T> {
  pub readonly slots: List<T>,
  newest: Size,
  pub readonly past: ProofOnly<List<T>>,
  pub readonly blank: ProofOnly<T>,  // What it gives for the ticks before the first.
}
  claim @newest < @slots.size
  claim every slot in 0..@slots.size {
    identical(
      @slots[slot],
      at_age(@past, @newest - slot + if slot > @newest { @slots.size } else { 0 }, @blank),
    )
  }

pub spec fn at_age<T: Exact>(past: [T], age: Int, blank: T) -> T {
  if 0 <= age < past.size { past[past.size - 1 - age] } else { blank }
}

// Returns a queue that can look back `reach` ticks. It has one more slot, for the current tick.
pub fn Queue.new<T: Plain>(reach: Span, blank: T) -> Queue<T> {
  claim result.slots.size == reach + 1 and result.past.size == 0 and identical(result.blank, blank)

  slots = List.filled(reach + 1, blank)
  Queue { slots, newest: 0, past: proof_only([]), blank: proof_only(blank) }
}

pub fn Queue.record<T: Plain>(edit self, item: T) {
  claim identical(@past, old @past + [item])
  claim @slots.size == old @slots.size and identical(@blank, old @blank)

  @newest = if @newest + 1 == @slots.size { 0 } else { @newest + 1 }
  @slots[@newest] = item
  @past = proof_only(@past + [item])
}

pub fn Queue.ago<T: Plain>(self, age: Size) -> T {
  require age < @slots.size
  claim identical(result, at_age(@past, age, @blank))
  claim never panics

  @slots[if age <= @newest { @newest - age } else { @newest + @slots.size - age }]
}
