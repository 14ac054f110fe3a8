// Keeps the latest verdicts in a ring that never grows, and counts those in a sliding window.
import ./timer { Span }
import ./verdict { Verdict }
import ./windows

pub type Queue {
  pub readonly slots: List<Verdict>,
  newest: Size,
  pub readonly past: ProofOnly<List<Verdict>>,
}
  claim @newest < @slots.size
  claim every slot in 0..@slots.size {
    @slots[slot]
      == windows.ago(@past, @newest - slot + if slot > @newest { @slots.size } else { 0 })
  }

// Returns a queue that can look back `reach` ticks. It has one more slot, for the current tick.
pub fn Queue.new(reach: Span) -> Queue {
  claim result.slots.size == reach + 1 and result.past == []

  Queue { slots: List.filled(reach + 1, Verdict.unknown), newest: 0, past: proof_only([]) }
}

pub fn Queue.record(edit self, verdict: Verdict) {
  claim @past == old @past + [verdict] and @slots.size == old @slots.size

  @newest = if @newest + 1 == @slots.size { 0 } else { @newest + 1 }
  @slots[@newest] = verdict
  @past = proof_only(@past + [verdict])
}

pub fn Queue.ago(self, age: Size) -> Verdict {
  require age < @slots.size
  claim result == windows.ago(@past, age)
  claim never panics

  @slots[if age <= @newest { @newest - age } else { @newest + @slots.size - age }]
}

// Unknown ticks are in neither count.
pub type Counter {
  pub readonly span: Span,
  trues: Size,
  falses: Size,
  pub readonly past: ProofOnly<List<Verdict>>,
}
  claim @trues == windows.tally(@past, @span, :yes)
  claim @falses == windows.tally(@past, @span, :no)

pub fn Counter.new(span: Span) -> Counter {
  claim result.span == span and result.past == []

  Counter { span, trues: 0, falses: 0, past: proof_only([]) }
}

// Counts the verdict that the queue has just recorded, and drops the one that has left the window.
pub fn Counter.slide(edit self, queue: Queue) {
  require @span < queue.slots.size
  proved require queue.past == @past + [windows.ago(queue.past, 0)]
  claim @past == queue.past and @span == old @span
  claim never panics

  (entering, leaving) = (queue.ago(0), queue.ago(@span))
  if leaving == :yes { @trues -= 1 }
  if leaving == :no { @falses -= 1 }
  if entering == :yes { @trues += 1 }
  if entering == :no { @falses += 1 }
  @past = proof_only(@past + [entering])
}

pub fn Counter.at_least(self, needed: Span) -> Verdict {
  claim result == windows.at_least(@past, needed, @span)
  claim never panics

  if @trues >= needed { :yes } else if @span - @falses < needed { :no } else { :unknown }
}
