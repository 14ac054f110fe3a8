// Counts the verdicts in a window that slides along a queue.
import ./queue { Queue }
import ./span { Span }
import ./verdict { Verdict }
import ./windows

// Unknown ticks are in neither count.
pub type Counter {
  pub readonly span: Span,
  trues: Size,
  falses: Size,
  pub readonly past: ProofOnly<List<Verdict>>,
}
  claim @trues == windows.tally(@past, @span, :yes)
  claim @falses == windows.tally(@past, @span, :no)

pub fn Counter.new(span: Span) -> Counter {
  claim result.span == span and result.past == []

  Counter { span, trues: 0, falses: 0, past: proof_only([]) }
}

// Counts the verdict that the queue has just recorded, and drops the one that has left the window.
pub fn Counter.slide(edit self, queue: Queue<Verdict>) {
  require @span < queue.slots.size
  proved require queue.blank == Verdict.unknown
  proved require queue.past == @past + [windows.ago(queue.past, 0)]
  claim @past == queue.past and @span == old @span
  claim never panics

  (entering, leaving) = (queue.ago(0), queue.ago(@span))
  if leaving == :yes { @trues -= 1 }
  if leaving == :no { @falses -= 1 }
  if entering == :yes { @trues += 1 }
  if entering == :no { @falses += 1 }
  @past = proof_only(@past + [entering])
}

pub fn Counter.at_least(self, needed: Span) -> Verdict {
  claim result == windows.at_least(@past, needed, @span)
  claim never panics

  if @trues >= needed { :yes } else if @span - @falses < needed { :no } else { :unknown }
}
