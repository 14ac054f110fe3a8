// Answers "did it hold lately?" for every window up to a limit, from just two numbers.
import ./span { Span }
import ./verdict { Verdict }
import ./windows

// Both ages stop at the limit, since no window looks further back.
pub type Timer {
  pub readonly limit: Span,
  since_true: Size,
  since_possible: Size,
  pub readonly past: ProofOnly<List<Verdict>>,
}
  claim @since_possible <= @since_true <= @limit and @since_possible <= @past.size
  // `since_true` is the age of the latest true verdict.
  claim every tick in max(@past.size - @since_true, 0)..@past.size { @past[tick] != :yes }
  claim @since_true == @limit or windows.ago(@past, @since_true) == :yes
  // `since_possible` is the age of the latest verdict that wasn't false.
  claim windows.stays(@past, @past.size - @since_possible, :no)
  claim @since_possible == @limit or windows.ago(@past, @since_possible) != :no

pub fn Timer.new(limit: Span) -> Timer {
  claim result.limit == limit and result.past == []

  Timer { limit, since_true: limit, since_possible: 0, past: proof_only([]) }
}

pub fn Timer.record(edit self, verdict: Verdict) {
  claim @past == old @past + [verdict] and @limit == old @limit

  @since_true = if verdict == :yes { 0 } else { min(@since_true + 1, @limit) }
  @since_possible = if verdict != :no { 0 } else { min(@since_possible + 1, @limit) }
  @past = proof_only(@past + [verdict])
}

pub fn Timer.within(self, span: Span) -> Verdict {
  require span <= @limit
  claim result == windows.within(@past, span)

  if @since_true < span { :yes } else if @since_possible < span { :unknown } else { :no }
}
