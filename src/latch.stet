// Answers "has it held ever since?" over any length of time, from a single verdict.
import ./verdict { Verdict, both, either }
import ./windows

pub type Latch {
  pub readonly verdict: Verdict,
  pub readonly past: ProofOnly<List<Verdict>>,
  pub readonly anchors: ProofOnly<List<Verdict>>,
}
  claim @past.size == @anchors.size
  claim @verdict == windows.ever_since(@past, @anchors)

pub fn Latch.new() -> Latch {
  claim result.past == [] and result.anchors == []

  Latch { verdict: :unknown, past: proof_only([]), anchors: proof_only([]) }
}

pub fn Latch.record(edit self, held: Verdict, anchor: Verdict) {
  claim @past == old @past + [held] and @anchors == old @anchors + [anchor]

  @verdict = either(anchor, both(held, @verdict))
  @past = proof_only(@past + [held])
  @anchors = proof_only(@anchors + [anchor])
}
