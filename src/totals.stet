// Counts the ticks that had one verdict, in any first part of a history. It keeps them as runs, so
// that a long outage takes no memory.
import ./verdict { Verdict }

// `before` is how many ticks the earlier runs have.
type Run { start: Size, end: Size, before: Size }

pub type Totals {
  pub readonly counted: Verdict,
  pub readonly ticks: Size,
  runs: List<Run>,
  pub readonly past: ProofOnly<List<Verdict>>,
}
  claim @ticks == @past.size and @runs.size > 0 and @runs[0].start == 0
  claim every run in @runs { run.before <= run.start <= run.end <= @ticks }
  // Each run gives the totals from its own start to the next one's.
  claim every at, run in @runs {
    every tick in run.start..@ticks + 1 {
      if at == @runs.size - 1 or tick <= @runs[at + 1].start {
        @past[..tick].count_of(@counted) == run.before + min(tick, run.end) - run.start
      }
    }
  }

pub fn Totals.new(counted: Verdict) -> Totals {
  claim result.counted == counted and result.past == []

  Totals { counted, ticks: 0, runs: [Run { start: 0, end: 0, before: 0 }], past: proof_only([]) }
}

pub fn Totals.record(edit self, verdict: Verdict) {
  claim @past == old @past + [verdict] and @counted == old @counted

  if verdict == @counted {
    if @runs[@runs.size - 1].end < @ticks {
      @runs.push(Run { start: @ticks, end: @ticks, before: @before(@ticks) })
    }

    @runs[@runs.size - 1].end += 1
  }

  @ticks += 1
  @past = proof_only(@past + [verdict])
}

pub fn Totals.before(self, tick: Size) -> Size {
  require tick <= @ticks
  claim result == @past[..tick].count_of(@counted)

  last = @runs.size - 1
  at = if @runs[last].start <= tick {
    last
  } else {
    @runs.partition_point(run => run.start <= tick) - 1
  }

  run = @runs[at]
  run.before + min(tick, run.end) - run.start
}
