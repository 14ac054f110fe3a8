// One sensor's readings over a whole recording, for direct evaluation. Running totals save adding
// up a window at each tick, and a missing reading has no entry, so that an outage takes no memory.
import ./measure { Bounds, Gauge, Measure, steps_ago, window_sum }
import ./range { Steps }

// `total` is that of the readings before the tick `start`. The entry's position is their count.
type Entry { start: Size, total: i128 }

pub type Ledger {
  pub readonly gauge: Gauge,
  ticks: Size,
  entries: List<Entry>,
  pub readonly past: ProofOnly<List<Steps?>>,
}
  claim @ticks == @past.size and @entries.size > 0 and @entries[0].start == 0
  claim every entry in @entries { entry.start <= @ticks }
  // Each entry gives the totals from its own start until the next one's.
  claim every at, entry in @entries {
    every tick in entry.start..@ticks + 1 {
      if at == @entries.size - 1 or tick < @entries[at + 1].start {
        count_of(@past[..tick]) == at and total_of(@past[..tick]) == entry.total
      }
    }
  }

spec fn count_of(past: [Steps?]) -> Int { past.count(reading => reading is not none) }
spec fn total_of(past: [Steps?]) -> Int { past.sum(reading => reading else 0) }

pub fn Ledger.new(gauge: Gauge) -> Ledger {
  claim result.gauge == gauge and result.past == []

  Ledger { gauge, ticks: 0, entries: [Entry { start: 0, total: 0 }], past: proof_only([]) }
}

pub fn Ledger.record(edit self, reading: Steps?) {
  claim @past == old @past + [reading] and @gauge == old @gauge

  @ticks += 1
  if reading is some(steps) {
    @entries.push(Entry { start: @ticks, total: @entries[@entries.size - 1].total + steps })
  }

  @past = proof_only(@past + [reading])
}

pub fn Ledger.bounds(self, measure: Measure) -> Bounds {
  claim measure.has_bounds(result, @past)

  (low, high) = (measure.gauge.range.low, measure.gauge.range.high)
  match measure.kind {
    :mean => {
      window = @ages(0, measure.span)
      Bounds { least: window.sum(low), greatest: window.sum(high) }
    }
    :change => {
      (now, then) = (@ages(0, 1), @ages(measure.span, measure.span + 1))
      Bounds { least: now.sum(low) - then.sum(high), greatest: now.sum(high) - then.sum(low) }
    }
  }
}

type Stretch { total: i128, missing: Int }

fn Stretch.sum(self, if_missing: Steps) -> Int { Int(@total + i128(@missing) * if_missing) }

// The readings whose ages are `youngest` or more, and below `end`.
fn Ledger.ages(self, youngest: Size, end: Size) -> Stretch {
  claim every if_missing: Int {
    result.total + result.missing * if_missing
      == window_sum(@past, end, if_missing) - window_sum(@past, youngest, if_missing)
  } by {
    window_from_totals(@past, youngest, if_missing)
    window_from_totals(@past, end, if_missing)
  }

  (first, last) = (@count_before(max(@ticks - end, 0)), @count_before(max(@ticks - youngest, 0)))
  Stretch {
    total: @entries[last].total - @entries[first].total,
    missing: end - youngest - (last - first),
  }
}

fn Ledger.count_before(self, tick: Size) -> Size {
  require tick <= @ticks
  claim result == count_of(@past[..tick])
  claim result < @entries.size and @entries[result].total == total_of(@past[..tick])

  last = @entries.size - 1
  if @entries[last].start <= tick { return last }
  @entries.partition_point(entry => entry.start <= tick) - 1
}

proof fn window_from_totals(past: [Steps?], span: Size, if_missing: Int) {
  spec earlier = past[..max(past.size - span, 0)]
  spec missing = span - (count_of(past) - count_of(earlier))
  claim window_sum(past, span, if_missing)
    == total_of(past) - total_of(earlier) + missing * if_missing

  if span > 0 { window_from_totals(past, span - 1, if_missing) }
}
