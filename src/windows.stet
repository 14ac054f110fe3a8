// What each time operator means. These definitions read the whole past, and only claims use them.
//
// A `past` has a condition's verdict for each tick so far, and ends with the current tick.
import ./verdict { Verdict }

// Nothing is known about the ticks before the first.
pub spec fn ago(past: [Verdict], age: Int) -> Verdict {
  if 0 <= age < past.size { past[past.size - 1 - age] } else { :unknown }
}

// It held at one or more of the last `span` ticks.
pub spec fn within(past: [Verdict], span: Int) -> Verdict {
  start = max(past.size - span, 0)
  if any tick in start..past.size { past[tick] == :yes } { return :yes }
  if span <= past.size and every tick in start..past.size { past[tick] == :no } { return :no }
  :unknown
}

// It held at each of the last `span` ticks.
pub spec fn throughout(past: [Verdict], span: Int) -> Verdict {
  start = max(past.size - span, 0)
  if any tick in start..past.size { past[tick] == :no } { return :no }
  if span <= past.size and every tick in start..past.size { past[tick] == :yes } { return :yes }
  :unknown
}

// It held at `needed` or more of the last `span` ticks.
pub spec fn at_least(past: [Verdict], needed: Int, span: Int) -> Verdict {
  if tally(past, span, :yes) >= needed { return :yes }
  if span - tally(past, span, :no) < needed { return :no }
  :unknown
}

// How many of the last `span` ticks are on record with this verdict.
pub spec fn tally(past: [Verdict], span: Int, verdict: Verdict) -> Int {
  if span <= 0 { 0 } else { past[max(past.size - span, 0)..].count_of(verdict) }
}

// `anchor` held at some tick, and the condition has held at every later one.
pub spec fn ever_since(past: [Verdict], anchor: [Verdict]) -> Verdict {
  if any tick in 0..anchor.size { anchor[tick] == :yes and stays(past, tick + 1, :yes) } {
    return :yes
  }

  if any tick in 0..past.size { past[tick] == :no and stays(anchor, tick, :no) } { return :no }
  :unknown
}

// The condition held at some tick that is later than the last one at which `anchor` did.
pub spec fn once_since(past: [Verdict], anchor: [Verdict]) -> Verdict {
  if any tick in 0..anchor.size { anchor[tick] == :yes and stays(past, tick + 1, :no) } {
    return :no
  }

  if any tick in 0..past.size { past[tick] == :yes and stays(anchor, tick, :no) } { return :yes }
  :unknown
}

// Every tick from `start` on has this verdict.
pub spec fn stays(past: [Verdict], start: Int, verdict: Verdict) -> Bool {
  every tick in max(start, 0)..past.size { past[tick] == verdict }
}
