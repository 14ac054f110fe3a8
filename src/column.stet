// One condition's verdict at every tick of a recording, for direct evaluation. Nothing is ever
// dropped. Running totals and latest positions save reading a long recording again at each tick.
import ./span { Span }
import ./totals { Totals }
import ./verdict { Verdict }
import ./windows

pub type Column {
  pub readonly verdicts: ProofOnly<List<Verdict>>,
  pub readonly ticks: Size,
  trues: Totals,
  falses: Totals,
  true_from: Size,
  false_from: Size,
}
  claim @ticks == @verdicts.size
  claim @trues.counted == :yes and @trues.past == @verdicts
  claim @falses.counted == :no and @falses.past == @verdicts
  claim starts_last_run(@true_from, @verdicts, :yes)
    and starts_last_run(@false_from, @verdicts, :no)

// The run is empty if the last verdict is another one.
spec fn starts_last_run(start: Int, verdicts: [Verdict], verdict: Verdict) -> Bool {
  0 <= start <= verdicts.size
    and windows.stays(verdicts, start, verdict)
    and (start == 0 or verdicts[start - 1] != verdict)
}

pub fn Column.new() -> Column {
  claim result.verdicts == []

  Column {
    verdicts: proof_only([]),
    ticks: 0,
    trues: Totals(:yes),
    falses: Totals(:no),
    true_from: 0,
    false_from: 0,
  }
}

pub fn Column.push(edit self, verdict: Verdict) {
  claim @verdicts == old @verdicts + [verdict]

  @verdicts = proof_only(@verdicts + [verdict])
  @ticks += 1
  @trues.record(verdict)
  @falses.record(verdict)
  if verdict != :yes { @true_from = @ticks }
  if verdict != :no { @false_from = @ticks }
}

pub fn Column.ago(self, age: Size) -> Verdict {
  claim result == windows.ago(@verdicts, age)

  if age >= @ticks { return :unknown }
  tick = @ticks - 1 - age
  if @trues.before(tick + 1) > @trues.before(tick) { return :yes }
  if @falses.before(tick + 1) > @falses.before(tick) { return :no }
  :unknown
}

pub fn Column.at_least(self, needed: Span, span: Span) -> Verdict {
  claim result == windows.at_least(@verdicts, needed, span)

  start = max(@ticks - span, 0)
  if @trues.before(@ticks) - @trues.before(start) >= needed { return :yes }
  if span - (@falses.before(@ticks) - @falses.before(start)) < needed { return :no }
  :unknown
}

pub fn Column.within(self, span: Span) -> Verdict {
  claim result == windows.within(@verdicts, span)

  @at_least(1, span)
}

pub fn Column.throughout(self, span: Span) -> Verdict {
  claim result == windows.throughout(@verdicts, span)

  @at_least(span, span)
}

pub fn Column.ever_since(self, anchor: Column) -> Verdict {
  require @ticks == anchor.ticks
  claim result == windows.ever_since(@verdicts, anchor.verdicts)

  if anchor.has_true_from(max(@true_from - 1, 0)) { return :yes }
  if @has_false_from(anchor.false_from) { return :no }
  :unknown
}

pub fn Column.once_since(self, anchor: Column) -> Verdict {
  require @ticks == anchor.ticks
  claim result == windows.once_since(@verdicts, anchor.verdicts)

  if anchor.has_true_from(max(@false_from - 1, 0)) { return :no }
  if @has_true_from(anchor.false_from) { return :yes }
  :unknown
}

fn Column.has_true_from(self, start: Size) -> Bool {
  require start <= @ticks
  claim result == any tick in start..@ticks { @verdicts[tick] == :yes }

  @trues.before(@ticks) > @trues.before(start)
}

fn Column.has_false_from(self, start: Size) -> Bool {
  require start <= @ticks
  claim result == any tick in start..@ticks { @verdicts[tick] == :no }

  @falses.before(@ticks) > @falses.before(start)
}
