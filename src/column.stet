// One condition's verdict at every tick of a recording, for direct evaluation. Nothing is ever
// dropped. Running totals and latest positions save reading a long recording again at each tick.
import ./timer { Span }
import ./verdict { Verdict }
import ./windows

pub type Column {
  pub readonly verdicts: List<Verdict>,
  trues_before: List<Size>,
  falses_before: List<Size>,
  true_from: Size,
  false_from: Size,
}
  claim are_totals(@trues_before, @verdicts, :yes) and are_totals(@falses_before, @verdicts, :no)
  claim starts_last_run(@true_from, @verdicts, :yes)
    and starts_last_run(@false_from, @verdicts, :no)

spec fn are_totals(totals: [Size], verdicts: [Verdict], counted: Verdict) -> Bool {
  totals.size == verdicts.size + 1
    and every tick in 0..totals.size { totals[tick] == verdicts[..tick].count_of(counted) }
}

// The run is empty if the last verdict is another one.
spec fn starts_last_run(start: Int, verdicts: [Verdict], verdict: Verdict) -> Bool {
  0 <= start <= verdicts.size
    and windows.stays(verdicts, start, verdict)
    and (start == 0 or verdicts[start - 1] != verdict)
}

pub fn Column.new() -> Column {
  claim result.verdicts == []

  Column { verdicts: [], trues_before: [0], falses_before: [0], true_from: 0, false_from: 0 }
}

pub fn Column.push(edit self, verdict: Verdict) {
  claim @verdicts == old @verdicts + [verdict]

  tick = @verdicts.size
  @verdicts.push(verdict)
  @trues_before.push(@trues_before[tick] + if verdict == :yes { 1 } else { 0 })
  @falses_before.push(@falses_before[tick] + if verdict == :no { 1 } else { 0 })
  if verdict != :yes { @true_from = tick + 1 }
  if verdict != :no { @false_from = tick + 1 }
}

pub fn Column.ago(self, age: Size) -> Verdict {
  claim result == windows.ago(@verdicts, age)

  if age < @verdicts.size { @verdicts[@verdicts.size - 1 - age] } else { :unknown }
}

pub fn Column.at_least(self, needed: Span, span: Span) -> Verdict {
  claim result == windows.at_least(@verdicts, needed, span)

  end = @verdicts.size
  start = max(end - span, 0)
  if @trues_before[end] - @trues_before[start] >= needed { return :yes }
  if span - (@falses_before[end] - @falses_before[start]) < needed { return :no }
  :unknown
}

pub fn Column.within(self, span: Span) -> Verdict {
  claim result == windows.within(@verdicts, span)

  @at_least(1, span)
}

pub fn Column.throughout(self, span: Span) -> Verdict {
  claim result == windows.throughout(@verdicts, span)

  @at_least(span, span)
}

pub fn Column.ever_since(self, anchor: Column) -> Verdict {
  require @verdicts.size == anchor.verdicts.size
  claim result == windows.ever_since(@verdicts, anchor.verdicts)

  if anchor.has_true_from(max(@true_from - 1, 0)) { return :yes }
  if @has_false_from(anchor.false_from) { return :no }
  :unknown
}

pub fn Column.once_since(self, anchor: Column) -> Verdict {
  require @verdicts.size == anchor.verdicts.size
  claim result == windows.once_since(@verdicts, anchor.verdicts)

  if anchor.has_true_from(max(@false_from - 1, 0)) { return :no }
  if @has_true_from(anchor.false_from) { return :yes }
  :unknown
}

fn Column.has_true_from(self, start: Size) -> Bool {
  require start <= @verdicts.size
  claim result == any tick in start..@verdicts.size { @verdicts[tick] == :yes }

  proof total_rises(@verdicts, start, :yes)
  @trues_before[@verdicts.size] > @trues_before[start]
}

fn Column.has_false_from(self, start: Size) -> Bool {
  require start <= @verdicts.size
  claim result == any tick in start..@verdicts.size { @verdicts[tick] == :no }

  proof total_rises(@verdicts, start, :no)
  @falses_before[@verdicts.size] > @falses_before[start]
}

proof fn total_rises(verdicts: [Verdict], start: Int, counted: Verdict) {
  require 0 <= start <= verdicts.size
  claim (verdicts.count_of(counted) > verdicts[..start].count_of(counted))
    == any tick in start..verdicts.size { verdicts[tick] == counted }

  if start < verdicts.size { total_rises(verdicts, start + 1, counted) }
}
