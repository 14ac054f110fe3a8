// Replays a recording through a monitor and through direct evaluation, and compares the two.
import time
import ./compiler { is_translation }
import ./direct { Evaluator }
import ./playback { Playback }
import ./program { Program }
import ./reading { Readings }
import ./recording { Recording }
import ./rulebook { Rulebook }
import ./verdict { Verdict }

type Difference { moment: Moment, rule: Text, monitored: Verdict, direct: Verdict }

// For how many ticks the monitor gave a rule each verdict.
type Tally { rule: Text, trues: Size = 0, falses: Size = 0, unknowns: Size = 0 }

pub type Report {
  tallies: List<Tally>,
  declared: Int,
  most_held: Int,
  ticks: Size = 0,
  differences: Size = 0,
  first_difference: Difference? = none,
}

pub fn check(program: Program, book: Rulebook, series: Recording) -> Report {
  // It finds no difference just when there's none, in any rule at any tick.
  claim (result.differences == 0) == agree_until(series.last_tick() + 1, program, book, series)
  claim result.ticks == series.last_tick() + 1

  // It passes just those programs that give every verdict of the full history.
  claim result.has_passed() == agree_until(series.last_tick() + 1, program, book, series)

  // What the compiler made of these rules always passes.
  claim if is_translation(program, book) { result.has_passed() }

  var playback = Playback(program, series), evaluator = Evaluator(book)
  var report = Report {
    tallies: book.rules.map(rule => Tally { rule: rule.name }),
    declared: program.declared_values(),
    most_held: playback.monitor.held_values(),
  }

  while playback.advance() {
    invariant identical(playback.series, series) and identical(playback.monitor.program, program)
    invariant identical(evaluator.book, book)
      and identical(evaluator.history, playback.monitor.history)
    invariant report.ticks == playback.ticks and report.most_held == report.declared
    invariant (report.differences == 0) == agree_until(playback.ticks, program, book, series)

    evaluator.tick(playback.readings())
    report.add_tick(playback, evaluator)
  }

  proof translations_agree(playback.ticks, program, book, series)
  report
}

pub spec fn agree_until(ticks: Int, program: Program, book: Rulebook, series: Recording) -> Bool {
  ticks <= 0
    or (agree_until(ticks - 1, program, book, series)
      and agree(program, book, series.history(ticks)))
}

pub spec fn agree(program: Program, book: Rulebook, history: [Readings]) -> Bool {
  every at, rule in book.rules {
    program.outputs.get(at) is some(wire)
      and program.verdict(wire, history) == book.verdict(rule.condition, history)
  }
}

proof fn translations_agree(ticks: Int, program: Program, book: Rulebook, series: Recording) {
  claim if is_translation(program, book) { agree_until(ticks, program, book, series) }

  if ticks <= 0 or not is_translation(program, book) { return }
  translations_agree(ticks - 1, program, book, series)
  history = series.history(ticks)
  prove every at, rule in book.rules {
    program.verdict(program.outputs[at], history) == book.verdict(rule.condition, history)
  } by {
    compiler.same_verdicts(program, book, rule.condition, history)
  }
}

fn Report.add_tick(edit self, playback: Playback, evaluator: Evaluator) {
  proved require identical(evaluator.history, playback.monitor.history)
  claim (@differences == 0)
    == (old @differences == 0
      and agree(playback.monitor.program, evaluator.book, evaluator.history))
  claim @ticks == old @ticks + 1 and @declared == old @declared
  claim if playback.monitor.program.declared_values() returns declared {
    @most_held == max(old @most_held, declared)
  }

  @ticks += 1
  @most_held = max(@most_held, playback.monitor.held_values())
  moment = playback.moment()
  for rule in 0..evaluator.book.rules.size {
    @compare(moment, rule, playback.verdict(rule), evaluator.verdict(rule))
  }
}

fn Report.compare(edit self, moment: Moment, rule: Size, monitored: Verdict, direct: Verdict) {
  edit tally = @tallies[rule]
  match monitored {
    :yes => tally.trues += 1
    :no => tally.falses += 1
    :unknown => tally.unknowns += 1
  }

  if monitored == direct { return }
  @differences += 1
  if @first_difference is none {
    @first_difference = Difference { moment, rule: tally.rule, monitored, direct }
  }
}

pub fn Report.has_passed(self) -> Bool { @differences == 0 and @most_held <= @declared }

pub fn Report.exit_code(self) -> u8 {
  // This is claimed here, since no command can reach a check that fails.
  claim (result == 0) == @has_passed()

  if @has_passed() { 0 } else { 1 }
}

pub fn Report.render(self) -> Text {
  var lines: List<Text> = [
    "Checked against direct evaluation of {@ticks.with_noun("tick", "ticks")}",
    table_row(["true", "false", "unknown"], "rule"),
  ]
  for tally in @tallies {
    counts = [tally.trues, tally.falses, tally.unknowns].map(count => count.with_commas())
    lines.push(table_row(counts, tally.rule))
  }

  lines.push("\nVerdicts that differ: {@differences.with_commas()}")
  if @first_difference is some(first) {
    lines.push("  first at {time.Timestamp.of(first.moment)}, in {first.rule}")
    lines.push("  the monitor says {first.monitored.word}, and the history {first.direct.word}")
  }

  lines.push("Most values held: {@most_held.with_commas()} of {@declared.with_commas()} declared")
  lines.push(if @has_passed() { "Passed.\n" } else { "FAILED.\n" })
  lines.join("\n")
}

fn table_row(counts: [Text], rule: Str) -> Text {
  "{counts.map(count => count.pad_start(10)).join(" ")}  {rule}"
}
