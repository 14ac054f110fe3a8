// Replays a recording through a monitor and through direct evaluation, and compares the two.
import time
import ./direct { Evaluator }
import ./playback { Playback }
import ./program { Program }
import ./recording { Recording }
import ./rulebook { Rulebook }
import ./verdict { Verdict }

type Difference { moment: Moment, rule: Text, monitored: Verdict, direct: Verdict }

// For how many ticks the monitor gave a rule each verdict.
type Tally { rule: Text, trues: Size = 0, falses: Size = 0, unknowns: Size = 0 }

pub type Report {
  tallies: List<Tally>,
  declared: Int,
  most_held: Int,
  ticks: Size = 0,
  differences: Size = 0,
  first_difference: Difference? = none,
}

pub fn check(program: Program, book: Rulebook, series: Recording) -> Report {
  var playback = Playback(program, series), evaluator = Evaluator(book)
  var report = Report {
    tallies: book.rules.map(rule => Tally { rule: rule.name }),
    declared: program.declared_values(),
    most_held: playback.monitor.held_values(),
  }

  while playback.advance() {
    evaluator.tick(playback.readings())
    report.ticks += 1
    report.most_held = max(report.most_held, playback.monitor.held_values())
    moment = playback.moment()
    for rule in 0..book.rules.size {
      report.compare(moment, rule, playback.verdict(rule), evaluator.verdict(rule))
    }
  }

  report
}

fn Report.compare(edit self, moment: Moment, rule: Size, monitored: Verdict, direct: Verdict) {
  edit tally = @tallies[rule]
  match monitored {
    :yes => tally.trues += 1
    :no => tally.falses += 1
    :unknown => tally.unknowns += 1
  }

  if monitored == direct { return }
  @differences += 1
  if @first_difference is none {
    @first_difference = Difference { moment, rule: tally.rule, monitored, direct }
  }
}

pub fn Report.has_passed(self) -> Bool { @differences == 0 and @most_held <= @declared }

pub fn Report.render(self) -> Text {
  var lines: List<Text> = [
    "Checked against direct evaluation of {@ticks.with_noun("tick", "ticks")}",
    table_row(["true", "false", "unknown"], "rule"),
  ]
  for tally in @tallies {
    counts = [tally.trues, tally.falses, tally.unknowns].map(count => count.with_commas())
    lines.push(table_row(counts, tally.rule))
  }

  lines.push("\nVerdicts that differ: {@differences.with_commas()}")
  if @first_difference is some(first) {
    lines.push("  first at {time.Timestamp.of(first.moment)}, in {first.rule}")
    lines.push("  the monitor says {first.monitored.word}, and the history {first.direct.word}")
  }

  lines.push("Most values held: {@most_held.with_commas()} of {@declared.with_commas()} declared")
  lines.push(if @has_passed() { "Passed.\n" } else { "FAILED.\n" })
  lines.join("\n")
}

fn table_row(counts: [Text], rule: Str) -> Text {
  "{counts.map(count => count.pad_start(10)).join(" ")}  {rule}"
}
