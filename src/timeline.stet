// Prints each tick's verdicts as CSV, for `run`.
import io
import time
import ./compiler { is_translation }
import ./playback { Playback, matches_the_full_history }
import ./reading { Readings }
import ./recording { Recording }
import ./rulebook { Rulebook }
import ./verdict { Verdict }
import ./verdict_table { VerdictTable, expected_header }

pub fn print(book: Rulebook, series: Recording) {
  proved require series.sensor_count == book.sensors.size
  claim never panics

  // It prints a row for every tick, with the verdicts of the full history, and nothing else.
  claim if succeeds {
    io.printed() == expected_table(book, series, series.last_tick() + 1)
  }

  var playback = Playback(compiler.compile(book), series), table = VerdictTable(book)
  var verdicts = List.filled(book.rules.size, Verdict.unknown)
  while playback.advance() {
    invariant io.printed() is some(out)
      and out + table.batch.bytes == expected_table(book, series, playback.ticks)

    read_verdicts(edit verdicts, playback, book)
    proof cells_follow_the_rules(verdicts, book, series.history(playback.ticks))
    table.add_row(playback.moment(), verdicts)
  }

  table.flush()
}

fn read_verdicts(edit verdicts: [Verdict], playback: Playback, book: Rulebook) {
  proved require is_translation(playback.monitor.program, book) and verdicts.size == book.rules.size
  claim never panics
  claim verdicts
    == book.rules.map(rule => book.verdict(rule.condition, playback.series.history(playback.ticks)))

  for at in 0..book.rules.size {
    proof matches_the_full_history(playback, book, at)
    verdicts[at] = playback.verdict(at)
  }
}

pub spec fn expected_table(book: Rulebook, series: Recording, ticks: Int) -> [u8] {
  if ticks <= 0 { return expected_header(book) }
  expected_table(book, series, ticks - 1) + expected_row(book, series, ticks - 1)
}

pub spec fn expected_row(book: Rulebook, series: Recording, tick: Int) -> [u8] {
  if not 0 <= tick <= series.last_tick() { return [] }
  history = series.history(tick + 1)
  verdicts = book.rules.flat_map(rule => [','] + book.verdict(rule.condition, history).word.bytes)
  "{time.Timestamp.of(series.moment_at(tick))}".bytes + verdicts + ['\n']
}

proof fn cells_follow_the_rules(verdicts: [Verdict], book: Rulebook, history: [Readings]) {
  require verdicts == book.rules.map(rule => book.verdict(rule.condition, history))
  claim verdicts.flat_map(each => [','] + each.word.bytes)
    == book.rules.flat_map(rule => [','] + book.verdict(rule.condition, history).word.bytes)

  flat_map_same(
    verdicts,
    each => [','] + each.word.bytes,
    book.rules,
    rule => [','] + book.verdict(rule.condition, history).word.bytes,
  )
}
