// Prints each tick's verdicts as CSV, for `run`.
import io
import time
import ./compiler { is_translation }
import ./playback { Playback, matches_the_full_history }
import ./recording { Recording }
import ./rulebook { Rulebook }

// Rows are printed in batches, since a proof can't follow a loop inside `io.with_stdout`.
pub const batch_bytes = 65_536

pub fn print(book: Rulebook, series: Recording) {
  proved require series.sensor_count == book.sensors.size
  claim never panics

  // It prints a row for every tick, with the verdicts of the full history, and nothing else.
  claim if succeeds {
    io.printed() == expected_table(book, series, series.last_tick() + 1)
  }

  var playback = Playback(compiler.compile(book), series), batch = header(book)
  while playback.advance() {
    invariant io.printed() is some(out)
      and out + batch.bytes == expected_table(book, series, playback.ticks)

    add_row(edit batch, playback, book)
    if batch.size >= batch_bytes {
      write(batch)
      batch.clear()
    }
  }

  write(batch)
}

pub spec fn expected_table(book: Rulebook, series: Recording, ticks: Int) -> [u8] {
  if ticks <= 0 { return expected_header(book) }
  expected_table(book, series, ticks - 1) + expected_row(book, series, ticks - 1)
}

pub spec fn expected_header(book: Rulebook) -> [u8] {
  "time".bytes + book.rules.flat_map(rule => [','] + rule.name.bytes) + ['\n']
}

pub spec fn expected_row(book: Rulebook, series: Recording, tick: Int) -> [u8] {
  if not 0 <= tick <= series.last_tick() { return [] }
  history = series.history(tick + 1)
  verdicts = book.rules.flat_map(rule => [','] + book.verdict(rule.condition, history).word.bytes)
  "{time.Timestamp.of(series.moment_at(tick))}".bytes + verdicts + ['\n']
}

pub fn header(book: Rulebook) -> Text {
  claim result == expected_header(book)

  var text = "time"
  for rule in book.rules { text.add(",{rule.name}") }
  text + "\n"
}

fn add_row(edit text: Text, playback: Playback, book: Rulebook) {
  proved require is_translation(playback.monitor.program, book) and playback.ticks > 0
  claim never panics
  claim text.bytes == (old text).bytes + expected_row(book, playback.series, playback.ticks - 1)

  text.add("{time.Timestamp.of(playback.moment())}")
  spec start = text.bytes
  spec history = playback.series.history(playback.ticks)
  for at in 0..book.rules.size {
    invariant text.bytes
      == start + book.rules[..at].flat_map(
        rule => [','] + book.verdict(rule.condition, history).word.bytes
      )

    proof matches_the_full_history(playback, book, at)
    text.add(",{playback.verdict(at).word}")
  }

  text.add("\n")
}

pub fn write(text: Str) {
  claim if succeeds { io.printed() == text.bytes }

  io.with_stdout(add => add(text))
}
