// Prints whether each rule fired in each period as CSV, for `run --every`.
import time
import ./compiler
import ./period { Period }
import ./playback { Playback }
import ./recording { Recording }
import ./rulebook { Rulebook }
import ./timeline
import ./verdict { Verdict, either }

pub fn print(book: Rulebook, series: Recording, period: Period) {
  var playback = Playback(compiler.compile(book), series), batch = timeline.header(book)
  while playback.ticks <= series.last_tick() {
    start = period.start_of(series.moment_at(playback.ticks))
    add_row(edit batch, start, play_period(edit playback, start, period.length))
    if batch.size >= timeline.batch_bytes {
      timeline.write(batch)
      batch.clear()
    }
  }

  timeline.write(batch)
}

// Plays the period's ticks, and returns a cell for each rule.
fn play_period(edit playback: Playback, start: Moment, length: Duration) -> List<Verdict> {
  series = playback.series

  // A rule may have fired at a tick that the series doesn't reach.
  initial: Verdict = if is_covered(series, start, length) { :no } else { :unknown }
  var cells = List.filled(playback.monitor.program.outputs.size, initial)
  while series.moment_at(playback.ticks) - start < length and playback.advance() {
    for rule, edit cell in cells { cell = either(cell, playback.verdict(rule)) }
  }

  cells
}

// None of the period's ticks is before the first row, or after the last.
fn is_covered(series: Recording, start: Moment, length: Duration) -> Bool {
  tick = Duration.from_ms(series.tick_ms)
  series.start - start < tick and series.moment_at(series.last_tick()) - start >= length - tick
}

fn add_row(edit text: Text, start: Moment, cells: [Verdict]) {
  text.add("{time.Timestamp.of(start)}")
  for cell in cells { text.add(",{cell.word}") }
  text.add("\n")
}
