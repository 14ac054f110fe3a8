// Prints whether each rule fired in each period as CSV, for `run --every`.
part proofs/cells

import io
import time
import ./compiler { is_translation }
import ./period { Period }
import ./playback { Playback, could_have_happened, history_is_refined, matches_the_full_history }
import ./reading { Readings }
import ./recording { Recording }
import ./rulebook { Id, Rulebook }
import ./verdict { Verdict, either }
import ./verdict_table { VerdictTable, expected_header }

pub fn print(book: Rulebook, series: Recording, period: Period) {
  proved require series.sensor_count == book.sensors.size and series.tick_ms == period.tick_ms
  claim never panics
  claim if succeeds { io.printed() == expected_table(book, series, period) }

  var playback = Playback(compiler.compile(book), series), table = VerdictTable(book)
  spec var end = period.start_micros(series.start.micros())
  while playback.ticks <= series.last_tick() {
    invariant identical(playback.series, series) and is_translation(playback.monitor.program, book)
    invariant playback.ticks == 0 or end == period.end_micros(series.micros_at(playback.ticks - 1))
    invariant playback.ticks > series.last_tick()
      or end == period.start_micros(series.micros_at(playback.ticks))
    invariant io.printed() is some(out)
      and out + table.batch.bytes
        == table_of(starts_until(end, series, period), book, series, period)

    start = period.start_of(series.moment_at(playback.ticks))
    prove start.micros() == end
    table.add_row(start, play_period(edit playback, book, period, start))
    spec end += period.length.micros()
  }

  table.flush()
}

// Plays the period's ticks, and returns a cell for each rule.
fn play_period(
  edit playback: Playback,
  book: Rulebook,
  period: Period,
  start: Moment,
) -> List<Verdict> {
  proved require is_translation(playback.monitor.program, book)
  proved require playback.ticks <= playback.series.last_tick()
  proved require period.holds(start.micros(), playback.series.micros_at(playback.ticks))
  proved require playback.ticks == 0
    or playback.series.micros_at(playback.ticks - 1) < start.micros()
  claim never panics
  claim identical(playback.series, old playback.series)
    and identical(playback.monitor.program, old playback.monitor.program)
  claim playback.ticks > old playback.ticks
  claim period.holds(start.micros(), playback.series.micros_at(playback.ticks - 1))
  claim playback.ticks > playback.series.last_tick()
    or playback.series.micros_at(playback.ticks) >= start.micros() + period.length.micros()
  claim result == book.rules.map(
    rule => expected_cell(book, playback.series, period, start.micros(), rule.condition)
  )

  series = playback.series
  spec first = playback.ticks

  // A rule may have fired at a tick that the series doesn't reach.
  initial: Verdict = if is_covered(series, period, start) { :no } else { :unknown }
  var cells = List.filled(book.rules.size, initial)
  while series.moment_at(playback.ticks) - start < period.length and playback.advance() {
    invariant identical(playback.series, series)
      and identical(playback.monitor.program, old playback.monitor.program)
    invariant playback.ticks == first
      or (playback.ticks > first
        and period.holds(start.micros(), series.micros_at(playback.ticks - 1)))
    invariant cells.size == book.rules.size and every at, cell in cells {
      cell == cell_after(initial, book, series, book.rules[at].condition, first, playback.ticks)
    }

    add_tick(edit cells, playback, book)
  }

  cells
}

fn add_tick(edit cells: [Verdict], playback: Playback, book: Rulebook) {
  proved require is_translation(playback.monitor.program, book) and cells.size == book.rules.size
  claim every at, cell in cells {
    cell == either(
      (old cells)[at],
      verdict_at(book, playback.series, book.rules[at].condition, playback.ticks - 1),
    )
  }

  for at in 0..book.rules.size {
    proof matches_the_full_history(playback, book, at)
    cells[at] = either(cells[at], playback.verdict(at))
  }
}

// None of the period's ticks is before the first row, or after the last.
fn is_covered(series: Recording, period: Period, start: Moment) -> Bool {
  tick = Duration.from_ms(series.tick_ms)
  series.start - start < tick
    and series.moment_at(series.last_tick()) - start >= period.length - tick
}
