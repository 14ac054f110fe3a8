// Plays a recording to a monitor, one tick at a time. `run` and `check` both get their verdicts
// here, so these claims are the promises of SPEC.md, from a recording's rows to the verdicts.
part proofs/gaps

import ./compiler { is_translation }
import ./inequality { Inequality, holds_for_every_value }
import ./level { Level }
import ./measure { Gauge, Measure, is_within }
import ./monitor { Monitor }
import ./program { Program }
import ./range { Steps, is_missing }
import ./reading { Readings, Sensor }
import ./recording { Recording }
import ./rulebook { Rulebook }
import ./verdict { Verdict }
import ./windows

pub type Playback {
  pub readonly series: read Recording,
  pub readonly monitor: Monitor,
  pub readonly ticks: Size,  // How many have been played. The last of them is the current one.
  rows_played: Size,
}
  // The monitor has been given every tick so far, once and in order, whether or not it has a row.
  claim identical(@monitor.history, @series.history(@ticks))
  claim @monitor.program.sensor_count == @series.sensor_count
  claim @ticks <= @series.last_tick() + 1 and @rows_played <= @series.rows.size
  claim every at, row in @series.rows { (at < @rows_played) == (row.tick < @ticks) }

pub fn Playback.new(program: Program, series: Recording) -> Playback {
  from series
  require program.sensor_count == series.sensor_count
  claim identical(result.monitor.program, program) and identical(result.series, series)
  claim result.ticks == 0

  Playback { series, monitor: Monitor(program), ticks: 0, rows_played: 0 }
}

// Plays the next tick, or returns false if the last row has been played.
pub fn Playback.advance(edit self) -> Bool {
  claim result == (old @ticks <= @series.last_tick())
  claim @ticks == old @ticks + if result { 1 } else { 0 }
  claim identical(@series, old @series) and identical(@monitor.program, old @monitor.program)

  row = @series.rows.get(@rows_played) else return false
  has_row = row.tick == @ticks
  @monitor.tick(if has_row { row.readings } else { @series.silence })
  if has_row { @rows_played += 1 }
  @ticks += 1
  true
}

pub fn Playback.moment(self) -> Moment {
  require @ticks > 0
  claim result.micros() == @series.micros_at(@ticks - 1)

  @series.moment_at(@ticks - 1)
}

pub fn Playback.readings(self) -> read Readings {
  require @ticks > 0
  claim identical(result, @series.readings_at(@ticks - 1))

  row = @series.rows[@rows_played - 1]
  if row.tick == @ticks - 1 { row.readings } else { @series.silence }
}

pub fn Playback.verdict(self, rule: Size) -> Verdict {
  require rule < @monitor.program.outputs.size

  @monitor.verdict(rule)
}

pub proof fn matches_the_full_history(playback: Playback, book: Rulebook, rule: Size) {
  require is_translation(playback.monitor.program, book), rule < book.rules.size

  // At every tick, the monitor gives the same verdict as the full history.
  claim playback.verdict(rule)
    == book.verdict(book.rules[rule].condition, playback.series.history(playback.ticks))

  compiler.same_verdicts(
    playback.monitor.program,
    book,
    book.rules[rule].condition,
    playback.monitor.history,
  )
}

pub proof fn gaps_decide_nothing(
  playback: Playback,
  book: Rulebook,
  rule: Size,
  truth: [Readings],
) {
  require is_translation(playback.monitor.program, book), rule < book.rules.size
  require could_have_happened(truth, playback.series, playback.ticks, book.sensors)

  // True or false is so whatever the missing and out-of-range readings had been.
  claim playback.verdict(rule) == :unknown
    or playback.verdict(rule) == book.verdict(book.rules[rule].condition, truth)

  matches_the_full_history(playback, book, rule)
  history_is_refined(playback.series, playback.ticks, book, rule, truth)
}

// The same goes for the verdict of the full history, after any number of ticks.
pub proof fn history_is_refined(
  series: Recording,
  ticks: Int,
  book: Rulebook,
  rule: Size,
  truth: [Readings],
) {
  spec verdict = book.verdict(book.rules[rule].condition, series.history(ticks))

  require rule < book.rules.size,
    ticks >= 0,
    could_have_happened(truth, series, ticks, book.sensors)

  claim verdict == :unknown or verdict == book.verdict(book.rules[rule].condition, truth)

  history_has_each_tick(series, ticks)
  past_is_refined(book, book.rules[rule].condition, series.history(ticks), truth)
}

// `truth` has every reading that was recorded in the first `ticks` ticks, and ends with them. It
// may have anything at all for a blank cell, a level that's out of range or an absent row, and any
// number of ticks before the first. This reads the rows themselves, so it doesn't rely on what
// `Recording.history` makes of a gap.
pub spec fn could_have_happened(
  truth: [Readings],
  series: Recording,
  ticks: Int,
  sensors: [Sensor],
) -> Bool {
  earlier = truth.size - ticks
  earlier >= 0
    and (every readings in truth { readings.size == series.sensor_count })
    and every row in series.rows {
      if row.tick < ticks {
        keeps_readings(row.readings, truth[earlier + row.tick], sensors)
      }
    }
}

pub spec fn keeps_readings(readings: [Level?], fuller: [Level?], sensors: [Sensor]) -> Bool {
  readings.size == fuller.size and every sensor, reading in readings {
    is_missing(reading, sensors.get(sensor)?.range?.value) or identical(reading, fuller[sensor])
  }
}
