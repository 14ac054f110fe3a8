// A recorded series, whose rows are in order and on the ticks. series_csv.stet reads its file.
import time
import ./reading { Readings }
import ./rulebook { TickMs }

// `tick` counts from the first row.
pub data Row { tick: Size, readings: Readings }

pub type Recording {
  pub readonly start: Moment,
  pub readonly tick_ms: TickMs,
  pub readonly sensor_count: Size,
  pub readonly rows: List<Row>,
  pub readonly silence: Readings,  // The readings of a tick that has no row.
}
  claim @rows.size > 0 and @rows[0].tick == 0
  // The rows are in order, and no tick has two.
  claim every j in 0..@rows.size {
    every i in 0..j { @rows[i].tick < @rows[j].tick }
  }
  claim every row in @rows { row.readings.size == @sensor_count }
  claim @silence.size == @sensor_count and every reading in @silence { reading is none }
  // The last row's time is a Moment, so working out a tick's time never reaches the clock's limit.
  claim @micros_at(@rows[@rows.size - 1].tick) <= 1 << 59
  // Nor does rounding one down to the start of its day.
  claim @start.ms() >= time.min_millis

pub table Misplaced | message: Str {
  not_later         | "this time isn't later than the one before it"
  off_the_ticks     | "this time isn't a whole number of ticks after the one before it"
  too_far           | "this time is far from the one before it; if that's right, raise --max-gap"
}

pub fn Recording.new(start: Moment, tick_ms: TickMs, take readings: Readings) -> Recording {
  proved require start.ms() >= time.min_millis
  claim result.start == start and identical(result.rows, [Row { tick: 0, readings: old readings }])

  sensor_count = readings.size
  silence: Readings = List.filled(sensor_count, none)
  Recording { start, tick_ms, sensor_count, rows: [Row { tick: 0, readings }], silence }
}

pub fn Recording.add_row(edit self, moment: Moment, take readings: Readings, max_gap: Duration) {
  require readings.size == @sensor_count

  spec gap_micros = moment.micros() - (old self).micros_at((old self).last_tick())

  // A row is accepted just when it's later than the last by whole ticks, and not by too many.
  claim succeeds == (0 < gap_micros <= max_gap.micros() and gap_micros % (1000 * @tick_ms) == 0)

  // It's kept at exactly its own time, and never moved to a near tick.
  claim if succeeds {
    identical(@rows, old @rows + [Row { tick: @last_tick(), readings: old readings }])
      and @micros_at(@last_tick()) == moment.micros()
  }

  claim @start == old @start and @tick_ms == old @tick_ms and @sensor_count == old @sensor_count

  gap = moment - @moment_at(@last_tick())
  if gap <= 0s { fail Misplaced.not_later }
  if gap.micros() % 1000 != 0 or gap.ms() % @tick_ms != 0 { fail Misplaced.off_the_ticks }

  // A clock that was reset to 1970 would otherwise fill the memory with missed ticks.
  if gap > max_gap { fail Misplaced.too_far }
  @rows.push(Row { tick: @last_tick() + gap.ms() / @tick_ms, readings })
}

pub fn Recording.last_tick(self) -> Size { @rows[@rows.size - 1].tick }

pub fn Recording.moment_at(self, tick: Size) -> Moment {
  claim if tick <= @last_tick() { result.micros() == @micros_at(tick) }

  @start + Duration.from_ms(@tick_ms) * tick
}

// A tick's exact time, which isn't limited to the range of a Moment.
pub spec fn Recording.micros_at(self, tick: Int) -> Int { @start.micros() + 1000 * @tick_ms * tick }

// The readings of the first `ticks` ticks.
pub spec fn Recording.history(self, ticks: Int) -> [Readings] {
  claim result.size == max(ticks, 0)

  if ticks <= 0 { [] } else { @history(ticks - 1) + [@readings_at(ticks - 1)] }
}

// A tick with no row was missed by every sensor.
pub spec fn Recording.readings_at(self, tick: Int) -> Readings {
  if @rows.find_where(row => row.tick == tick) is some(at) { @rows[at].readings } else { @silence }
}
