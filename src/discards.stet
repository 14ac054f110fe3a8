// Warns of the readings that are thrown away, since their sensor's range may be too narrow.
import io
import time
import ./range { is_missing }
import ./reading { Sensor }
import ./recording { Recording, Row }

// One or more readings that are beyond the same end of a range.
type Outliers { count: Size, first_tick: Size }

// One sensor's readings on either side of its range.
type Discards { above: Outliers? = none, below: Outliers? = none }

// Call this once all the input is accepted, so that a warning never comes with an error about it.
pub fn warn(sensors: [Sensor], series: Recording) {
  proved require series.sensor_count == sensors.size
  claim never panics

  for at, discards in count_discards(sensors, series) {
    name = sensors[at].name
    if discards.above is some(outliers) { warn_of(outliers, name, "above", series) }
    if discards.below is some(outliers) { warn_of(outliers, name, "below", series) }
  }
}

fn warn_of(outliers: Outliers, name: Str, side: Str, series: Recording) {
  readings = outliers.count.with_noun("reading of {name} is", "readings of {name} are")
  first = time.Timestamp.of(series.moment_at(outliers.first_tick))
  io.print_error("tremor: warning: {readings} {side} its range, first at {first}")
}

fn count_discards(sensors: [Sensor], series: Recording) -> List<Discards> {
  proved require series.sensor_count == sensors.size

  // Each reading that the rules take as missing, though its cell had a level, is counted once.
  claim result.size == sensors.size and every at, discards in result {
    discards.total() == series.rows.count(row => is_thrown_away(row, at, sensors[at]))
  }

  var all = List.filled(sensors.size, Discards {})
  for done, row in series.rows {
    invariant all.size == sensors.size and every at, discards in all {
      discards.total() == series.rows[..done].count(each => is_thrown_away(each, at, sensors[at]))
    }

    count_row(edit all, row, sensors)
  }

  all
}

spec fn Discards.total(self) -> Int { (@above?.count else 0) + (@below?.count else 0) }

spec fn is_thrown_away(row: Row, at: Int, sensor: Sensor) -> Bool {
  row.readings.get(at) is some(reading)
    and reading is not none
    and is_missing(reading, sensor.range?.value)
}

fn count_row(edit all: [Discards], row: Row, sensors: [Sensor]) {
  proved require all.size == sensors.size and row.readings.size == sensors.size
  proved require every discards in all { discards.total() < 1 << 56 }  // So a count can't overflow.
  claim every at, discards in all {
    discards.total() == (old all)[at].total() + Int(is_thrown_away(row, at, sensors[at]))
  }

  for at, sensor in sensors {
    range = sensor.range else continue
    level = row.readings[at] else continue
    if level > range.ceiling.level() {
      count_one(edit all[at].above, row.tick)
    } else if level < range.floor.level() {
      count_one(edit all[at].below, row.tick)
    }
  }
}

fn count_one(edit side: Outliers?, tick: Size) {
  if edit side is some(outliers) {
    outliers.count += 1
  } else {
    side = Outliers { count: 1, first_tick: tick }
  }
}
