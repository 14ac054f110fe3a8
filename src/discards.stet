// Warns of the readings that are thrown away, since their sensor's range may be too narrow.
import io
import time
import ./reading { Sensor, is_missing }
import ./recording { Recording, Row }

// `first_tick` means nothing until there's one to count.
type Tally { count: Size = 0, first_tick: Size = 0 }

// One sensor's readings on either side of its range.
type Discards { above: Tally = Tally {}, below: Tally = Tally {} }

pub fn warn(sensors: [Sensor], series: Recording) {
  proved require series.sensor_count == sensors.size
  claim never panics

  for at, discards in count_discards(sensors, series) {
    warn_of(discards.above, sensors[at].name, "above", series)
    warn_of(discards.below, sensors[at].name, "below", series)
  }
}

fn warn_of(tally: Tally, name: Str, side: Str, series: Recording) {
  if tally.count == 0 { return }
  readings = tally.count.with_noun("reading of {name} is", "readings of {name} are")
  first = time.Timestamp.of(series.moment_at(tally.first_tick))
  io.print_error("tremor: warning: {readings} {side} its range, first at {first}")
}

fn count_discards(sensors: [Sensor], series: Recording) -> List<Discards> {
  proved require series.sensor_count == sensors.size

  // Each reading that the rules take as missing, though its cell had a level, is counted once.
  claim result.size == sensors.size and every at, discards in result {
    discards.total() == series.rows.count(row => is_thrown_away(row, at, sensors[at]))
  }

  var all = List.filled(sensors.size, Discards {})
  for done, row in series.rows {
    invariant all.size == sensors.size and every at, discards in all {
      discards.total() == series.rows[..done].count(each => is_thrown_away(each, at, sensors[at]))
    }

    add_row(edit all, row, sensors)
  }

  all
}

spec fn Discards.total(self) -> Int { @above.count + @below.count }

spec fn is_thrown_away(row: Row, at: Int, sensor: Sensor) -> Bool {
  row.readings.get(at) is some(reading)
    and reading is not none
    and is_missing(reading, sensor.range?.value)
}

fn add_row(edit all: [Discards], row: Row, sensors: [Sensor]) {
  proved require all.size == sensors.size and row.readings.size == sensors.size
  proved require every discards in all { discards.total() < 1 << 56 }  // So a count can't overflow.
  claim every at, discards in all {
    discards.total() == (old all)[at].total() + Int(is_thrown_away(row, at, sensors[at]))
  }

  for at, sensor in sensors {
    range = sensor.range else continue
    level = row.readings[at] else continue
    if level > range.ceiling.level() {
      all[at].above.add(row.tick)
    } else if level < range.floor.level() {
      all[at].below.add(row.tick)
    }
  }
}

fn Tally.add(edit self, tick: Size) {
  if @count == 0 { @first_tick = tick }
  @count += 1
}
