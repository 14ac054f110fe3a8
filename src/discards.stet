// Warns of the readings that are thrown away, since their sensor's range may be too narrow.
import io
import time
import ./reading { Sensor }
import ./recording { Recording }

// `first_tick` means nothing until there's one to count.
type Tally { count: Size = 0, first_tick: Size = 0 }

// One sensor's readings on either side of its range.
type Discards { above: Tally = Tally {}, below: Tally = Tally {} }

pub fn warn(sensors: [Sensor], series: Recording) {
  proved require series.sensor_count == sensors.size

  for at, discards in count_discards(sensors, series) {
    warn_of(discards.above, sensors[at].name, "above", series)
    warn_of(discards.below, sensors[at].name, "below", series)
  }
}

fn warn_of(tally: Tally, name: Str, side: Str, series: Recording) {
  if tally.count == 0 { return }
  readings = tally.count.with_noun("reading of {name} is", "readings of {name} are")
  first = time.Timestamp.of(series.moment_at(tally.first_tick))
  io.print_error("tremor: warning: {readings} {side} its range, first at {first}")
}

fn count_discards(sensors: [Sensor], series: Recording) -> List<Discards> {
  proved require series.sensor_count == sensors.size

  var all = List.filled(sensors.size, Discards {})
  for row in series.rows {
    for at, sensor in sensors {
      range = sensor.range else continue
      level = row.readings[at] else continue
      if level > range.ceiling.level() {
        all[at].above.add(row.tick)
      } else if level < range.floor.level() {
        all[at].below.add(row.tick)
      }
    }
  }

  all
}

fn Tally.add(edit self, tick: Size) {
  if @count == 0 { @first_tick = tick }
  @count += 1
}
