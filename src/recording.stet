// Reads a recorded series from CSV: a `time` column, and a column for each sensor.
import csv
import time
import unicode
import ./reading { Level, Readings }
import ./rulebook { Rulebook, TickMs }

pub data Mistake { line: Int, message: Text }
pub data NotUtf8 {}

// `tick` counts from the first row.
pub data Row { tick: Size, readings: Readings }

pub type Recording {
  pub readonly start: Moment,
  pub readonly tick_ms: TickMs,
  pub readonly sensor_count: Size,
  pub readonly rows: List<Row>,
  pub readonly silence: Readings,  // The readings of a tick that has no row.
}
  claim @rows.size > 0 and @rows[0].tick == 0
  // The rows are in order, and no tick has two.
  claim every j in 0..@rows.size {
    every i in 0..j { @rows[i].tick < @rows[j].tick }
  }
  claim every row in @rows { row.readings.size == @sensor_count }
  claim @silence.size == @sensor_count and every reading in @silence { reading is none }
  // The last row's time is a Moment, so working out a tick's time never reaches the clock's limit.
  claim @micros_at(@rows[@rows.size - 1].tick) <= 1 << 59
  // Nor does rounding one down to the start of its day.
  claim @start.ms() >= time.min_millis

table Misplaced | message: Str {
  not_later     | "this time isn't later than the one before it"
  off_the_ticks | "this time isn't a whole number of ticks after the one before it"
  too_far       | "this time is far from the one before it; if that's right, raise --max-gap"
}

fn Recording.new(start: Moment, tick_ms: TickMs, take readings: Readings) -> Recording {
  proved require start.ms() >= time.min_millis
  claim result.start == start and identical(result.rows, [Row { tick: 0, readings: old readings }])

  sensor_count = readings.size
  silence: Readings = List.filled(sensor_count, none)
  Recording { start, tick_ms, sensor_count, rows: [Row { tick: 0, readings }], silence }
}

fn Recording.add_row(edit self, moment: Moment, take readings: Readings, max_gap: Duration) {
  require readings.size == @sensor_count

  spec gap_micros = moment.micros() - (old self).micros_at((old self).last_tick())

  // A row is accepted just when it's later than the last by whole ticks, and not by too many.
  claim succeeds == (0 < gap_micros <= max_gap.micros() and gap_micros % (1000 * @tick_ms) == 0)

  // It's kept at exactly its own time, and never moved to a near tick.
  claim if succeeds {
    identical(@rows, old @rows + [Row { tick: @last_tick(), readings: old readings }])
      and @micros_at(@last_tick()) == moment.micros()
  }

  claim @start == old @start and @tick_ms == old @tick_ms and @sensor_count == old @sensor_count

  gap = moment - @moment_at(@last_tick())
  if gap <= 0s { fail Misplaced.not_later }
  if gap.micros() % 1000 != 0 or gap.ms() % @tick_ms != 0 { fail Misplaced.off_the_ticks }

  // A clock that was reset to 1970 would otherwise fill the memory with missed ticks.
  if gap > max_gap { fail Misplaced.too_far }
  @rows.push(Row { tick: @last_tick() + gap.ms() / @tick_ms, readings })
}

pub fn Recording.last_tick(self) -> Size { @rows[@rows.size - 1].tick }

pub fn Recording.moment_at(self, tick: Size) -> Moment {
  claim if tick <= @last_tick() { result.micros() == @micros_at(tick) }

  @start + Duration.from_ms(@tick_ms) * tick
}

// A tick's exact time, which isn't limited to the range of a Moment.
pub spec fn Recording.micros_at(self, tick: Int) -> Int { @start.micros() + 1000 * @tick_ms * tick }

// The readings of the first `ticks` ticks.
pub spec fn Recording.history(self, ticks: Int) -> [Readings] {
  claim result.size == max(ticks, 0)

  if ticks <= 0 { [] } else { @history(ticks - 1) + [@readings_at(ticks - 1)] }
}

// A tick with no row was missed by every sensor.
pub spec fn Recording.readings_at(self, tick: Int) -> Readings {
  if @rows.find_where(row => row.tick == tick) is some(at) { @rows[at].readings } else { @silence }
}

pub fn read(bytes: [u8], book: Rulebook, max_gap: Duration) -> Recording {
  claim never panics
  claim if succeeds {
    result.tick_ms == book.tick_ms and result.sensor_count == book.sensors.size
  }

  // A cut can fall inside a character, which says nothing about the encoding.
  text = bytes.trim_partial_char().utf8() else fail NotUtf8 {}

  // What's left of a cell that was cut may read as another level, so no such line is trusted.
  if bytes.last() is some(last) and last != '\n' {
    fail Mistake {
      line: 1 + text.count("\n"),
      message: "this line has no line end, so the series may have been cut off; if it's whole, add a line end",
    }
  }

  read_rows(text, book, max_gap) catch csv.ParseError(e) {
    fail Mistake { line: e.line, message: "{e.kind.message()}" }
  }
}

fn read_rows(text: Str, book: Rulebook, max_gap: Duration) -> Recording {
  var sheet = Sheet(text)
  time_column = sheet.find_column("time")
  sensor_columns = book.sensors.map(sensor => sheet.find_column(sensor.name))

  // A check of no ticks would pass, and show nothing.
  no_rows = sheet.mistake("there are no rows below the header")
  if not sheet.next_row() { fail no_rows }

  var series = Recording(sheet.moment(time_column), book.tick_ms, sheet.levels(sensor_columns))
  while sheet.next_row() {
    invariant time_column < sheet.names.size
    invariant every column in sensor_columns { column < sheet.names.size }

    moment = sheet.moment(time_column)
    series.add_row(moment, sheet.levels(sensor_columns), max_gap) catch Misplaced(problem) {
      fail sheet.mistake(problem.message)
    }
  }

  series
}

// This keeps its own header, since csv.named_reader refuses a repeated name that no rule reads.
// The names are in their composed form, as the rules' are.
type Sheet { reader: csv.Reader, names: List<Text> }

fn Sheet.new(text: Str) -> Sheet {
  var reader = csv.reader(text, ',')
  names: List<Text> = if next_line(edit reader) {
    reader.row.map(name => unicode.nfc(name.trim()))
  } else {
    []
  }

  Sheet { reader, names }
}

// CSV lets a quoted cell hold line ends, so two stray quotes would swallow the rows between them.
fn next_line(edit reader: csv.Reader) -> Bool {
  has_row = reader.next() catch e {
    // A mistake below the row's first line was only reached through such a cell.
    if e.line > reader.line { fail overrun(reader) }
    fail e
  }

  if has_row and reader.row.any(cell => cell.has('\n')) { fail overrun(reader) }
  has_row
}

fn overrun(reader: csv.Reader) -> Mistake {
  Mistake {
    line: reader.line,
    message: "a quoted cell runs over the line end, but a row has to be one line",
  }
}

fn Sheet.find_column(self, name: Str) -> Size {
  claim if succeeds { @names.get(result) == name }

  if @names.count(each => each == name) > 1 { fail @malformed(:duplicate_column) }
  @names.find(name) else fail @mistake("there's no column called `{name}`")
}

fn Sheet.next_row(edit self) -> Bool {
  if not next_line(edit @reader) { return false }
  if @reader.row.size != @names.size { fail @malformed(:wrong_cell_count) }
  true
}

fn Sheet.moment(self, column: Size) -> Moment {
  time.parse(@reader.row[column].trim())
    else fail @mistake("expected a time such as 2027-01-07T12:00:00Z")
}

fn Sheet.levels(self, columns: [Size]) -> Readings { columns.map(column => @level(column)) }

fn Sheet.level(self, column: Size) -> Level? {
  cell = @reader.row[column].trim()
  if cell.lower_ascii() is "" | "na" | "nan" { return none }
  level: Level =
    cell.to_float() else fail @mistake("`{@names[column]}` isn't a number, or blank, NA or NaN")
  level
}

fn Sheet.mistake(self, message: Str) -> Mistake { Mistake { line: @reader.line, message } }

fn Sheet.malformed(self, kind: csv.ErrorKind) -> csv.ParseError {
  csv.ParseError { line: @reader.line, kind }
}
