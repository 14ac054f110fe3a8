// Reads a recorded series from CSV: a `time` column, and a column for each sensor.
import csv
import time
import ./reading { Level, Readings }
import ./rulebook { Rulebook, TickMs }

pub data Mistake { line: Int, message: Text }

type Row { moment: Moment, readings: Readings }

// The rows are in order, and a whole number of ticks apart.
pub type Recording { tick_ms: TickMs, sensor_count: Size, rows: List<Row> }

pub fn read(text: Str, book: Rulebook, max_gap: Duration) -> Recording {
  rows = read_rows(text, book, max_gap) catch csv.ParseError(e) {
    fail Mistake { line: e.line, message: "{e.kind.message()}" }
  }

  Recording { tick_ms: book.tick_ms, sensor_count: book.sensors.size, rows }
}

// Visits every tick from the first row to the last. A tick with no row was missed by every sensor.
pub fn Recording.each_tick<E>(self, visit: fn(Moment, Readings) fails E) {
  first = @rows.first() else return
  tick = Duration.from_ms(@tick_ms)
  silence: Readings = List.filled(@sensor_count, none)
  var moment = first.moment
  for row in @rows {
    while moment < row.moment {
      visit(moment, silence)
      moment += tick
    }

    visit(moment, row.readings)
    moment += tick
  }
}

fn read_rows(text: Str, book: Rulebook, max_gap: Duration) -> List<Row> {
  var reader = csv.named_reader(text, ','), rows = List<Row>()
  reader.rename_columns(name => name.trim())
  time_column = find_column(reader, "time")
  sensor_columns = book.sensors.map(name => find_column(reader, name))
  while reader.next() {
    moment = time.parse(reader.row[time_column].trim())
      else fail mistake(reader, "expected a time such as 2027-01-07T12:00:00Z")
    if rows.last() is some(last)
        and gap_problem(moment - last.moment, book.tick_ms, max_gap) is some(problem) {
      fail mistake(reader, problem)
    }

    rows.push(Row { moment, readings: sensor_columns.map(column => read_level(reader, column)) })
  }

  // A check of no ticks would pass, and show nothing.
  if rows.is_empty() {
    fail Mistake { line: 1, message: "there are no rows below the header" }
  }

  rows
}

fn gap_problem(gap: Duration, tick_ms: TickMs, max_gap: Duration) -> Text? {
  if gap <= 0s { return "this time isn't later than the one before it" }
  if gap.micros() % 1000 != 0 or gap.ms() % tick_ms != 0 {
    return "this time isn't a whole number of ticks after the one before it"
  }

  // A clock that was reset to 1970 would otherwise fill the memory with missed ticks.
  if gap > max_gap {
    return "this time is far from the one before it; if that's right, raise --max-gap"
  }

  none
}

fn read_level(reader: csv.Reader, column: Size) -> Level? {
  cell = reader.row[column].trim()
  if cell.lower_ascii() is "" | "na" | "nan" { return none }
  level: Level = cell.to_float()
    else fail mistake(reader, "`{reader.names[column]}` isn't a number, or blank, NA or NaN")
  level
}

fn find_column(reader: csv.Reader, name: Str) -> Size {
  reader.names.find(name) else fail mistake(reader, "there's no column called `{name}`")
}

fn mistake(reader: csv.Reader, message: Str) -> Mistake { Mistake { line: reader.line, message } }
