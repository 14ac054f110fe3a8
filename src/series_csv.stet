// Reads a recorded series from CSV: a `time` column, and a column for each sensor.
import csv
import time
import unicode
import ./level { Level }
import ./reading { Readings }
import ./recording { Misplaced, Recording }
import ./rulebook { Rulebook }

const cell_runs_over = "a quoted cell runs over the line end, but a row has to be one line"

pub data Mistake { line: Int, message: Text }
pub data NotUtf8 {}

pub fn read(bytes: [u8], book: Rulebook, max_gap: Duration) -> Recording {
  claim never panics
  claim if succeeds {
    result.tick_ms == book.tick_ms and result.sensor_count == book.sensors.size
  }

  // A cut can fall inside a character, which says nothing about the encoding.
  text = bytes.trim_partial_char().utf8() else fail NotUtf8 {}

  // What's left of a cell that was cut may read as another level, so no such line is trusted.
  if bytes.last() is some(last) and last != '\n' {
    fail Mistake {
      line: 1 + text.count("\n"),
      message: "this line has no line end, so the series may have been cut off; if it's whole, add a line end",
    }
  }

  read_rows(text, book, max_gap) catch csv.ParseError(e) {
    fail Mistake { line: e.line, message: "{e.kind.message()}" }
  }
}

fn read_rows(text: Str, book: Rulebook, max_gap: Duration) -> Recording {
  var sheet = Sheet(text)
  time_column = sheet.find_column("time")
  sensor_columns = book.sensors.map(sensor => sheet.find_column(sensor.name))

  // A check of no ticks would pass, and show nothing.
  no_rows = sheet.mistake("there are no rows below the header")
  if not sheet.next_row() { fail no_rows }

  var series = Recording(sheet.moment(time_column), book.tick_ms, sheet.levels(sensor_columns))
  while sheet.next_row() {
    invariant time_column < sheet.names.size
    invariant every column in sensor_columns { column < sheet.names.size }

    moment = sheet.moment(time_column)
    series.add_row(moment, sheet.levels(sensor_columns), max_gap) catch Misplaced(problem) {
      fail sheet.mistake(problem.message)
    }
  }

  series
}

// This keeps its own header, since csv.named_reader refuses a repeated name that no rule reads.
// The names are in their composed form, as the rules' are.
type Sheet { reader: csv.Reader, names: List<Text> }

fn Sheet.new(text: Str) -> Sheet {
  var sheet = Sheet { reader: csv.reader(text, ','), names: [] }
  if sheet.split_line() {
    sheet.names = sheet.reader.row.map(name => unicode.nfc(name.trim()))
  }

  sheet
}

// Moves to the next row below the header, or returns false if there's none.
fn Sheet.next_row(edit self) -> Bool {
  if not @split_line() { return false }
  if @reader.row.size != @names.size { fail @malformed(:wrong_cell_count) }
  true
}

// Splits the next line into cells, however many it has. CSV lets a quoted cell hold line ends, but
// that's refused, since two stray quotes would swallow the rows between them.
fn Sheet.split_line(edit self) -> Bool {
  has_line = @reader.next() catch e {
    // A mistake below the row's first line was only reached through such a cell.
    if e.line > @reader.line { fail @mistake(cell_runs_over) }
    fail e
  }

  if has_line and @reader.row.any(cell => cell.has('\n')) { fail @mistake(cell_runs_over) }
  has_line
}

fn Sheet.find_column(self, name: Str) -> Size {
  claim if succeeds { @names.get(result) == name }

  if @names.count(each => each == name) > 1 { fail @malformed(:duplicate_column) }
  @names.find(name) else fail @mistake("there's no column called `{name}`")
}

fn Sheet.moment(self, column: Size) -> Moment {
  time.parse(@reader.row[column].trim())
    else fail @mistake("expected a time such as 2027-01-07T12:00:00Z")
}

fn Sheet.levels(self, columns: [Size]) -> Readings { columns.map(column => @level(column)) }

fn Sheet.level(self, column: Size) -> Level? {
  cell = @reader.row[column].trim()
  if cell.lower_ascii() is "" | "na" | "nan" { return none }
  level: Level =
    cell.to_float() else fail @mistake("`{@names[column]}` isn't a number, or blank, NA or NaN")
  level
}

fn Sheet.mistake(self, message: Str) -> Mistake { Mistake { line: @reader.line, message } }

fn Sheet.malformed(self, kind: csv.ErrorKind) -> csv.ParseError {
  csv.ParseError { line: @reader.line, kind }
}
