import ./parser

// Lists each tick as its second and its readings of x and y, or else gives the mistake.
fn ticks(text: Str, tick: Str = "10s") -> Text {
  book = parser.parse("tick {tick} sensor x, y rule r = x > 0")
  recording = read(text, book, 1m) catch e { return "{e.line}: {e.message}" }
  var parts = List<Text>()
  recording.each_tick((moment, readings) => {
    levels = readings.map(reading => if reading is some(level) { "{level}" } else { "-" })
    parts.push("{moment.seconds()}s {levels.join(" ")}")
  })

  parts.join(", ")
}

fn at(second: Int) -> Text { time.format(Moment.from_seconds(second)) }

test "columns are found by name, and others are ignored" {
  expect ticks("\u{feff}y, note, time, x\r\n 2.5,windy, {at(3)},-1e1\r\n") == "3s -10 2.5"
}

test "blank cells, NA, NaN and absent rows are missing readings" {
  expect ticks("time,x,y\n{at(0)},,1\n{at(10)},NA,NaN\n\n{at(40)},0,0")
    == "0s - 1, 10s - -, 20s - -, 30s - -, 40s 0 0"
}

test "times may have offsets and fractions" {
  expect ticks("time,x,y\n{at(0)},1,1\n1970-01-01T01:00:00.5+01:00,2,2", "250ms")
    == "0s 1 1, 0s - -, 0s 2 2"
}

test "the longest tick doesn't overflow the clock" {
  expect ticks("time,x,y\n{at(9)},1,1", "9223372036854775807ms") == "9s 1 1"
}

test "a mistake in a row" {
  (row, expected) = each(
    ("{at(10)},1,1", "this time isn't later than the one before it"),
    ("{at(0)},1,1", "this time isn't later than the one before it"),
    ("{at(25)},1,1", "this time isn't a whole number of ticks after the one before it"),
    (
      "1970-01-01T00:00:20.0001Z,1,1",
      "this time isn't a whole number of ticks after the one before it",
    ),
    ("{at(80)},1,1", "this time is far from the one before it; if that's right, raise --max-gap"),
    ("noon,1,1", "expected a time such as 2027-01-07T12:00:00Z"),
    ("{at(20)},1,quiet", "`y` isn't a number, or blank, NA or NaN"),
    ("{at(20)},inf,1", "`x` isn't a number, or blank, NA or NaN"),
    ("{at(20)},1", "{csv.ErrorKind.wrong_cell_count.message()}"),
  )
  expect ticks("time,x,y\n{at(10)},1,1\n{row}\n") == "3: {expected}"
}

test "a mistake in the header" {
  expect ticks("") == "1: there's no column called `time`"
  expect ticks("time,x\n") == "1: there's no column called `y`"
  expect ticks("time,x,y\n") == "1: there are no rows below the header"
  expect ticks("time,x,y, x\n") == "1: {csv.ErrorKind.duplicate_column.message()}"
}
