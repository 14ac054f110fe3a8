import ./compiler
import ./parser
import ./playback { Playback }

// Lists each tick as its second and its readings of x and y, or else gives the mistake.
fn ticks(text: Str, tick: Str = "10s") -> Text {
  book = parser.parse("tick {tick} sensor x, y rule r = x > 0")
  recording = read(text, book, 1m) catch Mistake(e) { return "{e.line}: {e.message}" }
  var playback = Playback(compiler.compile(book), recording), parts = List<Text>()
  while playback.advance() {
    levels =
      playback.readings().map(reading => if reading is some(level) { "{level}" } else { "-" })
    parts.push("{playback.moment().seconds()}s {levels.join(" ")}")
  }

  parts.join(", ")
}

fn at(second: Int) -> Text { time.format(Moment.from_seconds(second)) }

test "columns are found by name, and others are ignored" {
  expect ticks("\u{feff}y, note, time, x\r\n 2.5,windy, {at(3)},-1e1\r\n") == "3s -10 2.5"
}

test "blank cells, NA, NaN and absent rows are missing readings" {
  expect ticks("time,x,y\n{at(0)},,1\n{at(10)},NA,NaN\n\n{at(40)},0,0\n")
    == "0s - 1, 10s - -, 20s - -, 30s - -, 40s 0 0"
}

test "times may have offsets and fractions" {
  expect ticks("time,x,y\n{at(0)},1,1\n1970-01-01T01:00:00.5+01:00,2,2\n", "250ms")
    == "0s 1 1, 0s - -, 0s 2 2"
}

test "a time is read to the microsecond, and a leap second as the one after it" {
  expect ticks("time,x,y\n{at(0)},1,1\n1970-01-01T00:00:10.0000009Z,2,2\n") == "0s 1 1, 10s 2 2"
  expect ticks("time,x,y\n1972-06-30T23:59:50Z,1,1\n1972-06-30T23:59:60Z,2,2\n")
    == "78796790s 1 1, 78796800s 2 2"
}

table Cell      | text: Str | shown: Str {
  blank         | ""        | "-"
  spaces        | "  "      | "-"
  quoted_blank  | `""`      | "-"
  not_available | "Na"      | "-"
  not_a_number  | " NAN"    | "-"
  zero          | "0"       | "0"
  quoted_level  | `"-2.50"` | "-2.5"
}

// With five absent rows after it, a row is exactly the largest gap from the next.
type Absences = Int where 0 <= it <= 5

test "each tick has its own row's cells, or else no readings" (
  start: i32,
  rows: List<(Cell, Cell, Absences)>,
) {
  var text = "y,time,x\n", expected = "", second = Int(start)
  for (x, y, absences) in rows {
    text += "{y.text},{at(second)},{x.text}\n"
    expected += "{second}s {x.shown} {y.shown}, "
    for absent in 1..=absences { expected += "{second + 10 * absent}s - -, " }
    second += 10 * (absences + 1)
  }

  expect ticks("{text}8,{at(second)},7\n") == "{expected}{second}s 7 8"
}

test "the longest tick doesn't overflow the clock" {
  expect ticks("time,x,y\n{at(9)},1,1\n", "1152921504606846ms") == "9s 1 1"
}

test "a mistake in a row" {
  (row, expected) = each(
    ("{at(10)},1,1", "this time isn't later than the one before it"),
    ("{at(0)},1,1", "this time isn't later than the one before it"),
    ("{at(25)},1,1", "this time isn't a whole number of ticks after the one before it"),
    (
      "1970-01-01T00:00:20.0001Z,1,1",
      "this time isn't a whole number of ticks after the one before it",
    ),
    ("{at(80)},1,1", "this time is far from the one before it; if that's right, raise --max-gap"),
    ("noon,1,1", "expected a time such as 2027-01-07T12:00:00Z"),
    ("{at(20)},1,quiet", "`y` isn't a number, or blank, NA or NaN"),
    ("{at(20)},inf,1", "`x` isn't a number, or blank, NA or NaN"),
    ("{at(20)},1", "{csv.ErrorKind.wrong_cell_count.message()}"),
  )
  expect ticks("time,x,y\n{at(10)},1,1\n{row}\n") == "3: {expected}"
}

test "a mistake in the header" {
  expect ticks("") == "1: there's no column called `time`"
  expect ticks("time,x\n") == "1: there's no column called `y`"
  expect ticks("time,x,y\n") == "1: there are no rows below the header"
  expect ticks("\n\ntime,x,y\n\n") == "3: there are no rows below the header"
  expect ticks("time,x,y, x\n") == "1: {csv.ErrorKind.duplicate_column.message()}"
}

test "each sensor may have a flag column of the same name" {
  expect ticks("time,x,flag,y,flag\n{at(0)},1,ok,2,ok\n") == "0s 1 2"
}

type Heading = time | x | y | flag | note

test "a header is accepted just when it has the time and each sensor once" (
  others: List<(Heading, Size)>,
) {
  var headings: List<Heading> = [:time, :x, :y], cells: List<Text> = [at(0), "1", "2"]
  for (heading, position) in others {
    column = position % (headings.size + 1)
    headings.insert(column, heading)
    cells.insert(column, "9")
    text = "{headings.map(each => each.name).join(", ")}\n{cells.join(",")}"
    if headings.count(each => each is :time | :x | :y) > 3 {
      expect ticks("{text}\n") == "1: {csv.ErrorKind.duplicate_column.message()}"
      continue
    }

    expect ticks("{text}\n") == "0s 1 2"

    // A cell too few or too many could put a level under the wrong name.
    for uneven in [text.cut_last(',').0, "{text},9"] {
      expect ticks("{uneven}\n") == "2: {csv.ErrorKind.wrong_cell_count.message()}"
    }
  }
}

table Note     | text: Str      | is_whole: Bool {
  plain        | "windy"        | true
  with_a_comma | `"windy, wet"` | true
  quoted_ditto | `""""`         | true
  ditto        | `"`            | false
  opened       | `"windy`       | false
  closed       | `wet"`         | false
}

// The first line is the header. Each has two notes, and may have a blank line above it.
test "each line counts at its own time, or the first with a stray quote is refused" (
  header: (Note, Note, Bool),
  rows: List<(Note, Note, Bool)>,
  has_cr_lf: Bool,
) {
  end = if has_cr_lf { "\r\n" } else { "\n" }
  var text = "", expected = List<Text>(), first_stray: Int? = none
  for number, (first, second, is_spaced) in [header] + rows + [(Note.plain, Note.plain, false)] {
    if is_spaced { text += end }
    if first_stray is none and not (first.is_whole and second.is_whole) {
      first_stray = 1 + text.count("\n")
    }

    if number == 0 {
      text += "time,{first.text},x,y,{second.text}{end}"
    } else {
      text += "{at(10 * number)},{first.text},{number},-{number},{second.text}{end}"
      expected.push("{10 * number}s {number} -{number}")
    }
  }

  if first_stray is some(line) {
    expect ticks(text).starts_with("{line}: ")
  } else {
    expect ticks(text) == expected.join(", ")
  }
}
