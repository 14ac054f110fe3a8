import unicode

const preamble = "tick 1m\nsensor x, y\nlet a = x > 1  let b = y > 2  let c = x < 0\n"

fn parse_rule(condition: Str) -> Rulebook { parse("{preamble}rule r =\n{condition}") }

fn complaint(text: Str) -> Text {
  _ = parse(text) catch e { return "{e.line}:{e.column}: {e.message}" }
  "accepted"
}

test "each operator, with its durations in ticks" {
  (text, expected) = each(
    ("not a", Condition.opposite(0)),
    ("a and b", Condition.both(0, 1)),
    ("a or b", Condition.either(0, 1)),
    ("a for 120s", Condition.throughout(0, 2)),
    ("a within 1d", Condition.within(0, 1440)),
    ("a 60000ms ago", Condition.ago(0, 1)),
    ("a for 3m of 1h", Condition.at_least(0, 3, 60)),
    ("a ever since b", Condition.ever_since(0, 1)),
    ("a once since b", Condition.once_since(0, 1)),
  )
  book = parse_rule(text)
  expect book.conditions[3..] == [expected] and book.rules == [Named { name: "r", condition: 3 }]
}

test "each comparison" {
  (symbol, relation) = each(
    ("<", Relation.below),
    ("<=", Relation.at_most),
    (">", Relation.above),
    (">=", Relation.at_least),
  )
  expect parse_rule("y{symbol}-2.5e-7").conditions[3]
    == :compare(Comparison { sensor: 1, relation, threshold: LevelBits(-2.5e-7) })
}

test "windows bind tightest, then since, and, or" {
  (bare, grouped) = each(
    ("a or b and c", "a or (b and c)"),
    ("not a and b", "(not a) and b"),
    ("a and b ever since c", "a and (b ever since c)"),
    ("a for 2m once since b for 3m", "(a for 2m) once since (b for 3m)"),
    ("a ever since not b or c", "(a ever since (not b)) or c"),
    ("x > 4 5m ago for 2m within 1h", "(((x > 4) 5m ago) for 2m) within 1h"),
  )
  expect parse_rule(bare) == parse_rule(grouped)
}

test "names may be Icelandic or start with a keyword, and comments are skipped" {
  book = parse(
    "\u{feff}# Katla\r\ntick 5s\r\nsensor órói # RSAM\r\nlet notað = órói > 1 rule format = notað"
  )
  expect book.tick_ms == 5000
    and book.sensors == [Sensor { name: "órói" }]
    and book.rules[0].name == "format"
}

test "a mistake in a condition is reported where it is" {
  (condition, expected) = each(
    ("d", "1: `d` isn't defined above"),
    ("r 1m ago", "1: `r` isn't defined above"),
    ("a and", "6: expected a condition"),
    ("x for 1m", "3: expected <, <=, > or >= after a sensor"),
    ("x > nan", "5: expected a number"),
    ("x > 1e999", "5: expected a number"),
    ("a for 90s", "7: this isn't a whole number of ticks"),
    ("a for 0m", "7: a duration can't be zero"),
    ("a for 1.5h", "7: expected a whole number of ms, s, m, h or d, as in 10m"),
    ("a for 4294967296m", "7: this is more ticks than 32 bits can count"),
    ("a for 999999999999999d", "7: this duration is too long"),
    ("a for 3m of 2m", "13: the window is shorter than the time asked of it"),
    ("a 3m", "5: expected `ago`"),
    ("a b", "3: expected an operator, or `sensor`, `let` or `rule`"),
    ("a ever b", "8: expected `since`"),
    ("a since b", "3: write `ever since` for all the time since, or `once since` for any of it"),
    ("not a for 2m", "7: use parentheses to say how much the `not` covers"),
    ("not a ever since b", "7: use parentheses to say how much the `not` covers"),
    ("a ever since b once since c", "16: use parentheses to say which `since` comes first"),
  )
  expect complaint("{preamble}rule r =\n{condition}") == "5:{expected}"
}

test "a mistake in the declarations" {
  expect complaint("sensor x") == "1:1: expected the time between readings first, as in `tick 1m`"
  expect complaint("tick 1s sensor x") == "1:17: expected at least one `rule`"
  expect complaint("tick 1s sensor x, x") == "1:19: `x` is already defined"
  expect complaint("tick 1s sensor time") == "1:16: `time` is a reserved word"
  expect complaint("tick 1s sensor 3x") == "1:16: expected a name"
  expect complaint("tick 1s rule r = " + "(".repeat(5000)).ends_with("nest too deeply")
}

test "a range is counted in steps" {
  book = parse("tick 1s sensor x from -1.5 to 5e1 step 0.25, y rule r = x < 1")
  expect book.sensors[0].range is some(range) and (range.low, range.high) == (-6, 200)
  expect book.sensors[0].range?.text() == "from -1.5 to 50 step 0.25"
  expect book.sensors[1] == Sensor { name: "y" }
}

test "a mistake in a range is reported on its line, by a message that says range" {
  too_many_digits = BadRange.too_many_digits.message
  (range, expected) = each(
    ("from 0 to 1 step 0", "10: a range's step has to be positive"),
    ("from 1 to 0 step -1", "10: a range's step has to be positive"),
    ("from 0 to 1 step 0.3", "10: both ends of a range have to be multiples of its step"),
    ("from 0.05 to 1 step 0.1", "10: both ends of a range have to be multiples of its step"),
    ("from 1 to 1.0 step 1", "10: a range's first end has to be below its second"),
    ("from 2 to 1 step 1", "10: a range's first end has to be below its second"),
    ("from 0 to 1e12 step 0.001", "10: {too_many_digits}"),
    ("from -1e13 to 0 step 0.25", "10: {too_many_digits}"),
    ("from 0 to 1e999 step 1", "20: {too_many_digits}"),
    ("from 0 to 1e-18 step 1e-19", "31: {too_many_digits}"),
    ("from 0 to 1", "21: expected `step`, as in the range `from 0 to 50 step 0.01`"),
    ("step 1", "9: expected `from`, as in the range `from 0 to 50 step 0.01`"),
    ("from 0 to inf step 1", "19: expected a number after this range's `to`"),
    ("from 0 to 1 step", "26: expected a number after this range's `step`"),
  )
  expect complaint("tick 1s\nsensor x {range}\nrule r = x < 1") == "2:{expected}"
  expect expected.contains("range")
}

const ranged_preamble = "tick 1s sensor x from 0 to 10000 step 0.001, y let a = y > 1 rule r =\n"

test "a comparison of measures goes wherever a plain one can" {
  (bare, grouped) = each(
    ("mean(x,1h)>2.5*mean(x,1d) for 2s", "(mean (x, 1h) > 2.5 * mean (x, 1d)) for 2s"),
    ("change(x, 1s) > 3 5m ago", "(change(x, 1s) > 3) 5m ago"),
    ("not mean(x, 2s) < change(x, 2s) and a", "(not (mean(x, 2s) < 1 * change(x, 2s))) and a"),
  )
  expect parse("{ranged_preamble}{bare}") == parse("{ranged_preamble}{grouped}")
}

test "a mistake in a measure is reported where it is" {
  (condition, expected) = each(
    ("mean(y, 1s) > 1", "6: `y` has no range, which a measure needs"),
    ("mean(x, 1s) > 2 * change(y, 1s)", "26: `y` has no range, which a measure needs"),
    ("mean(a, 1s) > 1", "6: expected a sensor with a range"),
    ("mean(x, 1500ms) > 1", "9: this isn't a whole number of ticks"),
    ("mean(x, 1s) for 2s", "13: expected <, <=, > or >= after a measure"),
    ("mean(x, 1s) > x", "15: expected a number or a measure"),
    ("mean(x, 1s) > 2 * 3", "19: expected `mean` or `change`"),
    ("x > mean(x, 1s)", "5: expected a number"),
    ("mean(x, 1s) > 0.0 * mean(x, 2s)", "15: a multiplier has to be positive"),
    ("mean(x, 1s) > -2 * mean(x, 2s)", "15: a multiplier has to be positive"),
    ("mean(x, 1s) > 1e-19", "15: {beyond_a_station}"),
    ("mean(x, 1s) > 1e300", "15: {beyond_a_station}"),
    ("mean(x, 1d) > 1e12", "1: {beyond_a_station}"),
    ("mean(x, 1h) > 1.000000000001 * mean(x, 1d)", "1: {beyond_a_station}"),
  )
  expect complaint("{ranged_preamble}{condition}") == "2:{expected}"
}

test "the words of ranges and measures can be names" {
  name = each("from", "to", "step", "mean", "change")
  statements = each(
    "sensor x, {name} rule r = {name} < 1",
    "sensor {name} from 0 to 1 step 1 rule r = {name} < 1",
    "sensor x let {name} = x < 1 rule r = ({name}) and {name} for 2s",
  )
  expect complaint("tick 1s {statements}") == "accepted"
}

test "a damaged file is read or refused, with no panic" (position: u16, replacement: Char?) {
  text = "{preamble}rule r = (not a) for 2m of 9m ever since b 1h ago or c within 1d and y <= 1e3"
  at = Int(position) % text.size
  _ = complaint(
    if replacement is some(c) { "{text[..at]}{c}{text[at + 1..]}" } else { "{text[..at]}" }
  )
}

test "a comment doesn't swallow the lines after a lone CR" {
  expect complaint("tick 1m sensor x\nrule quiet = x < 1 # µm/s\r  for 5m\rrule loud = x > 4\r")
    == "2:26: a line has to end with LF or CR LF"
}

// Everything that Unicode counts as the end of a line.
table LineEnd         | text: Str {
  lf                  | "\n"
  cr_lf               | "\r\n"
  cr                  | "\r"
  vertical_tab        | "\u{b}"
  form_feed           | "\u{c}"
  next_line           | "\u{85}"
  line_separator      | "\u{2028}"
  paragraph_separator | "\u{2029}"
}

test "however a commented line ends, the file means the same or is refused" {
  lines: List<Text> = ["tick 1m", "sensor x", "rule a = x < 1", "for 5m", "rule b = x > 4"]
  (commented, end) = (each(0..lines.size), each(LineEnd.all))
  var text = ""
  for at, line in lines {
    text += if at == commented { "{line} # µm/s{end.text}" } else { "{line}\n" }
  }

  if end is :lf | :cr_lf or complaint(text) == "accepted" {
    expect parse(text) == parse(lines.join(" "))
  }
}

test "a tick is refused if it's too long to print" {
  expect complaint("tick 1152921504606846ms sensor x rule r = x < 1") == "accepted"
  expect complaint("tick 1152921504606847ms sensor x rule r = x < 1")
    == "1:6: this tick is too long"
}

test "every letter is the same name when it's composed or taken apart" {
  for code in 0x80..0x3_0000 {
    letter = Char.of(u32(code)) else continue
    name = "{letter}"
    if not unicode.is_letter(letter) or unicode.nfd(name) == name { continue }
    book = parse("tick 1s sensor {unicode.nfd(name)} rule r = {name} > 1")
    expect book.sensors[0].name == unicode.nfc(name)
  }
}

test "an accent has to follow a letter, and an invisible mark isn't one" {
  name = each("\u{301}x", "x1\u{301}", "x_\u{301}", "x\u{fe0f}", "x\u{34f}")
  expect complaint("tick 1s sensor {name} rule r = {name} > 1") != "accepted"
}
