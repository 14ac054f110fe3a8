// Reads a rules file, whose words and numerals come from words.stet. README.md describes the
// language, and this is its grammar:
//
//   file        = "tick" duration statement*
//   statement   = "sensor" declaration ("," declaration)* | ("let" | "rule") name "=" condition
//   declaration = name ["from" number "to" number "step" number]
//   condition   = conjunction ("or" conjunction)*
//   conjunction = since ("and" since)*
//   since       = term [("ever" | "once") "since" term]
//   term        = "not" atom | atom window*
//   window      = "for" duration ["of" duration] | "within" duration | duration "ago"
//   atom        = sensor relation number | inequality | name | "(" condition ")"
//   inequality  = measure relation (number | [number "*"] measure)
//   measure     = ("mean" | "change") "(" sensor "," duration ")"
import decimal
import scan
import ./fraction { Fraction }
import ./inequality { Inequality, Terms }
import ./level { Level, LevelBits }
import ./measure { Gauge, Kind, Measure }
import ./range { BadRange, Range }
import ./reading { Comparison, Relation, Sensor }
import ./rulebook { Condition, Id, Named, Rulebook, TickMs }
import ./span { Span }
import ./words { Numeral }

const digits = ascii_set("0123456789")
const beyond_a_station = "these numbers are too large or too fine for a station to compute exactly"

table Unit | milliseconds: Int {
  ms       | 1
  s        | 1000
  m        | 60_000
  h        | 3_600_000
  d        | 86_400_000
}

type Meaning = sensor(Size) | condition(Id)

type Parser {
  input: scan.Scanner,
  tick_ms: TickMs,
  names: Map<Text, Meaning> = Map(),
  sensors: List<Sensor> = [],
  conditions: List<Condition> = [],
  lets: List<Named> = [],
  rules: List<Named> = [],
}
  // What has been read so far would make a valid Rulebook.
  claim every id, condition in @conditions { condition.is_valid_at(id) }
  claim every condition in @conditions { condition.suits(@sensors) }
  claim every named in @lets { named.condition < @conditions.size }
  claim every rule in @rules { rule.condition < @conditions.size }
  claim every _, meaning in @names {
    match meaning {
      :sensor(sensor) => sensor < @sensors.size
      :condition(id) => id < @conditions.size
    }
  }
  claim every method { old @conditions.size <= @conditions.size }

pub fn parse(text: Str) -> Rulebook {
  // Any text is either refused, or read as a valid Rulebook.
  claim never panics except ["deep recursion"]

  var input = scan.new(text.trim_prefix("\u{feff}"), scan.Comments { line: "#" })
  check_line_ends(input)
  if not words.accept(edit input, "tick") {
    fail error_ahead(input, "expected the time between readings first, as in `tick 1m`")
  }

  before = input
  tick_ms =
    TickMs.of(duration_ms(edit input)) else fail error_ahead(before, "this tick is too long")
  var parser = Parser { input, tick_ms }
  while parser.input.skip_to_token() is not none {
    parser.statement() catch TooDeep(_) {
      fail parser.input.error("the parentheses nest too deeply")
    }
  }

  if parser.rules.is_empty() { fail parser.input.error("expected at least one `rule`") }
  Rulebook {
    tick_ms,
    sensors: parser.sensors,
    conditions: parser.conditions,
    lets: parser.lets,
    rules: parser.rules,
  }
}

// A comment runs to the next LF, so it would swallow what an editor shows after any other break.
fn check_line_ends(take input: scan.Scanner) {
  loop {
    _ = input.eat_chars_while(c => c is not '\u{b}'..='\r' | '\u{85}' | '\u{2028}' | '\u{2029}')
    if input.is_at_end() { return }
    if not input.eat("\r\n") { fail input.error("a line has to end with LF or CR LF") }
  }
}

fn Parser.statement(edit self) {
  if @accept("sensor") {
    loop {
      name = @new_name()
      range = read_range(edit @input)
      @names[name] = :sensor(@sensors.size)
      @sensors.push(Sensor { name, range })
      if not @input.eat_token(",") { return }
    }
  }

  is_rule = @accept("rule")
  if not is_rule and not @accept("let") {
    fail error_ahead(@input, "expected an operator, or `sensor`, `let` or `rule`")
  }

  name = @new_name()
  @input.expect_token("=")
  condition = @condition()
  @names[name] = :condition(condition)
  edit list = if is_rule { @rules } else { @lets }
  list.push(Named { name, condition })
}

fn Parser.new_name(edit self) -> Text {
  word = words.read(edit @input)
  if word.is_reserved() {
    fail @input.error_at(word.start, "`{word.text}` is a reserved word")
  }

  if not word.is_name() { fail @input.error_at(word.start, "expected a name") }
  if @names.has(word.text) {
    fail @input.error_at(word.start, "`{word.text}` is already defined")
  }

  word.text
}

fn Parser.condition(edit self) -> Id {
  max_depth 500  // This only keeps the parser within its stack.
  claim if succeeds { result < @conditions.size }

  var left = @conjunction()
  while @accept("or") {
    right = @conjunction()
    left = @add(:either(left, right))
  }

  left
}

fn Parser.conjunction(edit self) -> Id {
  claim if succeeds { result < @conditions.size }

  var left = @since()
  while @accept("and") {
    right = @since()
    left = @add(:both(left, right))
  }

  left
}

fn Parser.since(edit self) -> Id {
  claim if succeeds { result < @conditions.size }

  left = @term()
  if words.peek(@input) == "since" {
    fail error_ahead(
      @input,
      "write `ever since` for all the time since, or `once since` for any of it",
    )
  }

  is_ever = @accept("ever")
  if not is_ever and not @accept("once") { return left }
  if not @accept("since") { fail error_ahead(@input, "expected `since`") }
  anchor = @term()
  if is_at_time_operator(@input) {
    fail error_ahead(@input, "use parentheses to say which `since` comes first")
  }

  @add(if is_ever { :ever_since(left, anchor) } else { :once_since(left, anchor) })
}

fn Parser.term(edit self) -> Id {
  claim if succeeds { result < @conditions.size }

  if @accept("not") {
    operand = @atom()

    // People read "not quiet for 5m" both ways, and a wrong guess would be a wrong alarm.
    if is_at_time_operator(@input) {
      fail error_ahead(@input, "use parentheses to say how much the `not` covers")
    }

    return @add(:opposite(operand))
  }

  var id = @atom()
  while @window(id) is some(window) { id = @add(window) }
  id
}

fn Parser.window(edit self, operand: Id) -> Condition? {
  claim if succeeds and result is some(window) {
    window.is_valid_at(operand + 1) and window is not :compare(_) | :compare_measures(_)
  }

  if @accept("within") { return :within(operand, @span()) }
  if @accept("for") {
    needed = @span()
    if not @accept("of") { return :throughout(operand, needed) }
    before = @input
    span = @span()
    if span < needed {
      fail error_ahead(before, "the window is shorter than the time asked of it")
    }

    return :at_least(operand, needed, span)
  }

  if not is_at_digit(@input) { return none }
  age = @span()
  if not @accept("ago") { fail error_ahead(@input, "expected `ago`") }
  :ago(operand, age)
}

fn Parser.atom(edit self) -> Id {
  claim if succeeds { result < @conditions.size }

  if @input.eat_token("(") {
    id = @condition()
    @input.expect_token(")")
    return id
  }

  if is_at_measure(@input) { return @inequality() }
  word = words.read(edit @input)
  if not word.is_name() { fail @input.error_at(word.start, "expected a condition") }
  meaning =
    @names.get(word.text) else fail @input.error_at(word.start, "`{word.text}` isn't defined above")
  match meaning {
    :condition(id) => id
    :sensor(sensor) => @comparison(sensor)
  }
}

fn Parser.comparison(edit self, sensor: Size) -> Id {
  proved require sensor < @sensors.size

  relation = read_relation(edit @input, "a sensor")
  Numeral { start, text } = words.read_numeral(edit @input)
  level: Level = text.to_float() else fail @input.error_at(start, "expected a number")
  range = @sensors[sensor].range
  @add(:compare(Comparison { sensor, range, relation, threshold: LevelBits(level) }))
}

fn Parser.inequality(edit self) -> Id {
  claim if succeeds { result < @conditions.size }

  before = @input
  left = @measure()
  relation = read_relation(edit @input, "a measure")
  (number, right) = @right_side()
  inequality = Inequality.of(Terms { left, relation, number, right })
    else fail error_ahead(before, beyond_a_station)
  @add(:compare_measures(Frozen.of(inequality)))
}

fn Parser.right_side(edit self) -> (Fraction, Measure?) {
  if is_at_measure(@input) { return (Fraction { numerator: 1 }, @measure()) }
  Numeral { start, text } = words.read_numeral(edit @input)
  if decimal.split(text) is none {
    fail @input.error_at(start, "expected a number or a measure")
  }

  number = Fraction.read(text) else fail @input.error_at(start, beyond_a_station)
  if not @input.eat_token("*") { return (number, none) }
  if number.numerator <= 0 {
    fail @input.error_at(start, "a multiplier has to be positive")
  }

  (number, @measure())
}

fn Parser.measure(edit self) -> Measure {
  claim @sensors == old @sensors
  claim if succeeds {
    result.gauge.sensor < @sensors.size
      and @sensors[result.gauge.sensor].range == result.gauge.range
  }

  word = words.read(edit @input)
  kind =
    Kind.from_name(word.text) else fail @input.error_at(word.start, "expected `mean` or `change`")
  @input.expect_token("(")
  name = words.read(edit @input)
  some(:sensor(sensor)) =
    @names.get(name.text) else fail @input.error_at(name.start, "expected a sensor with a range")
  range = @sensors[sensor].range
    else fail @input.error_at(name.start, "`{name.text}` has no range, which a measure needs")
  @input.expect_token(",")
  span = @span()
  @input.expect_token(")")
  Measure { kind, gauge: Gauge { sensor, range }, span }
}

fn Parser.span(edit self) -> Span {
  before = @input
  milliseconds = duration_ms(edit @input)
  if milliseconds % @tick_ms != 0 {
    fail error_ahead(before, "this isn't a whole number of ticks")
  }

  Span.of(milliseconds / @tick_ms)
    else fail error_ahead(before, "this is more ticks than 32 bits can count")
}

fn Parser.add(edit self, condition: Condition) -> Id {
  proved require condition.is_valid_at(@conditions.size)
  proved require condition.suits(@sensors)

  @conditions.push(condition)
  @conditions.size - 1
}

fn Parser.accept(edit self, keyword: Str) -> Bool { words.accept(edit @input, keyword) }

fn read_relation(edit input: scan.Scanner, after: Str) -> Relation {
  for relation in Relation.all {
    if input.eat_token(relation.symbol) { return relation }
  }

  fail error_ahead(input, "expected <, <=, > or >= after {after}")
}

// Its words aren't reserved, since no name can follow a sensor's.
fn read_range(edit input: scan.Scanner) -> Frozen<Range>? {
  if words.peek(input) is not "from" | "to" | "step" { return none }
  before = input
  first = range_number(edit input, "from")
  second = range_number(edit input, "to")
  step = range_number(edit input, "step")
  range = Range(first, second, step) catch problem { fail error_ahead(before, problem.message) }
  Frozen.of(range)
}

fn range_number(edit input: scan.Scanner, keyword: Str) -> Fraction {
  // This points at where the range stops, since the next token may be lines below.
  if not words.accept(edit input, keyword) {
    fail input.error("expected `{keyword}`, as in the range `from 0 to 50 step 0.01`")
  }

  end = input.offset()
  Numeral { start, text } = words.read_numeral(edit input)
  if decimal.split(text) is none {
    fail input.error_at(end, "expected a number after this range's `{keyword}`")
  }

  Fraction.read(text) else fail input.error_at(start, BadRange.too_many_digits.message)
}

fn duration_ms(edit input: scan.Scanner) -> Int {
  Numeral { start, text } = words.read_numeral(edit input)
  unit_start = text.skip(0, digits)
  (some(count), some(unit)) = (text[..unit_start].to_int(), Unit.from_name(text[unit_start..]))
    else fail input.error_at(start, "expected a whole number of ms, s, m, h or d, as in 10m")

  if count == 0 { fail input.error_at(start, "a duration can't be zero") }
  count.checked_mul(unit.milliseconds) else fail input.error_at(start, "this duration is too long")
}

fn is_at_digit(take input: scan.Scanner) -> Bool {
  input.skip_to_token() is some(byte) and byte.is_digit()
}

// `mean` and `change` can be names too, since a parenthesis never follows a name.
fn is_at_measure(take input: scan.Scanner) -> Bool {
  kind = Kind.from_name(words.peek(input)) else return false
  words.accept(edit input, kind.name) and input.eat_token("(")
}

fn is_at_time_operator(input: scan.Scanner) -> Bool {
  is_at_digit(input) or words.peek(input) is "for" | "within" | "ever" | "once" | "since"
}

// Returns an error that points at the next token.
fn error_ahead(take input: scan.Scanner, message: Str) -> scan.ParseError {
  _ = input.skip_to_token()
  input.error(message)
}
