// Reads a rules file. README.md describes the language, whose grammar is:
//
//   file        = "tick" duration statement*
//   statement   = "sensor" declaration ("," declaration)* | ("let" | "rule") name "=" condition
//   declaration = name ["from" number "to" number "step" number]
//   condition   = conjunction ("or" conjunction)*
//   conjunction = since ("and" since)*
//   since       = term [("ever" | "once") "since" term]
//   term        = "not" atom | atom window*
//   window      = "for" duration ["of" duration] | "within" duration | duration "ago"
//   atom        = sensor relation number | inequality | name | "(" condition ")"
//   inequality  = measure relation (number | [number "*"] measure)
//   measure     = ("mean" | "change") "(" sensor "," duration ")"
import decimal
import scan
import unicode
import ./fraction { Fraction }
import ./inequality { Inequality, Terms }
import ./measure { Gauge, Kind, Measure }
import ./range { BadRange, Range }
import ./reading { Comparison, Level, Relation, Sensor, Threshold }
import ./rulebook { Condition, Id, Named, Rulebook, TickMs }
import ./timer { Span }

const reserved: List<Text> = [
  "tick", "sensor", "let", "rule", "not", "and", "or", "for", "of", "within", "ago", "ever", "once",
  "since", "time",
]

const digits = ascii_set("0123456789")
const beyond_a_station = "these numbers are too large or too fine for a station to compute exactly"

table Unit | milliseconds: Int {
  ms       | 1
  s        | 1000
  m        | 60_000
  h        | 3_600_000
  d        | 86_400_000
}

type Meaning = sensor(Size) | condition(Id)

type Parser {
  input: scan.Scanner,
  tick_ms: TickMs,
  names: Map<Text, Meaning> = Map(),
  sensors: List<Sensor> = [],
  conditions: List<Condition> = [],
  lets: List<Named> = [],
  rules: List<Named> = [],
}
  // What has been read so far would make a valid Rulebook.
  claim every id, condition in @conditions { condition.is_valid_at(id) }
  claim every condition in @conditions { condition.suits(@sensors) }
  claim every named in @lets { named.condition < @conditions.size }
  claim every rule in @rules { rule.condition < @conditions.size }
  claim every _, meaning in @names {
    match meaning {
      :sensor(sensor) => sensor < @sensors.size
      :condition(id) => id < @conditions.size
    }
  }
  claim every method { old @conditions.size <= @conditions.size }

pub fn parse(text: Str) -> Rulebook {
  // Any text is either refused, or read as a valid Rulebook.
  claim never panics except ["deep recursion"]

  var input = scan.new(text.trim_prefix("\u{feff}"), scan.Comments { line: "#" })
  check_line_ends(input)
  if not eat_keyword(edit input, "tick") {
    fail error_ahead(input, "expected the time between readings first, as in `tick 1m`")
  }

  before = input
  tick_ms =
    TickMs.of(duration_ms(edit input)) else fail error_ahead(before, "this tick is too long")
  var parser = Parser { input, tick_ms }
  while parser.input.skip_to_token() is not none {
    parser.statement() catch TooDeep(_) {
      fail parser.input.error("the parentheses nest too deeply")
    }
  }

  if parser.rules.is_empty() { fail parser.input.error("expected at least one `rule`") }
  Rulebook {
    tick_ms,
    sensors: parser.sensors,
    conditions: parser.conditions,
    lets: parser.lets,
    rules: parser.rules,
  }
}

// A comment runs to the next LF, so it would swallow what an editor shows after any other break.
fn check_line_ends(take input: scan.Scanner) {
  loop {
    _ = input.eat_chars_while(c => c is not '\u{b}'..='\r' | '\u{85}' | '\u{2028}' | '\u{2029}')
    if input.is_at_end() { return }
    if not input.eat("\r\n") { fail input.error("a line has to end with LF or CR LF") }
  }
}

fn Parser.statement(edit self) {
  if @eat("sensor") {
    loop {
      name = @new_name()
      range = read_range(edit @input)
      @names[name] = :sensor(@sensors.size)
      @sensors.push(Sensor { name, range })
      if not @input.eat_token(",") { return }
    }
  }

  is_rule = @eat("rule")
  if not is_rule and not @eat("let") {
    fail error_ahead(@input, "expected an operator, or `sensor`, `let` or `rule`")
  }

  name = @new_name()
  @input.expect_token("=")
  condition = @condition()
  @names[name] = :condition(condition)
  edit list = if is_rule { @rules } else { @lets }
  list.push(Named { name, condition })
}

fn Parser.new_name(edit self) -> Text {
  (start, name) = eat_name(edit @input)
  if name.is_empty() or name[0].is_digit() { fail @input.error_at(start, "expected a name") }
  if reserved.has(name) { fail @input.error_at(start, "`{name}` is a reserved word") }
  if @names.has(name) { fail @input.error_at(start, "`{name}` is already defined") }
  name
}

fn Parser.condition(edit self) -> Id {
  max_depth 500  // This only keeps the parser within its stack.
  claim if succeeds { result < @conditions.size }

  var left = @conjunction()
  while @eat("or") {
    right = @conjunction()
    left = @add(:either(left, right))
  }

  left
}

fn Parser.conjunction(edit self) -> Id {
  claim if succeeds { result < @conditions.size }

  var left = @since()
  while @eat("and") {
    right = @since()
    left = @add(:both(left, right))
  }

  left
}

fn Parser.since(edit self) -> Id {
  claim if succeeds { result < @conditions.size }

  left = @term()
  if next_word(@input) == "since" {
    fail error_ahead(
      @input,
      "write `ever since` for all the time since, or `once since` for any of it",
    )
  }

  is_ever = @eat("ever")
  if not is_ever and not @eat("once") { return left }
  if not @eat("since") { fail error_ahead(@input, "expected `since`") }
  anchor = @term()
  if is_at_time_operator(@input) {
    fail error_ahead(@input, "use parentheses to say which `since` comes first")
  }

  @add(if is_ever { :ever_since(left, anchor) } else { :once_since(left, anchor) })
}

fn Parser.term(edit self) -> Id {
  claim if succeeds { result < @conditions.size }

  if @eat("not") {
    operand = @atom()

    // People read "not quiet for 5m" both ways, and a wrong guess would be a wrong alarm.
    if is_at_time_operator(@input) {
      fail error_ahead(@input, "use parentheses to say how much the `not` covers")
    }

    return @add(:opposite(operand))
  }

  var id = @atom()
  while @window(id) is some(window) { id = @add(window) }
  id
}

fn Parser.window(edit self, operand: Id) -> Condition? {
  claim if succeeds and result is some(window) {
    window.is_valid_at(operand + 1) and window is not :compare(_) | :weigh(_)
  }

  if @eat("within") { return :within(operand, @span()) }
  if @eat("for") {
    needed = @span()
    if not @eat("of") { return :throughout(operand, needed) }
    before = @input
    span = @span()
    if span < needed {
      fail error_ahead(before, "the window is shorter than the time asked of it")
    }

    return :at_least(operand, needed, span)
  }

  if not is_at_digit(@input) { return none }
  age = @span()
  if not @eat("ago") { fail error_ahead(@input, "expected `ago`") }
  :ago(operand, age)
}

fn Parser.atom(edit self) -> Id {
  claim if succeeds { result < @conditions.size }

  if @input.eat_token("(") {
    id = @condition()
    @input.expect_token(")")
    return id
  }

  if is_at_measure(@input) { return @inequality() }
  (start, name) = eat_name(edit @input)
  if name.is_empty() or name[0].is_digit() or reserved.has(name) {
    fail @input.error_at(start, "expected a condition")
  }

  meaning = @names.get(name) else fail @input.error_at(start, "`{name}` isn't defined above")
  match meaning {
    :condition(id) => id
    :sensor(sensor) => @comparison(sensor)
  }
}

fn Parser.comparison(edit self, sensor: Size) -> Id {
  proved require sensor < @sensors.size

  relation = read_relation(edit @input, "a sensor")
  (start, token) = eat_token(edit @input, is_number_char)
  level: Level = token.to_float() else fail @input.error_at(start, "expected a number")
  range = @sensors[sensor].range
  @add(:compare(Comparison { sensor, range, relation, threshold: Threshold(level) }))
}

fn Parser.inequality(edit self) -> Id {
  claim if succeeds { result < @conditions.size }

  before = @input
  left = @measure()
  relation = read_relation(edit @input, "a measure")
  (number, right) = @right_side()
  inequality = Inequality.of(Terms { left, relation, number, right })
    else fail error_ahead(before, beyond_a_station)
  @add(:weigh(Frozen.of(inequality)))
}

fn Parser.right_side(edit self) -> (Fraction, Measure?) {
  if is_at_measure(@input) { return (Fraction { numerator: 1 }, @measure()) }
  (start, token) = eat_token(edit @input, is_number_char)
  if decimal.split(token) is none {
    fail @input.error_at(start, "expected a number or a measure")
  }

  number = Fraction.read(token) else fail @input.error_at(start, beyond_a_station)
  if not @input.eat_token("*") { return (number, none) }
  if number.numerator <= 0 {
    fail @input.error_at(start, "a multiplier has to be positive")
  }

  (number, @measure())
}

fn Parser.measure(edit self) -> Measure {
  claim @sensors == old @sensors
  claim if succeeds {
    result.gauge.sensor < @sensors.size
      and @sensors[result.gauge.sensor].range == result.gauge.range
  }

  (kind_start, word) = eat_word(edit @input)
  kind = Kind.from_name(word) else fail @input.error_at(kind_start, "expected `mean` or `change`")
  @input.expect_token("(")
  (start, name) = eat_name(edit @input)
  some(:sensor(sensor)) =
    @names.get(name) else fail @input.error_at(start, "expected a sensor with a range")
  range = @sensors[sensor].range
    else fail @input.error_at(start, "`{name}` has no range, which a measure needs")
  @input.expect_token(",")
  span = @span()
  @input.expect_token(")")
  Measure { kind, gauge: Gauge { sensor, range }, span }
}

fn Parser.span(edit self) -> Span {
  before = @input
  milliseconds = duration_ms(edit @input)
  if milliseconds % @tick_ms != 0 {
    fail error_ahead(before, "this isn't a whole number of ticks")
  }

  Span.of(milliseconds / @tick_ms)
    else fail error_ahead(before, "this is more ticks than 32 bits can count")
}

fn Parser.add(edit self, condition: Condition) -> Id {
  proved require condition.is_valid_at(@conditions.size)
  proved require condition.suits(@sensors)

  @conditions.push(condition)
  @conditions.size - 1
}

fn Parser.eat(edit self, keyword: Str) -> Bool { eat_keyword(edit @input, keyword) }

fn read_relation(edit input: scan.Scanner, after: Str) -> Relation {
  for relation in Relation.all {
    if input.eat_token(relation.symbol) { return relation }
  }

  fail error_ahead(input, "expected <, <=, > or >= after {after}")
}

// Its words aren't reserved, since no name can follow a sensor's.
fn read_range(edit input: scan.Scanner) -> Frozen<Range>? {
  if next_word(input) is not "from" | "to" | "step" { return none }
  before = input
  first = range_number(edit input, "from")
  second = range_number(edit input, "to")
  step = range_number(edit input, "step")
  range = Range(first, second, step) catch problem { fail error_ahead(before, problem.message) }
  Frozen.of(range)
}

fn range_number(edit input: scan.Scanner, keyword: Str) -> Fraction {
  // This points at where the range stops, since the next token may be lines below.
  if not eat_keyword(edit input, keyword) {
    fail input.error("expected `{keyword}`, as in the range `from 0 to 50 step 0.01`")
  }

  end = input.offset()
  (start, token) = eat_token(edit input, is_number_char)
  if decimal.split(token) is none {
    fail input.error_at(end, "expected a number after this range's `{keyword}`")
  }

  Fraction.read(token) else fail input.error_at(start, BadRange.too_many_digits.message)
}

fn duration_ms(edit input: scan.Scanner) -> Int {
  (start, token) = eat_token(edit input, is_number_char)
  unit_start = token.skip(0, digits)
  (some(count), some(unit)) = (token[..unit_start].to_int(), Unit.from_name(token[unit_start..]))
    else fail input.error_at(start, "expected a whole number of ms, s, m, h or d, as in 10m")

  if count == 0 { fail input.error_at(start, "a duration can't be zero") }
  count.checked_mul(unit.milliseconds) else fail input.error_at(start, "this duration is too long")
}

fn is_name_char(c: Char) -> Bool { c == '_' or c.is_digit() or unicode.is_letter(c) }
fn is_number_char(c: Char) -> Bool { is_name_char(c) or c is '.' | '+' | '-' }

// An invisible mark would make two names that look the same.
fn is_accent(c: Char) -> Bool {
  if c is '\u{0}'..='\u{7f}' { return false }  // This saves a search of the tables.
  unicode.category(c) is :nonspacing_mark | :spacing_mark and not unicode.is_default_ignorable(c)
}

// Returns the token's offset too, for a message about it.
fn eat_token(edit input: scan.Scanner, accepts: fn(Char) -> Bool) -> (Size, Text) {
  _ = input.skip_to_token()
  start = input.offset()
  (start, input.eat_chars_while(accepts))
}

// Returns the composed form, so that all the spellings of a name are one name.
fn eat_name(edit input: scan.Scanner) -> (Size, Text) {
  (start, spelling) = eat_word(edit input)
  (start, unicode.nfc(spelling))
}

fn eat_word(edit input: scan.Scanner) -> (Size, Text) {
  var is_after_a_letter = false
  eat_token(edit input, c => {
    if is_accent(c) { return is_after_a_letter }
    is_after_a_letter = unicode.is_letter(c)
    is_after_a_letter or is_name_char(c)
  })
}

fn eat_keyword(edit input: scan.Scanner, keyword: Str) -> Bool {
  next_word(input) == keyword and input.eat_token(keyword)
}

fn next_word(take input: scan.Scanner) -> Text { eat_word(edit input).1 }

fn is_at_digit(take input: scan.Scanner) -> Bool {
  input.skip_to_token() is some(byte) and byte.is_digit()
}

// `mean` and `change` can be names too, since a parenthesis never follows a name.
fn is_at_measure(take input: scan.Scanner) -> Bool {
  Kind.from_name(eat_word(edit input).1) is not none and input.eat_token("(")
}

fn is_at_time_operator(input: scan.Scanner) -> Bool {
  is_at_digit(input) or next_word(input) is "for" | "within" | "ever" | "once" | "since"
}

// Returns an error that points at the next token.
fn error_ahead(take input: scan.Scanner, message: Str) -> scan.ParseError {
  _ = input.skip_to_token()
  input.error(message)
}
