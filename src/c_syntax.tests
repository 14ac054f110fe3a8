// Parses the little of C that `compile --c` prints, for c_machine.tests. It refuses anything else.
import scan

pub type Expression =
  | integer(Int)
  | real(F64)
  | name(Text)
  | member(Expression, Text)
  | index(Expression, Expression)
  | call(Text, List<Expression>)
  | complement(Expression)
  | negative(Expression)
  | bits(Expression)  // A double's bits, as an int64_t.
  | binary(Text, Expression, Expression)
  | choice(Expression, Expression, Expression)

// A pointer's kind is `*`, and only an array has a length.
pub data Variable { kind: Text, name: Text, length: Int? = none }

pub type Statement =
  | declare(Variable, Expression)
  | assign(Expression, Expression)
  | evaluate(Expression)
  | give(Expression)
  | repeat(first: Statement, condition: Expression, next: Statement, body: List<Statement>)

pub data Function { kind: Text, parameters: List<Variable>, body: List<Statement> }

pub data Source {
  constants: List<Text> = [],  // Each has its position as its value.
  structs: Map<Text, List<Variable>> = Map(),
  functions: Map<Text, Function> = Map(),
}

const word_chars = ascii_set_where(c => c is 'a'..='z' | 'A'..='Z' | '0'..='9' | '_')
const number_chars = ascii_set("0123456789.e+-")

// Each operator, and how tightly it binds. The longer ones come first, since they're tried in
// order.
const operators: List<(Text, Int)> = [
  ("||", 1),
  ("&&", 2),
  ("==", 5),
  ("!=", 5),
  ("<=", 6),
  (">=", 6),
  ("<<", 7),
  (">>", 7),
  ("|", 3),
  ("&", 4),
  ("<", 6),
  (">", 6),
  ("+", 8),
  ("-", 8),
  ("*", 9),
  ("/", 9),
  ("%", 9),
]

pub fn parse(text: Str) -> Source {
  var input = scan.new(text, scan.Comments { line: "//" }), source = Source {}
  while input.skip_to_token() is not none {
    if input.eat("#") or input.eat("_Static_assert") {
      _ = input.eat_until('\n')
    } else if input.eat("enum \{") {
      source.constants = input.eat_until('}').split(',').map(name => "{name.trim()}")
      input.expect_token("};")
    } else if input.eat("struct") {
      edit fields = source.structs.get_or_insert(input.eat_word(word_chars), [])
      input.expect_token("\{")
      while not input.eat_token("};") {
        fields.push(variable(edit input))
        input.expect_token(";")
      }
    } else {
      _ = input.eat("static inline")
      heading = variable(edit input)
      source.functions[heading.name] = function(edit input, heading.kind)
    }
  }

  source
}

fn function(edit input: scan.Scanner, kind: Str) -> Function {
  input.expect_token("(")
  var parameters: List<Variable> = [variable(edit input)]
  while input.eat_token(",") { parameters.push(variable(edit input)) }
  input.expect_token(") \{")
  Function { kind, parameters, body: block(edit input) }
}

// Reads the rest of a block, after its opening brace.
fn block(edit input: scan.Scanner) -> List<Statement> {
  var body = List<Statement>()
  while not input.eat_token("}") { body.push(statement(edit input)) }
  body
}

fn variable(edit input: scan.Scanner) -> Variable {
  for prefix in ["const", "struct"] { _ = input.eat_keyword(prefix, word_chars) }
  var kind: Text = input.eat_word(word_chars)
  if input.eat_token("*") { kind = "*" }
  name: Text = input.eat_word(word_chars)
  if not input.eat("[") { return Variable { kind, name } }
  length = input.eat_until(']').to_int() else fail input.error("expected a length")
  input.expect_token("]")
  Variable { kind, name, length }
}

fn statement(edit input: scan.Scanner) -> Statement {
  if input.eat_token("for (") {
    first = statement(edit input)
    condition = expression_before(edit input, ";")
    next = clause(edit input)
    input.expect_token(")")
    body: List<Statement> = if input.eat_token("\{") {
      block(edit input)
    } else {
      [statement(edit input)]
    }

    return :repeat(first, condition, next, body)
  }

  plain = clause(edit input)
  input.expect_token(";")
  plain
}

// A statement without its semicolon.
fn clause(edit input: scan.Scanner) -> Statement {
  if input.eat_keyword("return", word_chars) { return :give(expression(edit input)) }
  if ["bool", "int64_t", "uint", "unsigned"].any(kind => input.rest.starts_with(kind)) {
    declared = variable(edit input)
    input.expect_token("=")
    return :declare(declared, expression(edit input))
  }

  target = operand(edit input)
  if input.eat_token("=") { return :assign(target, expression(edit input)) }
  if input.eat_token("++") { return :assign(target, :binary("+", target, :integer(1))) }
  for sign in ["+", "-"] {
    if input.eat_token("{sign}=") {
      return :assign(target, :binary(sign, target, expression(edit input)))
    }
  }

  :evaluate(target)
}

fn expression(edit input: scan.Scanner) -> Expression {
  condition = operation(edit input, 1)
  if not input.eat_token("?") { return condition }
  chosen = expression_before(edit input, ":")
  :choice(condition, chosen, expression(edit input))
}

fn expression_before(edit input: scan.Scanner, end: Str) -> Expression {
  inner = expression(edit input)
  input.expect_token(end)
  inner
}

fn operation(edit input: scan.Scanner, loosest: Int) -> Expression {
  var left = operand(edit input)
  loop {
    _ = input.skip_to_token()
    (symbol, binding) =
      operators.first_where(operator => input.rest.starts_with(operator.0)) else return left
    if binding < loosest { return left }
    input.expect_token(symbol)
    left = :binary(symbol, left, operation(edit input, binding + 1))
  }
}

fn operand(edit input: scan.Scanner) -> Expression {
  _ = input.eat_token("(unsigned)")  // It's only used on a verdict, which it doesn't change.
  if input.eat_token("-") { return :negative(operand(edit input)) }
  if input.eat_token("~") { return :complement(operand(edit input)) }
  var place = atom(edit input)
  loop {
    if input.eat("->") or input.eat(".") {
      place = :member(place, input.eat_word(word_chars))
    } else if input.eat("[") {
      place = :index(place, expression_before(edit input, "]"))
    } else {
      return place
    }
  }
}

fn atom(edit input: scan.Scanner) -> Expression {
  if input.eat_token("(double)") { return exact_double(edit input) }
  if input.eat_token(`(union { double level; int64_t bits; }){`) {
    return :bits(expression_before(edit input, "}.bits"))
  }

  if input.eat_token("(") { return expression_before(edit input, ")") }
  if input.skip_to_token() is some('0'..='9') { return number(edit input) }
  name: Text = input.eat_word(word_chars)
  if name.is_empty() { fail input.error("expected an expression") }
  if not input.eat("(") { return :name(name) }
  var arguments: List<Expression> = [expression(edit input)]
  while input.eat_token(",") { arguments.push(expression(edit input)) }
  input.expect_token(")")
  :call(name, arguments)
}

fn number(edit input: scan.Scanner) -> Expression {
  if input.eat("0x") {
    return :integer(
      input.eat_while(word_chars).parse_digits(16) else fail input.error("expected hex")
    )
  }

  digits = input.eat_while(number_chars)
  _ = input.eat("u")
  :integer(digits.to_int() else fail input.error("this constant's value depends on the compiler"))
}

// C lets a compiler choose how to round any other floating constant, so only this form is read:
// a long double in hex, with just the digits that a double has.
fn exact_double(edit input: scan.Scanner) -> Expression {
  sign = if input.eat("-") { -1.0 } else { 1.0 }
  input.expect_token("0x")
  digits = input.eat_until('p')
  input.expect_token("p")
  exponent = input.eat_until('L').to_int() else fail input.error("expected an exponent")
  input.expect_token("L")
  if digits.size != 15 or digits[..2] is not "0." | "1." or not -1022 <= exponent <= 1023 {
    fail input.error("this constant isn't a double")
  }

  mantissa = digits.replace(".", "").parse_digits(16) else fail input.error("expected hex")
  :real(sign * F64(mantissa) * F64(16).pow(-13.0) * F64(2).pow(F64(exponent)))
}

fn parsed_expression(text: Str) -> Expression {
  var input = scan.new("{text};")
  expression_before(edit input, ";")
}

test "operators bind as they do in C" {
  (bare, grouped) = each(
    ("a - b - 1", "(a - b) - 1"),
    ("a + b % 4 * 2", "a + ((b % 4) * 2)"),
    ("a[0] >> b & 3", "((a[0]) >> b) & 3"),
    ("a & ~b | (unsigned)c << 2", "(a & (~b)) | (c << 2)"),
    ("a.b && c == d < 7", "(a.b) && (c == (d < 7))"),
    ("a ? 0 : b < c ? b + 1 : c", "a ? 0 : ((b < c) ? (b + 1) : c)"),
  )
  expect parsed_expression(bare) == parsed_expression(grouped)
}

test "C that isn't understood is refused" {
  expect parse("void f(uint8_t a) \{ if (a) return a; }") fails scan.ParseError { .. }
}

test "a floating constant is read only if every compiler gives it the same value" {
  expect parsed_expression("(double)-0x1.2000000000000p2L") == :real(-4.5)
  expect parsed_expression("(double)0x0.0000000000001p-1022L") == :real(5e-324)
  inexact = each("0.3", "-1e-7", "(double)0.3", "(double)0x1.33333333333333p-2L")
  expect parsed_expression(inexact) fails scan.ParseError { .. }
}
