// Runs the printed C, helpers and all, with no C compiler. It's stricter than C. It fails at a read
// or a write outside an array, a read of what was never set, and any integer that would wrap.
import ./c_syntax { Expression, Source, Statement, Variable }
import ./verdict { Verdict }

pub data Fault { message: Text }
pub data Input { present: Bool, level: F64 }

// A struct, an array or a pointer is its path, such as `m.queue3`. Arithmetic is signed and has
// 64 bits if either operand is `wide`, and otherwise it's unsigned and has 32.
type Value = integer(Int) | wide(Int) | real(F64) | object(Text)
type Slot { kind: Text, value: Value? = none }

// Each array item has a slot of its own, such as `m.queue3[2]`, so none is next to another field.
type Slots = Map<Text, Slot>

pub type Machine { source: Source, memory: Slots, rule_count: Size }

const largest_unsigned = 0xffff_ffff

// Makes the struct, and calls tremor_start.
pub fn Machine.new(text: Str, rule_count: Size) -> Machine {
  source = c_syntax.parse(text)
  var memory = Slots()
  for field in source.structs["tremor_monitor"] {
    if field.length is some(length) {
      memory["m.{field.name}"] = Slot { kind: "*", value: :object("m.{field.name}") }
      for at in 0..length { memory["m.{field.name}[{at}]"] = Slot { kind: field.kind } }
    } else {
      memory["m.{field.name}"] = Slot { kind: field.kind }
    }
  }

  _ = call(source, edit memory, "tremor_start", [:object("m")])
  Machine { source, memory, rule_count }
}

pub fn Machine.tick(edit self, inputs: [Input]) -> List<Verdict> {
  for at, input in inputs {
    @memory["in[{at}]"] = Slot { kind: "*", value: :object("in[{at}]") }
    @memory["in[{at}].present"] = Slot { kind: "bool", value: truth(input.present) }
    @memory["in[{at}].level"] = Slot { kind: "double", value: :real(input.level) }
  }

  outputs = List.filled_by(@rule_count, at => "out[{at}]")
  for path in outputs { @memory[path] = Slot { kind: "uint8_t" } }
  _ = call(@source, edit @memory, "tremor_tick", [:object("m"), :object("in"), :object("out")])
  outputs.map(path => {
    constant = @source.constants[load(@memory, path).as_integer()]
    Verdict.all.first_where(verdict => constant == "TREMOR_{verdict.word.upper_ascii()}")
      else fail Fault { message: "{constant} isn't a verdict" }
  })
}

// Sets a field of the struct, to reach a state that would take too many ticks.
pub fn Machine.set(edit self, field: Str, number: Int) {
  store(edit @memory, "m.{field}", :integer(number))
}

pub fn Machine.to_steps(edit self, level: F64, numerator: Int, denominator: Int) -> Int {
  call(@source, edit @memory, "to_steps", [:real(level), :wide(numerator), :wide(denominator)])
    .as_integer()
}

// The struct's size, if each field is aligned to its own width.
pub fn Machine.struct_bytes(self) -> Int {
  var bytes = 0, widest = 1
  for field in @source.structs["tremor_monitor"] {
    width = bits_in(field.kind) / 8
    bytes = bytes.round_up(width) + width * (field.length else 1)
    widest = max(widest, width)
  }

  bytes.round_up(widest)
}

fn bits_in(kind: Str) -> Int {
  match kind {
    "bool" => 1
    "uint8_t" | "int8_t" => 8
    "uint16_t" | "int16_t" | "unsigned" => 16  // C promises no more for an `unsigned`.
    "uint32_t" | "int32_t" => 32
    "uint64_t" | "int64_t" => 64
    else => fail Fault { message: "{kind} isn't an integer type" }
  }
}

fn load(slots: Slots, path: Str) -> Value {
  slot = slots.get(path) else fail Fault { message: "there's no {path} to read" }
  slot.value else fail Fault { message: "{path} was never set" }
}

fn store(edit slots: Slots, path: Str, value: Value) {
  edit slot = slots.get(path) else fail Fault { message: "there's no {path} to write" }
  slot.value = value
  if value is :integer(number) | :wide(number) {
    if not fits(number, slot.kind) { fail Fault { message: "{number} doesn't fit in {path}" } }
    slot.value = if slot.kind == "int64_t" { :wide(number) } else { :integer(number) }
  }
}

fn fits(number: Int, kind: Str) -> Bool {
  top = number >> (bits_in(kind) - 1)
  top == 0 or top == if kind.starts_with("int") { -1 } else { 1 }
}

type Frame { source: read Source, locals: Slots }

fn call(source: Source, edit memory: Slots, name: Str, arguments: [Value]) -> Value {
  function = source.functions[name]
  if arguments.size != function.parameters.size { fail Fault { message: "a bad call of {name}" } }
  var frame = Frame { source, locals: Slots() }
  for at, parameter in function.parameters { frame.declare(parameter, arguments[at]) }
  for statement in function.body {
    if frame.execute(edit memory, statement) is some(returned) {
      frame.declare(Variable { kind: function.kind, name: "the result" }, returned)
      return returned
    }
  }

  :object("void")
}

fn Frame.declare(edit self, variable: Variable, value: Value) {
  @locals[variable.name] = Slot { kind: variable.kind }
  store(edit @locals, variable.name, value)
}

// Gives the value of a `return`.
fn Frame.execute(edit self, edit memory: Slots, statement: Statement) -> Value? {
  match statement {
    :give(expression) => return @evaluate(edit memory, expression)
    :evaluate(expression) => _ = @evaluate(edit memory, expression)
    :declare(variable, expression) => {
      value = @evaluate(edit memory, expression)
      @declare(variable, value)
    }
    :assign(target, expression) => {
      value = @evaluate(edit memory, expression)
      path = @path_of(edit memory, target)
      if target is :name(_) {
        store(edit @locals, path, value)
      } else {
        store(edit memory, path, value)
      }
    }
    :repeat(first, condition, next, body) => {
      _ = @execute(edit memory, first)
      while @holds(edit memory, condition) {
        for inner in body {
          if @execute(edit memory, inner) is some(returned) { return returned }
        }

        _ = @execute(edit memory, next)
      }
    }
  }

  none
}

fn Frame.path_of(self, edit memory: Slots, place: Expression) -> Text {
  match place {
    :name(name) => name
    :member(base, field) => "{@evaluate(edit memory, base).as_path()}.{field}"
    :index(base, index) => {
      at = @evaluate(edit memory, index).as_integer()
      "{@evaluate(edit memory, base).as_path()}[{at}]"
    }
    else => fail Fault { message: "expected a place" }
  }
}

fn Frame.evaluate(self, edit memory: Slots, expression: Expression) -> Value {
  match expression {
    :integer(number) => if number > largest_unsigned { :wide(number) } else { :integer(number) }
    :real(number) => :real(number)
    :name(name) => if @source.constants.find(name) is some(at) {
      :integer(at)
    } else {
      load(@locals, name)
    }
    :member(_, _) | :index(_, _) => {
      path = @path_of(edit memory, expression)
      load(memory, path)
    }
    :call(name, arguments) => {
      values = arguments.map(argument => @evaluate(edit memory, argument))
      call(@source, edit memory, name, values)
    }
    :complement(inner) => :integer(largest_unsigned - @evaluate(edit memory, inner).as_integer())
    :negative(inner) => match @evaluate(edit memory, inner) {
      :wide(number) => :wide(-number)
      :integer(number) if inner is :integer(_) => :integer(-number)
      else => fail Fault { message: "only a constant or an int64_t can be negated" }
    }
    :bits(inner) => :wide(Int.wrap(@evaluate(edit memory, inner).as_real().bits()))
    :binary("&&", a, b) => truth(@holds(edit memory, a) and @holds(edit memory, b))
    :binary("||", a, b) => truth(@holds(edit memory, a) or @holds(edit memory, b))
    :binary(symbol, a, b) => {
      left = @evaluate(edit memory, a)
      apply(symbol, left, @evaluate(edit memory, b))
    }
    :choice(condition, a, b) => if @holds(edit memory, condition) {
      @evaluate(edit memory, a)
    } else {
      @evaluate(edit memory, b)
    }
  }
}

fn Frame.holds(self, edit memory: Slots, condition: Expression) -> Bool {
  @evaluate(edit memory, condition).as_integer() != 0
}

fn apply(symbol: Str, left: Value, right: Value) -> Value {
  if left is :real(_) or right is :real(_) {
    if symbol == "-" { return :real(left.as_real() - right.as_real()) }
    return compare(symbol, left.as_real(), right.as_real())
      else fail Fault { message: "how {symbol} rounds depends on the compiler" }
  }

  (a, b) = (left.as_integer(), right.as_integer())
  is_wide = left is :wide(_) or right is :wide(_)
  if not is_wide { _ = unsigned(min(a, b)) }
  if compare(symbol, a, b) is some(answer) { return answer }
  number = calculate(symbol, a, b)
  if is_wide { :wide(number) } else { unsigned(number) }
}

fn compare<T: Ordered + Equal>(symbol: Str, a: T, b: T) -> Value? {
  match symbol {
    "==" => truth(a == b)
    "!=" => truth(a != b)
    "<" => truth(a < b)
    "<=" => truth(a < b or a == b)
    ">" => truth(a > b)
    ">=" => truth(a > b or a == b)
    else => none
  }
}

// This panics where an int64_t would overflow.
fn calculate(symbol: Str, a: Int, b: Int) -> Int {
  match symbol {
    "+" => a + b
    "-" => a - b
    "*" => a * b
    "/" => a / b
    "%" => a % b
    "&" => a & b
    "|" => a | b
    "<<" => a << b
    ">>" => a >> b
    else => fail Fault { message: "{symbol} isn't arithmetic" }
  }
}

fn unsigned(number: Int) -> Value {
  if not 0 <= number <= largest_unsigned { fail Fault { message: "{number} would wrap" } }
  :integer(number)
}

fn truth(holds: Bool) -> Value {
  :integer(if holds { 1 } else { 0 })
}

fn Value.as_integer(self) -> Int {
  :integer(number) | :wide(number) = self else fail Fault { message: "expected an integer" }
  number
}

// Every 32-bit integer is exact as a float.
fn Value.as_real(self) -> F64 {
  if self is :real(number) { number } else { F64(@as_integer()) }
}

fn Value.as_path(self) -> Text {
  :object(path) = self else fail Fault { message: "expected a struct or an array" }
  path
}

fn fault_in(text: Str) -> Text {
  _ = Machine(text, 0) catch Fault(fault) { return fault.message }
  "none"
}

test "each kind of fault is caught" {
  (code, message) = each(
    ("m->ring[2] = 1", "there's no m.ring[2] to write"),
    ("m->next = m->ring[2]", "there's no m.ring[2] to read"),
    ("m->next = m->ring[1]", "m.ring[1] was never set"),
    ("m->next = 255; m->next += 1", "256 doesn't fit in m.next"),
    ("m->next = 0 - 1 + 1", "-1 would wrap"),
    ("m->next = -1 < 1", "-1 would wrap"),
    ("m->sum = -128; m->sum = 128", "128 doesn't fit in m.sum"),
    ("m->sum = 127; m->sum = -129", "-129 doesn't fit in m.sum"),
    ("int64_t a = 0; m->next = a - 1", "-1 doesn't fit in m.next"),
    ("int64_t a = 65536 * 65536", "4294967296 would wrap"),
  )
  text = "struct tremor_monitor \{ uint8_t ring[2]; uint8_t next; int8_t sum; };"
    + "void tremor_start(struct tremor_monitor *m) \{ {code}; }"
  expect fault_in(text) == message
}
