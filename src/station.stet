// Writes an update program as C for a station, whose whole memory is one struct.
import ./level { LevelBits }
import ./listing { describe, step_name }
import ./measure { Measure }
import ./program { Program, Wire }
import ./range { Range }
import ./rulebook { Rulebook }
import ./span { Span }

const helpers: Str = embed "station.c.txt"
const measure_helpers: Str = embed "measures.c.txt"

type Width = Int where 1 <= it <= 8

// A width is in bytes.
type Storage =
  | number(width: Width, initial: Text)
  | signed(width: Width, initial: Int)
  | ring(bytes: Int)                 // of packed verdicts
  | slots(width: Width, last: Span)  // of readings

type Field { name: Text, storage: Storage }

// The size of the struct, with any padding at its end.
pub fn declared_bytes(program: Program) -> Int {
  var bytes = 0, alignment = 1
  for field in layout(program) {
    bytes += field.storage.bytes()
    alignment = max(alignment, field.storage.alignment())
  }

  bytes.round_up(alignment)
}

pub fn render(program: Program, book: Rulebook) -> Text {
  proved require program.sensor_count == book.sensors.size

  // The exceptions add up the memory, which would take billions of steps to overflow.
  claim never panics except [Program.declared_values, declared_bytes, prelude.Int.round_up]

  fields = layout(program)
  var lines = heading(program, book)
  lines += ["", helpers]
  if program.steps.any(step => step is :readings(_)) { lines.push(measure_helpers) }
  lines.push("struct tremor_monitor \{")
  lines += fields.map(field => "  {field.declaration()}")
  lines += [
    "};\n",
    "_Static_assert(sizeof(struct tremor_monitor) <= {declared_bytes(program)}, \"larger than declared\");\n",
    "void tremor_start(struct tremor_monitor *m) \{",
  ]
  lines += fields.map(field => "  {field.initialization()}")
  lines += [
    "}\n",
    "void tremor_tick(struct tremor_monitor *m, const struct tremor_reading *in, uint8_t *out) \{",
  ]
  for at in 0..program.steps.size {
    lines.push("  // {describe(program, at, book.sensors)}")
    lines += statements(program, at).map(statement => "  {statement};")
  }

  lines.push("")
  for at, wire in program.outputs { lines.push("  out[{at}] = {read_wire(program, wire)};") }
  lines.push("}\n")
  lines.join("\n")
}

fn heading(program: Program, book: Rulebook) -> List<Text> {
  var lines: List<Text> = [
    "// Written by `tremor compile --c`. Memory: {listing.memory(program, declared_bytes(program))}.",
    "// Call tremor_start once, and then tremor_tick every {book.tick()}, even if no sensor answered.",
  ]
  for at, sensor in book.sensors {
    range = if sensor.range is some(declared) { ", {declared.text()}" } else { "" }
    lines.push("//   in[{at}] is {sensor.name}{range}")
  }

  for at, rule in book.rules { lines.push("//   out[{at}] is {rule.name}") }
  lines
}

// The widest fields come first, so that there's no padding between them.
fn layout(program: Program) -> List<Field> {
  var fields = List<Field>()
  for at in 0..program.steps.size { fields += fields_of(program, at) }
  fields.sorted_by(field => -field.storage.alignment())
}

fn fields_of(program: Program, at: Size) -> List<Field> {
  require at < program.steps.size
  claim never panics

  name = step_name(program, at)
  reach = program.reaches[at]
  match program.steps[at] {
    :timer(_) => [number("{name}_true", reach, initial: reach), number("{name}_possible", reach)]
    :queue(_) => [
      Field { name, storage: :ring((reach + 1).ceil_div(4)) },
      number("{name}_newest", reach),
    ]
    :counter(_, span) => [number("{name}_trues", span), number("{name}_falses", span)]
    :readings(gauge) => [
      Field { name, storage: :slots(width_for(gauge.range.high - gauge.range.low + 1), reach) },
      number("{name}_newest", reach),
    ]
    :measure(_, measure) => {
      // One bit is the sign.
      (width, initial) = (width_for(2 * measure.magnitude()), measure.widest())
      [
        Field { name: "{name}_least", storage: :signed(width, initial.least) },
        Field { name: "{name}_greatest", storage: :signed(width, initial.greatest) },
      ]
    }
    :compare(_)
      | :compare_measures(_, _, _)
      | :both(_, _)
      | :within(_, _)
      | :ago(_, _)
      | :at_least(_, _, _)
      | :latch(_, _) => [verdict(name)]
  }
}

fn number(name: Str, largest: Span, initial: Int = 0) -> Field {
  Field { name, storage: :number(width_for(largest), "{initial}") }
}

fn verdict(name: Str) -> Field { Field { name, storage: :number(1, "TREMOR_UNKNOWN") } }

fn width_for(largest: i128) -> Width {
  if largest <= 0xff { return 1 }
  if largest <= 0xffff { return 2 }
  if largest <= 0xffff_ffff { 4 } else { 8 }
}

fn Storage.bytes(self) -> Int {
  match self {
    :number(width, _) | :signed(width, _) => width
    :ring(bytes) => bytes
    :slots(width, last) => width * (last + 1)
  }
}

fn Storage.alignment(self) -> Int {
  if self is :number(width, _) | :signed(width, _) | :slots(width, _) { width } else { 1 }
}

fn Field.declaration(self) -> Text {
  match @storage {
    :number(width, _) => "uint{8 * width}_t {@name};"
    :signed(width, _) => "int{8 * width}_t {@name};"
    :ring(bytes) => "uint8_t {@name}[{bytes}];"
    :slots(width, last) => "uint{8 * width}_t {@name}[{last + 1}];"
  }
}

fn Field.initialization(self) -> Text {
  match @storage {
    :number(_, initial) => "m->{@name} = {initial};"
    :signed(_, initial) => "m->{@name} = {initial};"
    :ring(bytes) => "fill_unknown(m->{@name}, {bytes});"
    :slots(_, last) => "for (int64_t at = 0; at <= {last}; at++) m->{@name}[at] = 0;"
  }
}

fn statements(program: Program, at: Size) -> List<Text> {
  require at < program.steps.size
  claim never panics

  own = member(program, at)
  match program.steps[at] {
    :compare(c) => {
      holds = "in[{c.sensor}].level {c.relation.symbol} {literal(c.threshold)}"
      judged = "if_present(in[{c.sensor}], {holds})"
      range = c.range else return ["{own} = {judged}"]
      ["{own} = {is_in_range(c.sensor, range)}\n    ? {judged} : TREMOR_UNKNOWN"]
    }
    :both(a, b) => ["{own} = v_and({read_wire(program, a)}, {read_wire(program, b)})"]
    :timer(a) => {
      (source, limit) = (read_wire(program, a), program.reaches[at])
      [
        "{own}_true = next_age({own}_true, {limit}, {source} == TREMOR_TRUE)",
        "{own}_possible = next_age({own}_possible, {limit}, {source} != TREMOR_FALSE)",
      ]
    }
    :within(a, span) => {
      timer = member(program, a)
      ["{own} = judge({timer}_true < {span}, {timer}_possible < {span})"]
    }
    :queue(a) => ["{own}_newest = push({ring_arguments(program, at)}, {member(program, a)})"]
    :ago(a, age) => ["{own} = ago({ring_arguments(program, a)}, {age})"]
    :counter(a, span) => {
      ring = ring_arguments(program, a)
      [
        "{own}_trues -= ago({ring}, {span}) == TREMOR_TRUE",
        "{own}_falses -= ago({ring}, {span}) == TREMOR_FALSE",
        "{own}_trues += ago({ring}, 0) == TREMOR_TRUE",
        "{own}_falses += ago({ring}, 0) == TREMOR_FALSE",
      ]
    }
    :at_least(a, needed, span) => {
      counter = member(program, a)
      ["{own} = judge({counter}_trues >= {needed}, {counter}_falses <= {span - needed})"]
    }
    :latch(held, anchor) => [
      "{own} = v_or({read_wire(program, anchor)}, v_and({read_wire(program, held)}, {own}))",
    ]
    :readings(gauge) => {
      (sensor, range) = (gauge.sensor, gauge.range)
      steps = "to_steps(in[{sensor}].level, {range.step.numerator}, {range.step.denominator})"
      is_present = "in[{sensor}].present\n    && {is_in_range(sensor, range)}"
      [
        "{own}_newest = next_slot({program.reaches[at]}, {own}_newest)",
        "{own}[{own}_newest] = {is_present}\n    ? {steps} + {1 - range.low} : 0",
      ]
    }
    :measure(a, measure) => measure_statements(program, own, a, measure)
    :compare_measures(a, b, inequality) => {
      left = "{inequality.left_weight}, {bounds_arguments(program, a)}"
      right = "{inequality.right_weight}, {bounds_arguments(program, b)}"
      match inequality.terms.relation {
        :above => ["{own} = exceeds({left}, {right})"]
        :below => ["{own} = exceeds({right}, {left})"]
        :at_most => ["{own} = v_not(exceeds({left}, {right}))"]
        :at_least => ["{own} = v_not(exceeds({right}, {left}))"]
      }
    }
  }
}

fn measure_statements(program: Program, own: Str, readings: Size, measure: Measure) -> List<Text> {
  (low, high) = (measure.gauge.range.low, measure.gauge.range.high)
  (now, then) = (kept_reading(program, readings, 0), kept_reading(program, readings, measure.span))
  match measure.kind {
    :mean => [
      "{own}_least += steps_or({now}, {low}, {low})\n    - steps_or({then}, {low}, {low})",
      "{own}_greatest += steps_or({now}, {low}, {high})\n    - steps_or({then}, {low}, {high})",
    ]
    :change => [
      "{own}_least = steps_or({now}, {low}, {low})\n    - steps_or({then}, {low}, {high})",
      "{own}_greatest = steps_or({now}, {low}, {high})\n    - steps_or({then}, {low}, {low})",
    ]
  }
}

fn kept_reading(program: Program, readings: Size, age: Size) -> Text {
  ring = member(program, readings)
  "{ring}[slot_at({program.reaches[readings]}, {ring}_newest, {age})]"
}

// A side with no measure is its weight times 1.
fn bounds_arguments(program: Program, measure: Size?) -> Text {
  at = measure else return "1, 1"
  "{member(program, at)}_least, {member(program, at)}_greatest"
}

// This is false for a NaN too.
fn is_in_range(sensor: Size, range: Range) -> Text {
  "in[{sensor}].level >= {literal(range.floor)} && in[{sensor}].level <= {literal(range.ceiling)}"
}

fn member(program: Program, at: Size) -> Text { "m->{step_name(program, at)}" }

fn ring_arguments(program: Program, at: Size) -> Text {
  "{member(program, at)}, {program.reaches[at]}, {member(program, at)}_newest"
}

fn read_wire(program: Program, wire: Wire) -> Text {
  require wire.step < program.steps.size
  claim never panics

  plain = member(program, wire.step)
  if wire.is_negated { "v_not({plain})" } else { plain }
}

// A compiler may keep a plain constant wider or narrower than a double. In hex it can't gain any
// digits, and as a long double it can't lose any.
fn literal(constant: LevelBits) -> Text {
  bits = constant.level().bits()
  sign = if bits >> 63 == 1 { "-" } else { "" }
  (exponent, fraction) = (Int((bits >> 52) & 0x7ff), bits & 0xf_ffff_ffff_ffff)
  leading_digit = if exponent == 0 { 0 } else { 1 }
  "(double){sign}0x{leading_digit}.{fraction.hex(13)}p{max(exponent, 1) - 1023}L"
}
