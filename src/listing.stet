// Prints an update program and its memory requirement, for people to read.
import ./compiler { is_translation }
import ./program { Program, Step, Wire }
import ./reading { Sensor }
import ./rulebook { Rulebook }

const digits = ascii_set("0123456789")

// A step's name is its stem and then its position, as in `timer2`. A `v` has only a verdict.
type Stem = v | timer | queue | readings | counter | sum | change | latch

pub fn render(program: Program, book: Rulebook, bytes: Int) -> Text {
  proved require is_translation(program, book) and program.sensor_count == book.sensors.size
  claim never panics except [Program.declared_values]

  var text = "Update program, run once every {book.tick()}\n  values  step\n"
  for at, names in names_by_step(program, book) {
    values = "{program.values_of(at)}".pad_start(8)
    step = describe(program, at, book.sensors)
    text += if names.is_empty() {
      "{values}  {step}\n"
    } else {
      "{values}  {step.pad_end(46)} # {names.join(", ")}\n"
    }
  }

  ranges =
    book.sensors.filter_map(sensor => "  {sensor_name(sensor)} {(try sensor.range).text()}\n")
  if not ranges.is_empty() { text += "\nRanges\n{ranges.join("")}" }

  text += "\nVerdicts\n"
  for at, rule in book.rules {
    text += "  {marked("rule", rule.name)} = {wire_name(program, program.outputs[at])}\n"
  }

  text + "\nMemory: {memory(program, bytes)}\n"
}

pub fn memory(program: Program, bytes: Int) -> Text {
  values = program.declared_values().with_noun("value, which takes", "values, which take")
  "{values} {bytes.with_noun("byte", "bytes")} on a station"
}

// Says what a step does, in one line.
pub fn describe(program: Program, at: Size, sensors: [Sensor]) -> Text {
  require at < program.steps.size, sensors.size == program.sensor_count
  claim never panics

  name = step_name(program, at)
  reach = program.reaches[at]
  match program.steps[at] {
    :compare(c) =>
      "{name} = {sensor_name(sensors[c.sensor])} {c.relation.symbol} {c.threshold.level()}"
    :both(a, b) => "{name} = {wire_name(program, a)} and {wire_name(program, b)}"
    :timer(a) => "{name}: ticks since {wire_name(program, a)}, up to {reach}"
    :within(timer, span) => "{name} = {step_name(program, timer)} < {span}"
    :queue(source) => "{name}: push {step_name(program, source)}, keep ages 0 to {reach}"
    :ago(queue, age) => "{name} = {step_name(program, queue)}[{age}]"
    :counter(queue, span) => {
      queue_name = step_name(program, queue)
      "{name}: add {queue_name}[0], drop {queue_name}[{span}]"
    }
    :at_least(counter, needed, _) => "{name} = {step_name(program, counter)} >= {needed}"
    :latch(held, anchor) =>
      "{name} = {wire_name(program, anchor)} or ({wire_name(program, held)} and {name})"
    :readings(gauge) =>
      "{name}: push {sensor_name(sensors[gauge.sensor])} in steps, keep ages 0 to {reach}"
    :measure(readings, measure) => {
      queue_name = step_name(program, readings)
      match measure.kind {
        :mean => "{name}: add {queue_name}[0], drop {queue_name}[{measure.span}]"
        :change => "{name} = {queue_name}[0] - {queue_name}[{measure.span}]"
      }
    }
    :compare_measures(a, b, inequality) => {
      left = weighted(inequality.left_weight, step_name(program, a))
      weight = inequality.right_weight
      right = if b is some(step) { weighted(weight, step_name(program, step)) } else { "{weight}" }
      "{name} = {left} {inequality.terms.relation.symbol} {right}"
    }
  }
}

fn weighted(weight: Int, name: Str) -> Text {
  if weight == 1 { name } else { "{weight} * {name}" }
}

pub fn step_name(program: Program, at: Size) -> Text {
  require at < program.steps.size

  "{stem_of(program.steps[at]).name}{at}"
}

fn stem_of(step: Step) -> Stem {
  match step {
    :timer(_) => :timer
    :queue(_) => :queue
    :readings(_) => :readings
    :counter(_, _) => :counter
    :measure(_, measure) => if measure.kind == :mean { :sum } else { :change }
    :latch(_, _) => :latch
    :compare(_)
      | :compare_measures(_, _, _)
      | :both(_, _)
      | :within(_, _)
      | :ago(_, _)
      | :at_least(_, _, _) => :v
  }
}

// A sensor or a rule that's named like a step is marked, or `timer1 < 5` could mean either.
fn marked(kind: Str, name: Str) -> Text {
  stem = name.trim_chars(digits)
  is_like_a_step = stem != name and Stem.from_name(stem) is not none
  if is_like_a_step { "{kind} {name}" } else { name }
}

fn sensor_name(sensor: Sensor) -> Text { marked("sensor", sensor.name) }

fn wire_name(program: Program, wire: Wire) -> Text {
  with_sign(wire, step_name(program, wire.step))
}

fn with_sign(wire: Wire, name: Str) -> Text {
  if wire.is_negated { "not {name}" } else { name }
}

// What the rules file calls each step.
fn names_by_step(program: Program, book: Rulebook) -> List<List<Text>> {
  proved require is_translation(program, book)
  claim never panics
  claim result.size == program.steps.size

  var names = List.filled(program.steps.size, List<Text>())
  for named in book.lets + book.rules {
    wire = program.wires[named.condition] else continue
    names[wire.step].push(with_sign(wire, named.name))
  }

  names
}
