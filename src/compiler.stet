// Lowers a rulebook to timers, queues, counters, latches and measures, and shares what repeats.
part proofs/compiler, proofs/wiring

import ./inequality { Inequality }
import ./measure { Measure }
import ./program { Program, Step, Wire, can_measure, is_measure }
import ./reading { Comparison, Readings, Relation }
import ./rulebook { Condition, Id, Rulebook }
import ./span { Span }
import ./verdict { Verdict }
import ./windows

pub fn compile(book: Rulebook) -> Program {
  claim is_translation(result, book) and result.sensor_count == book.sensors.size

  // Every rulebook compiles. In particular, its wiring always passes Program's `where`.
  claim never panics
  claim terminates

  // No step appears twice.
  claim every j in 0..result.steps.size {
    every i in 0..j { result.steps[i] != result.steps[j] }
  }

  is_needed = find_needed(book)
  var builder = Builder {}, wires = List<Wire?>()
  for id, condition in book.conditions {
    invariant wires.size == id
    invariant is_wired(builder.steps, book.sensors.size)
    invariant every done in 0..id { (wires[done] is not none) == is_needed[done] }
    invariant every wire in wires {
      if wire is some(w) { is_readable(builder.steps, w.step) }
    }

    invariant every done in 0..id {
      if wires[done] is some(w) { has_shape(builder.steps, wires, book.conditions[done], w) }
    }

    spec steps_before = builder.steps
    spec wires_before = wires
    wire: Wire? = if is_needed[id] { builder.lower(condition, wires) } else { none }
    wires.push(wire)
    proof shape_lasts(builder.steps, builder.steps, wires_before, wires, condition, wire)
    prove every done in 0..id {
      if wires[done] is some(w) { has_shape(builder.steps, wires, book.conditions[done], w) }
    } by {
      shape_lasts(
        steps_before,
        builder.steps,
        wires_before,
        wires,
        book.conditions[done],
        wires[done],
      )
    }
  }

  outputs = book.rules.map(rule => wire_of(wires, rule.condition))
  assemble(book.sensors.size, builder.steps, wires, outputs)
}

fn assemble(
  sensor_count: Size,
  take steps: List<Step>,
  take wires: List<Wire?>,
  take outputs: List<Wire>,
) -> Program {
  proved require is_wired(steps, sensor_count)
  proved require every wire in outputs { is_readable(steps, wire.step) }
  claim never panics

  Program { sensor_count, reaches: find_reaches(steps), steps, wires, outputs }
}

// A `let` that no rule uses mustn't cost the station any memory.
fn find_needed(book: Rulebook) -> List<Bool> {
  claim never panics
  claim result.size == book.conditions.size
  claim every rule in book.rules { result[rule.condition] }
  claim every id, condition in book.conditions {
    if result[id] { has_operands(result, condition) }
  }

  var is_needed = List.filled(book.conditions.size, false)
  for rule in book.rules { is_needed[rule.condition] = true }

  for id, condition in reverse book.conditions {
    // One pass is enough, since a condition's operands come before it.
    invariant every done in id..book.conditions.size {
      if is_needed[done] { has_operands(is_needed, book.conditions[done]) }
    }

    if not is_needed[id] { continue }
    match condition {
      :compare(_) | :compare_measures(_) => {}
      :opposite(a) | :within(a, _) | :throughout(a, _) | :ago(a, _) | :at_least(a, _, _) =>
        is_needed[a] = true
      :both(a, b) | :either(a, b) | :ever_since(a, b) | :once_since(a, b) => {
        is_needed[a] = true
        is_needed[b] = true
      }
    }
  }

  is_needed
}

fn find_reaches(steps: [Step]) -> List<Span> {
  proved require every at, step in steps { step.reads_only_before(at) }
  claim never panics
  claim result.size == steps.size
  claim every step in steps { is_in_reach(step, result) }

  var reaches: List<Span> = List.filled(steps.size, 1)
  for step in steps {
    (store, span) = step.look_back() else continue
    reaches[store] = max(reaches[store], span)
  }

  reaches
}

type Builder { steps: List<Step> = [], positions: Map<Step, Size> = Map() }
  claim every step, at in @positions { at < @steps.size and @steps[at] == step }
  claim every at, step in @steps { @positions.get(step) == at }

// Returns the step's position, and adds it only if it's new.
fn Builder.share(edit self, step: Step) -> Size {
  claim (old @steps).is_prefix_of(@steps) and result < @steps.size and @steps[result] == step
  claim @steps == old @steps or @steps == old @steps + [step]

  if @positions.get(step) is some(at) { return at }
  @positions[step] = @steps.size
  @steps.push(step)
  @steps.size - 1
}

// Half of the operators are the opposite of another on opposite operands, and share its steps.
fn Builder.lower(edit self, condition: Condition, wires: [Wire?]) -> Wire {
  proved require every wire in wires {
    if wire is some(w) { is_readable(@steps, w.step) }
  }

  proved require can_lower(condition, wires)
  claim never panics
  claim (old @steps).is_prefix_of(@steps) and has_shape(@steps, wires, condition, result)
  claim is_readable(@steps, result.step)
  claim every sensors: Size {
    if is_wired(old @steps, sensors) and has_sensors(condition, sensors) {
      is_wired(@steps, sensors)
    }
  }

  match condition {
    :compare(comparison) => @compare(comparison)
    :compare_measures(inequality) => @compare_measures(inequality)
    :opposite(a) => wire_of(wires, a).opposite()
    :both(a, b) => @both(wire_of(wires, a), wire_of(wires, b))
    :either(a, b) => @both(wire_of(wires, a).opposite(), wire_of(wires, b).opposite()).opposite()
    :within(a, span) => @within(wire_of(wires, a), span)
    :throughout(a, span) => @within(wire_of(wires, a).opposite(), span).opposite()
    :ago(a, age) => @ago(wire_of(wires, a), age)
    :at_least(a, needed, span) => @at_least(wire_of(wires, a), needed, span)
    :ever_since(a, b) => @ever_since(wire_of(wires, a), wire_of(wires, b))
    :once_since(a, b) => @ever_since(wire_of(wires, a).opposite(), wire_of(wires, b)).opposite()
  }
}

fn wire_of(wires: [Wire?], id: Id) -> Wire {
  wires[id] else panic("a condition is lowered before whatever needs it")
}

fn Builder.compare(edit self, comparison: Comparison) -> Wire {
  strict = strict_form(comparison)
  Wire { step: @share(:compare(strict)), is_negated: strict != comparison }
}

fn strict_form(comparison: Comparison) -> Comparison {
  Comparison { ..comparison, relation: strict_relation(comparison.relation) }
}

// Turns <= and >= into their opposites.
fn strict_relation(relation: Relation) -> Relation {
  match relation {
    :above | :at_most => :above
    :below | :at_least => :below
  }
}

fn Builder.compare_measures(edit self, inequality: Inequality) -> Wire {
  terms = inequality.terms
  left = @measure(terms.left)
  right: Size? = if terms.right is some(measure) { @measure(measure) } else { none }
  strict = strict_relation(terms.relation)
  step = @share(:compare_measures(left, right, Frozen.of(inequality.with_relation(strict))))
  Wire { step, is_negated: strict != terms.relation }
}

fn Builder.measure(edit self, measure: Measure) -> Size {
  readings = @share(:readings(measure.gauge))
  @share(:measure(readings, measure))
}

fn Builder.both(edit self, a: Wire, b: Wire) -> Wire {
  is_in_order = (a.step, a.is_negated) < (b.step, b.is_negated)
  Wire { step: @share(if is_in_order { :both(a, b) } else { :both(b, a) }) }
}

fn Builder.within(edit self, source: Wire, span: Span) -> Wire {
  timer = @share(:timer(source))
  Wire { step: @share(:within(timer, span)) }
}

// A queue holds a step's own verdicts, so a condition and its opposite share one.
fn Builder.ago(edit self, source: Wire, age: Span) -> Wire {
  queue = @share(:queue(source.step))
  Wire { step: @share(:ago(queue, age)), is_negated: source.is_negated }
}

fn Builder.at_least(edit self, source: Wire, needed: Span, span: Span) -> Wire {
  queue = @share(:queue(source.step))
  counter = @share(:counter(queue, span))

  // "False for 3 of 10" is the opposite of "true for 8 of 10".
  trues = if source.is_negated { span - needed + 1 } else { needed }
  Wire { step: @share(:at_least(counter, trues, span)), is_negated: source.is_negated }
}

fn Builder.ever_since(edit self, held: Wire, anchor: Wire) -> Wire {
  Wire { step: @share(:latch(held, anchor)) }
}
