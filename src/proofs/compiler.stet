// Why the compiler is right. First, each condition's wire has the shape that its operator calls
// for. Then, by induction on the history and the conditions, that shape gives the same verdicts.
part of compiler

pub spec fn is_translation(program: Program, book: Rulebook) -> Bool {
  program.wires.size == book.conditions.size
    and program.outputs.size == book.rules.size
    and (every id, condition in book.conditions {
      if program.wires[id] is some(wire) {
        has_shape(program.steps, program.wires, condition, wire)
      }
    })
    and every at, rule in book.rules { program.wires[rule.condition] == program.outputs[at] }
}

spec fn has_shape(steps: [Step], wires: [Wire?], condition: Condition, wire: Wire) -> Bool {
  step = steps.get(wire.step) else return false
  match condition {
    :compare(c) => step == :compare(strict_form(c)) and wire.is_negated == (strict_form(c) != c)
    :compare_measures(inequality) => {
      strict = strict_relation(inequality.terms.relation)
      step is :compare_measures(_, _, compiled)
        and compiled.value == inequality.with_relation(strict)
        and wire.is_negated == (strict != inequality.terms.relation)
    }
    :opposite(a) => wire_at(wires, a) == wire.opposite()
    :both(a, b) => not wire.is_negated and step is :both(x, y) and are_pair(wires, a, b, x, y)
    :either(a, b) =>
      wire.is_negated and step is :both(x, y) and are_pair(wires, a, b, x.opposite(), y.opposite())
    :within(a, span) => not wire.is_negated
      and step is :within(timer, n)
      and n == span
      and steps.get(timer) is some(:timer(x))
      and wire_at(wires, a) == x
    :throughout(a, span) => wire.is_negated
      and step is :within(timer, n)
      and n == span
      and steps.get(timer) is some(:timer(x))
      and wire_at(wires, a) == x.opposite()
    :ago(a, age) => step is :ago(queue, n)
      and n == age
      and steps.get(queue) is some(:queue(x))
      and wire_at(wires, a) == Wire { ..wire, step: x }
    :at_least(a, needed, span) => step is :at_least(counter, trues, n)
      and n == span
      and trues == (if wire.is_negated { span - needed + 1 } else { needed })
      and steps.get(counter) is some(:counter(queue, _))
      and steps.get(queue) is some(:queue(x))
      and wire_at(wires, a) == Wire { ..wire, step: x }
    :ever_since(a, b) => not wire.is_negated
      and step is :latch(x, y)
      and wire_at(wires, a) == x
      and wire_at(wires, b) == y
    :once_since(a, b) => wire.is_negated
      and step is :latch(x, y)
      and wire_at(wires, a) == x.opposite()
      and wire_at(wires, b) == y
  }
}

spec fn wire_at(wires: [Wire?], id: Int) -> Wire? {
  if 0 <= id < wires.size { wires[id] } else { none }
}

spec fn are_pair(wires: [Wire?], a: Int, b: Int, x: Wire, y: Wire) -> Bool {
  (wire_at(wires, a) == x and wire_at(wires, b) == y)
    or (wire_at(wires, a) == y and wire_at(wires, b) == x)
}

proof fn shape_lasts(
  steps: [Step],
  more_steps: [Step],
  wires: [Wire?],
  more_wires: [Wire?],
  condition: Condition,
  wire: Wire?,
) {
  require steps.is_prefix_of(more_steps), wires.is_prefix_of(more_wires)
  claim if wire is some(w) and has_shape(steps, wires, condition, w) {
    has_shape(more_steps, more_wires, condition, w)
  }
}

pub proof fn same_verdicts(program: Program, book: Rulebook, id: Int, history: [Readings]) {
  require is_translation(program, book), 0 <= id < book.conditions.size
  decreases (history.size, id)
  claim if program.wires[id] is some(wire) {
    program.verdict(wire, history) == book.verdict(id, history)
      and program.past(wire, history) == book.past(id, history)
  }

  wire = program.wires[id] else return
  if history.size == 0 { return }
  same_verdicts(program, book, id, history[..history.size - 1])
  prove has_shape(program.steps, program.wires, book.conditions[id], wire)
  match book.conditions[id] {
    :compare(_) | :compare_measures(_) => {}
    :opposite(a) | :within(a, _) | :throughout(a, _) | :ago(a, _) | :at_least(a, _, _) =>
      same_verdicts(program, book, a, history)
    :both(a, b) | :either(a, b) | :ever_since(a, b) | :once_since(a, b) => {
      same_verdicts(program, book, a, history)
      same_verdicts(program, book, b, history)
    }
  }

  match program.steps[wire.step] {
    :within(timer, span) => if program.steps[timer] is :timer(x) {
      store_passes_on(program, timer, x, history)
      pasts_are_opposite(program, x, history)
      throughout_is_dual(program.past(x.opposite(), history), program.past(x, history), span)
      prove program.verdict(wire, history) == book.verdict(id, history)
    }
    :ago(queue, _) => if program.steps[queue] is :queue(step) {
      store_passes_on(program, queue, Wire { step }, history)
      pasts_are_opposite(program, Wire { step }, history)
      prove program.verdict(wire, history) == book.verdict(id, history)
    }
    :at_least(counter, _, span) => if program.steps[counter] is :counter(queue, _)
        and program.steps[queue] is :queue(step) {
      x = Wire { step }
      store_passes_on(program, counter, Wire { step: queue }, history)
      store_passes_on(program, queue, x, history)
      pasts_are_opposite(program, x, history)
      tallies_swap(program.past(x, history), program.past(x.opposite(), history), span)
      prove program.verdict(wire, history) == book.verdict(id, history)
    }
    :latch(x, y) => {
      once_since_is_dual(
        program.past(x.opposite(), history),
        program.past(x, history),
        program.past(y, history),
      )
    }
    else => {
      prove program.verdict(wire, history) == book.verdict(id, history)
    }
  }
}

proof fn store_passes_on(program: Program, store: Size, source: Wire, history: [Readings]) {
  require store < program.steps.size
  require program.steps[store] == :timer(source)
    or (program.steps[store] is :queue(step) | :counter(step, _) and source == Wire { step })
  claim program.past(Wire { step: store }, history) == program.past(source, history)

  if history.size > 0 {
    store_passes_on(program, store, source, history[..history.size - 1])
  }
}

spec fn are_opposite(a: [Verdict], b: [Verdict]) -> Bool {
  a.size == b.size and every tick in 0..a.size { a[tick] == b[tick].opposite() }
}

proof fn pasts_are_opposite(program: Program, wire: Wire, history: [Readings]) {
  claim are_opposite(program.past(wire, history), program.past(wire.opposite(), history))

  if history.size > 0 {
    pasts_are_opposite(program, wire, history[..history.size - 1])
  }
}

proof fn throughout_is_dual(a: [Verdict], b: [Verdict], span: Int) {
  require are_opposite(a, b)
  claim windows.throughout(a, span) == windows.within(b, span).opposite()
}

proof fn once_since_is_dual(a: [Verdict], b: [Verdict], anchor: [Verdict]) {
  require are_opposite(a, b)
  claim windows.once_since(a, anchor) == windows.ever_since(b, anchor).opposite()
}

proof fn tallies_swap(a: [Verdict], b: [Verdict], span: Int) {
  require are_opposite(a, b)
  claim windows.tally(a, span, :yes) == windows.tally(b, span, :no)
  claim windows.tally(a, span, :no) == windows.tally(b, span, :yes)

  if span > 0 { tallies_swap(a, b, span - 1) }
}
