// The update program that a station runs once for each tick, and the memory that it declares.
import ./reading { Comparison, Readings }
import ./timer { Span }
import ./verdict { Verdict, both }
import ./windows

// A step's verdict, or its opposite. So `not` needs no step, and two of them cancel out.
pub data Wire { step: Size, is_negated: Bool = false }

pub fn Wire.opposite(self) -> Wire { Wire { step: @step, is_negated: not @is_negated } }

// A timer, a queue or a counter records a verdict and passes it on. Reading one is a separate
// step, so that windows of different lengths can share it.
pub type Step =
  | compare(Comparison)
  | both(Wire, Wire)
  | timer(Wire)
  | within(timer: Size, span: Span)
  | queue(source: Size)
  | ago(queue: Size, age: Span)
  | counter(queue: Size, span: Span)
  | at_least(counter: Size, needed: Span, span: Span)
  | latch(held: Wire, anchor: Wire)

pub fn Step.reads_only_before(self, at: Int) -> Bool {
  match self {
    :compare(_) => true
    :timer(a) => a.step < at
    :both(a, b) | :latch(a, b) => a.step < at and b.step < at
    :within(a, _) | :queue(a) | :ago(a, _) | :counter(a, _) | :at_least(a, _, _) => a < at
  }
}

// The step reads the right kinds of step, and looks no further back than they reach.
pub fn Step.fits(self, steps: [Step], reaches: [Span], sensor_count: Size) -> Bool {
  match self {
    :compare(comparison) => comparison.sensor < sensor_count
    :timer(a) => gives_verdict(steps, a.step)
    :queue(a) => gives_verdict(steps, a)
    :both(a, b) | :latch(a, b) => gives_verdict(steps, a.step) and gives_verdict(steps, b.step)
    :within(a, span) =>
      steps.get(a) is some(:timer(_)) and reaches.get(a) is some(reach) and span <= reach
    :ago(a, span) | :counter(a, span) =>
      steps.get(a) is some(:queue(_)) and reaches.get(a) is some(reach) and span <= reach
    :at_least(a, _, span) => steps.get(a) is some(:counter(_, counted)) and counted == span
  }
}

fn gives_verdict(steps: [Step], at: Size) -> Bool {
  steps.get(at) is some(step) and step is not :timer(_) | :queue(_) | :counter(_, _)
}

pub data Program {
  sensor_count: Size,
  steps: List<Step>,
  // For each step that's a timer or a queue, the longest window that reads it.
  reaches: List<Span>,
  wires: List<Wire?>,   // For each of the rulebook's conditions, its wire, if a rule needs it.
  outputs: List<Wire>,  // For each rule, its wire.
}
  where reaches.size == steps.size,
    every at, step in steps { step.reads_only_before(at) },
    every step in steps { step.fits(steps, reaches, sensor_count) },
    every wire in outputs { gives_verdict(steps, wire.step) }

// The memory requirement: how many numbers and verdicts a monitor may hold.
pub fn Program.declared_values(self) -> Int {
  claim result == range_list(0, @steps.size).sum(at => @values_of(at))

  var total = 0
  for at in 0..@steps.size { total += @values_of(at) }
  total
}

pub fn Program.values_of(self, at: Size) -> Int {
  require at < @steps.size

  match @steps[at] {
    :timer(_) | :counter(_, _) => 2
    :queue(_) => @reaches[at] + 2  // It also has a slot for the current tick, and a cursor.
    :compare(_) | :both(_, _) | :within(_, _) | :ago(_, _) | :at_least(_, _, _) | :latch(_, _) => 1
  }
}

// The verdict that a wire should carry after this history. The compiler's proof and the monitor's
// meet here.
pub spec fn Program.verdict(self, wire: Wire, history: [Readings]) -> Verdict {
  decreases (history.size, wire.step, 0)

  if history.size == 0 or wire.step >= @steps.size { return :unknown }
  plain = match @steps[wire.step] {
    :compare(comparison) => comparison.verdict(history[history.size - 1])
    :both(a, b) => both(@verdict(a, history), @verdict(b, history))
    :timer(a) => @verdict(a, history)
    :queue(step) | :counter(step, _) => @verdict(Wire { step }, history)
    :within(step, span) => windows.within(@past(Wire { step }, history), span)
    :ago(step, age) => windows.ago(@past(Wire { step }, history), age)
    :at_least(step, needed, span) => windows.at_least(@past(Wire { step }, history), needed, span)
    :latch(a, b) => windows.ever_since(@past(a, history), @past(b, history))
  }

  if wire.is_negated { plain.opposite() } else { plain }
}

// A wire's verdict at each tick of the history.
pub spec fn Program.past(self, wire: Wire, history: [Readings]) -> [Verdict] {
  decreases (history.size, wire.step, 1)
  claim result.size == history.size

  if history.size == 0 { return [] }
  @past(wire, history[..history.size - 1]) + [@verdict(wire, history)]
}
