// The update program that a station runs once for each tick, and the memory that it declares.
import ./inequality { Inequality }
import ./measure { Gauge, Measure }
import ./reading { Comparison, Readings }
import ./span { Span }
import ./verdict { Verdict, both }
import ./windows

// A step's verdict, or its opposite. So `not` needs no step, and two of them cancel out.
pub data Wire { step: Size, is_negated: Bool = false }

pub fn Wire.opposite(self) -> Wire { Wire { step: @step, is_negated: not @is_negated } }

// A timer, a queue or a counter records a verdict and passes it on. Reading one is a separate
// step, so that windows of different lengths can share it. A queue of readings and a measure hold
// numbers, and have no verdict.
pub type Step =
  | compare(Comparison)
  | both(Wire, Wire)
  | timer(Wire)
  | within(timer: Size, span: Span)
  | queue(source: Size)
  | ago(queue: Size, age: Span)
  | counter(queue: Size, span: Span)
  | at_least(counter: Size, needed: Span, span: Span)
  | latch(held: Wire, anchor: Wire)
  | readings(Gauge)
  | measure(readings: Size, Measure)
  | compare_measures(left: Size, right: Size?, Frozen<Inequality>)  // Frozen keeps each step small.

// The timer or the queue that the step reads, if any, and how many ticks it looks back there.
pub fn Step.look_back(self) -> (Size, Span)? {
  match self {
    :within(store, span) | :ago(store, span) | :counter(store, span) => (store, span)
    :measure(store, measure) => (store, measure.span)
    :compare(_)
      | :compare_measures(_, _, _)
      | :both(_, _)
      | :at_least(_, _, _)
      | :latch(_, _)
      | :timer(_)
      | :queue(_)
      | :readings(_) => none
  }
}

pub fn Step.reads_only_before(self, at: Int) -> Bool {
  match self {
    :compare(_) | :readings(_) => true
    :timer(a) => a.step < at
    :both(a, b) | :latch(a, b) => a.step < at and b.step < at
    :within(a, _) | :queue(a) | :ago(a, _) | :counter(a, _) | :at_least(a, _, _) => a < at
    :measure(a, _) => a < at
    :compare_measures(a, b, _) => a < at and (b else a) < at
  }
}

// The step reads the right kinds of step, and looks no further back than they reach.
pub fn Step.fits(self, steps: [Step], reaches: [Span], sensor_count: Size) -> Bool {
  match self {
    :compare(comparison) => comparison.sensor < sensor_count
    :timer(a) => gives_verdict(steps, a.step)
    :queue(a) => gives_verdict(steps, a)
    :both(a, b) | :latch(a, b) => gives_verdict(steps, a.step) and gives_verdict(steps, b.step)
    :within(a, span) =>
      steps.get(a) is some(:timer(_)) and reaches.get(a) is some(reach) and span <= reach
    :ago(a, span) | :counter(a, span) =>
      steps.get(a) is some(:queue(_)) and reaches.get(a) is some(reach) and span <= reach
    :at_least(a, _, span) => steps.get(a) is some(:counter(_, counted)) and counted == span
    :readings(gauge) => gauge.sensor < sensor_count
    :measure(a, measure) =>
      can_measure(steps, a, measure) and reaches.get(a) is some(reach) and measure.span <= reach
    :compare_measures(a, b, inequality) =>
      is_measure(steps, a, inequality.terms.left) and is_measure(steps, b, inequality.terms.right)
  }
}

pub fn can_measure(steps: [Step], readings: Size, measure: Measure) -> Bool {
  steps.get(readings) is some(:readings(gauge))
    and gauge == measure.gauge
    and measure.magnitude() <= Int.max_value()
}

// The step at this position computes this measure, or else there's neither.
pub fn is_measure(steps: [Step], position: Size?, measure: Measure?) -> Bool {
  at = position else return measure is none
  steps.get(at) is some(:measure(_, computed)) and measure == computed
}

fn gives_verdict(steps: [Step], at: Size) -> Bool {
  steps.get(at) is some(step)
    and step is not :timer(_) | :queue(_) | :counter(_, _) | :readings(_) | :measure(_, _)
}

pub data Program {
  sensor_count: Size,
  steps: List<Step>,
  // For each step that's a timer or a queue, the longest window that reads it.
  reaches: List<Span>,
  wires: List<Wire?>,   // For each of the rulebook's conditions, its wire, if a rule needs it.
  outputs: List<Wire>,  // For each rule, its wire.
}
  where reaches.size == steps.size,
    every at, step in steps { step.reads_only_before(at) },
    every step in steps { step.fits(steps, reaches, sensor_count) },
    every wire in outputs { gives_verdict(steps, wire.step) }

// The memory requirement: how many numbers and verdicts a monitor may hold.
pub fn Program.declared_values(self) -> Int {
  claim result == range_list(0, @steps.size).sum(at => @values_of(at))

  var total = 0
  for at in 0..@steps.size { total += @values_of(at) }
  total
}

pub fn Program.values_of(self, at: Size) -> Int {
  require at < @steps.size

  match @steps[at] {
    :timer(_) | :counter(_, _) | :measure(_, _) => 2
    // A queue also has a slot for the current tick, and a cursor.
    :queue(_) | :readings(_) => @reaches[at] + 2
    :compare(_)
      | :compare_measures(_, _, _)
      | :both(_, _)
      | :within(_, _)
      | :ago(_, _)
      | :at_least(_, _, _)
      | :latch(_, _) => 1
  }
}

// The verdict that a wire should carry after this history. The compiler's proof and the monitor's
// meet here.
pub spec fn Program.verdict(self, wire: Wire, history: [Readings]) -> Verdict {
  decreases (history.size, wire.step, 0)

  if history.size == 0 or wire.step >= @steps.size { return :unknown }
  plain = match @steps[wire.step] {
    :compare(comparison) => comparison.verdict(history[history.size - 1])
    :both(a, b) => both(@verdict(a, history), @verdict(b, history))
    :timer(a) => @verdict(a, history)
    :queue(step) | :counter(step, _) => @verdict(Wire { step }, history)
    :within(step, span) => windows.within(@past(Wire { step }, history), span)
    :ago(step, age) => windows.ago(@past(Wire { step }, history), age)
    :at_least(step, needed, span) => windows.at_least(@past(Wire { step }, history), needed, span)
    :latch(a, b) => windows.ever_since(@past(a, history), @past(b, history))
    :readings(_) | :measure(_, _) => :unknown
    :compare_measures(_, _, inequality) => inequality.terms.verdict(history)
  }

  if wire.is_negated { plain.opposite() } else { plain }
}

// A wire's verdict at each tick of the history.
pub spec fn Program.past(self, wire: Wire, history: [Readings]) -> [Verdict] {
  decreases (history.size, wire.step, 1)
  claim result.size == history.size

  if history.size == 0 { return [] }
  @past(wire, history[..history.size - 1]) + [@verdict(wire, history)]
}
