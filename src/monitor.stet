// Runs an update program. All of its memory is made at the start.
import ./counter { Counter }
import ./latch { Latch }
import ./measure { Bounds }
import ./program { Program, Step, Wire }
import ./queue { Queue }
import ./range { Steps }
import ./reading { Readings }
import ./running_bounds
import ./span { Span }
import ./timer { Timer }
import ./verdict { Verdict, both }

// The memory of one step.
type Cell =
  | verdict(Verdict)
  | timer(Timer)
  | queue(Queue<Verdict>)
  | counter(Counter)
  | latch(Latch)
  | readings(Queue<Steps?>)
  | bounds(Bounds)

pub type Monitor {
  pub readonly program: Program,
  cells: List<Cell>,
  pub readonly history: ProofOnly<List<Readings>>,
}
  claim @cells.size == @program.steps.size
  claim every at, cell in @cells { cell.suits(@program.steps[at], @program.reaches[at]) }
  claim every at, cell in @cells { cell.is_current(@program, at, @history) }

pub fn Monitor.new(program: Program) -> Monitor {
  claim identical(result.program, program) and result.history.size == 0

  cells = List.filled_by(program.steps.size, at => Cell.new(program.steps[at], program.reaches[at]))
  Monitor { program, cells, history: proof_only([]) }
}

pub fn Monitor.tick(edit self, readings: Readings) {
  require readings.size == @program.sensor_count
  claim identical(@history, old @history + [readings]) and identical(@program, old @program)
  claim never allocates
  claim never panics

  spec history = @history + [readings]
  prove identical(history[..history.size - 1], @history)
  for at, step in @program.steps {
    invariant @cells.size == @program.steps.size
    invariant every i, cell in @cells { cell.suits(@program.steps[i], @program.reaches[i]) }
    invariant every done in 0..at { @cells[done].is_current(@program, done, history) }
    invariant every left in at..@cells.size { @cells[left].is_current(@program, left, @history) }

    update(edit @cells[at], step, @cells[..at], readings, proof_only(history))
    prove @cells[at].is_current(@program, at, history) by { cases step }
  }

  @history = proof_only(history)
}

pub fn Monitor.verdict(self, rule: Size) -> Verdict {
  require rule < @program.outputs.size
  claim result == @program.verdict(@program.outputs[rule], @history)

  read_wire(@cells, @program.outputs[rule])
}

// Counts the numbers and verdicts that the monitor holds now.
pub fn Monitor.held_values(self) -> Int {
  // The monitor never holds more values than the compiler declared, or fewer.
  claim if @program.declared_values() returns declared { result == declared }

  @cells.sum(cell => cell.values())
}

fn Cell.new(step: Step, reach: Span) -> Cell {
  match step {
    :timer(_) => :timer(Timer(reach))
    :queue(_) => :queue(Queue(reach, blank: Verdict.unknown))
    :readings(_) => :readings(Queue<Steps?>(reach, blank: none))
    :counter(_, span) => :counter(Counter(span))
    :measure(_, measure) => :bounds(measure.widest())
    :latch(_, _) => :latch(Latch())
    :compare(_)
      | :compare_measures(_, _, _)
      | :both(_, _)
      | :within(_, _)
      | :ago(_, _)
      | :at_least(_, _, _) => :verdict(:unknown)
  }
}

fn Cell.values(self) -> Int {
  match self {
    :verdict(_) | :latch(_) => 1
    :timer(_) | :counter(_) | :bounds(_) => 2
    :queue(queue) => queue.slots.size + 1
    :readings(queue) => queue.slots.size + 1
  }
}

// The cell has the kind and the size that its step calls for.
spec fn Cell.suits(self, step: Step, reach: Int) -> Bool {
  match self {
    :verdict(_) => step is not :timer(_) | :queue(_) | :counter(_, _) | :latch(_, _)
      and step is not :readings(_) | :measure(_, _)
    :timer(timer) => step is :timer(_) and timer.limit == reach
    :queue(queue) =>
      step is :queue(_) and queue.slots.size == reach + 1 and queue.blank == Verdict.unknown
    :counter(counter) => step is :counter(_, span) and counter.span == span
    :latch(_) => step is :latch(_, _)
    :readings(queue) =>
      step is :readings(_) and queue.slots.size == reach + 1 and identical(queue.blank, none)
    :bounds(_) => step is :measure(_, _)
  }
}

// The cell has seen just what its step should have seen in this history.
spec fn Cell.is_current(self, program: Program, at: Size, history: [Readings]) -> Bool {
  wire = Wire { step: at }
  match self {
    :verdict(verdict) => verdict == program.verdict(wire, history)
    :timer(timer) => timer.past == program.past(wire, history)
    :queue(queue) => queue.past == program.past(wire, history)
    :counter(counter) => counter.past == program.past(wire, history)
    :latch(latch) => program.steps.get(at) is some(:latch(held, anchor))
      and latch.past == program.past(held, history)
      and latch.anchors == program.past(anchor, history)
    :readings(queue) =>
      program.steps.get(at) is some(:readings(gauge)) and queue.past == gauge.past(history)
    :bounds(bounds) =>
      program.steps.get(at) is some(:measure(_, measure)) and measure.is_current(bounds, history)
  }
}

inline fn update(
  edit cell: Cell,
  step: Step,
  earlier: [Cell],
  readings: Readings,
  history: ProofOnly<List<Readings>>,
) {
  match step {
    :compare(comparison) => cell.set(comparison.judge(readings[comparison.sensor]))
    :both(a, b) => cell.set(both(read_wire(earlier, a), read_wire(earlier, b)))
    :timer(source) => {
      :timer(timer) = edit cell else miswired()
      timer.record(read_wire(earlier, source))
    }
    :within(at, span) => {
      :timer(timer) = earlier[at] else miswired()
      cell.set(timer.within(span))
    }
    :queue(source) => {
      :queue(queue) = edit cell else miswired()
      queue.record(read_wire(earlier, Wire { step: source }))
    }
    :ago(at, age) => {
      :queue(queue) = earlier[at] else miswired()
      cell.set(queue.ago(age))
    }
    :counter(at, _) => {
      :queue(queue) = earlier[at] else miswired()
      :counter(counter) = edit cell else miswired()
      counter.slide(queue)
    }
    :at_least(at, needed, _) => {
      :counter(counter) = earlier[at] else miswired()
      cell.set(counter.at_least(needed))
    }
    :latch(held, anchor) => {
      :latch(latch) = edit cell else miswired()
      latch.record(read_wire(earlier, held), read_wire(earlier, anchor))
    }
    :readings(gauge) => {
      :readings(queue) = edit cell else miswired()
      queue.record(gauge.range.round(readings[gauge.sensor]))
    }
    :measure(at, measure) => {
      :readings(queue) = earlier[at] else miswired()
      :bounds(bounds) = edit cell else miswired()
      bounds = running_bounds.slide(measure, bounds, queue)
    }
    :compare_measures(a, b, inequality) => {
      right: Bounds? = if b is some(at) { read_bounds(earlier[at]) } else { none }
      cell.set(inequality.judge(read_bounds(earlier[a]), right, history))
    }
  }
}

inline fn Cell.set(edit self, verdict: Verdict) {
  :verdict(held) = edit self else miswired()
  held = verdict
}

inline fn read_wire(cells: [Cell], wire: Wire) -> Verdict {
  plain = match cells[wire.step] {
    :verdict(verdict) => verdict
    :latch(latch) => latch.verdict
    :timer(_) | :queue(_) | :counter(_) | :readings(_) | :bounds(_) => miswired()
  }

  if wire.is_negated { plain.opposite() } else { plain }
}

inline fn read_bounds(cell: Cell) -> Bounds {
  :bounds(bounds) = cell else miswired()
  bounds
}

fn miswired() -> never { panic("each step of a Program fits the steps that it reads") }
