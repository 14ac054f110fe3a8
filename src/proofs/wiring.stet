// Why the compiler never stops on valid rules. A needed condition's operands are needed too, so
// they have wires by the time it's lowered. Each new step reads earlier steps of the right kinds,
// and each timer and queue is then made to reach as far as the steps that read it.
part of compiler

spec fn has_operands(is_needed: [Bool], condition: Condition) -> Bool {
  match condition {
    :compare(_) | :compare_measures(_) => true
    :opposite(a) | :within(a, _) | :throughout(a, _) | :ago(a, _) | :at_least(a, _, _) =>
      is_needed.get(a) == true
    :both(a, b) | :either(a, b) | :ever_since(a, b) | :once_since(a, b) =>
      is_needed.get(a) == true and is_needed.get(b) == true
  }
}

spec fn can_lower(condition: Condition, wires: [Wire?]) -> Bool {
  match condition {
    :compare(_) | :compare_measures(_) => true
    :opposite(a) | :within(a, _) | :throughout(a, _) | :ago(a, _) => wire_at(wires, a) is not none
    :at_least(a, needed, span) => wire_at(wires, a) is not none and needed <= span
    :both(a, b) | :either(a, b) | :ever_since(a, b) | :once_since(a, b) =>
      wire_at(wires, a) is not none and wire_at(wires, b) is not none
  }
}

spec fn has_sensors(condition: Condition, sensor_count: Int) -> Bool {
  match condition {
    :compare(comparison) => comparison.sensor < sensor_count
    :compare_measures(inequality) => {
      (left, right) = inequality.terms.gauges()
      left.sensor < sensor_count and right.sensor < sensor_count
    }
    else => true
  }
}

spec fn is_wired(steps: [Step], sensor_count: Int) -> Bool {
  every at, step in steps {
    step.reads_only_before(at) and has_inputs(steps, step, sensor_count)
  }
}

spec fn has_inputs(steps: [Step], step: Step, sensor_count: Int) -> Bool {
  match step {
    :compare(comparison) => comparison.sensor < sensor_count
    :timer(a) => is_readable(steps, a.step)
    :queue(a) => is_readable(steps, a)
    :both(a, b) | :latch(a, b) => is_readable(steps, a.step) and is_readable(steps, b.step)
    :within(a, _) => steps.get(a) is some(:timer(_))
    :ago(a, _) | :counter(a, _) => steps.get(a) is some(:queue(_))
    :at_least(a, _, span) => steps.get(a) is some(:counter(_, counted)) and counted == span
    :readings(gauge) => gauge.sensor < sensor_count
    :measure(a, measure) => can_measure(steps, a, measure)
    :compare_measures(a, b, inequality) =>
      is_measure(steps, a, inequality.terms.left) and is_measure(steps, b, inequality.terms.right)
  }
}

spec fn is_readable(steps: [Step], at: Int) -> Bool {
  steps.get(at) is some(step)
    and step is not :timer(_) | :queue(_) | :counter(_, _) | :readings(_) | :measure(_, _)
}

spec fn is_in_reach(step: Step, reaches: [Span]) -> Bool {
  if step is :within(store, span) | :ago(store, span) | :counter(store, span) {
    reaches.get(store) is some(reach) and span <= reach
  } else if step is :measure(store, measure) {
    reaches.get(store) is some(reach) and measure.span <= reach
  } else {
    true
  }
}
