// The scientists' rules as they were written, and what they mean for a full history.
import ./inequality { Inequality }
import ./range { Range }
import ./reading { Comparison, Readings, Sensor }
import ./span { Span }
import ./verdict { Verdict, both, either }
import ./windows

// A position in a rulebook's conditions.
pub type Id = Size

pub type Condition =
  | compare(Comparison)                   // as in `x > 4.5`
  | compare_measures(Frozen<Inequality>)  // as in `mean(x, 10m) > 4.5`
  | opposite(Id)
  | both(Id, Id)
  | either(Id, Id)
  | within(Id, Span)
  | throughout(Id, Span)
  | ago(Id, Span)
  | at_least(counted: Id, needed: Span, span: Span)
  | ever_since(held: Id, anchor: Id)
  | once_since(event: Id, anchor: Id)

// A condition reads only earlier ones, and asks no more of a window than it holds.
pub fn Condition.is_valid_at(self, id: Int) -> Bool {
  match self {
    :compare(_) | :compare_measures(_) => true
    :opposite(a) | :within(a, _) | :throughout(a, _) | :ago(a, _) => a < id
    :at_least(a, needed, span) => a < id and needed <= span
    :both(a, b) | :either(a, b) | :ever_since(a, b) | :once_since(a, b) => a < id and b < id
  }
}

// The condition reads only these sensors, and has the ranges that they declare.
pub fn Condition.suits(self, sensors: [Sensor]) -> Bool {
  match self {
    :compare(c) => declares(sensors, c.sensor, c.range)
    :compare_measures(inequality) => {
      (left, right) = inequality.terms.gauges()
      declares(sensors, left.sensor, left.range) and declares(sensors, right.sensor, right.range)
    }
    else => true
  }
}

fn declares(sensors: [Sensor], sensor: Size, range: Frozen<Range>?) -> Bool {
  sensor < sensors.size and sensors[sensor].range == range
}

pub data Named { name: Text, condition: Id }

// The limit is a Duration's, which is about 36,000 years.
pub type TickMs = Int where 1 <= it <= (1 << 60) / 1000

// The conditions are a list and not a tree, so a name that's used twice doesn't double their size.
pub data Rulebook {
  tick_ms: TickMs,
  sensors: List<Sensor>,
  conditions: List<Condition>,
  lets: List<Named> = [],
  rules: List<Named>,  // These are the conditions whose verdicts are reported.
}
  where every id, condition in conditions { condition.is_valid_at(id) },
    every condition in conditions { condition.suits(sensors) },
    every named in lets { named.condition < conditions.size },
    every rule in rules { rule.condition < conditions.size }

pub fn Rulebook.tick(self) -> Duration {
  claim result.micros() == 1000 * @tick_ms

  Duration.from_ms(@tick_ms)
}

// The verdict that the full history gives a condition at its last tick.
pub spec fn Rulebook.verdict(self, id: Int, history: [Readings]) -> Verdict {
  decreases (history.size, max(id, 0), 0)

  if history.size == 0 or not 0 <= id < @conditions.size { return :unknown }
  match @conditions[id] {
    :compare(comparison) => comparison.verdict(history[history.size - 1])
    :compare_measures(inequality) => inequality.terms.verdict(history)
    :opposite(a) => @verdict(a, history).opposite()
    :both(a, b) => both(@verdict(a, history), @verdict(b, history))
    :either(a, b) => either(@verdict(a, history), @verdict(b, history))
    :within(a, span) => windows.within(@past(a, history), span)
    :throughout(a, span) => windows.throughout(@past(a, history), span)
    :ago(a, age) => windows.ago(@past(a, history), age)
    :at_least(a, needed, span) => windows.at_least(@past(a, history), needed, span)
    :ever_since(a, b) => windows.ever_since(@past(a, history), @past(b, history))
    :once_since(a, b) => windows.once_since(@past(a, history), @past(b, history))
  }
}

// A condition's verdict at each tick of the history.
pub spec fn Rulebook.past(self, id: Int, history: [Readings]) -> [Verdict] {
  decreases (history.size, max(id, 0), 1)
  claim result.size == history.size

  if history.size == 0 { return [] }
  @past(id, history[..history.size - 1]) + [@verdict(id, history)]
}
