// Makes random rules and histories for the other tests, with the verdicts that README.md's table
// gives them. It's slow and plain, and must share no logic with the code.
import random
import time
import ./reading { Readings }
import ./recording { Recording }
import ./rulebook { Rulebook }
import ./series_csv
import ./verdict { Verdict }

// `verdicts` has a list for each tick of the history, with a verdict for each rule.
pub data Sample { rules: Text, history: List<Readings>, verdicts: List<List<Verdict>> }

pub const declarations =
  "tick 1m sensor s0, s1, s2 from -0.5 to 2 step 0.25, s3 from 0.3 to 1.5 step 0.1"

// The ranges of s2 and s3, in thousandths.
type Scale { low: Int, high: Int, step: Int }

const scales: List<Scale?> = [
  none,
  none,
  Scale { low: -500, high: 2000, step: 250 },
  Scale { low: 300, high: 1500, step: 100 },
]

pub fn random_sample(seed: u32) -> Sample {
  var rng = random.new(seed)
  history = random_history(edit rng)
  var rules: Text = declarations, models = List<Model>()
  for rule, depth in [1, 1, 1, 2, 3, 4] {
    models.push(random_model(edit rng, history, depth))
    rules += "\nrule r{rule} = {models[rule].text}"
  }

  verdicts =
    List.filled_by(history.size, tick => models.map(model => verdict_of_rank[model.at(tick)]))
  Sample { rules, history, verdicts }
}

// Reads the history back from CSV.
pub fn recorded(history: [Readings], book: Rulebook) -> Recording {
  series_csv.read(series_text(history, first_second: 0), book, 1h)
}

// A tick with no readings gets no row, except at either end.
pub fn series_text(history: [Readings], first_second: Int) -> Text {
  var text = "time,s0,s1,s2,s3\n"
  for tick, readings in history {
    if 0 < tick < history.size - 1 and readings.all(reading => reading is none) { continue }
    cells = readings.map(reading => if reading is some(level) { "{level}" } else { "" })
    text += "{time.format(Moment.from_seconds(first_second + 60 * tick))},{cells.join(",")}\n"
  }

  text
}

// What `run --every` prints. It walks the clock a second at a time, from the midnight before the
// first row, and collects the verdicts of each period's ticks.
pub fn bulletin_text(sample: Sample, first_second: Int, period_seconds: Int) -> Text {
  last_second = first_second + 60 * (sample.verdicts.size - 1)
  rules = sample.verdicts[0].size
  var text = "time,{List.filled_by(rules, rule => "r{rule}").join(",")}\n"
  midnight = first_second - first_second.floor_mod(86_400)
  for start in midnight..=last_second by period_seconds {
    if start + period_seconds <= first_second { continue }
    var ticks = List<List<Verdict>>()
    for second in start..start + period_seconds {
      if (second - first_second) % 60 != 0 { continue }
      ticks.push(
        sample.verdicts.get((second - first_second) / 60) else List.filled(rules, Verdict.unknown)
      )
    }

    cells = List.filled_by(rules, rule => cell_text(ticks.map(verdicts => verdicts[rule])))
    text += "{time.Timestamp.of(Moment.from_seconds(start))},{cells.join(",")}\n"
  }

  text
}

fn cell_text(verdicts: [Verdict]) -> Text {
  if verdicts.has(:yes) { "true" } else if verdicts.has(:unknown) { "unknown" } else { "false" }
}

// What `run` and `check` print on standard error.
pub fn warnings_text(history: [Readings], first_second: Int) -> Text {
  var text = ""
  for sensor, range in scales {
    scale = range else continue
    for side in ["above", "below"] {
      var seconds = List<Int>()
      for tick, readings in history {
        level = thousandths(readings[sensor] else continue)
        is_beyond = if side == "above" { level > scale.high } else { level < scale.low }
        if is_beyond { seconds.push(first_second + 60 * tick) }
      }

      first = time.Timestamp.of(Moment.from_seconds(seconds.min() else continue))
      (noun, verb) = if seconds.size == 1 { ("reading", "is") } else { ("readings", "are") }
      text += "tremor: warning: {seconds.size} {noun} of s{sensor} {verb} {side} its range"
      text += ", first at {first}\n"
    }
  }

  text
}

// A rule's text, and its verdict at each tick: 0 for false, 1 for unknown and 2 for true.
pub type Model { pub text: Text, ranks: List<Int> }

const verdict_of_rank: List<Verdict> = [:no, :unknown, :yes]

fn Model.at(self, tick: Int) -> Int {
  if tick < 0 { 1 } else { @ranks[tick] }
}

// The ranks in a window, highest first.
fn Model.window(self, tick: Int, span: Int) -> List<Int> {
  List.filled_by(span, age => @at(tick - age)).sorted().reversed()
}

// The best of all the ticks at which `start` may have held, with `kept` at each later one.
fn best_start(now: Int, start: fn(Int) -> Int, kept: fn(Int) -> Int) -> Int {
  var best = 0, later = 2
  for tick in reverse -1..now + 1 {
    best = max(best, min(start(tick), later))
    later = min(later, kept(tick))
  }

  best
}

fn thousandths(level: F64) -> Int {
  (level * 1000.0).round().to_int() else panic("levels are small")
}

fn random_comparison(edit rng: random.Rng, history: [Readings]) -> Model {
  (sensor, relation, threshold) = (rng.below(4), rng.below(4), F64(rng.below(3)))
  Model {
    text: "s{sensor} {["<", "<=", ">", ">="][relation]} {threshold}",
    ranks: history.map(readings => {
      x = readings[sensor] else return 1
      if scales[sensor] is some(scale) and not scale.low <= thousandths(x) <= scale.high {
        return 1
      }

      if [x < threshold, x <= threshold, x > threshold, x >= threshold][relation] { 2 } else { 0 }
    }),
  }
}

// One side of an inequality, with its least and greatest value at each tick, in 420,000ths.
type Side { text: Text, limits: List<(Int, Int)> }

// Each window's length divides this, so that a mean is a whole number of its parts.
const parts = 420

fn random_measure(edit rng: random.Rng, history: [Readings]) -> Side {
  (sensor, span, is_mean) = (2 + rng.below(2), 1 + rng.below(7), rng.below(3) > 0)
  limits = List.filled_by(history.size, tick => {
    window = List.filled_by(span + 1, age => could_be(history, sensor, tick - age))
    (now, then, averaged) = (window[0], window[span], window[..span])
    if not is_mean { return (parts * (now.0 - then.1), parts * (now.1 - then.0)) }
    (parts * averaged.sum(level => level.0) / span, parts * averaged.sum(level => level.1) / span)
  })

  Side { text: "{if is_mean { "mean" } else { "change" }}(s{sensor}, {span}m)", limits }
}

// The least and the greatest that a reading counts as, in thousandths.
fn could_be(history: [Readings], sensor: Int, tick: Int) -> (Int, Int) {
  scale = scales[sensor] else panic("a measured sensor has a range")
  reading: F64? = if tick < 0 { none } else { history[tick][sensor] }
  level = thousandths(reading else return (scale.low, scale.high))
  if not scale.low <= level <= scale.high { return (scale.low, scale.high) }
  multiples = List.filled_by(41, count => (count - 20) * scale.step)
  nearest = multiples.sorted_by(multiple => ((multiple - level).abs(), -multiple.abs()))[0]
  (nearest, nearest)
}

fn random_inequality(edit rng: random.Rng, history: [Readings]) -> Model {
  (relation, form) = (rng.below(4), rng.below(3))
  hundredths = [25 * (rng.below(12) - 3), 100, 10 * (1 + rng.below(30))][form]
  left = random_measure(edit rng, history)
  right = random_measure(edit rng, history)
  number = "{F64(hundredths) / 100.0}"
  right_text = [number, right.text, "{number} * {right.text}"][form]
  Model("{left.text} {["<", "<=", ">", ">="][relation]} {right_text}", history.size, tick => {
    (a, b) = left.limits[tick]
    (c, d) = if form == 0 { (1000 * parts, 1000 * parts) } else { right.limits[tick] }
    gaps = [(a, c), (a, d), (b, c), (b, d)].map(((x, y)) => 100 * x - hundredths * y)
    trues = gaps.count(gap => [gap < 0, gap <= 0, gap > 0, gap >= 0][relation])
    if trues == gaps.size { 2 } else { min(trues, 1) }
  })
}

pub fn random_model(
  edit rng: random.Rng,
  history: [Readings],
  depth: Int,
  has_measures: Bool = true,
) -> Model {
  if depth == 0 and has_measures and rng.below(3) == 0 {
    return random_inequality(edit rng, history)
  }

  if depth == 0 { return random_comparison(edit rng, history) }
  other_depth = rng.below(depth)
  a = random_model(edit rng, history, depth - 1, has_measures)
  b = random_model(edit rng, history, other_depth, has_measures)
  span = 1 + rng.below(7)
  needed = 1 + rng.below(span)
  (p, q, size) = ("({a.text})", "({b.text})", history.size)
  match rng.below(9) {
    0 => Model("not {p}", size, t => 2 - a.at(t))
    1 => Model("{p} and {q}", size, t => min(a.at(t), b.at(t)))
    2 => Model("{p} or {q}", size, t => max(a.at(t), b.at(t)))
    3 => Model("{p} within {span}m", size, t => a.window(t, span)[0])
    4 => Model("{p} for {span}m", size, t => a.window(t, span)[span - 1])
    5 => Model("{p} for {needed}m of {span}m", size, t => a.window(t, span)[needed - 1])
    6 => Model("{p} {span}m ago", size, t => a.at(t - span))
    7 => Model("{p} ever since {q}", size, t => best_start(t, u => b.at(u), u => a.at(u)))
    else => Model(
      "{p} once since {q}",
      size,
      t => best_start(t, u => min(a.at(u), 2 - b.at(u)), u => 2 - b.at(u)),
    )
  }
}

fn Model.new(text: Str, size: Int, rank: fn(Int) -> Int) -> Model {
  Model { text, ranks: List.filled_by(size, tick => rank(tick)) }
}

// Levels and outages come in runs, so that long windows are sometimes filled.
fn random_history(edit rng: random.Rng) -> List<Readings> {
  run_length = 1 + rng.below(8)
  var history = List<Readings>(), readings: Readings = [0.0, 2.0, 1.0, 1.0]
  for _ in 0..60 {
    for sensor, scale in scales {
      if rng.below(run_length) > 0 { continue }
      readings[sensor] = if rng.below(5) == 0 { none } else { random_level(edit rng, scale) }
    }

    history.push(readings)
  }

  history
}

// A sensor with a range often reads one of its ends, or just beyond it.
fn random_level(edit rng: random.Rng, range: Scale?) -> F64 {
  scale = range else return F64(rng.below(3))
  near = [scale.low, scale.high, 1000, 25 * rng.below(80)][rng.below(4)]
  F64(near + 25 * (rng.below(5) - 2)) / 1000.0
}
