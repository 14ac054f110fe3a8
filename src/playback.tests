// Compares the monitor and the direct evaluator with a slow model of README.md's table. The model
// reaches them only through the text of a rule, so this covers the parser too.
import random
import time
import ./direct { Evaluator }
import ./parser

// A rule's text, and its verdict at each tick: 0 for false, 1 for unknown and 2 for true.
type Model { text: Text, ranks: List<Int> }

const verdict_of_rank: List<Verdict> = [:no, :unknown, :yes]

fn Model.at(self, tick: Int) -> Int {
  if tick < 0 { 1 } else { @ranks[tick] }
}

// The ranks in a window, highest first.
fn Model.window(self, tick: Int, span: Int) -> List<Int> {
  List.filled_by(span, age => @at(tick - age)).sorted().reversed()
}

// The best of all the ticks at which `start` may have held, with `kept` at each later one.
fn best_start(now: Int, start: fn(Int) -> Int, kept: fn(Int) -> Int) -> Int {
  var best = 0, later = 2
  for tick in reverse -1..now + 1 {
    best = max(best, min(start(tick), later))
    later = min(later, kept(tick))
  }

  best
}

fn random_comparison(edit rng: random.Rng, history: [Readings]) -> Model {
  (sensor, relation, threshold) = (rng.below(2), rng.below(4), F64(rng.below(3)))
  Model {
    text: "s{sensor} {["<", "<=", ">", ">="][relation]} {threshold}",
    ranks: history.map(readings => {
      x = readings[sensor] else return 1
      if [x < threshold, x <= threshold, x > threshold, x >= threshold][relation] { 2 } else { 0 }
    }),
  }
}

fn random_model(edit rng: random.Rng, history: [Readings], depth: Int) -> Model {
  if depth == 0 { return random_comparison(edit rng, history) }
  other_depth = rng.below(depth)
  a = random_model(edit rng, history, depth - 1)
  b = random_model(edit rng, history, other_depth)
  span = 1 + rng.below(7)
  needed = 1 + rng.below(span)
  (p, q, size) = ("({a.text})", "({b.text})", history.size)
  match rng.below(9) {
    0 => Model("not {p}", size, t => 2 - a.at(t))
    1 => Model("{p} and {q}", size, t => min(a.at(t), b.at(t)))
    2 => Model("{p} or {q}", size, t => max(a.at(t), b.at(t)))
    3 => Model("{p} within {span}m", size, t => a.window(t, span)[0])
    4 => Model("{p} for {span}m", size, t => a.window(t, span)[span - 1])
    5 => Model("{p} for {needed}m of {span}m", size, t => a.window(t, span)[needed - 1])
    6 => Model("{p} {span}m ago", size, t => a.at(t - span))
    7 => Model("{p} ever since {q}", size, t => best_start(t, u => b.at(u), u => a.at(u)))
    else => Model(
      "{p} once since {q}",
      size,
      t => best_start(t, u => min(a.at(u), 2 - b.at(u)), u => 2 - b.at(u)),
    )
  }
}

fn Model.new(text: Str, size: Int, rank: fn(Int) -> Int) -> Model {
  Model { text, ranks: List.filled_by(size, tick => rank(tick)) }
}

// Levels and outages come in runs, so that long windows are sometimes filled.
fn random_history(edit rng: random.Rng) -> List<Readings> {
  run_length = 1 + rng.below(8)
  var history = List<Readings>(), readings: Readings = [0.0, 2.0]
  for _ in 0..60 {
    for edit reading in readings {
      if rng.below(run_length) > 0 { continue }
      reading = if rng.below(5) == 0 { none } else { F64(rng.below(3)) }
    }

    history.push(readings)
  }

  history
}

// Reads the history back from CSV. A tick with no readings gets no row, except at either end.
fn recorded(history: [Readings], book: Rulebook) -> Recording {
  var text = "time,s0,s1"
  for tick, readings in history {
    if 0 < tick < history.size - 1 and readings.all(reading => reading is none) { continue }
    cells = readings.map(reading => if reading is some(level) { "{level}" } else { "" })
    text += "\n{time.format(Moment.from_seconds(60 * tick))},{cells.join(",")}"
  }

  recording.read(text, book, 1h)
}

test "nested rules that share parts agree with the model at every tick" (seed: u32) {
  var rng = random.new(seed)
  history = random_history(edit rng)
  var text = "tick 1m sensor s0, s1", models = List<Model>()
  for rule, depth in [1, 1, 1, 2, 3, 4] {
    models.push(random_model(edit rng, history, depth))
    text += "\nrule r{rule} = {models[rule].text}"
  }

  book = parser.parse(text)
  program = compiler.compile(book)
  series = recorded(history, book)
  var playback = Playback(program, series), evaluator = Evaluator(book)
  for tick, readings in history {
    expect playback.advance()
    evaluator.tick(readings)
    expect playback.monitor.held_values() == program.declared_values()
    for rule, model in models {
      expected = verdict_of_rank[model.at(tick)]
      expect playback.verdict(rule) == expected and evaluator.verdict(rule) == expected
    }
  }

  expect not playback.advance()
}

test "a station that has heard nothing says unknown to every rule" (seed: u32) {
  var rng = random.new(seed)
  silence: List<Readings> = List.filled(30, [none, none])
  book = parser.parse("tick 1m sensor s0, s1 rule r = {random_model(edit rng, [], 3).text}")
  series = recorded(silence, book)
  var playback = Playback(compiler.compile(book), series)
  while playback.advance() { expect playback.verdict(0) == :unknown }
  expect playback.ticks == 30
}
