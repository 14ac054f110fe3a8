// Follows a printed update program by hand, as README.md explains it. It has only the text to go
// on, and must share no logic with the monitor.
import ./level { Level }
import ./verdict { Verdict }

// Verdicts are kept as ranks, so that `and` is the lesser of two, and `or` the greater.
const no = 0
const unknown = 1
const yes = 2
const missing = Int.min_value()  // In a queue of readings.
const verdict_of_rank: List<Verdict> = [:no, :unknown, :yes]

// `words` are those after the name and its `=` or `:`.
type Line { name: Text, words: List<Text> }

type Limits { first: F64, second: F64, step: F64 }

pub type ListingReader {
  steps: List<Line> = [],
  ranges: Map<Text, Limits> = Map(),
  outputs: List<Line> = [],
  // Every value that each step holds. Nothing else lasts from one tick to the next.
  memory: Map<Text, List<Int>> = Map(),
  pub readonly printed_counts: List<Int> = [],
  pub readonly printed_total: Int,
}

pub fn ListingReader.new(listing: Str) -> ListingReader {
  (steps, ranges, outputs, total) = match listing.split_text("\n\n") {
    [steps, ranges, outputs, total] => (steps, ranges, outputs, total)
    [steps, outputs, total] => (steps, "Ranges", outputs, total)
    else => panic("a listing has three parts, and perhaps its ranges")
  }

  var reader = ListingReader { printed_total: number(words_of(total)[1]) }
  for text in ranges.lines()[1..] {
    [sensor, "from", first, "to", second, "step", step] =
      words_of(text.trim_prefix("  sensor ")) else panic("expected a range")
    reader.ranges[sensor] = Limits { first: real(first), second: real(second), step: real(step) }
  }

  for text in steps.lines()[2..] {
    words = words_of(text)
    step = Line { name: words[1], words: words[2..] }
    reader.printed_counts.push(number(words[0]))
    reader.memory[step.name] = reader.first_values(step)
    reader.steps.push(step)
  }

  for text in outputs.lines()[1..] {
    if reader.memory.has(words_of(text)[0]) { panic("this name now has two meanings") }
    words = words_of(text.trim_prefix("  rule "))
    reader.outputs.push(Line { name: words[0], words: words[1..] })
  }

  reader
}

// Drops comments and punctuation, and joins `not` to the name after it as `!`.
fn words_of(line: Str) -> List<Text> {
  var text: Text = line.cut('#').0.replace(",", "")
  for mark in [" = ", ":", "(", ")", "[", "]"] { text = text.replace(mark, " ") }
  text.replace(" not ", " !").words().map(word => "{word}")
}

fn number(word: Str) -> Int { word.to_int() else panic("expected a whole number") }

fn real(word: Str) -> F64 { word.to_float() else panic("expected a number") }

fn ListingReader.first_values(self, step: Line) -> List<Int> {
  match step.words {
    ["ticks", "since", _, "up", "to", limit] => [number(limit), 0]
    ["push", _, "keep", "ages", "0", "to", age] => List.filled(number(age) + 1, unknown) + [0]
    ["push", .., "in", "steps", "keep", "ages", "0", "to", age] =>
      List.filled(number(age) + 1, missing) + [0]
    ["add", queue, _, "drop", _, age] if queue.starts_with("readings") =>
      @ends(queue).map(end => number(age) * end)
    ["add", _, _, "drop", _, _] | [_, _, "-", _, _] => [0, 0]
    else => [unknown]
  }
}

pub fn ListingReader.tick(edit self, levels: Map<Text, Level?>) {
  for step in @steps { @memory[step.name] = @next_values(step, levels) }
}

fn ListingReader.next_values(self, step: Line, levels: Map<Text, Level?>) -> List<Int> {
  own = @values(step.name)
  if step.words.any(word => @is_measure(word)) and step.words[0] is not "sensor" | "push" {
    return [@compare_measures(step.words)]
  }

  match step.words {
    ["push", .., sensor, "in", "steps", "keep", "ages", "0", "to", _] => pushed(
      own,
      @reading(sensor, levels).map(level => @ranges[sensor].in_steps(level)) else missing,
    )
    ["add", queue, age, "drop", same_queue, last_age] if queue.starts_with("readings") => {
      (added, dropped) = (@could_be(queue, age), @could_be(same_queue, last_age))
      [own[0] + added[0] - dropped[0], own[1] + added[1] - dropped[1]]
    }
    [queue, age, "-", same_queue, last_age] => {
      (now, then) = (@could_be(queue, age), @could_be(same_queue, last_age))
      [now[0] - then[1], now[1] - then[0]]
    }
    [a, "and", b] => [min(@rank(a), @rank(b))]
    [a, "or", b, "and", c] => [max(@rank(a), min(@rank(b), @rank(c)))]
    ["ticks", "since", input, "up", "to", limit] => [
      if @rank(input) == yes { 0 } else { min(own[0] + 1, number(limit)) },
      if @rank(input) != no { 0 } else { min(own[1] + 1, number(limit)) },
    ]
    [timer, "<", n] if @memory.has(timer) => [@values(timer).count(age => age < number(n))]
    ["push", input, "keep", "ages", "0", "to", _] => pushed(own, @rank(input))
    [queue, age] => [@queued(queue, age)]
    ["add", queue, age, "drop", same_queue, last_age] => {
      (added, dropped) = ([@queued(queue, age)], [@queued(same_queue, last_age)])
      [
        own[0] + added.count(rank => rank == yes) - dropped.count(rank => rank == yes),
        own[1] + added.count(rank => rank == no) - dropped.count(rank => rank == no),
      ]
    }
    [counter, ">=", n] if @memory.has(counter) => {
      counts = @values(counter)
      [[counts[0], @window_of(counter) - counts[1]].count(count => count >= number(n))]
    }
    [sensor, relation, threshold] | ["sensor", sensor, relation, threshold] => [
      compared(@reading(sensor, levels), relation, threshold),
    ]
    else => panic("README.md doesn't explain this step")
  }
}

fn ListingReader.reading(self, sensor: Str, levels: Map<Text, Level?>) -> Level? {
  level = try (levels.get(sensor) else panic("there's no such sensor"))
  limits = @ranges.get(sensor) else return level
  if level < limits.first or level > limits.second { none } else { level }
}

// The tests' levels are short decimals, so one that's this near to a tie is one.
fn Limits.in_steps(self, level: F64) -> Int {
  (level / @step * 1.000000001).round().to_int() else panic("levels are small")
}

// The ends of the range that a queue's readings have, in steps.
fn ListingReader.ends(self, queue: Str) -> List<Int> {
  step = @steps.first_where(line => line.name == queue) else panic("there's no such queue")
  [.., sensor, "in", "steps", "keep", "ages", "0", "to", _] =
    step.words else panic("expected readings")
  limits = @ranges[sensor]
  [limits.in_steps(limits.first), limits.in_steps(limits.second)]
}

fn ListingReader.could_be(self, queue: Str, age: Str) -> List<Int> {
  kept = @queued(queue, age)
  if kept == missing { @ends(queue) } else { [kept, kept] }
}

fn ListingReader.is_measure(self, word: Str) -> Bool {
  @memory.has(word) and (word.starts_with("sum") or word.starts_with("change"))
}

fn ListingReader.compare_measures(self, words: [Text]) -> Int {
  at = words.find_where(word => word is "<" | ">") else panic("expected < or >")
  (left, right) = (@side(words[..at]), @side(words[at + 1..]))
  answers = left.flat_map(a => right.map(b => if words[at] == "<" { a < b } else { a > b }))
  if not answers.has(false) { yes } else if answers.has(true) { unknown } else { no }
}

fn ListingReader.side(self, words: [Text]) -> List<Int> {
  match words {
    [weight, "*", name] => @values(name).map(value => number(weight) * value)
    [word] => if @is_measure(word) { @values(word) } else { [number(word)] }
    else => panic("README.md doesn't explain this side")
  }
}

fn compared(reading: Level?, relation: Str, threshold: Str) -> Int {
  level = reading else return unknown
  limit = real(threshold)
  holds = match relation {
    "<" => level < limit
    ">" => level > limit
    else => panic("expected < or >")
  }

  if holds { yes } else { no }
}

// A queue's last value is its cursor.
fn pushed(queue: [Int], rank: Int) -> List<Int> {
  var slots = copy queue[..queue.size - 1]
  cursor = (queue[slots.size] + 1) % slots.size
  slots[cursor] = rank
  slots + [cursor]
}

fn ListingReader.queued(self, name: Str, age: Str) -> Int {
  queue = @values(name)
  slots = queue.size - 1
  if number(age) >= slots { panic("the queue doesn't keep this age") }
  queue[(queue[slots] - number(age)).floor_mod(slots)]
}

fn ListingReader.window_of(self, counter: Str) -> Int {
  step = @steps.first_where(line => line.name == counter) else panic("there's no such counter")
  number(step.words[step.words.size - 1])
}

fn ListingReader.values(self, name: Str) -> List<Int> {
  @memory.get(name) else panic("there's no such step")
}

fn ListingReader.rank(self, word: Str) -> Int {
  if word.strip_prefix("!") is some(name) { yes - @values(name)[0] } else { @values(word)[0] }
}

pub fn ListingReader.verdict(self, rule: Str) -> Verdict {
  output = @outputs.first_where(line => line.name == rule) else panic("there's no such rule")
  verdict_of_rank[@rank(output.words[0])]
}

// How many values each step holds now.
pub fn ListingReader.held_counts(self) -> List<Int> { @memory.map((_, values) => Int(values.size)) }
