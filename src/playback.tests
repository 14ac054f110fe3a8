// Compares the monitor and the direct evaluator with a slow model of README.md's table. The model
// reaches them only through the text of a rule, so this covers the parser too.
import random
import ./direct { Evaluator }
import ./model { declarations, random_model, random_sample, recorded }
import ./parser

test "nested rules that share parts agree with the model at every tick" (seed: u32) {
  sample = random_sample(seed)
  book = parser.parse(sample.rules)
  program = compiler.compile(book)
  series = recorded(sample.history, book)
  var playback = Playback(program, series), evaluator = Evaluator(book)
  for tick, readings in sample.history {
    expect playback.advance()
    evaluator.tick(readings)
    expect playback.monitor.held_values() == program.declared_values()
    for rule, expected in sample.verdicts[tick] {
      expect playback.verdict(rule) == expected and evaluator.verdict(rule) == expected
    }
  }

  expect not playback.advance()
}

// A measure may be decided by its range alone.
test "a station that has heard nothing says unknown to every rule with no measure" (seed: u32) {
  var rng = random.new(seed)
  silence: List<Readings> = List.filled(30, [none, none, none, none])
  rule = random_model(edit rng, [], 3, has_measures: false)
  book = parser.parse("{declarations} rule r = {rule.text}")
  series = recorded(silence, book)
  var playback = Playback(compiler.compile(book), series)
  while playback.advance() { expect playback.verdict(0) == :unknown }
  expect playback.ticks == 30
}
