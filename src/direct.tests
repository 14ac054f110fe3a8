import ./level { LevelBits }
import ./reading { Comparison, Sensor }
import ./rulebook { Named }

test "a missed reading interrupts a quiet spell without ending it" {
  quiet = Comparison { sensor: 0, relation: :below, threshold: LevelBits(1.0) }
  var evaluator = Evaluator(Rulebook {
    tick_ms: 1000,
    sensors: [Sensor { name: "tremor" }],
    conditions: [:compare(quiet), :throughout(0, 2)],
    rules: [Named { name: "quiet_spell", condition: 1 }],
  })

  levels: Readings = [0.0, 0.0, none, 0.0, 0.0, 5.0, none]
  var words = List<Text>()
  for level in levels {
    evaluator.tick([level])
    words.push(evaluator.verdict(0).word)
  }

  expect words.join(" ") == "unknown true unknown unknown true false false"
}
