import ./model { random_sample }
import ./parser

fn compiled(conditions: [Str]) -> Program {
  var text = "tick 1m sensor x, y, z from 0 to 9 step 0.5"
  text += " let a = x > 1 let b = y > 2 let unused = x < 0 1d ago or mean(z, 1d) > 1"
  for at, condition in conditions { text += " rule r{at} = {condition}" }
  compile(parser.parse(text))
}

test "two ways to write one thing get one wire" {
  (first, second) = each(
    ("a for 5m once since b", "x > 1.0 for 300s once since y > 2"),
    ("a and b", "b and a"),
    ("a or b", "not (not b and not a)"),
    ("not (not a)", "a"),
    ("x <= 1", "not a"),
    ("x > 0", "x > -0"),
    ("(not a) for 5m", "not (a within 5m)"),
    ("(not a) 5m ago", "not (a 5m ago)"),
    ("(not a) for 3m of 10m", "not (a for 8m of 10m)"),
    ("mean(z, 1h) > 1.5", "mean(z, 60m) > 1.50"),
    ("change(z, 5m) <= mean(z, 2m)", "not (change(z, 5m) > 1 * mean(z, 2m))"),
  )
  program = compiled([first, second])
  expect program.outputs[0] == program.outputs[1] and program.steps == compiled([first]).steps
}

test "rules that are written twice, and lets that no rule uses, cost nothing" (seed: u32) {
  rules = random_sample(seed).rules
  again = rules.lines()[1..].join("\n").replace("rule ", "rule again_")

  // These overlap the rules, and must not lengthen the timers and queues that they could share.
  unused = random_sample(seed +% 1).rules.lines()[1..].join("\n").replace("rule ", "let unused_")
  once = compile(parser.parse(rules))
  twice = compile(parser.parse("{rules}\n{unused}\n{again}"))
  expect twice.steps == once.steps and twice.declared_values() == once.declared_values()
  expect twice.outputs == once.outputs + once.outputs
}

test "windows of different lengths share one timer" {
  program = compiled(["a within 1h", "a within 5m"])
  expect program.steps[1..] == [:timer(Wire { step: 0 }), :within(1, 60), :within(1, 5)]
  expect program.reaches[1] == 60
}

test "delays and counts share one queue, and counts of one window share a counter" {
  program = compiled(["a 5m ago", "a for 2m of 9m", "(not a) for 2m of 9m"])
  expect program.steps[1..]
    == [:queue(0), :ago(1, 5), :counter(1, 9), :at_least(3, 2, 9), :at_least(3, 8, 9)]
  expect program.reaches[1] == 9
}

test "only a queue's memory depends on the length of its window" {
  expect compiled(["a"]).declared_values() == 1
  expect compiled([each("a for 2m", "a for 365d")]).declared_values() == 4
  expect compiled(["a ever since b"]).declared_values() == 3
  expect compiled(["a 1h ago"]).declared_values() == 64
}

test "a sensor's measures share one queue, sized for the longest, and each is computed once" {
  program = compiled(["mean(z, 5m) > 1", "change(z, 9m) < 2 * mean(z, 5m)", "mean(z, 7m) > 1"])
  expect program.steps.count(step => step is :readings(_)) == 1 and program.reaches[0] == 9
  expect program.steps.count(step => step is :measure(_, _)) == 3
  expect program.declared_values() == 11 + 3 * 2 + 3
}

test "a range alone keeps no readings" { expect compiled(["z > 1"]).declared_values() == 1 }
