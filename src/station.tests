import ./compiler
import ./parser

fn bytes_for(condition: Str) -> Int {
  declared_bytes(compiler.compile(parser.parse("tick 1s sensor x rule r = {condition}")))
}

test "a timer is as narrow as its window allows" {
  expect bytes_for("x > 1 for 255s") == 4
  expect bytes_for("x > 1 for 256s") == 6 and bytes_for("x > 1 for 65535s") == 6
  expect bytes_for("x > 1 for 65536s") == 12  // Two of these are padding.
}

test "a queue packs four verdicts in a byte" {
  expect bytes_for("x > 1 99s ago") == 28 and bytes_for("x > 1 100s ago") == 29
}

test "a threshold is written as a floating constant with its exact value" (level: F64) {
  if not level.is_finite() { return }
  text = literal(Threshold(level))
  expect text.to_float() == level and (text.has('.') or text.has('e'))
}
