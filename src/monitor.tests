import ./compiler
import ./parser

// Each character is one tick's tremor, or - if it was missed. The result has T, F or ? for each.
fn watch(condition: Str, tremor: Str) -> Text {
  book = parser.parse("tick 1m sensor x let high = x > 5 let quiet = x < 1 rule r = {condition}")
  program = compiler.compile(book)
  var monitor = Monitor(program), marks = ""
  for byte in tremor.bytes {
    monitor.tick([if byte == '-' { none } else { F64(byte - '0') }])
    marks.add(match monitor.verdict(0) {
      :yes => "T"
      :no => "F"
      :unknown => "?"
    })

    expect monitor.held_values() == program.declared_values()
  }

  marks
}

test "a missing reading is neither quiet nor loud" {
  expect watch("quiet", "0-9") == "T?F"
  expect watch("not high", "0-9") == "T?F"
  expect watch("quiet for 3m", "0000-0009-") == "??TT???TFF"
}

test "each time operator" {
  expect watch("high within 2m", "0090-00") == "?FTT??F"
  expect watch("high 2m ago", "90-900") == "??TF?T"
  expect watch("high for 2m of 3m", "9-900-9") == "??T?FF?"
  expect watch("high ever since quiet", "909-939") == "?TT??FF"
}

test "tremor has stayed high for three minutes since the last quiet spell" {
  rule = "high for 3m once since quiet for 2m"
  expect watch(rule, "0039993300") == "?FFFFTTTTF"
  expect watch(rule, "009-93999") == "?FFF????T"

  // The missed reading may have completed a new quiet spell.
  expect watch(rule, "009990-3") == "?FFFTT??"

  // This one can't have, since the readings beside it aren't quiet.
  expect watch(rule, "009993-3") == "?FFFTTTT"
}
