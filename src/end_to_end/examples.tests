// The files in examples/, and what README.md shows of them.
import server/scenarios { run_command }
import ./tool { with_files }

const readme: Str = embed "../../README.md"
const first_rules: Str = embed "../../examples/first.rules"
const first_series: Str = embed "../../examples/first.csv"
const katla_rules: Str = embed "../../examples/katla.rules"
const katla_series: Str = embed "../../examples/katla.csv"

// Whether README.md has a block of code with just this text.
fn is_shown(text: Str) -> Bool {
  lines = text.lines().map(line => if line.is_empty() { "" } else { "    {line}" })
  readme.contains("\n\n{lines.join("\n")}\n\n")
}

test "README.md's first example runs as shown" with scenarios {
  expect is_shown(first_rules) and is_shown(first_series)
  with_files(first_rules, first_series, () => {
    replayed = run_command("run rules series")
    expect replayed.exit_code == 0 and replayed.stderr == "" and is_shown(replayed.stdout)
    listing = run_command("compile rules").stdout
    expect is_shown(run_command("check rules series").stdout.trim_prefix("{listing}\n"))
  })
}

test "the Katla example passes its check" with scenarios {
  with_files(katla_rules, katla_series, () => {
    checked = run_command("check rules series")
    expect checked.exit_code == 0 and checked.stdout.ends_with("Passed.\n")
  })
}
