// Runs the real main on a simulated machine, for this folder's tests. Each other file has one
// subject.
import server/scenarios { CommandResult, run_command }
import ../main

pub const sample_rules = """
  tick 1m
  sensor tremor
  let high = tremor > 4.5
  rule quiet_spell = tremor < 1 for 2m
  rule unrest = high for 2m once since quiet_spell
  """

const sample_series = """
  time,tremor
  2027-01-07T00:00:00Z,0.2
  2027-01-07T00:01:00Z,0.4
  2027-01-07T00:02:00Z,6
  2027-01-07T00:03:00Z,7
  2027-01-07T00:05:00Z,0.1
  """

pub const high_rules = "tick 1m\nsensor x\nrule high = x > 4.5\n"

// Every command that reads a series.
pub const replays: List<Text> = [
  "run rules series",
  "run --every 2m rules series",
  "check rules series",
]

// Runs the scene on a machine that has these two files, which are called `rules` and `series`.
pub fn with_files(rules: Str, series: [u8], scene: fn()) {
  scenarios.run(main.main, autostart: false, files: [("rules", rules), ("series", series)], scene)
}

pub fn with_rules(rules: Str, scene: fn()) { with_files(rules, "{sample_series}\n", scene) }
pub fn with_samples(scene: fn()) { with_rules(sample_rules, scene) }

pub fn refusal(message: Str) -> CommandResult {
  CommandResult { exit_code: 2, stderr: "tremor: {message}\n" }
}

// Expects `run` to print the table, and `check` to pass. It adds the last line end to the series
// and to the table, since a multi-line string drops it.
pub fn expect_table(rules: Str, series: Str, expected: Str, options: Str = "", warnings: Str = "") {
  with_files(rules, "{series}\n", () => {
    expect run_command("run {options} rules series")
      == CommandResult { stdout: "{expected}\n", stderr: warnings }
    checked = run_command("check rules series")
    expect checked.exit_code == 0 and checked.stderr == warnings
  })
}
