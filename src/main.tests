// These tests run the real main on a simulated machine.
import time
import server/scenarios { CommandResult, run_command, write_file }

const sample_rules = """
  tick 1m
  sensor tremor
  let high = tremor > 4.5
  rule quiet_spell = tremor < 1 for 2m
  rule unrest = high for 2m once since quiet_spell
  """

const sample_series = """
  time,tremor
  2027-01-07T00:00:00Z,0.2
  2027-01-07T00:01:00Z,0.4
  2027-01-07T00:02:00Z,6
  2027-01-07T00:03:00Z,7
  2027-01-07T00:05:00Z,0.1
  """

fn with_tool(scene: fn()) {
  scenarios.run(
    main,
    autostart: false,
    files: [("rules", sample_rules), ("series", sample_series)],
    scene,
  )
}

fn refusal(message: Str) -> CommandResult {
  CommandResult { exit_code: 2, stderr: "tremor: {message}\n" }
}

test "compile prints the update program and its memory" with scenarios {
  with_tool(() => {
    compiled = run_command("compile rules")
    expect compiled.exit_code == 0 and compiled.stdout.starts_with("Update program")
    expect compiled.stdout.ends_with("Memory: 9 values, which take 9 bytes on a station\n")
  })
}

test "check prints the same program, and then its report" with scenarios {
  with_tool(() => {
    checked = run_command("check rules series")
    expect checked.exit_code == 0
      and checked.stdout.starts_with(run_command("compile rules").stdout)
    expect checked.stdout.ends_with("Most values held: 9 of 9 declared\nPassed.\n")
  })
}

test "run prints a row for each tick, even one that was missed" with scenarios {
  expected = """
    time,quiet_spell,unrest
    2027-01-07T00:00:00Z,unknown,unknown
    2027-01-07T00:01:00Z,true,false
    2027-01-07T00:02:00Z,false,false
    2027-01-07T00:03:00Z,false,true
    2027-01-07T00:04:00Z,false,true
    2027-01-07T00:05:00Z,unknown,unknown
    """
  with_tool(() => {
    expect run_command("run rules series") == CommandResult { stdout: "{expected}\n" }
  })
}

test "a long outage is unknown to its end, over several batches of output" with scenarios {
  stamps = List.filled_by(4000, minute => "{time.Timestamp.of(Moment.from_seconds(60 * minute))}")
  rows = stamps.map(stamp => "{stamp},unknown,unknown\n")
  with_tool(() => {
    write_file("series", "time,tremor\n{stamps[0]},0\n{stamps[3999]},0")
    expect run_command("run rules series")
      == CommandResult { stdout: "time,quiet_spell,unrest\n{rows.join("")}" }
  })
}

test "bad input is refused before any verdict is printed" with scenarios {
  with_tool(() => {
    expect run_command("run nowhere series") == refusal("\"nowhere\": no such file or folder")
    expect run_command("run rules series --max-gap 1m") == refusal(
      "series:6: this time is far from the one before it; if that's right, raise --max-gap"
    )
    write_file("rules", "tick 1m\nrule r = órói")
    expect run_command("run rules series") == refusal("rules:2:10: `órói` isn't defined above")
  })
}

test "by default, rows more than 366 days apart are refused" with scenarios {
  with_tool(() => {
    write_file("rules", "tick 1d sensor x rule r = x < 1")
    write_file("series", "time,x\n2027-01-01T00:00:00Z,0\n2028-01-02T00:00:00Z,0")
    expect run_command("check rules series").exit_code == 0
    write_file("series", "time,x\n2027-01-01T00:00:00Z,0\n2028-01-03T00:00:00Z,0")
    expect run_command("check rules series") == refusal(
      "series:3: this time is far from the one before it; if that's right, raise --max-gap"
    )
  })
}

const katla_rules: Str = embed "../examples/katla.rules"
const katla_series: Str = embed "../examples/katla.csv"

test "README.md's example passes its check" with scenarios {
  with_tool(() => {
    write_file("rules", katla_rules)
    write_file("series", katla_series)
    checked = run_command("check rules series")
    expect checked.exit_code == 0 and checked.stdout.ends_with("Passed.\n")
  })
}

fn expect_verdicts(rules: Str, series: Str, expected: Str) {
  with_tool(() => {
    write_file("rules", rules)
    write_file("series", series)
    expect run_command("run rules series") == CommandResult { stdout: "{expected}\n" }
    expect run_command("check rules series").exit_code == 0
  })
}

test "a reading outside its sensor's range is missing" with scenarios {
  rules = """
    tick 1m
    sensor tremor from 0 to 50 step 0.01, step
    rule quiet = tremor < 1
    rule possible = tremor <= 50
    rule change = step < 1
    """
  series = """
    time,tremor,step
    2027-01-07T03:00:00Z,0,0
    2027-01-07T03:01:00Z,-999,-999
    2027-01-07T03:02:00Z,0.999,1
    2027-01-07T03:03:00Z,50,50
    2027-01-07T03:04:00Z,50.001,0
    2027-01-07T03:05:00Z,-0.001,0
    """
  expected = """
    time,quiet,possible,change
    2027-01-07T03:00:00Z,true,true,true
    2027-01-07T03:01:00Z,unknown,unknown,true
    2027-01-07T03:02:00Z,true,true,false
    2027-01-07T03:03:00Z,false,true,false
    2027-01-07T03:04:00Z,unknown,unknown,true
    2027-01-07T03:05:00Z,unknown,unknown,true
    """
  expect_verdicts(rules, series, expected)
}

test "a bad range is refused" with scenarios {
  with_tool(() => {
    write_file("rules", "tick 1m\nsensor x from 0 to 1 step 0.3\nrule high = x > 0.5\n")
    expect run_command("compile rules")
      == refusal("rules:2:10: both ends of a range have to be multiples of its step")
  })
}
