// What `compile`, `check` and `run` each print.
import time
import server/scenarios { CommandResult, run_command, write_file }
import ./tool { high_rules, refusal, sample_rules, with_files, with_samples }

const katla_rules: Str = embed "../../examples/katla.rules"
const katla_series: Str = embed "../../examples/katla.csv"

test "compile prints the update program and its memory" with scenarios {
  with_samples(() => {
    compiled = run_command("compile rules")
    expect compiled.exit_code == 0 and compiled.stdout.starts_with("Update program")
    expect compiled.stdout.ends_with("Memory: 9 values, which take 9 bytes on a station\n")
  })
}

test "a memory of one value is worded in the singular, wherever it's printed" with scenarios {
  expected = """
    Update program, run once every 60s
      values  step
           1  v0 = x > 4.5                                   # high

    Verdicts
      high = v0

    Memory: 1 value, which takes 1 byte on a station
    """
  with_files(high_rules, "time,x\n2027-01-07T03:00:00Z,0\n", () => {
    expect run_command("compile rules") == CommandResult { stdout: "{expected}\n" }
    for command in ["compile --c rules", "check rules series"] {
      expect run_command(command).stdout
        .contains("Memory: 1 value, which takes 1 byte on a station")
    }
  })
}

test "check prints the program that compile does, and then its report" with scenarios {
  with_samples(() => {
    checked = run_command("check rules series")
    expect checked.exit_code == 0
      and checked.stdout.starts_with(run_command("compile rules").stdout)
    expect checked.stdout.ends_with("Most values held: 9 of 9 declared\nPassed.\n")
  })
}

test "the Katla example passes its check" with scenarios {
  with_files(katla_rules, katla_series, () => {
    checked = run_command("check rules series")
    expect checked.exit_code == 0 and checked.stdout.ends_with("Passed.\n")
  })
}

test "run prints a row for each tick, even one that was missed" with scenarios {
  expected = """
    time,quiet_spell,unrest
    2027-01-07T00:00:00Z,unknown,unknown
    2027-01-07T00:01:00Z,true,false
    2027-01-07T00:02:00Z,false,false
    2027-01-07T00:03:00Z,false,true
    2027-01-07T00:04:00Z,false,true
    2027-01-07T00:05:00Z,unknown,unknown
    """
  with_samples(() => {
    expect run_command("run rules series") == CommandResult { stdout: "{expected}\n" }
  })
}

test "a long outage is unknown to its end, over several batches of output" with scenarios {
  stamps = List.filled_by(4000, minute => "{time.Timestamp.of(Moment.from_seconds(60 * minute))}")
  rows = stamps.map(stamp => "{stamp},unknown,unknown\n")
  with_files(sample_rules, "time,tremor\n{stamps[0]},0\n{stamps[3999]},0\n", () => {
    expect run_command("run rules series")
      == CommandResult { stdout: "time,quiet_spell,unrest\n{rows.join("")}" }
  })
}

test "bad input is refused before any verdict is printed" with scenarios {
  with_samples(() => {
    expect run_command("run nowhere series") == refusal("\"nowhere\": no such file or folder")
    expect run_command("run rules series --max-gap 1m") == refusal(
      "series:6: this time is far from the one before it; if that's right, raise --max-gap"
    )
    write_file("rules", "tick 1m\nrule r = órói")
    expect run_command("run rules series") == refusal("rules:2:10: `órói` isn't defined above")
  })
}
