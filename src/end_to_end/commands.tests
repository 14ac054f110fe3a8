// What `compile`, `check` and `run` each print.
import time
import server/scenarios { CommandResult, run_command, write_file }
import ./tool {
  expect_table, high_rules, refusal, sample_rules, with_files, with_rules, with_samples,
}

test "compile prints the update program and its memory" with scenarios {
  with_samples(() => {
    compiled = run_command("compile rules")
    expect compiled.exit_code == 0 and compiled.stdout.starts_with("Update program")
    expect compiled.stdout.ends_with("Memory: 9 values, which take 9 bytes on a station\n")
  })
}

test "compile marks a sensor and a rule that are named like steps" with scenarios {
  rules = """
    tick 10s
    sensor sum1 from 0 to 50 step 0.01, tilt from -5 to 5 step 0.1
    rule v3 = mean(sum1, 30s) > 2.5 * mean(sum1, 2m)
    rule steady = change(tilt, 20s) >= -1
    """
  expected = """
    Update program, run once every 10s
      values  step
          14  readings0: push sensor sum1 in steps, keep ages 0 to 12
           2  sum1: add readings0[0], drop readings0[3]
           2  sum2: add readings0[0], drop readings0[12]
           1  v3 = 8 * sum1 > 5 * sum2                       # v3
           4  readings4: push tilt in steps, keep ages 0 to 2
           2  change5 = readings4[0] - readings4[2]
           1  v6 = change5 < -10                             # not steady

    Ranges
      sensor sum1 from 0 to 50 step 0.01
      tilt from -5 to 5 step 0.1

    Verdicts
      rule v3 = v3
      steady = not v6

    Memory: 26 values, which take 48 bytes on a station
    """
  with_rules(rules, () => {
    expect run_command("compile rules") == CommandResult { stdout: "{expected}\n" }
  })
}

test "a memory of one value is worded in the singular, wherever it's printed" with scenarios {
  expected = """
    Update program, run once every 60s
      values  step
           1  v0 = x > 4.5                                   # high

    Verdicts
      high = v0

    Memory: 1 value, which takes 1 byte on a station
    """
  with_files(high_rules, "time,x\n2027-01-07T03:00:00Z,0\n", () => {
    expect run_command("compile rules") == CommandResult { stdout: "{expected}\n" }
    for command in ["compile --c rules", "check rules series"] {
      expect run_command(command).stdout
        .contains("Memory: 1 value, which takes 1 byte on a station")
    }
  })
}

test "check prints the program that compile does, and then its report" with scenarios {
  with_samples(() => {
    checked = run_command("check rules series")
    expect checked.exit_code == 0
      and checked.stdout.starts_with(run_command("compile rules").stdout)
    expect checked.stdout.ends_with("Most values held: 9 of 9 declared\nPassed.\n")
  })
}

test "check lists the steps that rules use, and tallies each rule's verdicts" with scenarios {
  rules = """
    tick 1m
    sensor x
    let high = x > 4.5
    let unused = x > 9
    rule steady = high for 3m ever since high 2m ago
    rule bursts = high for 2m of 4m or x <= 4.5
    """
  series = """
    time,x
    2027-01-07T03:00:00Z,6
    2027-01-07T03:01:00Z,6
    2027-01-07T03:02:00Z,6
    2027-01-07T03:03:00Z,6
    2027-01-07T03:04:00Z,2
    2027-01-07T03:05:00Z,
    2027-01-07T03:07:00Z,7
    2027-01-07T03:08:00Z,1
    2027-01-07T03:09:00Z,1
    2027-01-07T03:10:00Z,1
    2027-01-07T03:11:00Z,8
    """
  expected = """
    Update program, run once every 60s
      values  step
           1  v0 = x > 4.5                                   # high
           2  timer1: ticks since not v0, up to 3
           1  v2 = timer1 < 3
           6  queue3: push v0, keep ages 0 to 4
           1  v4 = queue3[2]
           1  latch5 = v4 or (not v2 and latch5)             # steady
           2  counter6: add queue3[0], drop queue3[4]
           1  v7 = counter6 >= 2
           1  v8 = v0 and not v7                             # not bursts

    Verdicts
      steady = latch5
      bursts = not v8

    Memory: 16 values, which take 13 bytes on a station

    Checked against direct evaluation of 12 ticks
          true      false    unknown  rule
             5          3          4  steady
             8          1          3  bursts

    Verdicts that differ: 0
    Most values held: 16 of 16 declared
    Passed.
    """
  with_files(rules, "{series}\n", () => {
    expect run_command("check rules series") == CommandResult { stdout: "{expected}\n" }
  })
}

test "check passes a series with no readings, and only its tallies show that" with scenarios {
  rules = """
    tick 1m
    sensor x
    rule quiet = x < 1 for 5m
    """
  series = """
    time,x
    2027-01-07T03:00:00Z,
    2027-01-07T04:00:00Z,NA
    """
  expected = """
    Update program, run once every 60s
      values  step
           1  v0 = x < 1
           2  timer1: ticks since not v0, up to 5
           1  v2 = timer1 < 5                                # not quiet

    Verdicts
      quiet = not v2

    Memory: 4 values, which take 4 bytes on a station

    Checked against direct evaluation of 61 ticks
          true      false    unknown  rule
             0          0         61  quiet

    Verdicts that differ: 0
    Most values held: 4 of 4 declared
    Passed.
    """
  with_files(rules, "{series}\n", () => {
    expect run_command("check rules series") == CommandResult { stdout: "{expected}\n" }
  })
}

test "run prints a row for each tick, even one that was missed" with scenarios {
  expected = """
    time,quiet_spell,unrest
    2027-01-07T00:00:00Z,unknown,unknown
    2027-01-07T00:01:00Z,true,false
    2027-01-07T00:02:00Z,false,false
    2027-01-07T00:03:00Z,false,true
    2027-01-07T00:04:00Z,false,true
    2027-01-07T00:05:00Z,unknown,unknown
    """
  with_samples(() => {
    expect run_command("run rules series") == CommandResult { stdout: "{expected}\n" }
  })
}

test "run carries a gap through ever since, ago and a count" with scenarios {
  rules = """
    tick 1m
    sensor x
    let high = x > 4.5
    rule held = high ever since x < 1
    rule was_low = (not high) 2m ago
    rule mostly = high for 2m of 3m
    """
  series = """
    time,x
    2027-01-07T03:00:00Z,6
    2027-01-07T03:01:00Z,0.5
    2027-01-07T03:02:00Z,6
    2027-01-07T03:03:00Z,7
    2027-01-07T03:04:00Z,
    2027-01-07T03:05:00Z,6
    2027-01-07T03:06:00Z,2
    2027-01-07T03:08:00Z,0
    2027-01-07T03:09:00Z,9
    """
  expected = """
    time,held,was_low,mostly
    2027-01-07T03:00:00Z,unknown,unknown,unknown
    2027-01-07T03:01:00Z,true,unknown,unknown
    2027-01-07T03:02:00Z,true,false,true
    2027-01-07T03:03:00Z,true,true,true
    2027-01-07T03:04:00Z,unknown,false,true
    2027-01-07T03:05:00Z,unknown,false,true
    2027-01-07T03:06:00Z,false,unknown,unknown
    2027-01-07T03:07:00Z,unknown,false,unknown
    2027-01-07T03:08:00Z,true,true,false
    2027-01-07T03:09:00Z,true,unknown,unknown
    """
  expect_table(rules, series, expected)
}

test "a long outage is unknown to its end, over several batches of output" with scenarios {
  stamps = List.filled_by(4000, minute => "{time.Timestamp.of(Moment.from_seconds(60 * minute))}")
  rows = stamps.map(stamp => "{stamp},unknown,unknown\n")
  with_files(sample_rules, "time,tremor\n{stamps[0]},0\n{stamps[3999]},0\n", () => {
    expect run_command("run rules series")
      == CommandResult { stdout: "time,quiet_spell,unrest\n{rows.join("")}" }
  })
}

test "bad input is refused before any verdict is printed" with scenarios {
  with_samples(() => {
    expect run_command("run nowhere series") == refusal("\"nowhere\": no such file or folder")
    expect run_command("run rules series --max-gap 1m") == refusal(
      "series:6: this time is far from the one before it; if that's right, raise --max-gap"
    )
    write_file("rules", "tick 1m\nrule r = órói")
    expect run_command("run rules series") == refusal("rules:2:10: `órói` isn't defined above")
  })
}

test "compile refuses a not whose reach is unclear" with scenarios {
  rules = """
    tick 1m
    sensor x
    let quiet = x < 1
    rule restless = not quiet for 5m
    """
  with_rules(rules, () => {
    expect run_command("compile rules")
      == refusal("rules:4:27: use parentheses to say how much the `not` covers")
  })
}
