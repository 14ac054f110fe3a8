// `run --every`, which prints a row for each period.
import server/scenarios { CommandResult, run_command }
import ../model { bulletin_text, random_sample, series_text, warnings_text }
import ./tool { expect_table, refusal, with_files, with_samples }

test "one true tick makes its period true" with scenarios {
  rules = """
    tick 1m
    sensor tremor
    rule high = tremor > 4.5
    rule strong = tremor > 9
    """
  series = """
    time,tremor
    2027-01-07T03:00:00Z,1
    2027-01-07T03:01:00Z,1
    2027-01-07T03:02:00Z,2
    2027-01-07T03:03:00Z,1
    2027-01-07T03:04:00Z,1
    2027-01-07T03:05:00Z,1
    2027-01-07T03:06:00Z,2
    2027-01-07T03:07:00Z,6
    2027-01-07T03:08:00Z,2
    2027-01-07T03:09:00Z,1
    2027-01-07T03:10:00Z,5
    2027-01-07T03:11:00Z,10
    2027-01-07T03:12:00Z,7
    2027-01-07T03:13:00Z,6
    2027-01-07T03:14:00Z,5
    2027-01-07T03:15:00Z,4.5
    2027-01-07T03:16:00Z,3
    2027-01-07T03:17:00Z,2
    2027-01-07T03:18:00Z,1
    2027-01-07T03:19:00Z,1
    """
  expected = """
    time,high,strong
    2027-01-07T03:00:00Z,false,false
    2027-01-07T03:05:00Z,true,false
    2027-01-07T03:10:00Z,true,true
    2027-01-07T03:15:00Z,false,false
    """
  expect_table(rules, series, expected, options: "--every 5m")
}

test "a rule that fired is true in a period that's only partly covered" with scenarios {
  rules = "tick 20m sensor tremor rule high = tremor > 4.5"
  series = """
    time,tremor
    2027-01-07T03:40:00Z,6
    2027-01-07T04:00:00Z,1
    2027-01-07T04:20:00Z,2
    2027-01-07T04:40:00Z,1
    2027-01-07T05:00:00Z,7
    """
  expected = """
    time,high
    2027-01-07T03:00:00Z,true
    2027-01-07T04:00:00Z,false
    2027-01-07T05:00:00Z,true
    """
  expect_table(rules, series, expected, options: "--every 1h")
}

test "a period with a missing reading is never reported as quiet" with scenarios {
  rules = "tick 30m sensor tremor from 0 to 50 step 1 rule high = tremor > 4.5"
  series = """
    time,tremor
    2027-01-07T03:00:00Z,1
    2027-01-07T03:30:00Z,
    2027-01-07T04:00:00Z,NA
    2027-01-07T04:30:00Z,6
    2027-01-07T06:00:00Z,1
    2027-01-07T06:30:00Z,-999
    2027-01-07T07:00:00Z,1
    2027-01-07T07:30:00Z,1
    """
  expected = """
    time,high
    2027-01-07T03:00:00Z,unknown
    2027-01-07T04:00:00Z,true
    2027-01-07T05:00:00Z,unknown
    2027-01-07T06:00:00Z,unknown
    2027-01-07T07:00:00Z,false
    """
  warning =
    "tremor: warning: 1 reading of tremor is below its range, first at 2027-01-07T06:30:00Z\n"
  expect_table(rules, series, expected, options: "--every 1h", warnings: warning)
}

test "a period that the series only partly covers is never reported as quiet" with scenarios {
  rules = "tick 30m sensor tremor rule high = tremor > 4.5"
  series = """
    time,tremor
    2027-01-07T03:30:00Z,1
    2027-01-07T04:00:00Z,1
    2027-01-07T04:30:00Z,1
    2027-01-07T05:00:00Z,1
    """
  expected = """
    time,high
    2027-01-07T03:00:00Z,unknown
    2027-01-07T04:00:00Z,false
    2027-01-07T05:00:00Z,unknown
    """
  expect_table(rules, series, expected, options: "--every 1h")
}

test "a late start, a blank and an outage each leave their periods unknown" with scenarios {
  rules = """
    tick 1m
    sensor x
    rule high = x > 4.5
    """
  series = """
    time,x
    2027-01-07T03:01:00Z,1
    2027-01-07T03:02:00Z,1
    2027-01-07T03:03:00Z,1
    2027-01-07T03:04:00Z,1
    2027-01-07T03:05:00Z,
    2027-01-07T03:09:00Z,6
    2027-01-07T03:10:00Z,1
    2027-01-07T03:11:00Z,1
    2027-01-07T03:12:00Z,1
    """
  expected = """
    time,high
    2027-01-07T03:00:00Z,unknown
    2027-01-07T03:02:00Z,false
    2027-01-07T03:04:00Z,unknown
    2027-01-07T03:06:00Z,unknown
    2027-01-07T03:08:00Z,true
    2027-01-07T03:10:00Z,false
    2027-01-07T03:12:00Z,unknown
    """
  expect_table(rules, series, expected, options: "--every 2m")
}

test "windows, measures and since reach across periods" with scenarios {
  rules = """
    tick 1m
    sensor tremor from 0 to 10 step 0.1
    rule sustained = tremor > 4.5 for 3m
    rule average = mean(tremor, 2m) > 5
    rule unrest = tremor > 4.5 once since tremor < 1
    """
  series = """
    time,tremor
    2027-01-07T03:00:00Z,0
    2027-01-07T03:01:00Z,6
    2027-01-07T03:02:00Z,6
    2027-01-07T03:03:00Z,6
    2027-01-07T03:04:00Z,2
    2027-01-07T03:05:00Z,2
    2027-01-07T03:06:00Z,2
    2027-01-07T03:07:00Z,2
    2027-01-07T03:08:00Z,2
    2027-01-07T03:09:00Z,0
    2027-01-07T03:10:00Z,2
    2027-01-07T03:11:00Z,2
    """
  expected = """
    time,sustained,average,unrest
    2027-01-07T03:00:00Z,false,true,true
    2027-01-07T03:03:00Z,true,true,true
    2027-01-07T03:06:00Z,false,false,true
    2027-01-07T03:09:00Z,false,false,false
    """
  expect_table(rules, series, expected, options: "--every 3m")
}

test "ticks needn't fall on a period's start" with scenarios {
  rules = "tick 1m sensor tremor rule high = tremor > 4.5"
  series = """
    time,tremor
    2027-01-07T03:00:30Z,1
    2027-01-07T03:01:30Z,6
    2027-01-07T03:02:30Z,1
    2027-01-07T03:03:30Z,1
    2027-01-07T03:04:30Z,6
    2027-01-07T03:05:30Z,1
    2027-01-07T03:06:30Z,1
    2027-01-07T03:07:30Z,1
    """
  expected = """
    time,high
    2027-01-07T03:00:00Z,true
    2027-01-07T03:02:00Z,false
    2027-01-07T03:04:00Z,true
    2027-01-07T03:06:00Z,false
    """
  expect_table(rules, series, expected, options: "--every 2m")
}

test "days follow UTC, whatever the series' offset" with scenarios {
  rules = "tick 6h sensor tremor rule high = tremor > 4.5"
  series = """
    time,tremor
    2026-12-31T02:00:00+02:00,1
    2026-12-31T08:00:00+02:00,1
    2026-12-31T14:00:00+02:00,1
    2026-12-31T20:00:00+02:00,1
    2027-01-01T02:00:00+02:00,6
    2027-01-01T08:00:00+02:00,1
    2027-01-01T14:00:00+02:00,1
    2027-01-01T20:00:00+02:00,1
    2027-01-02T02:00:00+02:00,1
    2027-01-02T08:00:00+02:00,1
    2027-01-02T14:00:00+02:00,1
    2027-01-02T20:00:00+02:00,1
    """
  expected = """
    time,high
    2026-12-31T00:00:00Z,false
    2027-01-01T00:00:00Z,true
    2027-01-02T00:00:00Z,false
    """
  expect_table(rules, series, expected, options: "--every 1d")
}

test "a period may be one tick" with scenarios {
  rules = "tick 1m sensor tremor rule high = tremor > 4.5"
  series = """
    time,tremor
    2027-01-07T03:00:00Z,1
    2027-01-07T03:01:00Z,6
    2027-01-07T03:02:00Z,1
    """
  expected = """
    time,high
    2027-01-07T03:00:00Z,false
    2027-01-07T03:01:00Z,true
    2027-01-07T03:02:00Z,false
    """
  expect_table(rules, series, expected, options: "--every 60s")
}

test "a period may be shorter than a second, and end with the last year" with scenarios {
  rules = "tick 250ms sensor x rule high = x > 4"
  series = """
    time,x
    9999-12-31T23:59:59.249999Z,0
    9999-12-31T23:59:59.499999Z,0
    9999-12-31T23:59:59.749999Z,0
    9999-12-31T23:59:59.999999Z,9
    """
  expected = """
    time,high
    9999-12-31T23:59:59Z,false
    9999-12-31T23:59:59.5Z,true
    """
  expect_table(rules, series, expected, options: "--every 500ms")
}

test "a bulletin agrees with the model, wherever its series starts" (seed: u32, minute: i16)
    with scenarios {
  sample = random_sample(seed)
  minutes = [1, 2, 3, 5, 15, 45, 60, 1440][seed % 8]
  first_second = 60 * Int(minute) + [0, 1, 59][seed % 3]
  with_files(sample.rules, series_text(sample.history, first_second), () => {
    expect run_command("run --every {minutes}m rules series") == CommandResult {
      stdout: bulletin_text(sample, first_second, 60 * minutes),
      stderr: warnings_text(sample.history, first_second),
    }
  })
}

test "a bad length for a period is refused" with scenarios {
  (length, message) = each(
    ("90s", "has to be a whole number of the rules' ticks"),
    ("7m", "has to divide a day evenly"),
    ("2d", "has to divide a day evenly"),
    ("0s", "has to be positive"),
    ("-1h", "has to be a length of time, such as 250ms, 30s or 1h30m (see --help)"),
    ("hourly", "has to be a length of time, such as 250ms, 30s or 1h30m (see --help)"),
  )
  with_samples(() => {
    expect run_command("run --every {length} rules series") == refusal("--every {message}")
  })
}

test "only run takes --every, and its help says so" with scenarios {
  with_samples(() => {
    expect run_command("run --help").stdout.contains("--every")
    for command in ["check rules series", "compile rules"] {
      expect run_command("{command} --every 1h") == refusal("unknown option --every (see --help)")
    }
  })
}
