// Sensors' ranges, and the means and changes that need them.
import server/scenarios { run_command }
import ./tool { expect_table, refusal, with_rules }

test "a reading outside its sensor's range is missing" with scenarios {
  rules = """
    tick 1m
    sensor tremor from 0 to 50 step 0.01, step
    rule quiet = tremor < 1
    rule possible = tremor <= 50
    rule change = step < 1
    """
  series = """
    time,tremor,step
    2027-01-07T03:00:00Z,0,0
    2027-01-07T03:01:00Z,-999,-999
    2027-01-07T03:02:00Z,0.999,1
    2027-01-07T03:03:00Z,50,50
    2027-01-07T03:04:00Z,50.001,0
    2027-01-07T03:05:00Z,-0.001,0
    """
  expected = """
    time,quiet,possible,change
    2027-01-07T03:00:00Z,true,true,true
    2027-01-07T03:01:00Z,unknown,unknown,true
    2027-01-07T03:02:00Z,true,true,false
    2027-01-07T03:03:00Z,false,true,false
    2027-01-07T03:04:00Z,unknown,unknown,true
    2027-01-07T03:05:00Z,unknown,unknown,true
    """
  warnings = """
    tremor: warning: 1 reading of tremor is above its range, first at 2027-01-07T03:04:00Z
    tremor: warning: 2 readings of tremor are below its range, first at 2027-01-07T03:01:00Z
    """
  expect_table(rules, series, expected, warnings: "{warnings}\n")
}

test "a bad range is refused" with scenarios {
  with_rules("tick 1m\nsensor x from 0 to 1 step 0.3\nrule high = x > 0.5\n", () => {
    expect run_command("compile rules")
      == refusal("rules:2:10: both ends of a range have to be multiples of its step")
  })
}

test "a mean is unknown only if its missing readings could decide it" with scenarios {
  rules = """
    tick 1m
    sensor x from 0 to 10 step 0.1
    rule high = mean(x, 3m) >= 5
    rule low = mean(x, 3m) < 3.5
    """
  series = """
    time,x
    2027-01-07T03:00:00Z,9
    2027-01-07T03:01:00Z,6
    2027-01-07T03:02:00Z,3
    2027-01-07T03:04:00Z,0
    2027-01-07T03:05:00Z,0
    2027-01-07T03:06:00Z,0
    2027-01-07T03:07:00Z,-999
    2027-01-07T03:08:00Z,
    """
  expected = """
    time,high,low
    2027-01-07T03:00:00Z,unknown,unknown
    2027-01-07T03:01:00Z,true,false
    2027-01-07T03:02:00Z,true,false
    2027-01-07T03:03:00Z,unknown,unknown
    2027-01-07T03:04:00Z,false,unknown
    2027-01-07T03:05:00Z,false,true
    2027-01-07T03:06:00Z,false,true
    2027-01-07T03:07:00Z,false,true
    2027-01-07T03:08:00Z,unknown,unknown
    """
  warning = "tremor: warning: 1 reading of x is below its range, first at 2027-01-07T03:07:00Z\n"
  expect_table(rules, series, expected, warnings: warning)
}

test "a mean is exact, on readings that are rounded to the step" with scenarios {
  rules = """
    tick 1m
    sensor x from 0 to 1 step 0.1
    rule above = mean(x, 2m) > 0.15
    rule reaches = mean(x, 2m) >= 0.15
    rule rounded = mean(x, 1m) > 0.1
    rule raw = x > 0.1
    """
  series = """
    time,x
    2027-01-07T03:00:00Z,0.1
    2027-01-07T03:01:00Z,0.2
    2027-01-07T03:02:00Z,0.14
    2027-01-07T03:03:00Z,0.16
    2027-01-07T03:04:00Z,0.2
    """
  expected = """
    time,above,reaches,rounded,raw
    2027-01-07T03:00:00Z,unknown,unknown,false,false
    2027-01-07T03:01:00Z,false,true,true,true
    2027-01-07T03:02:00Z,false,true,false,true
    2027-01-07T03:03:00Z,false,true,true,true
    2027-01-07T03:04:00Z,true,true,true,true
    """
  expect_table(rules, series, expected)
}

test "a change is bounded by the range where either reading is missing" with scenarios {
  rules = """
    tick 1m
    sensor tilt from -5 to 5 step 0.1
    rule rising = change(tilt, 2m) >= 2
    rule falling = change(tilt, 2m) < -1
    """
  series = """
    time,tilt
    2027-01-07T03:00:00Z,-4
    2027-01-07T03:01:00Z,0.3
    2027-01-07T03:02:00Z,-2
    2027-01-07T03:03:00Z,2.3
    2027-01-07T03:04:00Z,
    2027-01-07T03:05:00Z,1.2
    2027-01-07T03:06:00Z,4
    """
  expected = """
    time,rising,falling
    2027-01-07T03:00:00Z,false,unknown
    2027-01-07T03:01:00Z,unknown,unknown
    2027-01-07T03:02:00Z,true,false
    2027-01-07T03:03:00Z,true,false
    2027-01-07T03:04:00Z,unknown,unknown
    2027-01-07T03:05:00Z,false,true
    2027-01-07T03:06:00Z,unknown,false
    """
  expect_table(rules, series, expected)
}

test "a mean is compared with a multiple of another, inside a window too" with scenarios {
  rules = """
    tick 1m
    sensor tremor from 0 to 10 step 0.5
    rule trigger = mean(tremor, 1m) > 2 * mean(tremor, 4m)
    rule recent = mean(tremor, 1m) > 2 * mean(tremor, 4m) within 2m
    """
  series = """
    time,tremor
    2027-01-07T03:00:00Z,1
    2027-01-07T03:01:00Z,1
    2027-01-07T03:02:00Z,1
    2027-01-07T03:03:00Z,1
    2027-01-07T03:04:00Z,3
    2027-01-07T03:05:00Z,6
    2027-01-07T03:06:00Z,
    2027-01-07T03:07:00Z,10
    2027-01-07T03:08:00Z,1
    """
  expected = """
    time,trigger,recent
    2027-01-07T03:00:00Z,unknown,unknown
    2027-01-07T03:01:00Z,false,unknown
    2027-01-07T03:02:00Z,false,false
    2027-01-07T03:03:00Z,false,false
    2027-01-07T03:04:00Z,false,false
    2027-01-07T03:05:00Z,true,true
    2027-01-07T03:06:00Z,unknown,true
    2027-01-07T03:07:00Z,unknown,unknown
    2027-01-07T03:08:00Z,false,unknown
    """
  expect_table(rules, series, expected)
}

test "each side of a comparison is bounded by itself, whatever its sensor's step" with scenarios {
  rules = """
    tick 1m
    sensor a from 0 to 4 step 0.25, b from 0 to 3 step 0.1
    rule ahead = mean(a, 2m) >= mean(b, 2m)
    rule itself = mean(a, 2m) >= mean(a, 2m)
    rule held = mean(a, 2m) >= 0 for 2m
    """
  series = """
    time,a,b
    2027-01-07T03:00:00Z,1,1
    2027-01-07T03:01:00Z,1.5,1.5
    2027-01-07T03:02:00Z,,0
    2027-01-07T03:03:00Z,4,0.1
    2027-01-07T03:04:00Z,0,3
    2027-01-07T03:05:00Z,0.25,0
    """
  expected = """
    time,ahead,itself,held
    2027-01-07T03:00:00Z,unknown,unknown,unknown
    2027-01-07T03:01:00Z,true,true,true
    2027-01-07T03:02:00Z,true,unknown,true
    2027-01-07T03:03:00Z,true,unknown,true
    2027-01-07T03:04:00Z,true,true,true
    2027-01-07T03:05:00Z,false,true,true
    """
  expect_table(rules, series, expected)
}

test "a measure of a sensor with no range is refused" with scenarios {
  rules = "tick 1m\nsensor tremor from 0 to 50 step 0.01, tilt\nrule moved = change(tilt, 1h) > 2\n"
  with_rules(rules, () => {
    expect run_command("compile rules")
      == refusal("rules:3:21: `tilt` has no range, which a measure needs")
  })
}
