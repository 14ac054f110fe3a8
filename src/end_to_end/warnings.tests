// The warnings of readings that are thrown away as out of range.
import server/scenarios { CommandResult, run_command, write_file }
import ../model { random_sample, series_text, warnings_text }
import ./tool { expect_table, refusal, replays, with_files, with_rules }

test "every command warns of a reading that's thrown away, and judges it as a blank"
    with scenarios {
  rules = """
    tick 1m
    sensor x from 0 to 50 step 0.01
    rule surge = mean(x, 2m) > 30
    rule high = x > 4.5
    """
  series = """
    time,x
    2027-01-07T02:59:00Z,2
    2027-01-07T03:00:00Z,2
    2027-01-07T03:01:00Z,90
    2027-01-07T03:02:00Z,2
    2027-01-07T03:03:00Z,2
    """
  bulletin = """
    time,surge,high
    2027-01-07T02:58:00Z,unknown,unknown
    2027-01-07T03:00:00Z,false,unknown
    2027-01-07T03:02:00Z,false,false
    """
  warning = "tremor: warning: 1 reading of x is above its range, first at 2027-01-07T03:01:00Z\n"
  with_rules(rules, () => {
    for command in replays {
      write_file("series", "{series.replace(",90", ",")}\n")
      with_a_blank = run_command(command)
      write_file("series", "{series}\n")
      expect with_a_blank.stderr == ""
      expect run_command(command) == CommandResult { stdout: with_a_blank.stdout, stderr: warning }
    }

    expect run_command("run --every 2m rules series").stdout == "{bulletin}\n"
  })
}

test "a sensor that no rule uses is warned of, but not a range's ends or a gap" with scenarios {
  rules = """
    tick 1m
    sensor x from 0 to 50 step 0.01, tilt from -5 to 5 step 0.1
    rule high = x > 4.5
    """
  series = """
    time,x,tilt
    2027-01-07T03:00:00Z,0,-5
    2027-01-07T03:01:00Z,50,-999
    2027-01-07T03:03:00Z,NA,-5.01
    """
  expected = """
    time,high
    2027-01-07T03:00:00Z,false
    2027-01-07T03:01:00Z,true
    2027-01-07T03:02:00Z,unknown
    2027-01-07T03:03:00Z,unknown
    """
  warning =
    "tremor: warning: 2 readings of tilt are below its range, first at 2027-01-07T03:01:00Z\n"
  expect_table(rules, series, expected, warnings: warning)
}

test "input that's refused gets only its error, and no warning" with scenarios {
  rules = "tick 1m sensor x from 0 to 50 step 1 rule high = x > 4.5"
  with_files(rules, "time,x\n2027-01-07T03:00:00Z,90\n", () => {
    expect run_command("run --every 7m rules series")
      == refusal("--every has to divide a day evenly")
    write_file("series", "time,x\n2027-01-07T03:00:00Z,90\nnoon,90\n")
    for command in replays {
      expect run_command(command)
        == refusal("series:3: expected a time such as 2027-01-07T12:00:00Z")
    }
  })
}

test "every command warns of just the readings that the model throws away" (
  seed: u32,
  first_second: i32,
) with scenarios {
  sample = random_sample(seed)
  history = sample.history[..1 + seed % 60]
  with_files(sample.rules, series_text(history, first_second), () => {
    for command in replays {
      replayed = run_command(command)
      expect replayed.exit_code == 0 and replayed.stderr == warnings_text(history, first_second)
    }
  })
}
