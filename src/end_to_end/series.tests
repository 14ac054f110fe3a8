// Series that can't be trusted: those with a long gap, a cut or a stray quote.
import time
import server/scenarios { CommandResult, run_command, write_file }
import ./tool { expect_table, high_rules, refusal, replays, with_files, with_samples }

fn cut_off_at(line: Int) -> CommandResult {
  refusal(
    "series:{line}: this line has no line end, so the series may have been cut off; if it's whole, add a line end"
  )
}

test "by default, rows more than 366 days apart are refused" with scenarios {
  rules = "tick 1d sensor x rule r = x < 1"
  with_files(rules, "time,x\n2027-01-01T00:00:00Z,0\n2028-01-02T00:00:00Z,0\n", () => {
    expect run_command("check rules series").exit_code == 0
    write_file("series", "time,x\n2027-01-01T00:00:00Z,0\n2028-01-03T00:00:00Z,0\n")
    expect run_command("check rules series") == refusal(
      "series:3: this time is far from the one before it; if that's right, raise --max-gap"
    )
  })
}

test "a gap may be as long as --max-gap, and no longer" with scenarios {
  series = """
    time,x
    2027-01-07T03:00:00Z,1
    2027-01-07T03:02:00Z,6
    2027-01-07T03:05:00Z,1
    """
  with_files(high_rules, "{series}\n", () => {
    expect run_command("run --max-gap 2m rules series") == refusal(
      "series:4: this time is far from the one before it; if that's right, raise --max-gap"
    )
  })
}

test "a series that's cut off in its last cell is refused" with scenarios {
  with_files(high_rules, "time,x\n2027-01-07T03:00:00Z,0\n2027-01-07T03:01:00Z,1", () => {
    for command in replays { expect run_command(command) == cut_off_at(3) }
  })
}

test "wherever a series is cut, it's refused or has the whole series' verdicts" (
  rows: List<(i8, u8)>,
  has_cr_lf: Bool,
  position: u16,
) with scenarios {
  end = if has_cr_lf { "\r\n" } else { "\n" }
  var whole = "time,staður,x{end}"
  for minute, (level, form) in rows {
    cell = ["{level}", "0.{level.abs()}e2", "\"{level}\"", "NA"][form % 4]
    blank_line = if form % 5 == 0 { end } else { "" }
    whole += "{blank_line}{time.format(Moment.from_seconds(60 * minute))},Mýrdalsjökull,{cell}{end}"
  }

  kept = whole.bytes[..1 + Int(position) % whole.size]
  with_files(high_rules, whole, () => {
    table = run_command("run rules series").stdout
    write_file("series", kept)
    cut = run_command("run rules series")
    rows_kept = kept.count(byte => byte == 'Z')
    if not kept.ends_with("\n") {
      expect cut == cut_off_at(kept.split('\n').count())
    } else if rows_kept == 0 {
      expect cut == refusal("series:1: there are no rows below the header")
    } else {
      expect cut == CommandResult { stdout: "{table.lines()[..=rows_kept].join("\n")}\n" }
    }
  })
}

test "a cut inside a character isn't taken for another encoding, or the reverse" with scenarios {
  with_samples(() => {
    write_file("series", "time,tremor,note\n2027-01-07T03:00:00Z,0,ó".bytes[..41])
    expect run_command("run rules series") == cut_off_at(2)
    utf16 = concat([[0xff, 0xfe], "time\n".bytes.flat_map(byte => [byte, 0])])
    write_file("series", utf16)
    expect run_command("run rules series") == refusal("\"series\": it isn't UTF-8 text")
  })
}

test "ditto marks don't join two rows into one" with scenarios {
  series = """
    time,note,x
    2027-01-07T03:00:00Z,windy,0
    2027-01-07T03:01:00Z,",9
    2027-01-07T03:02:00Z,",0
    2027-01-07T03:03:00Z,,0
    """
  with_files(high_rules, "{series}\n", () => {
    for command in replays {
      expect run_command(command)
        == refusal("series:3: a quoted cell runs over the line end, but a row has to be one line")
    }
  })
}

test "quoted cells work within a line, and a rules file needs no last line end" with scenarios {
  series = """
    time,note,x\r
    2027-01-07T03:00:00Z,"windy, wet",0\r
    2027-01-07T03:01:00Z,"\"\"",9\r
    2027-01-07T03:02:00Z,"\"\"","12.5"\r
    """
  expected = """
    time,high
    2027-01-07T03:00:00Z,false
    2027-01-07T03:01:00Z,true
    2027-01-07T03:02:00Z,true
    """
  expect_table(high_rules.trim(), series, expected)
}
