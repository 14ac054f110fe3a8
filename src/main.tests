// These tests run the real main on a simulated machine.
import csv
import random
import time
import server/scenarios { CommandResult, run_command, write_file }
import ./end_to_end/tool {
  expect_table, high_rules, refusal, replays, sample_rules, with_files, with_rules, with_samples,
}

test "compile prints the update program and its memory" with scenarios {
  with_samples(() => {
    compiled = run_command("compile rules")
    expect compiled.exit_code == 0 and compiled.stdout.starts_with("Update program")
    expect compiled.stdout.ends_with("Memory: 9 values, which take 9 bytes on a station\n")
  })
}

test "check prints the program that compile does, and then its report" with scenarios {
  with_samples(() => {
    checked = run_command("check rules series")
    expect checked.exit_code == 0
      and checked.stdout.starts_with(run_command("compile rules").stdout)
    expect checked.stdout.ends_with("Most values held: 9 of 9 declared\nPassed.\n")
  })
}

test "run prints a row for each tick, even one that was missed" with scenarios {
  expected = """
    time,quiet_spell,unrest
    2027-01-07T00:00:00Z,unknown,unknown
    2027-01-07T00:01:00Z,true,false
    2027-01-07T00:02:00Z,false,false
    2027-01-07T00:03:00Z,false,true
    2027-01-07T00:04:00Z,false,true
    2027-01-07T00:05:00Z,unknown,unknown
    """
  with_samples(() => {
    expect run_command("run rules series") == CommandResult { stdout: "{expected}\n" }
  })
}

test "a long outage is unknown to its end, over several batches of output" with scenarios {
  stamps = List.filled_by(4000, minute => "{time.Timestamp.of(Moment.from_seconds(60 * minute))}")
  rows = stamps.map(stamp => "{stamp},unknown,unknown\n")
  with_files(sample_rules, "time,tremor\n{stamps[0]},0\n{stamps[3999]},0\n", () => {
    expect run_command("run rules series")
      == CommandResult { stdout: "time,quiet_spell,unrest\n{rows.join("")}" }
  })
}

test "bad input is refused before any verdict is printed" with scenarios {
  with_samples(() => {
    expect run_command("run nowhere series") == refusal("\"nowhere\": no such file or folder")
    expect run_command("run rules series --max-gap 1m") == refusal(
      "series:6: this time is far from the one before it; if that's right, raise --max-gap"
    )
    write_file("rules", "tick 1m\nrule r = órói")
    expect run_command("run rules series") == refusal("rules:2:10: `órói` isn't defined above")
  })
}

const katla_rules: Str = embed "../examples/katla.rules"
const katla_series: Str = embed "../examples/katla.csv"

test "the Katla example passes its check" with scenarios {
  with_files(katla_rules, katla_series, () => {
    checked = run_command("check rules series")
    expect checked.exit_code == 0 and checked.stdout.ends_with("Passed.\n")
  })
}

test "an accent may be a separate character, in the rules or in a header" with scenarios {
  rules = """
    tick 1m
    sensor o\u{301}ro\u{301}i, hæð, þrýstingur
    rule ha\u{301}r = órói > 4.5
    rule lágur = þry\u{301}stingur < 1 and hæð > 0
    """
  series = """
    time,oroi,órói,hæð,þry\u{301}stingur
    2027-01-07T03:00:00Z,0,6,1,2
    2027-01-07T03:01:00Z,9,1,1,0
    """
  expected = """
    time,hár,lágur
    2027-01-07T03:00:00Z,true,false
    2027-01-07T03:01:00Z,false,true
    """
  expect_table(rules, series, expected)
}

test "two spellings of a name are a name defined twice, or a repeated column" with scenarios {
  with_rules("tick 1m\nsensor órói\nsensor o\u{301}ro\u{301}i\nrule high = órói > 4.5\n", () => {
    expect run_command("compile rules") == refusal("rules:3:8: `órói` is already defined")
    write_file("rules", "tick 1m sensor órói, oroi, Órói rule high = órói > 4.5")
    write_file("series", "time,Órói,oroi,órói,o\u{301}ro\u{301}i\n2027-01-07T03:00:00Z,0,0,9,0\n")
    expect run_command("run rules series")
      == refusal("series:1: {csv.ErrorKind.duplicate_column.message()}")
  })
}

// Each row spells one letter in several ways, with its composed form first.
const letters: List<List<Text>> = [
  ["o"],
  ["ð"],
  ["ó", "o\u{301}"],
  ["Ö", "O\u{308}"],
  ["\u{c5}", "A\u{30a}", "\u{212b}"],
  ["\u{1ec7}", "e\u{323}\u{302}", "e\u{302}\u{323}", "\u{ea}\u{323}"],
  ["q\u{323}\u{301}", "q\u{301}\u{323}"],
  ["\u{b94}", "\u{b92}\u{bd7}"],
  ["\u{d55c}", "\u{1112}\u{1161}\u{11ab}"],
]

// The name starts like a keyword, which an accent on its last letter has to hide.
fn spell(name: [u8], choose: fn(Int) -> Int) -> Text {
  var text: Text = ["no\u{1e6d}", "not\u{323}"][choose(2)]
  for letter in name {
    spellings = letters[Int(letter) % letters.size]
    text += spellings[choose(spellings.size)]
  }

  text
}

// What each command prints, if each use of the name is written as `spelling` says.
fn answers(spelling: fn() -> Text) -> List<CommandResult> {
  rules = """
    tick 1m
    sensor {spelling()} from 0 to 9 step 1
    let {spelling()}_1 = {spelling()} > 4
    rule {spelling()}_2 = {spelling()}_1 or mean({spelling()}, 2m) > change({spelling()}, 1m)
    """
  write_file("rules", rules)
  write_file("series", "time,{spelling()}\n2027-01-07T03:00:00Z,5\n2027-01-07T03:01:00Z,90\n")
  (replays + ["compile --c rules"]).map(command => run_command(command))
}

test "however each use of a name is spelled, it's read and printed as the composed one" (
  name: List<u8>,
  seed: u32,
) with scenarios {
  with_samples(() => {
    var rng = random.new(seed)
    composed = spell(name, _ => 0)
    expected = answers(() => composed)
    expect expected.all(answer => answer.exit_code == 0 and answer.stdout.contains(composed))
    expect answers(() => spell(name, count => rng.below(count))) == expected
  })
}

test "a column with no accents, or in another case, is another name's" with scenarios {
  rules = "tick 1m sensor órói rule high = órói > 4.5"
  with_files(rules, "time,oroi,O\u{301}ro\u{301}i\n2027-01-07T03:00:00Z,0,0\n", () => {
    expect run_command("run rules series") == refusal("series:1: there's no column called `órói`")
  })
}

test "a memory of one value is worded in the singular, wherever it's printed" with scenarios {
  expected = """
    Update program, run once every 60s
      values  step
           1  v0 = x > 4.5                                   # high

    Verdicts
      high = v0

    Memory: 1 value, which takes 1 byte on a station
    """
  with_files(high_rules, "time,x\n2027-01-07T03:00:00Z,0\n", () => {
    expect run_command("compile rules") == CommandResult { stdout: "{expected}\n" }
    for command in ["compile --c rules", "check rules series"] {
      expect run_command(command).stdout
        .contains("Memory: 1 value, which takes 1 byte on a station")
    }
  })
}
