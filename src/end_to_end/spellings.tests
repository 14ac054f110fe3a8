// Names whose accented letters can be spelled in several ways.
import csv
import random
import server/scenarios { CommandResult, run_command, write_file }
import ./tool { expect_table, refusal, replays, with_files, with_rules, with_samples }

// Each row spells one letter in several ways, with its composed form first.
const letters: List<List<Text>> = [
  ["o"],
  ["ð"],
  ["ó", "o\u{301}"],
  ["Ö", "O\u{308}"],
  ["\u{c5}", "A\u{30a}", "\u{212b}"],
  ["\u{1ec7}", "e\u{323}\u{302}", "e\u{302}\u{323}", "\u{ea}\u{323}"],
  ["q\u{323}\u{301}", "q\u{301}\u{323}"],
  ["\u{b94}", "\u{b92}\u{bd7}"],
  ["\u{d55c}", "\u{1112}\u{1161}\u{11ab}"],
]

// The name starts like a keyword, which an accent on its last letter has to hide.
fn spell(name: [u8], choose: fn(Int) -> Int) -> Text {
  var text: Text = ["no\u{1e6d}", "not\u{323}"][choose(2)]
  for letter in name {
    spellings = letters[Int(letter) % letters.size]
    text += spellings[choose(spellings.size)]
  }

  text
}

// What each command prints, if each use of the name is written as `spelling` says.
fn answers(spelling: fn() -> Text) -> List<CommandResult> {
  rules = """
    tick 1m
    sensor {spelling()} from 0 to 9 step 1
    let {spelling()}_1 = {spelling()} > 4
    rule {spelling()}_2 = {spelling()}_1 or mean({spelling()}, 2m) > change({spelling()}, 1m)
    """
  write_file("rules", rules)
  write_file("series", "time,{spelling()}\n2027-01-07T03:00:00Z,5\n2027-01-07T03:01:00Z,90\n")
  (replays + ["compile --c rules"]).map(command => run_command(command))
}

test "an accent may be a separate character, in the rules or in a header" with scenarios {
  rules = """
    tick 1m
    sensor o\u{301}ro\u{301}i, hæð, þrýstingur
    rule ha\u{301}r = órói > 4.5
    rule lágur = þry\u{301}stingur < 1 and hæð > 0
    """
  series = """
    time,oroi,órói,hæð,þry\u{301}stingur
    2027-01-07T03:00:00Z,0,6,1,2
    2027-01-07T03:01:00Z,9,1,1,0
    """
  expected = """
    time,hár,lágur
    2027-01-07T03:00:00Z,true,false
    2027-01-07T03:01:00Z,false,true
    """
  expect_table(rules, series, expected)
}

test "a measure rounds the readings of a sensor that's spelled in two ways" with scenarios {
  rules = """
    tick 1m
    sensor not\u{323} from -1 to 1 step 0.1
    rule low = mean(no\u{1e6d}, 1m) <= -0.2
    rule jumped = change(not\u{323}, 1m) >= 0.5
    """
  series = """
    time,no\u{1e6d}
    2027-01-07T03:00:00Z,-0.15
    2027-01-07T03:01:00Z,-0.14
    2027-01-07T03:02:00Z,-0.25
    2027-01-07T03:03:00Z,0.15
    2027-01-07T03:04:00Z,-1
    """
  expected = """
    time,low,jumped
    2027-01-07T03:00:00Z,true,unknown
    2027-01-07T03:01:00Z,false,false
    2027-01-07T03:02:00Z,true,false
    2027-01-07T03:03:00Z,false,true
    2027-01-07T03:04:00Z,true,false
    """
  expect_table(rules, series, expected)
}

test "two spellings of a name are a name defined twice, or a repeated column" with scenarios {
  with_rules("tick 1m\nsensor órói\nsensor o\u{301}ro\u{301}i\nrule high = órói > 4.5\n", () => {
    expect run_command("compile rules") == refusal("rules:3:8: `órói` is already defined")
    write_file("rules", "tick 1m sensor órói, oroi, Órói rule high = órói > 4.5")
    write_file("series", "time,Órói,oroi,órói,o\u{301}ro\u{301}i\n2027-01-07T03:00:00Z,0,0,9,0\n")
    expect run_command("run rules series")
      == refusal("series:1: {csv.ErrorKind.duplicate_column.message()}")
  })
}

test "a column with no accents, or in another case, is another name's" with scenarios {
  rules = "tick 1m sensor órói rule high = órói > 4.5"
  with_files(rules, "time,oroi,O\u{301}ro\u{301}i\n2027-01-07T03:00:00Z,0,0\n", () => {
    expect run_command("run rules series") == refusal("series:1: there's no column called `órói`")
  })
}

test "however each use of a name is spelled, it's read and printed as the composed one" (
  name: List<u8>,
  seed: u32,
) with scenarios {
  with_samples(() => {
    var rng = random.new(seed)
    composed = spell(name, _ => 0)
    expected = answers(() => composed)
    expect expected.all(answer => answer.exit_code == 0 and answer.stdout.contains(composed))
    expect answers(() => spell(name, count => rng.below(count))) == expected
  })
}
