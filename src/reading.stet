// What sensors report, and the thresholds that it's compared with.
import ./level { Level, LevelBits }
import ./range { Range, is_missing }
import ./verdict { Verdict }

// One tick's level from each sensor, or none where the reading was missed.
pub type Readings = List<Level?>

pub data Sensor { name: Text, range: Frozen<Range>? = none }

// The longer symbols come first, since the parser tries them in order.
pub table Relation | symbol: Str {
  at_most          | "<="
  at_least         | ">="
  below            | "<"
  above            | ">"
}

// `range` is the sensor's.
pub data Comparison {
  sensor: Size,
  range: Frozen<Range>? = none,
  relation: Relation,
  threshold: LevelBits,
}

// The comparison's verdict on one tick's readings.
pub spec fn Comparison.verdict(self, readings: [Level?]) -> Verdict {
  if @sensor < readings.size { @judge(readings[@sensor]) } else { :unknown }
}

pub fn Comparison.judge(self, reading: Level?) -> Verdict {
  // A comparison is unknown just when its reading is missing or out of range.
  claim (result == :unknown) == is_missing(reading, @range?.value)

  level = reading else return :unknown
  if @range is some(range) and not range.has(level) { return :unknown }
  Verdict.known(match @relation {
    :at_most => level <= @threshold.level()
    :at_least => level >= @threshold.level()
    :below => level < @threshold.level()
    :above => level > @threshold.level()
  })
}

test "each relation, below, at and above its threshold, and with no reading" {
  (relation, expected) = each(
    (Relation.at_most, "true true false unknown"),
    (Relation.at_least, "false true true unknown"),
    (Relation.below, "true false false unknown"),
    (Relation.above, "false false true unknown"),
  )
  readings: Readings = [1.0, 2.0, 3.0, none]
  comparison = Comparison { sensor: 0, relation, threshold: LevelBits(2.0) }
  expect readings.map(reading => comparison.judge(reading).word).join(" ") == expected
}
