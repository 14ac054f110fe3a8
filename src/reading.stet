// What sensors report, and the thresholds that it's compared with.
import ./range { Range }
import ./verdict { Verdict }

pub type Level = F64 where it.is_finite()

// One tick's level from each sensor, or none where the reading was missed.
pub type Readings = List<Level?>

pub data Sensor { name: Text, range: Frozen<Range>? = none }

// A level that's held as bits, so that it can be part of a Map's key.
pub type Threshold { bits: u64 } where F64.from_bits(bits).is_finite()

// -0 is kept as 0, so that comparisons with the two are shared.
pub fn Threshold.new(level: Level) -> Threshold {
  claim result.level() == level

  Threshold { bits: if level == 0.0 { 0 } else { level.bits() } }
}

pub fn Threshold.level(self) -> Level { F64.from_bits(@bits) }

pub spec fn is_missing(reading: Level?, range: Range?) -> Bool {
  level = reading else return true
  range is some(declared) and (level < declared.floor.level() or level > declared.ceiling.level())
}

// The longer symbols come first, since the parser tries them in order.
pub table Relation | symbol: Str {
  at_most          | "<="
  at_least         | ">="
  below            | "<"
  above            | ">"
}

// `range` is the sensor's.
pub data Comparison {
  sensor: Size,
  range: Frozen<Range>? = none,
  relation: Relation,
  threshold: Threshold,
}

// The comparison's verdict on one tick's readings.
pub spec fn Comparison.verdict(self, readings: [Level?]) -> Verdict {
  if @sensor < readings.size { @judge(readings[@sensor]) } else { :unknown }
}

pub fn Comparison.judge(self, reading: Level?) -> Verdict {
  // A comparison is unknown just when its reading is missing or out of range.
  claim (result == :unknown) == is_missing(reading, @range?.value)

  level = reading else return :unknown
  if @range is some(range) and not range.has(level) { return :unknown }
  Verdict.known(match @relation {
    :at_most => level <= @threshold.level()
    :at_least => level >= @threshold.level()
    :below => level < @threshold.level()
    :above => level > @threshold.level()
  })
}

test "each relation, below, at and above its threshold, and with no reading" {
  (relation, expected) = each(
    (Relation.at_most, "true true false unknown"),
    (Relation.at_least, "false true true unknown"),
    (Relation.below, "true false false unknown"),
    (Relation.above, "false false true unknown"),
  )
  readings: Readings = [1.0, 2.0, 3.0, none]
  comparison = Comparison { sensor: 0, relation, threshold: Threshold(2.0) }
  expect readings.map(reading => comparison.judge(reading).word).join(" ") == expected
}
