// A number in a sensor's own units: a reading, a threshold or an end of a range.

pub type Level = F64 where it.is_finite()

// A level that's held as bits, so that it can be part of a Map's key.
pub type LevelBits { bits: u64 } where F64.from_bits(bits).is_finite()

// -0 is kept as 0, so that comparisons with the two are shared.
pub fn LevelBits.new(level: Level) -> LevelBits {
  claim result.level() == level

  LevelBits { bits: if level == 0.0 { 0 } else { level.bits() } }
}

pub fn LevelBits.level(self) -> Level { F64.from_bits(@bits) }
