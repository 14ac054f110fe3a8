// The periods of `run --every`, which follow the UTC clock from midnight.
import ./rulebook { TickMs }

pub type Period { pub readonly length: Duration, pub readonly tick_ms: TickMs }
  claim is_allowed(@length.micros(), @tick_ms)

pub table BadLength | message: Str {
  not_positive      | "has to be positive"
  splits_a_tick     | "has to be a whole number of the rules' ticks"
  uneven_in_a_day   | "has to divide a day evenly"
}

pub spec fn is_allowed(micros: Int, tick_ms: TickMs) -> Bool {
  micros > 0 and micros % (1000 * tick_ms) == 0 and 86_400_000_000 % micros == 0
}

pub fn Period.new(length: Duration, tick_ms: TickMs) -> Period {
  claim succeeds == is_allowed(length.micros(), tick_ms)
  claim if succeeds { result.length == length and result.tick_ms == tick_ms }

  if length <= 0s { fail BadLength.not_positive }
  if length.micros() % (1000 * tick_ms) != 0 { fail BadLength.splits_a_tick }
  if 24h.micros() % length.micros() != 0 { fail BadLength.uneven_in_a_day }
  Period { length, tick_ms }
}

// This counts from the start of 1970, but the length divides a day, so each midnight starts one.
pub fn Period.start_of(self, moment: Moment) -> Moment { moment.round_down(@length) }
