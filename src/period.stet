// The periods of `run --every`, which follow the UTC clock from midnight.
import time
import ./rulebook { TickMs }

pub type Period { pub readonly length: Duration, pub readonly tick_ms: TickMs }
  claim is_allowed(@length.micros(), @tick_ms)

pub table BadLength | message: Str {
  not_positive      | "has to be positive"
  splits_a_tick     | "has to be a whole number of the rules' ticks"
  uneven_in_a_day   | "has to divide a day evenly"
}

pub spec fn is_allowed(micros: Int, tick_ms: TickMs) -> Bool {
  micros > 0 and micros % (1000 * tick_ms) == 0 and 86_400_000_000 % micros == 0
}

pub fn Period.new(length: Duration, tick_ms: TickMs) -> Period {
  claim succeeds == is_allowed(length.micros(), tick_ms)
  claim if succeeds { result.length == length and result.tick_ms == tick_ms }

  if length <= 0s { fail BadLength.not_positive }
  if length.micros() % (1000 * tick_ms) != 0 { fail BadLength.splits_a_tick }
  if 24h.micros() % length.micros() != 0 { fail BadLength.uneven_in_a_day }
  Period { length, tick_ms }
}

// This counts from the start of 1970, but the length divides a day, so each midnight starts one.
pub fn Period.start_of(self, moment: Moment) -> Moment {
  claim if moment.ms() >= time.min_millis { result.micros() == @start_micros(moment.micros()) }

  moment.round_down(@length)
}

// The start of the period that holds a time. Both are in microseconds since 1970.
pub spec fn Period.start_micros(self, micros: Int) -> Int {
  claim @holds(result, micros) and result.floor_mod(@length.micros()) == 0

  micros - micros.floor_mod(@length.micros())
}

pub spec fn Period.end_micros(self, micros: Int) -> Int { @start_micros(micros) + @length.micros() }

// A period includes its start and excludes its end.
pub spec fn Period.holds(self, start: Int, micros: Int) -> Bool {
  start <= micros < start + @length.micros()
}
