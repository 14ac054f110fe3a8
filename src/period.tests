import time

const minute_ms = 60_000

test "a length is a whole number of ticks that divides a day" {
  length = each(1m, 2m, 45m, 90m, 24h)
  expect Period(length, minute_ms).length == length
}

expect Period(0s, minute_ms) fails BadLength.not_positive
expect Period(-1h, minute_ms) fails BadLength.not_positive
expect Period(30s, minute_ms) fails BadLength.splits_a_tick
expect Period(90s, minute_ms) fails BadLength.splits_a_tick
expect Period(1m + 1us, minute_ms) fails BadLength.splits_a_tick
expect Period(7m, minute_ms) fails BadLength.uneven_in_a_day
expect Period(48h, minute_ms) fails BadLength.uneven_in_a_day

test "a period includes its start and excludes its end, before 1970 too" {
  (moment, length, start) = each(
    ("2027-01-07T03:00:00Z", 1h, "2027-01-07T03:00:00Z"),
    ("2027-01-07T03:59:59.999999Z", 1h, "2027-01-07T03:00:00Z"),
    ("2027-01-07T02:59:00Z", 90m, "2027-01-07T01:30:00Z"),
    ("2027-01-07T01:00:00+02:00", 24h, "2027-01-06T00:00:00Z"),
    ("1918-10-12T15:10:00Z", 1h, "1918-10-12T15:00:00Z"),
    ("0000-01-01T23:00:00Z", 24h, "0000-01-01T00:00:00Z"),
  )
  expect Period(length, minute_ms).start_of(time.Timestamp.parse(moment).moment())
    == time.Timestamp.parse(start).moment()
}
