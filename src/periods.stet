// Times and ranges of time. Everything is counted in whole seconds, so that totals are exact.
import time

// The years 0 to 9999, which are those that RFC 3339 can write.
pub const first_second = -62_167_219_200
pub const last_second = 253_402_300_799

// A time, in seconds since 1970.
pub type Second = Int where first_second <= it <= last_second

// A Second as requests and replies write it, such as "2027-01-06T09:00:00Z".
pub data Time { second: Second }

pub Time is Shown {
  fn text(self) -> Text { "{time.Timestamp.of(Moment.from_seconds(@second))}" }
}

pub Time is FromText {
  misfit = "must be an RFC 3339 time in whole seconds"

  fn read(text: Str) -> Time? {
    (second, nanoseconds) = time.Timestamp.parse(text).to_parts() catch _ { return none }
    if nanoseconds == 0 { Time { second: try Second.of(second) } } else { none }
  }
}

// The store keeps the number, which is smaller and quicker to read than the text.
pub Time is StandIn {
  is_lossless = true

  fn stand_in(self) -> Int { @second }
  fn from_stand_in(take second: Int) -> Time? { Time { second: try Second.of(second) } }
}

// The seconds from `from` up to `to`, which isn't included.
pub data Period { from: Second, to: Second } where from <= to

pub fn Period.seconds(self) -> Int { @to - @from }

pub spec fn Period.has(self, second: Int) -> Bool { @from <= second < @to }

// Returns the part of this period that's between two times, or none if there's no such second. An
// end that's none hasn't come yet.
pub fn Period.overlap(self, start: Time, end: Time?) -> Period? {
  from = max(@from, start.second)
  to = if end is some(known) { min(@to, known.second) } else { @to }
  if from < to { Period { from, to } } else { none }
}

pub fn Period.intersection(self, other: Period) -> Period? {
  @overlap(Time { second: other.from }, Time { second: other.to })
}

pub fn Period.seconds_between(self, start: Time, end: Time?) -> Int {
  claim result == range_list(@from, @to)
    .count(second => start.second <= second and not (end is some(known) and known.second <= second))

  prove every to in @from..@to + 1 {
    range_list(@from, to).count(
      second => start.second <= second and not (end is some(known) and known.second <= second)
    ) == max(min(to, end?.second else to) - max(@from, start.second), 0)
  }

  if @overlap(start, end) is some(part) { part.seconds() } else { 0 }
}
