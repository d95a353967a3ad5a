// Runs of days in the Philippines, and the seconds that they span.

import time { Date }

// Seconds since the start of 1970 in UTC, in the years 0 to 9999 that a Date can have.
pub type UnixTime = Int where -62_167_219_200 <= it <= 253_402_300_799

// Both ends are included in each of these.
pub data Days { first: Date, last: Date } where first.day_number() <= last.day_number()
pub data Seconds { first: Int, last: Int }

const seconds_per_day = 86_400
const utc_offset = 8 * 3600  // Philippine time has no daylight saving.

pub Days is Shown {
  fn text(self) -> Text { "{@first} to {@last}" }
}

pub fn Days.has(self, day_number: Int) -> Bool {
  @first.day_number() <= day_number <= @last.day_number()
}

pub fn Days.overlaps(self, other: Days) -> Bool {
  claim result
    == (max(@first.day_number(), other.first.day_number())
      <= min(@last.day_number(), other.last.day_number()))

  @has(other.first.day_number()) or other.has(@first.day_number())
}

pub fn Days.dates(self) -> List<Date> {
  claim result.size == @last.day_number() - @first.day_number() + 1
  claim every i, date in result { date.day_number() == @first.day_number() + i }

  @first.through(@last)
}

// The number of the day that a clock in the Philippines, eight hours ahead of UTC, shows at a
// second. It doesn't use the constants above, so that a slip in one of those is caught.
pub spec fn local_day(at: Int) -> Int { (at.floor_div(60 * 60) + 8).floor_div(24) }

pub fn Days.seconds(self) -> Seconds {
  claim every at: Int {
    result.has(at) == (@first.day_number() <= local_day(at) <= @last.day_number())
  }

  Seconds {
    first: @first.day_number() * seconds_per_day - utc_offset,
    last: (@last.day_number() + 1) * seconds_per_day - utc_offset - 1,
  }
}

pub fn Seconds.has(self, at: Int) -> Bool { @first <= at <= @last }
