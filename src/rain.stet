// Daily rain records, and their totals over several days.

part proofs/rain

import time { Date }

// The wettest day on record had under 2,000 mm. The limit stops a feed's 9999 for "missing" from
// earning a payout.
pub type Millimeters = Decimal(2)
pub type Rainfall = Millimeters where 0 <= it <= 5000

// Dates span 10,000 years, so no run is longer than this, and no total can overflow.
const max_days = 10_000 * 366

// What one gauge caught in one day. A day with no Reading is missing, which isn't the same as dry.
pub data Reading { gauge: Text, day: Date, rain: Rainfall }

pub data Gauges { main: Text, backup: Text? }

// The reading that stands for a market on one day.
pub data DailyRain { reading: Reading, is_backup: Bool }

// The rain that was measured in a run of days, with the reading for each day that has one.
pub data Total { rain: Millimeters, days: List<DailyRain> }

pub type Records { rain: Map<(Text, Date), Rainfall> }

pub data ConflictingReadings { gauge: Text, day: Date }

pub ConflictingReadings is Shown {
  fn text(self) -> Text { "gauge {@gauge} has two different readings for {@day}" }
}

// The readings may come in any order, and may be repeated.
pub fn Records.new(readings: [Reading]) -> Records fails ConflictingReadings {
  claim fails == readings_conflict(readings)
  claim if succeeds { result.are_exactly(readings) }

  var rain = Map<(Text, Date), Rainfall>()
  for at, reading in readings {
    invariant every known: Reading {
      (rain.get((known.gauge, known.day)) == known.rain) == readings[..at].has(known)
    }

    key = (reading.gauge, reading.day)
    if rain.get(key) is some(other) and other != reading.rain {
      prove readings.has(Reading { ..reading, rain: other })
      fail ConflictingReadings { gauge: reading.gauge, day: reading.day }
    }

    rain[key] = reading.rain
  }

  Records { rain }
}

pub spec fn readings_conflict(readings: [Reading]) -> Bool {
  any a in readings {
    any b in readings { a.gauge == b.gauge and a.day == b.day and a.rain != b.rain }
  }
}

pub spec fn Records.are_exactly(self, readings: [Reading]) -> Bool {
  every reading: Reading { @has(reading) == readings.has(reading) }
}

pub spec fn Records.has(self, reading: Reading) -> Bool {
  @rain.get((reading.gauge, reading.day)) == reading.rain
}

// Whether neither of a market's gauges has a reading for a day.
pub spec fn Records.lack(self, gauges: Gauges, day: Date) -> Bool {
  not @rain.has((gauges.main, day))
    and not (gauges.backup is some(backup) and @rain.has((backup, day)))
}

// Whether this is a real reading from the main gauge, or from the backup when the main one has
// none.
pub spec fn Records.support(self, gauges: Gauges, daily: DailyRain) -> Bool {
  @has(daily.reading)
    and if daily.is_backup {
      gauges.backup == daily.reading.gauge and not @rain.has((gauges.main, daily.reading.day))
    } else {
      gauges.main == daily.reading.gauge
    }
}

fn Records.reading(self, gauge: Text, day: Date) -> Reading? {
  Reading { gauge, day, rain: try @rain.get((gauge, day)) }
}

fn Records.daily(self, gauges: Gauges, day: Date) -> DailyRain? {
  claim (result is none) == @lack(gauges, day)
  claim if result is some(daily) { daily.reading.day == day and @support(gauges, daily) }

  if @reading(gauges.main, day) is some(reading) { return DailyRain { reading, is_backup: false } }
  DailyRain { reading: try @reading(try gauges.backup, day), is_backup: true }
}

pub fn Records.missing_days(self, gauges: Gauges, days: [Date]) -> List<Date> {
  claim result == days.filter(day => @lack(gauges, day))

  days.filter(day => @daily(gauges, day) is none)
}

// Whether a total has the right reading for each of these days that isn't missing, and adds them
// up.
pub spec fn Total.is_true_for(self, records: Records, gauges: Gauges, days: [Date]) -> Bool {
  not @days.is_empty()
    and @days.map(daily => daily.reading.day) == days.filter(day => not records.lack(gauges, day))
    and @rain.units == @days.sum(daily => daily.reading.rain.units)
    and every daily in @days { records.support(gauges, daily) }
}

// The measured rain of these days in hundredths of a millimeter, unless all of them are missing.
pub spec fn Records.sum(self, gauges: Gauges, days: [Date]) -> Int? {
  if days.all(day => @lack(gauges, day)) { return none }
  days.sum(day => @counted(gauges, day))
}

spec fn Records.counted(self, gauges: Gauges, day: Date) -> Int {
  if @rain.get((gauges.main, day)) is some(rain) { return rain.units }
  if gauges.backup is some(backup) and @rain.get((backup, day)) is some(rain) {
    rain.units
  } else {
    0
  }
}

// Returns none if all of the days are missing.
pub fn Records.total(self, gauges: Gauges, days: [Date]) -> Total? {
  require days.size <= max_days

  claim result?.rain.units == @sum(gauges, days)
  claim if result is some(total) { total.is_true_for(self, gauges, days) }

  var total = Total { rain: 0, days: [] }
  for at, day in days {
    // No day has more than 5,000 mm, so the total can't overflow.
    invariant 0 <= total.rain.units <= 500_000 * at

    daily = @daily(gauges, day) else continue
    total.rain += daily.reading.rain
    total.days.push(daily)
  }

  if total.days.is_empty() { none } else { total }
}

// Whether some run of `length` of these days has readings that add up to at least this much.
pub spec fn Records.reach(
  self,
  gauges: Gauges,
  days: [Date],
  length: Int,
  rain: Millimeters,
) -> Bool {
  length >= 1 and any start in 0..days.size - length + 1 {
    @sum(gauges, days[start..start + length]) is some(sum) and sum >= rain.units
  }
}

// Returns the wettest run of `length` of these days that has a reading. The earliest wins a tie.
pub fn Records.wettest(self, gauges: Gauges, days: [Date], length: Size) -> Total? {
  require 1 <= length <= days.size <= max_days

  claim if result is some(best) {
    any start in 0..days.size - length + 1 {
      best.is_true_for(self, gauges, days[start..start + length])
    }
  }

  claim every rain: Millimeters {
    @reach(gauges, days, length, rain) == (result is some(best) and best.rain >= rain)
  }

  totals = @run_totals(gauges, days, length)
  start = try totals.find_max_by(total => total else -1)
  @total(gauges, days[start..start + length])
}

// Returns the measured rain of the run that starts on each day, or none for a run with no reading.
// The run slides along the days, so a longer run takes no longer to total.
pub fn Records.run_totals(self, gauges: Gauges, days: [Date], length: Size) -> List<Millimeters?> {
  require 1 <= length <= days.size <= max_days

  claim result.size == days.size - length + 1
  claim every start, total in result { total?.units == @sum(gauges, days[start..start + length]) }

  var totals = List<Millimeters?>(), sum = 0, last_measured = -1
  for at, day in days {
    invariant sum == days[max(at - length + 1, 0)..at].sum(earlier => @counted(gauges, earlier))
    invariant -1 <= last_measured < at
    invariant last_measured == -1 or not @lack(gauges, days[last_measured])
    invariant every later in last_measured + 1..at { @lack(gauges, days[later]) }
    invariant totals.size == max(at - length + 1, 0)
    invariant every earlier, total in totals {
      total?.units == @sum(gauges, days[earlier..earlier + length])
    }

    if @daily(gauges, day) is some(daily) {
      sum += daily.reading.rain.units
      last_measured = at
    }

    start = at + 1 - length
    if start < 0 { continue }
    prove @sum(gauges, days[start..start + length])
      == if last_measured >= start { some(sum) } else { none }
    totals.push(if last_measured >= start { Millimeters.units(sum) } else { none })
    if @daily(gauges, days[start]) is some(daily) { sum -= daily.reading.rain.units }
  }

  totals
}
