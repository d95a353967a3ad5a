// Spec functions and lemmas about rain, which serve only the proofs in the top-level proofs/. They
// are a part of `rain` because they look inside its Records.

part of rain

// Whether this is one of the readings, from the main gauge, or from the backup if that has none.
pub spec fn stands_for(readings: [Reading], gauges: Gauges, daily: DailyRain) -> Bool {
  readings.has(daily.reading)
    and if daily.is_backup {
      gauges.backup == daily.reading.gauge and not reports(readings, gauges.main, daily.reading.day)
    } else {
      gauges.main == daily.reading.gauge
    }
}

pub spec fn is_missing(readings: [Reading], gauges: Gauges, day: Date) -> Bool {
  not reports(readings, gauges.main, day)
    and not (gauges.backup is some(backup) and reports(readings, backup, day))
}

spec fn reports(readings: [Reading], gauge: Text, day: Date) -> Bool {
  any reading in readings { reading.gauge == gauge and reading.day == day }
}

pub proof fn records_follow_readings(records: Records, readings: [Reading], gauges: Gauges) {
  require records.are_exactly(readings)

  claim every daily: DailyRain {
    records.support(gauges, daily) == stands_for(readings, gauges, daily)
  }

  claim every day: Date {
    records.lack(gauges, day) == is_missing(readings, gauges, day)
  }

  prove every gauge: Text {
    every day: Date {
      records.rain.has((gauge, day)) == reports(readings, gauge, day)
    }
  } by {
    if records.rain.get((gauge, day)) is some(rain) {
      prove readings.has(Reading { gauge, day, rain })
    }
  }
}

// Whether these are in order, one to a day, and fit in `length` days in a row.
pub spec fn fit_in_days(run: [DailyRain], length: Int) -> Bool {
  every i, earlier in run {
    every j, later in run {
      if i < j {
        0 < later.reading.day.day_number() - earlier.reading.day.day_number() < length
      }
    }
  }
}

// Whether the days are in a row, and each of these is the right reading for one of them.
spec fn Records.support_all(self, gauges: Gauges, days: [Date], run: [DailyRain]) -> Bool {
  (every i, day in days { day.day_number() == days[0].day_number() + i }) and every daily in run {
    @support(gauges, daily)
      and days.first() is some(first)
      and 0 <= daily.reading.day.day_number() - first.day_number() < days.size
  }
}

pub proof fn readings_reach(
  records: Records,
  gauges: Gauges,
  days: [Date],
  length: Int,
  run: [DailyRain],
  rain: Millimeters,
) {
  require 1 <= length <= days.size, records.support_all(gauges, days, run), fit_in_days(run, length)
  require not run.is_empty(), run.sum(daily => daily.reading.rain.units) >= rain.units

  claim records.reach(gauges, days, length, rain)

  first = run[0].reading.day.day_number() - days[0].day_number()
  start = min(first, days.size - length)
  prove days[start..start + length][first - start] == run[0].reading.day
  readings_add_up(records, gauges, days[start..start + length], run)
}

proof fn readings_add_up(records: Records, gauges: Gauges, days: [Date], run: [DailyRain]) {
  require records.support_all(gauges, days, run), fit_in_days(run, days.size)

  claim run.sum(daily => daily.reading.rain.units) <= days.sum(day => records.counted(gauges, day))

  if run.last() is some(last) {
    at = last.reading.day.day_number() - days[0].day_number()
    readings_add_up(records, gauges, days[..at], run[..run.size - 1])
  }
}

// Whether these give a market the same rain as earlier records did, on each day that wasn't
// missing.
pub spec fn Records.only_fill_gaps(self, earlier: Records, gauges: Gauges) -> Bool {
  every day: Date {
    earlier.lack(gauges, day)
      or (not @lack(gauges, day) and @counted(gauges, day) == earlier.counted(gauges, day))
  }
}

pub proof fn filling_gaps_keeps_runs(
  earlier: Records,
  later: Records,
  gauges: Gauges,
  days: [Date],
  length: Int,
  rain: Millimeters,
) {
  require later.only_fill_gaps(earlier, gauges)

  claim if earlier.reach(gauges, days, length, rain) { later.reach(gauges, days, length, rain) }
  claim if later.reach(gauges, days, length, rain) {
    earlier.reach(gauges, days, length, rain) or days.any(day => earlier.lack(gauges, day))
  }
}
