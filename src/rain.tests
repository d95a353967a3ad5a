import ./samples { november, readings }

const gauges = Gauges { main: "Airport", backup: "Palo" }

fn first_days(count: Int) -> List<Date> { november(1).through(november(count)) }

test "the wettest run needn't hold the wettest day" {
  records = Records(readings("Airport", 1, [100, 0, 0, 60, 60.25, 60, 0]))
  total = records.wettest(gauges, first_days(7), 3) else panic("no day is missing")
  expect total.rain == 180.25
  expect total.days.map(daily => daily.reading.day.day) == [4, 5, 6]
}

test "the earliest run wins a tie" {
  records = Records(readings("Airport", 1, [50, 50, 50]))
  total = records.wettest(gauges, first_days(3), 2) else panic("no day is missing")
  expect total.days[0].reading.day == november(1)
}

test "the backup fills a missing day, but not a dry one" {
  records = Records(readings("Airport", 1, [10, none, 0]) + readings("Palo", 1, [500, 20, 500]))
  total = records.total(gauges, first_days(3)) else panic("the backup has every day")
  expect total.rain == 30
  expect total.days.map(daily => daily.is_backup) == [false, true, false]
  expect total.days[1].reading.gauge == "Palo"
  expect records.missing_days(gauges, first_days(3)).is_empty()
}

test "a gauge that isn't the named backup fills nothing" {
  records = Records(readings("Airport", 1, [10, none]) + readings("Palo", 1, [20, 20]))
  other = Gauges { main: "Airport", backup: each(none, some("Ormoc")) }
  expect records.total(other, first_days(2))?.rain == 10
  expect records.missing_days(other, first_days(2)) == [november(2)]
}

test "a missing day takes up its place in a run, and adds nothing" {
  records = Records(readings("Airport", 1, [300, none, 300, 5]))
  expect records.wettest(gauges, first_days(4), 2)?.rain == 305
  expect records.wettest(gauges, first_days(4), 3)?.rain == 600
}

test "a run with no reading has no total, and a dry one has" {
  records = Records(readings("Airport", 1, [none, none, none, 0]))
  expect records.wettest(gauges, first_days(3), 2) is none
  expect records.wettest(gauges, first_days(4), 2) is some(total)
    and total.rain == 0
    and total.days.map(daily => daily.reading.day) == [november(4)]
}

type Drizzle = Int where 0 <= it <= 2
type Length = Int where 1 <= it <= 8

test "the wettest run is the first of the largest, when each is added up by itself" (
  amounts: [Drizzle?; 8],
  length: Length,
) {
  all = readings("Airport", 1, amounts.map(amount => amount.map(mm => Rainfall(mm))))
  var expected: Total? = none
  for first in 1..=9 - length {
    run = all.filter(reading => first <= reading.day.day < first + length)
    rain = Millimeters.units(run.sum(reading => reading.rain.units))
    if not run.is_empty() and rain > (expected?.rain else -1) {
      expected = Total { rain, days: run.map(reading => DailyRain { reading, is_backup: false }) }
    }
  }

  expect Records(all).wettest(gauges, first_days(8), length) == expected
}

test "a repeated reading counts once, and a conflicting one is refused" {
  once = readings("Airport", 1, [10, 20])
  expect Records(once.reversed() + once).total(gauges, first_days(2))?.rain == 30
  expect Records(once + readings("Airport", 2, [21])) fails ConflictingReadings {
    gauge: "Airport",
    ..,
  }
}
