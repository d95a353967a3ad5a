// Settles generated events one at a time, by the library and by a plain model, which shares no code
// with it. The model counts days of November, whole kilometers and millimeters, and centavos.

import /src/cover { Cover, Payment }
import /src/event { Event }
import /src/leg { Kilometers, Speed }
import /src/money { Pesos }
import /src/rain { Millimeters, Reading }
import /src/samples { fix_at, november, november_days }
import /src/terms { Terms }
import /typhoon { settle }

const text = """
  season 2027-11-02 to 2027-11-14
  market Plaza
    at 0 km east 0 km north
    gauge Main
    backup Spare
  storm trigger Wind
    wait 1 day
    pay 55% within 20 km at 150 km/h
    pay 15% within 60 km at 100 km/h
    pay 35% within 80 km at 200 km/h
  rain trigger Long
    wait 2 days
    total 3 days
    pay 20% at 200 mm
    pay 45% at 350 mm
  rain trigger Short
    total 1 day
    pay 10% at 150 mm
  """

type Level = Int where 0 <= it <= 4
type Slot = Int where 0 <= it <= 2
type Centavos = Int where 0 <= it <= 1_000_000

// One version of the records for one of three events, of five days each. Its storm crosses from
// east to west within one of those days.
type Report {
  slot: Slot,
  storm_day: Level,
  distance: Level,
  wind: Level,
  main: [Level?; 5],
  spare: [Level?; 5],
}

fn Report.first_day(self) -> Int { 1 + 5 * @slot }

fn Report.event(self) -> Event {
  var rain = List<Reading>()
  for (gauge, levels) in [("Main", @main), ("Spare", @spare)] {
    for i, level in levels {
      day = november(@first_day() + i)
      if level is some(n) { rain.push(Reading { gauge, day, rain: Millimeters(50 * n) }) }
    }
  }

  track = [(1, 500), (23, -400)].map(((hour, east)) => {
    fix_at(
      @first_day() + @storm_day,
      hour,
      Kilometers(east),
      Kilometers(20 * @distance),
      Speed(50 * @wind),
    )
  })

  Event("event {@slot}", november_days(@first_day(), @first_day() + 4), track, rain)
}

fn Report.counts(self, index: Int, covered_from: Int) -> Bool {
  max(2, covered_from) <= @first_day() + index <= 14
}

// Returns the most rain that was measured in a run of covered days, and whether one is missing.
fn Report.rain(self, covered_from: Int, length: Int) -> (Int, Bool) {
  var days = List<Int?>()
  for i in 0..5 {
    if @counts(i, covered_from) { days.push(@main[i] else @spare[i]) }
  }

  var most = 0
  size = min(length, days.size)
  for end in size..=days.size {
    run = days[end - size..end].filter_map(level => level)
    most = max(most, 50 * run.sum())
  }

  (most, days.has(none))
}

// Returns the percentage that was earned, and the most that could yet be.
fn Report.percents(self, joined: Int) -> (Int, Int) {
  (long, long_has_gap) = @rain(joined + 2, 3)
  (short, short_has_gap) = @rain(joined, 1)
  has_storm = @counts(@storm_day, joined + 1)
  km = 20 * @distance
  wind = 50 * @wind

  var earned = 0
  if short >= 150 { earned = 10 }
  if has_storm and km <= 60 and wind >= 100 { earned = 15 }
  if long >= 200 { earned = 20 }
  if has_storm and km <= 80 and wind >= 200 { earned = 35 }
  if long >= 350 { earned = 45 }
  if has_storm and km <= 20 and wind >= 150 { earned = 55 }
  (earned, max(earned, if long_has_gap { 45 } else if short_has_gap { 10 } else { 0 }))
}

test "events that are settled alone pay what the model does" (
  reports: List<Report>,
  amount: Centavos,
  late: Level,
) {
  terms = Terms.compile(text)
  joined = 1 + late
  var cover = Cover {
    market: "Plaza",
    amount: Pesos.units(amount),
    starts: november(joined),
    payments: [],
  }

  var paid = [0; 3]
  for report in reports {
    (sure, possible) = report.percents(joined)
    left = amount - paid.sum()
    due = (amount * sure / 100 - paid[report.slot]).clamp(0, left)
    at_most = (amount * possible / 100 - paid[report.slot]).clamp(0, left)
    paid[report.slot] += due

    event = report.event()
    settlement = settle(terms, event, cover)
    expect settlement.earned.units == amount * sure / 100
    expect settlement.payout.units == due
    expect settlement.undecided.units == at_most - due
    expect settlement.cover_left.units == left - due
    cover.payments.push(Payment { event: event.id, days: event.days, amount: settlement.payout })
  }
}
