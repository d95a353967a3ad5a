import ./src/cover { Payment }
import ./src/event { EventError }
import ./src/leg { Fix }
import ./src/rain { Millimeters, Rainfall, Reading }
import ./src/samples {
  fix_at, leyte, leyte_terms, november, november_cover, november_days, paid, readings,
}

// It passes 30 km north of Tacloban on the 20th, which meets the 60% tier there.
fn typhoon_track() -> List<Fix> {
  [fix_at(20, 0, 1018, 1274, 150), fix_at(21, 0, 418, 1274, 150)]
}

fn amihan(track: [Fix], rain: [Rainfall?]) -> Event {
  Event("Amihan", november_days(19, 21), track, readings("Tacloban Airport", 19, rain))
}

test "wind and rain in one event pay only the higher tier" {
  windier = settle(leyte, amihan(typhoon_track(), [100, 100, 100]), november_cover())
  expect windier.payout == 6000 and windier.deciding == 0 and windier.cover_left == 4000

  wetter = settle(leyte, amihan(typhoon_track(), [100, 300, 100]), november_cover())
  expect wetter.payout == 7500 and wetter.deciding == 1
}

test "the first trigger decides a tie" {
  tied = Terms.compile(leyte_terms.replace("75%", "60%"))
  settlement = settle(tied, amihan(typhoon_track(), [100, 300, 100]), november_cover())
  expect settlement.payout == 6000 and settlement.deciding == 0
}

test "each market is measured from its own place" {
  (market, payout) = each(("Tacloban", 6000), ("Ormoc", 2500), ("Maasin", 0))
  settlement = settle(leyte, amihan(typhoon_track(), []), Cover { ..november_cover(), market })
  expect settlement.payout == Amount(payout)
  expect (settlement.deciding is none) == (payout == 0)
}

test "the storm pays while the rain is undecided, and a late reading pays the difference once" {
  early = settle(leyte, amihan(typhoon_track(), [100, none, 100]), november_cover())
  expect early.payout == 6000 and early.undecided == 1500

  complete = amihan(typhoon_track(), [100, 300, 100])
  first = paid("Amihan", 19, 20, 6000)
  late = settle(leyte, complete, november_cover([first]))
  expect late.payout == 1500 and late.earned == 7500 and late.undecided == 0
  expect settle(leyte, complete, november_cover([first, paid("Amihan", 19, 21, 1500)])).payout == 0
}

test "a main gauge's late reading replaces its backup's, though nothing was undecided" {
  backup = readings("Palo", 19, [100, 100, 100])
  early = settle(leyte, Event("Amihan", november_days(19, 21), [], backup), november_cover())
  expect early.payout == 4000 and early.undecided == 0

  (rain, earned, payout) = each((250, 7500, 3500), (0, 2000, 0))
  main = readings("Tacloban Airport", 20, [Rainfall(rain)])
  event = Event("Amihan", november_days(19, 21), [], backup + main)
  late = settle(leyte, event, november_cover([paid("Amihan", 19, 21, 4000)]))
  expect late.earned == Amount(earned) and late.payout == Amount(payout)
}

test "the cover limits both the payout and what is undecided" {
  settlement =
    settle(leyte, amihan(typhoon_track(), []), november_cover([paid("Bagwis", 22, 25, 9999.99)]))
  expect settlement.payout == 0.01 and settlement.earned == 6000
  expect settlement.undecided == 0 and settlement.cover_left == 0
}

test "each trigger has its own waiting period" {
  (joined, payout) = each((5, 7500), (6, 6000), (13, 6000), (14, 0), (30, 0))
  cover = Cover { ..november_cover(), starts: november(joined) }
  expect settle(leyte, amihan(typhoon_track(), [100, 300, 100]), cover).payout == Amount(payout)
}

fn refusal(cover: Cover, event: Event = amihan([], [])) -> Text {
  _ = settle(leyte, event, cover) catch e { return e.message }
  "it was settled"
}

test "a cover that can't be settled safely is refused" {
  expect refusal(Cover { ..november_cover(), market: "Cebu" })
    == "the terms have no market called Cebu"
  expect refusal(november_cover([paid("A", 1, 2, 10_000), paid("B", 3, 4, 0.01)]))
    == "the payments add up to more than the cover of 10000.00"
  expect refusal(november_cover([paid("Habagat", 15, 19, 2000)]))
    == "Amihan shares a day with Habagat (2027-11-15 to 2027-11-19), which was already paid"
  expect refusal(november_cover([paid("Amihan", 1, 2, 2000)]))
    == "Amihan was paid for other days (2027-11-01 to 2027-11-02), so this event needs its own id"

  var last_year = paid("Bagwis", 1, 2, 2000)
  last_year.days.first.year = 2026
  last_year.days.last.year = 2026
  expect refusal(november_cover([last_year]))
    == "the payment for Bagwis (2026-11-01 to 2026-11-02) is from another season"
}

test "an event that paid nothing doesn't stand in another's way" {
  expect refusal(november_cover([paid("Habagat", 15, 19, 0)])) == "it was settled"
}

test "rain that a paid event was extended over isn't paid again under another id" {
  payments = [paid("Amihan", 19, 20, 6000), paid("Amihan", 19, 23, 0)]
  cover = november_cover(if each(false, true) { payments.reversed() } else { payments })

  rain = readings("Tacloban Airport", 19, [0, 0, 100, 100, 100, 100, 100, 100])
  expect refusal(cover, Event("Rains", november_days(21, 23), [], rain))
    == "Rains shares a day with Amihan (2027-11-19 to 2027-11-23), which was already paid"

  extended = settle(leyte, Event("Amihan", november_days(19, 23), [], rain), cover)
  expect extended.earned == 4000 and extended.payout == 0
  with_wind = Event("Amihan", november_days(19, 23), typhoon_track(), rain)
  expect settle(leyte, with_wind, november_cover(payments[..1])).payout == 0
  expect settle(leyte, Event("Rains", november_days(24, 26), [], rain), cover).payout == 4000
}

test "an id with only zeros holds no days, though another id has paid" {
  cover = november_cover([paid("Amihan", 19, 20, 6000), paid("Habagat", 21, 23, 0)])
  rain = readings("Tacloban Airport", 21, [100, 100, 100])
  expect settle(leyte, Event("Rains", november_days(21, 23), [], rain), cover).payout == 4000
}

test "a paid event can't be extended over days that another has paid for" {
  cover = november_cover([
    paid("Amihan", 19, 20, 6000),
    paid("Amihan", 19, 23, 0),
    paid("Rains", 21, 23, 4000),
  ])
  expect refusal(cover, Event("Amihan", november_days(19, 23), typhoon_track(), []))
    == "Amihan shares a day with Rains (2027-11-21 to 2027-11-23), which was already paid"
}

test "days that are cut from a paid event stay held while a payment lists them" {
  rains = Event("Rains", november_days(21, 23), [], [])
  cut = paid("Amihan", 19, 20, 0)
  held = "Rains shares a day with Amihan (2027-11-19 to 2027-11-23), which was already paid"
  expect refusal(november_cover([paid("Amihan", 19, 23, 6000), cut]), rains) == held

  first = paid("Amihan", 19, 20, 6000)
  expect refusal(november_cover([first, paid("Amihan", 19, 23, 0), cut]), rains) == held
  expect refusal(november_cover([first, cut]), rains) == "it was settled"
}

fn rained(last: Int, rain: [Reading], payments: [Payment] = []) -> Settlement {
  settle(leyte, Event("Rains", november_days(19, last), [], rain), november_cover(payments))
}

fn Settlement.rain_evidence(self) -> (Millimeters, List<Reading>)? {
  some(:rain(total)) = @findings[1].outcome.measurement else return none
  (total.rain, total.days.map(daily => daily.reading))
}

test "rain that was measured pays, though the storm then destroys both gauges" {
  rain = readings("Tacloban Airport", 19, [30, 470])
  settlement = rained(22, rain)
  expect settlement.payout == 7500 and settlement.undecided == 0
  expect settlement.findings[1].status == :met and settlement.rain_evidence() == (500, rain)
  expect settlement.findings[1].outcome.missing_days == [november(21), november(22)]
}

test "a run pays across a missing day, and that day's late reading pays the difference" {
  main = readings("Tacloban Airport", 19, [120])
  rain = main + readings("Palo", 21, [80])
  early = rained(21, rain)
  expect early.payout == 2000 and early.undecided == 5500 and early.findings[1].status == :undecided

  less = main + readings("Palo", 21, [79.99])
  short = rained(21, less)
  expect short.payout == 0 and short.undecided == 7500 and short.rain_evidence() == (199.99, less)

  late = rained(21, rain + readings("Tacloban Airport", 20, [100]), [paid("Rains", 19, 21, 2000)])
  expect late.payout == 2000 and late.undecided == 0 and late.findings[1].status == :met
}

test "missing days don't bring two readings into one run" {
  rain = readings("Tacloban Airport", 19, [150, none, none, 150])
  apart = rained(22, rain)
  expect apart.payout == 0 and apart.undecided == 7500 and apart.rain_evidence() == (150, [rain[0]])

  unknown = rained(22, [])
  expect unknown.payout == 0 and unknown.undecided == 7500 and unknown.rain_evidence() is none
}

test "a member who is covered for a missing day is paid as one who was still waiting is" {
  cover = Cover { ..november_cover(), starts: november(each(1, 6)) }
  settlement = settle(leyte, amihan([], [none, 500, 0]), cover)
  expect settlement.payout == 7500 and settlement.undecided == 0
}

test "a misspelled main gauge is taken for one that missed its days" {
  rain = readings("Tacloban airport", 19, [200, 200, 200]) + readings("Palo", 19, [1, 1, 1])
  settlement = settle(leyte, Event("Amihan", november_days(19, 21), [], rain), november_cover())
  expect settlement.payout == 0 and settlement.undecided == 0
}

test "a pass counts between fixes that are exactly 24 hours apart" {
  track = [fix_at(20, 0, 868, 1274, 150), fix_at(21, 0, 568, 1274, 130)]
  settlement = settle(leyte, Event("Amihan", november_days(19, 22), track, []), november_cover())
  expect settlement.payout == 6000
  expect settlement.findings[0].outcome.measurement is some(:storm(seen)) and seen.distance == 30
}

test "two storms in one track are refused, rather than joined by a line that pays" {
  track = [fix_at(10, 0, -282, 1244, 200), fix_at(30, 0, 1718, 1244, 200)]
  expect amihan(track, []) fails EventError { .. }
}

// What an event of the 19th to the 22nd with no rain pays, or none if it's refused.
fn dry_payout(track: [Fix]) -> Amount? {
  rain = readings("Tacloban Airport", 19, [0, 0, 0, 0])
  event = Event("Amihan", november_days(19, 22), track, rain) catch _ { return none }
  settle(leyte, event, november_cover()).payout
}

test "one bad position is refused, rather than joined by a line that pays" {
  (before, after) = (fix_at(20, 0, 1436, 2488, 190), fix_at(20, 12, 1400, 2550, 190))
  expect dry_payout([before, fix_at(20, 6, 0, 0, 190), after]) is none
  expect dry_payout([before, after]) == 0
}

test "a storm may move at 150 km/h, or 150 km in any time, and not a meter more" {
  far = fix_at(20, 6, 1168, 1274, 150)
  expect dry_payout([far, fix_at(20, 12, 268, 1274, 150)]) == 6000
  expect dry_payout([far, fix_at(20, 12, 267.999, 1274, 150)]) is none

  near = fix_at(20, 6, 793, 1274, 150)
  expect dry_payout([near, Fix { ..fix_at(20, 6, 643, 1274, 150), at: near.at + 60 }]) == 6000
  expect dry_payout([near, Fix { ..fix_at(20, 6, 642.999, 1274, 150), at: near.at + 60 }]) is none
}
