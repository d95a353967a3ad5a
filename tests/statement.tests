// Statements for a cover of 10,000 in Tacloban, which starts with the season.

import time { Date }
import /src/cover { Cover, CoverError, Payment }
import /src/event { Event }
import /src/leg { Kilometers }
import /src/money { Amount }
import /src/rain { Rainfall, Reading }
import /src/samples {
  declared, fix_at, june_cover, leyte, november_days, paid, passes, readings, wet_from,
}
import /src/season { DeclaredEvent, NamedTrack, Season }
import /typhoon { Settlement, Statement, settle }

fn dry() -> List<Reading> { wet_from(1, []) }

fn Statement.payouts(self) -> List<Amount> { @entries.map(entry => entry.payout()) }

fn Statement.is_final(self) -> Bool { @undecided == 0 and @overlooked.is_empty() }

fn Statement.overlooked_lines(self) -> List<Text> {
  @overlooked.map(item => match (item.measurement, item.storm, item.days) {
    (:storm(seen), some(name), none) => "{name}, {seen.distance} km, {item.tier.share}%"
    (:rain(seen), none, some(days)) =>
      "{days.first.day} to {days.last.day}, {seen.rain} mm, {item.tier.share}%"
    else => panic("a storm has a name, and a run has days")
  })
}

fn Statement.settlement(self, at: Size) -> Settlement {
  :settled(settlement) = @entries[at].verdict else panic("the event was refused")
  settlement
}

fn Statement.first_storm(self) -> (Text, Kilometers)? {
  outcome = @settlement(0).findings[0].outcome
  some(:storm(seen)) = outcome.measurement else return none
  (try outcome.storm, seen.distance)
}

test "events are paid in date order until the cover runs out, and only once" {
  events = [
    declared("C", 25, 27, ["Bagwis"]),
    declared("A", 5, 7),
    declared("B", 19, 22, ["Amihan"]),
  ]
  season = Season([passes("Bagwis", 26), passes("Amihan", 20)], wet_from(5, [70, 70, 70]), events)
  first = Statement(leyte, season, june_cover())
  expect first.payouts() == [2000, 6000, 2000] and first.settlement(2).earned == 6000
  expect first.total == 10_000 and first.cover_left == 0
  expect first.payments == [paid("A", 5, 7, 2000), paid("B", 19, 22, 6000), paid("C", 25, 27, 2000)]

  again = Statement(leyte, season, june_cover(first.payments))
  expect again.total == 0 and again.payments.is_empty()

  after_c = Statement(leyte, season, june_cover([paid("C", 25, 27, 6000)]))
  expect after_c.payouts() == [2000, 2000, 0]
  expect [first, again, after_c].all(statement => statement.is_final())
}

fn together(amihan: NamedTrack, bagwis: NamedTrack) -> Statement {
  event = declared("A", 19, 22, ["Amihan", "Bagwis"])
  Statement(leyte, Season([amihan, bagwis], dry(), [event]), june_cover())
}

test "two storms at once share an event, which pays the higher tier" {
  fixes = [fix_at(20, 6, 868, 1264, 190), fix_at(20, 18, 568, 1264, 190)]
  statement = together(passes("Amihan", 20), NamedTrack { name: "Bagwis", fixes })
  expect statement.total == 10_000 and statement.first_storm() == ("Bagwis", 20)
  expect statement.is_final()
}

test "two storms' tracks aren't joined by a line that pays" {
  statement = together(
    NamedTrack { name: "Amihan", fixes: [fix_at(20, 0, 1500, 1244, 200)] },
    NamedTrack { name: "Bagwis", fixes: [fix_at(20, 3, 0, 1244, 200)] },
  )
  expect statement.total == 0 and statement.first_storm() == ("Bagwis", 718)
  expect statement.is_final()
}

// Amihan passes at the midnight between the two events.
fn at_midnight(named_by_first: [Text]) -> Statement {
  fixes = [fix_at(20, 18, 868, 1274, 150), fix_at(21, 6, 568, 1274, 130)]
  events = [declared("A", 18, 20, named_by_first), declared("B", 21, 23)]
  Statement(leyte, Season([NamedTrack { name: "Amihan", fixes }], dry(), events), june_cover())
}

test "a storm at midnight pays only the event that names it" {
  statement = at_midnight(["Amihan"])
  expect statement.payouts() == [6000, 0] and statement.is_final()
}

test "what's undecided is no more than the cover that's left" {
  events = [declared("A", 19, 22, ["Amihan"]), declared("B", 25, 27)]
  statement = Statement(leyte, Season([passes("Amihan", 20)], [], events), june_cover())
  expect statement.payouts() == [6000, 0]
  expect statement.entries.map(entry => entry.undecided()) == [1500, 4000]
  expect statement.cover_left == 4000 and statement.undecided == 4000
}

fn wind_then_rain() -> Season {
  events = [declared("A", 19, 22, ["Amihan"]), declared("B", 25, 27)]
  Season([passes("Amihan", 20)], wet_from(25, [70, 70, 70]), events)
}

test "an event that the payments disagree with is refused, and the others are settled" {
  statement = Statement(leyte, wind_then_rain(), june_cover([paid("Old", 19, 20, 6000)]))
  expect statement.entries[0].verdict is :refused(refusal)
    and refusal.message
      == "A shares a day with Old (2027-11-19 to 2027-11-20), which was already paid"
  expect statement.payouts() == [0, 2000] and statement.cover_left == 2000
  expect statement.undecided == 0 and statement.overlooked_lines() == ["Amihan, 30.000 km, 60.00%"]
}

test "a bad cover refuses the whole statement, even with no events" {
  season = if each(false, true) { wind_then_rain() } else { Season([], [], []) }
  var cover = june_cover([paid("Old", 19, 20, 6000)])
  expect Statement(leyte, season, Cover { ..cover, amount: 5000 }) fails CoverError {
    message: "the payments add up to more than the cover of 5000.00",
  }

  expect Statement(leyte, season, Cover { ..cover, market: "Cebu" }) fails CoverError {
    message: "the terms have no market called Cebu",
  }

  cover.payments[0].days.first.year = 2026
  cover.payments[0].days.last.year = 2026
  expect Statement(leyte, season, cover) fails CoverError {
    message: "the payment for Old (2026-11-19 to 2026-11-20) is from another season",
  }

  cover.payments[0].amount = 0
  expect Statement(leyte, season, cover) == Statement(leyte, season, june_cover())
}

// Why a cover is refused for A, 19 to 22, when that's settled alone, and then in a statement.
fn refusals(payments: [Payment]) -> (Text, Text) {
  event = Event("A", november_days(19, 22), [], [])
  season = Season([], [], [declared("A", 19, 22)])
  var alone = "it was settled", whole = "it was settled"
  _ = settle(leyte, event, june_cover(payments)) catch e { alone = e.message }
  _ = Statement(leyte, season, june_cover(payments)) catch e { whole = e.message }
  (alone, whole)
}

test "a cover is refused for the first payment that's at fault" {
  big = paid("Big", 1, 2, 10_000.01)
  overpaid = "the payments add up to more than the cover of 10000.00"

  sharing = paid("Old", 19, 20, 100)
  shared_day = "A shares a day with Old (2027-11-19 to 2027-11-20), which was already paid"
  expect refusals([sharing, big]) == (shared_day, overpaid)
  expect refusals([big, sharing]) == (overpaid, overpaid)

  var past = paid("Past", 1, 2, 100)
  past.days.first.year = 2026
  past.days.last.year = 2026
  other_season = "the payment for Past (2026-11-01 to 2026-11-02) is from another season"
  expect refusals([past, big]) == (other_season, other_season)
  expect refusals([big, past]) == (overpaid, overpaid)

  // A day that only a zero lists is reported after any other fault.
  expect refusals([paid("Old", 19, 20, 0), paid("Old", 5, 6, 100), big]) == (overpaid, overpaid)
}

test "a statement's own payouts hold no days until they're recorded" {
  zero = [paid("A", 19, 25, 0)]
  first = Statement(leyte, wind_then_rain(), june_cover(zero))
  expect first.payouts() == [6000, 2000]

  again = Statement(leyte, wind_then_rain(), june_cover(zero + first.payments))
  expect again.total == 0 and again.entries[1].verdict is :refused(_)
}

test "a storm that no event names is overlooked" {
  statement = at_midnight([])
  expect statement.total == 0 and statement.undecided == 0
  expect statement.overlooked_lines() == ["Amihan, 30.000 km, 60.00%"]
  expect statement.overlooked[0].trigger == "Typhoon"
  expect statement.overlooked[0].measurement is :storm(seen)
    and seen.at == fix_at(21, 0, 0, 0, 0).at
}

test "a storm outside its event's days is overlooked, unless that event's rain met as much" {
  event = declared("A", 5, 7, ["Amihan"])
  less = Statement(leyte, Season([passes("Amihan", 20)], wet_from(6, [300]), [event]), june_cover())
  expect less.total == 4000 and less.overlooked_lines() == ["Amihan, 30.000 km, 60.00%"]

  more = Statement(leyte, Season([passes("Amihan", 20)], wet_from(6, [450]), [event]), june_cover())
  expect more.total == 7500 and more.is_final()
}

test "rain that's split between two events is overlooked until they're redrawn" {
  rain = wet_from(19, [190, 130, 130])
  split =
    Statement(leyte, Season([], rain, [declared("A", 17, 19), declared("B", 20, 22)]), june_cover())
  expect split.payouts() == [0, 2000] and split.undecided == 0
  expect split.overlooked_lines() == ["19 to 21, 450.00 mm, 75.00%"]

  redrawn = Statement(leyte, Season([], rain, [declared("B", 17, 22)]), june_cover(split.payments))
  expect redrawn.payouts() == [5500] and redrawn.is_final()
}

test "with no events, each spell of rain after the wait is listed once" {
  rain = wet_from(3, [250, 0, 0, 0, 0, 0, 0, none]) + readings("Palo", 10, [310])
  season = Season([], rain, [])
  statement = Statement(leyte, season, june_cover())
  expect statement.total == 0 and statement.cover_left == 10_000 and statement.undecided == 0
  expect statement.overlooked_lines() == ["1 to 3, 250.00 mm, 20.00%", "8 to 10, 310.00 mm, 40.00%"]

  late = Cover { ..june_cover(), starts: Date { year: 2027, month: 10, day: 22 } }
  expect Statement(leyte, season, late).overlooked_lines() == ["8 to 10, 310.00 mm, 40.00%"]
}

test "overlooked runs are joined through each other, but not through one that an event met" {
  rain = wet_from(10, [100, 100, 100, 100, 100, 100, 100, 100, 101])
  expect Statement(leyte, Season([], rain, []), june_cover()).overlooked_lines()
    == ["16 to 18, 301.00 mm, 40.00%"]
  expect Statement(leyte, Season([], rain, [declared("A", 13, 15)]), june_cover())
      .overlooked_lines()
    == ["10 to 12, 300.00 mm, 40.00%", "16 to 18, 301.00 mm, 40.00%"]
}

test "an overlooked run keeps its missing days, and is shorter if fewer days are covered" {
  season = Season([], [Reading { gauge: "Palo", day: leyte.season.last, rain: 200 }], [])
  expect Statement(leyte, season, june_cover()).overlooked_lines()
    == ["29 to 31, 200.00 mm, 20.00%"]

  late = Cover { ..june_cover(), starts: Date { year: 2027, month: 12, day: 17 } }
  expect Statement(leyte, season, late).overlooked_lines() == ["31 to 31, 200.00 mm, 20.00%"]
}

// 460 mm fell across the border of A and B, which have each paid 2,000.
test "paid events can be merged once all of their payments are listed under one id" {
  rain = readings("Tacloban Airport", 17, [0, 0, 230, 230, 0, 0])
  apart = Season([], rain, [declared("A", 17, 19), declared("B", 20, 22)])
  before = Statement(leyte, apart, june_cover())
  expect before.payments == [paid("A", 17, 19, 2000), paid("B", 20, 22, 2000)]
  expect before.overlooked_lines() == ["18 to 20, 460.00 mm, 75.00%"]

  moved = Season([], rain, [declared("A", 17, 20), declared("B", 21, 22)])
  merged = Season([], rain, [declared("A", 17, 22)])
  alone = Event("A", november_days(17, 22), [], rain)
  expect Statement(leyte, moved, june_cover(before.payments)).entries[0].verdict is :refused(_)
  expect Statement(leyte, merged, june_cover(before.payments)).entries[0].verdict is :refused(_)
  expect settle(leyte, alone, june_cover(before.payments)) fails CoverError { .. }

  zeros: List<Payment> = if each(false, true) {
    [paid("A", 17, 19, 0), paid("A", 20, 22, 0)]
  } else {
    []
  }

  relisted = [paid("A", 17, 19, 2000), paid("A", 20, 22, 2000)] + zeros
  after = Statement(leyte, merged, june_cover(relisted))
  for settlement in [after.settlement(0), settle(leyte, alone, june_cover(relisted))] {
    expect settlement.earned == 7500 and settlement.payout == 3500 and settlement.cover_left == 2500
  }

  expect after.total == 3500 and after.is_final()

  recorded = june_cover(relisted + after.payments)
  expect Statement(leyte, merged, recorded).total == 0
    and settle(leyte, alone, recorded).payout == 0
}

type Border = Int where 17 <= it <= 21
type StormDay = Int where 17 <= it <= 22
type Depth = Int where 0 <= it <= 5

test "however paid events are merged, they're brought up to what the one event earns" (
  border: Border,
  depths: [Depth?; 6],
  storm_days: [StormDay?; 2],
  keeps_first: Bool,
) {
  rain = readings("Palo", 17, depths.map(depth => depth.map(n => Rainfall(50 * n))))
  var storms = List<NamedTrack>()
  var events: List<DeclaredEvent> = [declared("A", 17, border), declared("B", border + 1, 22)]
  for day in storm_days.filter_map(day => day) {
    name = "Storm {storms.size}"
    storms.push(passes(name, day))
    events[if day <= border { 0 } else { 1 }].storms.push(name)
  }

  before = Statement(leyte, Season(storms, rain, events), june_cover())
  zeros = events.map(event => Payment { event: event.id, days: event.days, amount: 0 })

  id = if keeps_first { "A" } else { "B" }
  merged = Season(storms, rain, [declared(id, 17, 22, events[0].storms + events[1].storms)])
  relisted = (before.payments + zeros).map(payment => Payment { ..payment, event: id })
  after = Statement(leyte, merged, june_cover(relisted))
  expect after.entries[0].verdict is :settled(_) and after.overlooked.is_empty()
  expect before.total + after.total
    == max(before.total, Statement(leyte, merged, june_cover()).total)
}
