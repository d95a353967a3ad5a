// Statements for a cover of 10,000 in Tacloban, which starts with the season.

import time { Date }
import /src/cover { Cover, CoverError, Payment }
import /src/leg { Kilometers }
import /src/money { Amount }
import /src/rain { Rainfall, Reading }
import /src/samples { declared, fix_at, leyte_terms, november_days, passes, readings }
import /src/season { NamedTrack, Season }
import /src/terms { Terms }
import /typhoon { Settlement, Statement }

const leyte = Terms.compile(leyte_terms) catch e { panic("{e.message}") }

fn member(payments: [Payment] = []) -> Cover {
  Cover {
    market: "Tacloban",
    amount: 10_000,
    starts: Date { year: 2027, month: 6, day: 1 },
    payments,
  }
}

fn paid(event: Str, first: Int, last: Int, amount: Amount) -> Payment {
  Payment { event, days: november_days(first, last), amount }
}

// The main gauge's readings for November, which is dry apart from these days.
fn wet_from(first: Int, amounts: [Rainfall?]) -> List<Reading> {
  var month = List<Rainfall?>.filled(30, 0)
  for i, amount in amounts { month[first - 1 + i] = amount }
  readings("Tacloban Airport", 1, month)
}

fn dry() -> List<Reading> { wet_from(1, []) }

fn Statement.payouts(self) -> List<Amount> { @entries.map(entry => entry.payout()) }

fn Statement.settlement(self, at: Size) -> Settlement {
  :settled(settlement) = @entries[at].verdict else panic("the event was refused")
  settlement
}

fn Statement.first_storm(self) -> (Text, Kilometers)? {
  outcome = @settlement(0).findings[0].outcome
  some(:storm(seen)) = outcome.measurement else return none
  (try outcome.storm, seen.distance)
}

test "events are paid in date order until the cover runs out, and only once" {
  events = [
    declared("C", 25, 27, ["Bagwis"]),
    declared("A", 5, 7),
    declared("B", 19, 22, ["Amihan"]),
  ]
  season = Season([passes("Bagwis", 26), passes("Amihan", 20)], wet_from(5, [70, 70, 70]), events)
  first = Statement(leyte, season, member())
  expect first.payouts() == [2000, 6000, 2000] and first.settlement(2).earned == 6000
  expect first.total == 10_000 and first.cover_left == 0
  expect first.payments == [paid("A", 5, 7, 2000), paid("B", 19, 22, 6000), paid("C", 25, 27, 2000)]

  again = Statement(leyte, season, member(first.payments))
  expect again.total == 0 and again.payments.is_empty()

  after_c = Statement(leyte, season, member([paid("C", 25, 27, 6000)]))
  expect after_c.payouts() == [2000, 2000, 0]
  expect [first, again, after_c].all(statement => statement.is_final())
}

fn Statement.is_final(self) -> Bool { @undecided == 0 }

fn together(amihan: NamedTrack, bagwis: NamedTrack) -> Statement {
  event = declared("A", 19, 22, ["Amihan", "Bagwis"])
  Statement(leyte, Season([amihan, bagwis], dry(), [event]), member())
}

test "two storms at once share an event, which pays the higher tier" {
  fixes = [fix_at(20, 6, 868, 1264, 190), fix_at(20, 18, 568, 1264, 190)]
  statement = together(passes("Amihan", 20), NamedTrack { name: "Bagwis", fixes })
  expect statement.total == 10_000 and statement.first_storm() == ("Bagwis", 20)
  expect statement.is_final()
}

test "two storms' tracks aren't joined by a line that pays" {
  statement = together(
    NamedTrack { name: "Amihan", fixes: [fix_at(20, 0, 1500, 1244, 200)] },
    NamedTrack { name: "Bagwis", fixes: [fix_at(20, 3, 0, 1244, 200)] },
  )
  expect statement.total == 0 and statement.first_storm() == ("Bagwis", 718)
  expect statement.is_final()
}

// Amihan passes at the midnight between the two events.
fn at_midnight(named_by_first: [Text]) -> Statement {
  fixes = [fix_at(20, 18, 868, 1274, 150), fix_at(21, 6, 568, 1274, 130)]
  events = [declared("A", 18, 20, named_by_first), declared("B", 21, 23)]
  Statement(leyte, Season([NamedTrack { name: "Amihan", fixes }], dry(), events), member())
}

test "a storm at midnight pays only the event that names it" {
  statement = at_midnight(["Amihan"])
  expect statement.payouts() == [6000, 0] and statement.is_final()
}

test "what's undecided is no more than the cover that's left" {
  events = [declared("A", 19, 22, ["Amihan"]), declared("B", 25, 27)]
  statement = Statement(leyte, Season([passes("Amihan", 20)], [], events), member())
  expect statement.payouts() == [6000, 0]
  expect statement.entries.map(entry => entry.undecided()) == [1500, 4000]
  expect statement.cover_left == 4000 and statement.undecided == 4000
}

fn wind_then_rain() -> Season {
  events = [declared("A", 19, 22, ["Amihan"]), declared("B", 25, 27)]
  Season([passes("Amihan", 20)], wet_from(25, [70, 70, 70]), events)
}

test "an event that the payments disagree with is refused, and the others are settled" {
  statement = Statement(leyte, wind_then_rain(), member([paid("Old", 19, 20, 6000)]))
  expect statement.entries[0].verdict is :refused(refusal)
    and refusal.message
      == "A shares a day with Old (2027-11-19 to 2027-11-20), which was already paid"
  expect statement.payouts() == [0, 2000] and statement.cover_left == 2000
  expect statement.undecided == 0
}

test "a bad cover refuses the whole statement, even with no events" {
  season = if each(false, true) { wind_then_rain() } else { Season([], [], []) }
  var cover = member([paid("Old", 19, 20, 6000)])
  expect Statement(leyte, season, Cover { ..cover, amount: 5000 }) fails CoverError {
    message: "the payments add up to more than the cover of 5000.00",
  }

  expect Statement(leyte, season, Cover { ..cover, market: "Cebu" }) fails CoverError {
    message: "the terms have no market called Cebu",
  }

  cover.payments[0].days.first.year = 2026
  cover.payments[0].days.last.year = 2026
  expect Statement(leyte, season, cover) fails CoverError {
    message: "the payment for Old (2026-11-19 to 2026-11-20) is from another season",
  }

  cover.payments[0].amount = 0
  expect Statement(leyte, season, cover) == Statement(leyte, season, member())
}

test "a statement's own payouts hold no days until they're recorded" {
  zero = [paid("A", 19, 25, 0)]
  first = Statement(leyte, wind_then_rain(), member(zero))
  expect first.payouts() == [6000, 2000]

  again = Statement(leyte, wind_then_rain(), member(zero + first.payments))
  expect again.total == 0 and again.entries[1].verdict is :refused(_)
}
