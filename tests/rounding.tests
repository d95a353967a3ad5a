// Payouts under a `round up` line, for a cover of 7,500.50 in Tacloban.

import /src/cover { Cover, Payment }
import /src/event { Event }
import /src/money { Amount }
import /src/rain { Rainfall }
import /src/samples {
  declared, june_cover, leyte, leyte_with, november_days, paid, passes, readings, wet_from,
}
import /src/season { Season }
import /src/terms { Terms }
import /typhoon { Settlement, Statement, settle }

fn in_steps_of(step: Str) -> Terms { Terms.compile(leyte_with("round up to {step}")) }

const twenties = in_steps_of("20 pesos") catch e { panic("{e.message}") }

fn odd_cover(payments: [Payment] = []) -> Cover { june_cover(payments, 7500.50) }

fn paid_a(amount: Amount) -> Payment { paid("A", 5, 8, amount) }
fn paid_b(amount: Amount) -> Payment { paid("B", 19, 22, amount) }

// Settles A with this rain from the 5th, and expects a statement to say the same.
fn settle_a(amounts: [Rainfall?], cover: Cover, terms: Terms = twenties) -> Settlement {
  rain = wet_from(5, amounts)
  alone = settle(terms, Event("A", november_days(5, 8), [], rain), cover)
  statement = Statement(terms, Season([], rain, [declared("A", 5, 8)]), cover)
  expect statement.entries[0].verdict == :settled(alone)
  expect statement.total == alone.payout and statement.cover_left == alone.cover_left
  expect statement.undecided == alone.undecided
  alone
}

test "an event earns a multiple of the step, and pays it once" {
  first = settle_a([70, 70, 70], odd_cover())
  expect first.findings[1].outcome.share() == 20
  expect first.earned == 1520 and first.payout == 1520 and first.cover_left == 5980.50
  expect settle_a([70, 70, 70], odd_cover([paid_a(1520)])).payout == 0
}

test "the terms give the step, and without one nothing is rounded up" {
  expect settle_a([70, 70, 70], odd_cover(), in_steps_of("1 peso")).payout == 1501
  expect settle_a([70, 70, 70], odd_cover(), in_steps_of("1000 pesos")).payout == 2000
  expect settle_a([70, 70, 70], odd_cover(), leyte).payout == 1500.10
}

test "a multiple stays as it is, and so does zero, once worked out to the centavo" {
  expect settle_a([70, 70, 70], june_cover(amount: 10_000)).payout == 2000
  expect settle_a([70, 70, 70], june_cover(amount: 10_000.04)).payout == 2000
  expect settle_a([70, 70, 70], june_cover(amount: 10_000.05)).payout == 2020

  dry = settle_a([], odd_cover())
  expect dry.earned == 0 and dry.payout == 0
}

test "a correction pays the difference between the rounded amounts" {
  corrected = settle_a([110, 110, 110], odd_cover([paid_a(1520)]))
  expect corrected.findings[1].outcome.share() == 40
  expect corrected.earned == 3020 and corrected.payout == 1500 and corrected.cover_left == 4480.50
}

test "what's undecided is what a late reading then pays" {
  early = settle_a([70, 70, 70, none], odd_cover())
  expect early.payout == 1520 and early.undecided == 4120

  late = settle_a([70, 70, 70, 320], odd_cover([paid_a(1520)]))
  expect late.findings[1].outcome.share() == 75
  expect late.earned == 5640 and late.payout == 4120
  expect late.cover_left == 1860.50 and late.undecided == 0
}

fn rain_then_wind(amounts: [Rainfall?]) -> Season {
  events = [declared("A", 5, 8), declared("B", 19, 22, ["Amihan"])]
  Season([passes("Amihan", 20)], wet_from(5, amounts), events)
}

test "a statement pays and records each event's rounded amount, once" {
  season = rain_then_wind([70, 70, 70])
  first = Statement(twenties, season, odd_cover())
  expect first.entries.map(entry => entry.payout()) == [1520, 4520]
  expect first.payments == [paid_a(1520), paid_b(4520)]
  expect first.total == 6040 and first.cover_left == 1460.50
  expect Statement(twenties, season, odd_cover(first.payments)).total == 0
}

test "rounding never takes a member past the cover" {
  whole = Terms.compile(leyte_with("round up to 20 pesos").replace("75%", "100%"))
  top = settle_a([450], odd_cover(), whole)
  expect top.earned == 7520 and top.payout == 7500.50 and top.cover_left == 0

  after_b = settle_a([110, 110, 110], odd_cover([paid_b(4520)]))
  expect after_b.earned == 3020 and after_b.payout == 2980.50 and after_b.cover_left == 0
  expect settle_a([70, 70, 70, none], odd_cover([paid_b(4520)])).undecided == 1460.50

  statement = Statement(twenties, rain_then_wind([450]), odd_cover())
  expect statement.payments == [paid_a(5640), paid_b(1860.50)] and statement.total == 7500.50
  expect Statement(twenties, rain_then_wind([450]), odd_cover(statement.payments)).total == 0
}

test "an event that was paid to the centavo is brought up to what it earns, and no further" {
  before = paid_a(1500.10)
  expect settle_a([70, 70, 70], odd_cover([before])).payout == 19.90
  expect settle_a([70, 70, 70], odd_cover([before, paid_a(19.90)])).payout == 0
  expect settle_a([110, 110, 110], odd_cover([before])).payout == 1519.90
  expect settle_a([70, 70, 70], odd_cover([paid_a(1550)])).payout == 0
}

test "merged events pay their rounded amount, less what both were paid" {
  rain = readings("Tacloban Airport", 17, [0, 0, 230, 230, 0, 0])
  apart = Season([], rain, [declared("A", 17, 19), declared("B", 20, 22)])
  before = Statement(twenties, apart, odd_cover())
  expect before.payments == [paid("A", 17, 19, 1520), paid("B", 20, 22, 1520)]

  relisted = odd_cover(before.payments.map(payment => Payment { ..payment, event: "A" }))
  after = Statement(twenties, Season([], rain, [declared("A", 17, 22)]), relisted)
  expect after.entries[0].verdict is :settled(merged) and merged.earned == 5640
  expect after.total == 2600 and after.cover_left == 1860.50 and after.overlooked.is_empty()
}
