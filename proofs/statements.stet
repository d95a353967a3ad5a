// What must never happen to a member who is paid by statements.
//
// Where these suppose that `settled_alone` returns, they only rule out running out of memory. It
// returns for an event that's refused too.

part of proved

// Once a statement's payments are recorded, the cover is still accepted, and the same season pays
// nothing more.
pub proof fn recorded_statement_pays_nothing(
  terms: Terms,
  season: Season,
  cover: Cover,
  first: Statement,
  recorded: Cover,
) {
  require Statement(terms, season, cover) returns made and made == first
  require is_extended(cover, first.payments, recorded)
  require every event in season.events {
    settled_alone(terms, event, cover) returns _ and settled_alone(terms, event, recorded) returns _
  }

  claim recorded.fits(terms.season)
  claim if Statement(terms, season, recorded) returns second {
    second.total == 0 and second.payments.is_empty()
  }

  prove every at, entry in first.entries {
    if entry.payout() > 0 { entry.days.overlaps(terms.season) }
  } by {
    paying_event_is_in_season(
      terms,
      season.events[at],
      cover,
      entry,
      left_after(cover, first.entries[..at]),
    )
  }

  if Statement(terms, season, recorded) returns second {
    prove every at, entry in second.entries { entry.payout() == 0 } by {
      event = season.events[at]
      earlier = first.entries[at]
      was_left = left_after(cover, first.entries[..at])
      now_left = left_after(recorded, second.entries[..at])
      payout_is_recorded(first.entries, first.payments, at)
      prove now_left <= first.cover_left.units <= was_left - earlier.payout().units
      prove recorded.paid_for(event) >= cover.paid_for(event) + earlier.payout().units
      event_pays_once(
        terms, event, cover, first.payments, recorded, earlier, entry, was_left, now_left,
      )
    }
  }
}

proof fn payout_is_recorded(entries: [Entry], payments: [Payment], at: Int) {
  require 0 <= at < entries.size, are_payments_of(payments, entries)

  claim payments.sum(payment => if payment.event == entries[at].event {
    payment.amount.units
  } else {
    0
  }) >= entries[at].payout().units

  claim entries[..at].sum(entry => entry.payout().units) + entries[at].payout().units
    <= entries.sum(entry => entry.payout().units)
}

spec fn is_extended(cover: Cover, payments: [Payment], recorded: Cover) -> Bool {
  recorded.market == cover.market
    and recorded.amount == cover.amount
    and recorded.starts == cover.starts
    and recorded.payments == cover.payments + payments
}

proof fn paying_event_is_in_season(
  terms: Terms,
  event: Event,
  cover: Cover,
  entry: Entry,
  left: Int,
) {
  require entry.verdict.follows(terms, event, cover, left)

  claim if entry.payout() > 0 { event.days.overlaps(terms.season) }
}

proof fn event_pays_once(
  terms: Terms,
  event: Event,
  cover: Cover,
  payments: [Payment],
  recorded: Cover,
  first: Entry,
  second: Entry,
  was_left: Int,
  now_left: Int,
) {
  require is_extended(cover, payments, recorded)
  require first.verdict.follows(terms, event, cover, was_left)
  require second.verdict.follows(terms, event, recorded, now_left)
  require now_left <= was_left - first.payout().units
  require recorded.paid_for(event) >= cover.paid_for(event) + first.payout().units

  claim second.payout() == 0

  // More payments never lift a refusal, or change what an event earns.
  if second.verdict is :settled(after) {
    prove recorded.is_consistent(terms.season, event)
    prove cover.is_consistent(terms.season, event)
    prove first.verdict is :settled(before) and before.earned == after.earned
  }
}

// Two events' evidence never has the same storm, or rain from the same day. Each payout rests on
// its event's evidence, as `settle` claims.
pub proof fn weather_earns_once(
  terms: Terms,
  season: Season,
  cover: Cover,
  earlier: Size,
  later: Size,
) {
  require earlier < later < season.events.size
  require every event in season.events { settled_alone(terms, event, cover) returns _ }

  claim if Statement(terms, season, cover) returns statement
      and statement.entries[earlier].verdict is :settled(first)
      and statement.entries[later].verdict is :settled(second) {
    every a in first.findings {
      every b in second.findings { are_separate(a.outcome, b.outcome) }
    }
  }

  // The events share no storm or day, and each one's evidence comes from its own.
  prove are_apart(season.events[earlier], season.events[later])

  if Statement(terms, season, cover) returns statement {
    entries = statement.entries
    evidence_is_the_events_own(
      terms,
      season.events[earlier],
      cover,
      entries[earlier],
      left_after(cover, entries[..earlier]),
    )
    evidence_is_the_events_own(
      terms,
      season.events[later],
      cover,
      entries[later],
      left_after(cover, entries[..later]),
    )
    if entries[earlier].verdict is :settled(first) and entries[later].verdict is :settled(second) {
      prove every a in first.findings {
        every b in second.findings { are_separate(a.outcome, b.outcome) }
      } by {
        own_evidence_is_separate(a.outcome, b.outcome, season.events[earlier], season.events[later])
      }
    }
  }
}

proof fn own_evidence_is_separate(a: Outcome, b: Outcome, earlier: Event, later: Event) {
  require is_own(a, earlier), is_own(b, later), are_apart(earlier, later)
  require every storm in earlier.storms + later.storms { storm.name is not none }

  claim are_separate(a, b)
}

spec fn are_separate(a: Outcome, b: Outcome) -> Bool {
  match (a.measurement, b.measurement) {
    (some(:storm(_)), some(:storm(_))) =>
      a.storm is some(one) and b.storm is some(other) and one != other
    (some(:rain(first)), some(:rain(second))) => every one in first.days {
      every other in second.days { one.reading.day != other.reading.day }
    }
    else => true
  }
}

spec fn is_own(outcome: Outcome, event: Event) -> Bool {
  match outcome.measurement {
    some(:storm(_)) => event.storms.any(storm => storm.name == outcome.storm)
    some(:rain(seen)) => every daily in seen.days { event.days.has(daily.reading.day.day_number()) }
    none => true
  }
}

proof fn evidence_is_the_events_own(
  terms: Terms,
  event: Event,
  cover: Cover,
  entry: Entry,
  left: Int,
) {
  require entry.verdict.follows(terms, event, cover, left)

  claim if entry.verdict is :settled(own) {
    every finding in own.findings { is_own(finding.outcome, event) }
  }

  if entry.verdict is :settled(own) and terms.markets.get(cover.market) is some(market) {
    prove every at, finding in own.findings { is_own(finding.outcome, event) } by {
      trigger = terms.triggers[at]
      covered = covered_days(trigger, terms.season, cover.starts, event.days)
      if covered is some(days) and finding.outcome.measurement is some(:rain(seen)) {
        total_is_within(seen, trigger.peril, market, event, days)
      }
    }
  }
}

proof fn total_is_within(seen: Total, peril: Peril, market: Market, event: Event, days: Days) {
  require Measurement.rain(seen).is_true_for(peril, market, event, days)

  claim every daily in seen.days { days.has(daily.reading.day.day_number()) }
}
