// Rules that span several calls of the library. This file is only here for its proofs.

part proofs/late, proofs/records, proofs/rounding, proofs/statements

import time { Date }
import ./src/calendar { Days, local_day }
import ./src/cover { Cover, Payment }
import ./src/event { Event }
import ./src/finding { Measurement, Outcome, awaits, covered_days, decide, earns }
import ./src/leg { Fix, Leg }
import ./src/money { Amount, Share }
import ./src/rain {
  DailyRain, Gauges, Reading, Records, Total, filling_gaps_keeps_runs, fit_in_days, is_missing,
  readings_reach, records_follow_readings, stands_for,
}
import ./src/season { Season, are_apart }
import ./src/terms { Market, Peril, RainTier, StormTier, Terms, Trigger }
import ./src/track { every_leg_counts, is_jump, is_leg_of }
import ./typhoon {
  Entry, Statement, are_payments_of, left_after, may_yet_qualify, owed, qualifies, settle,
  settled_alone, worth,
}

// What the service does for each event: it settles it, and records the payout.
fn pay(terms: Terms, event: Event, edit cover: Cover) -> Amount {
  amount = settle(terms, event, cover).payout
  cover.payments.push(Payment { event: event.id, days: event.days, amount })
  amount
}

// Whatever the events are, in whatever order and however often, the season stays within the cover.
pub fn pay_season(terms: Terms, events: [Event], edit cover: Cover) {
  require cover.payments.is_empty()

  spec is_orderly = terms.markets.has((old cover).market) and are_orderly(events, terms.season)

  claim cover.paid() <= (old cover).amount.units

  // Recording the payouts never gets a later event refused.
  claim if is_orderly { cover.payments.size == events.size }

  for at, event in events {
    invariant cover.amount == (old cover).amount and cover.paid() <= cover.amount.units
    invariant if is_orderly {
      cover.payments.size == at and every i, payment in cover.payments {
        payment.event == events[i].id and payment.days == events[i].days
      }
    }

    _ = pay(terms, event, edit cover) catch _ { continue }
  }
}

// Whether each event has a day in the season, and two share a day just when they share an id.
spec fn are_orderly(events: [Event], season: Days) -> Bool {
  every a in events {
    a.days.overlaps(season) and every b in events { (a.id == b.id) == a.days.overlaps(b.days) }
  }
}

// However often an event is corrected and settled, among others, its payments add up to no more
// than the highest tier that any version of it met.
pub fn pay_versions(terms: Terms, events: [Event], edit cover: Cover, one: Event, highest: Share) {
  require cover.payments.is_empty()

  spec is_highest = every event in events {
    every share: Share {
      if event.id == one.id and qualifies(terms, event, old cover, share) { share <= highest }
    }
  }

  claim if is_highest { cover.paid_for(one) <= worth(terms, old cover, highest) }

  for event in events {
    _ = pay(terms, event, edit cover) catch _ { continue }
  }
}

// Once a payout is recorded, settling the same event again pays nothing.
pub fn pay_twice(terms: Terms, event: Event, edit cover: Cover) -> Amount? {
  claim succeeds and (result is none or result == 0)

  _ = pay(terms, event, edit cover) catch _ { return none }
  pay(terms, event, edit cover)
}

// Nobody can buy cover for weather that has already happened, or is about to.
pub proof fn waiting_pays_nothing(terms: Terms, event: Event, cover: Cover) {
  require every trigger in terms.triggers {
    event.days.last.day_number() < cover.starts.day_number() + trigger.waiting_days
  }

  claim if settle(terms, event, cover) returns settlement { settlement.payout == 0 }
}
