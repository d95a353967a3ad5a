// Rules that span several calls of the library. This file is only here for its proofs.

part proofs/late, proofs/records

import time { Date }
import ./src/calendar { Days, local_day }
import ./src/cover { Cover, Payment }
import ./src/event { Event }
import ./src/finding { Measurement, awaits, covered_days, decide, earns }
import ./src/leg { Fix, Leg }
import ./src/money { Amount, Share }
import ./src/rain {
  DailyRain, Reading, Total, filling_gaps_keeps_runs, is_missing, records_follow_readings,
  stands_for,
}
import ./src/terms { Market, Peril, StormTier, Terms, Trigger }
import ./src/track { every_leg_counts, is_leg_of }
import ./typhoon { may_yet_qualify, owed, qualifies, settle, worth }

// What the service does for each event: it settles it, and records the payout.
fn pay(terms: Terms, event: Event, edit cover: Cover) -> Amount {
  amount = settle(terms, event, cover).payout
  cover.payments.push(Payment { event: event.id, days: event.days, amount })
  amount
}

// Whatever the events are, in whatever order and however often, the season stays within the cover.
pub fn pay_season(terms: Terms, events: [Event], edit cover: Cover) {
  require cover.payments.is_empty()

  claim cover.paid() <= (old cover).amount.units

  for event in events {
    invariant cover.amount == (old cover).amount and cover.paid() <= cover.amount.units

    _ = pay(terms, event, edit cover) catch _ { continue }
  }
}

// Once a payout is recorded, settling the same event again pays nothing.
pub fn pay_twice(terms: Terms, event: Event, edit cover: Cover) -> Amount? {
  claim succeeds and (result is none or result == 0)

  _ = pay(terms, event, edit cover) catch _ { return none }
  pay(terms, event, edit cover)
}

// Nobody can buy cover for weather that has already happened, or is about to.
pub proof fn waiting_pays_nothing(terms: Terms, event: Event, cover: Cover) {
  require every trigger in terms.triggers {
    event.days.last.day_number() < cover.starts.day_number() + trigger.waiting_days
  }

  claim if settle(terms, event, cover) returns settlement { settlement.payout == 0 }
}
