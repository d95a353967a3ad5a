// A member's statement for a whole season.

part of typhoon

import ./calendar { Days }
import ./cover { Payment }
import ./overlooked { Overlooked, find_overlooked, is_shown }
import ./season { Season }

pub data Statement {
  entries: List<Entry>,          // One for each event, in date order.
  total: Amount,                 // What to send now.
  cover_left: Amount,            // What is left once the total has been sent.
  undecided: Amount,             // The events' undecided amounts, up to the cover that's left.
  payments: List<Payment>,       // What to record: one for each payout above zero.
  overlooked: List<Overlooked>,  // In the order of the triggers. It changes no amount.
}

pub data Entry { event: Text, days: Days, verdict: Verdict }

// An event is refused if the cover's payments disagree with it about its id or its days.
pub type Verdict = settled(Settlement) | refused(CoverError)

pub fn Entry.payout(self) -> Amount {
  if @verdict is :settled(settlement) { settlement.payout } else { 0 }
}

pub fn Entry.undecided(self) -> Amount {
  if @verdict is :settled(settlement) { settlement.undecided } else { 0 }
}

// The share of the highest tier that the event met, by any trigger.
pub fn Entry.share(self) -> Share {
  claim result == 0
    or (@verdict is :settled(own)
      and own.findings.any(found => found.outcome.tier?.share == result))

  :settled(settlement) = @verdict else return 0
  highest_share(settlement.findings)
}

fn Entry.payment(self) -> Payment { Payment { event: @event, days: @days, amount: @payout() } }

// Whether this is what settling the event alone gives, when only `left` centavos can be paid.
pub spec fn Verdict.follows(self, terms: Terms, event: Event, cover: Cover, left: Int) -> Bool {
  match self {
    :refused(_) => not cover.is_consistent(terms.season, event)
    :settled(own) => settled_alone(terms, event, cover) is some(alone)
      and own.findings == alone.findings
      and own.deciding == alone.deciding
      and own.earned == alone.earned
      and own.payout.units == min(alone.payout.units, left)
      and own.payout.units + own.undecided.units
        == min(alone.payout.units + alone.undecided.units, left)
      and own.cover_left.units == left - own.payout.units
  }
}

// Only claims call this. Where it gives a settlement, a proof knows that `settle` returned.
pub fn settled_alone(terms: Terms, event: Event, cover: Cover) -> Settlement? {
  settle(terms, event, cover) catch _ { return none }
}

// The centavos of the cover that its payments and these entries leave.
pub spec fn left_after(cover: Cover, entries: [Entry]) -> Int {
  cover.amount.units - cover.paid() - entries.sum(entry => entry.payout().units)
}

// Whether there's one payment for each payout above zero, in order, with its event's id and days.
pub spec fn are_payments_of(payments: [Payment], entries: [Entry]) -> Bool {
  paying = entries.filter(entry => entry.payout() > 0)
  payments.size == paying.size and every i, payment in payments {
    payment.event == paying[i].event
      and payment.days == paying[i].days
      and payment.amount == paying[i].payout()
  }
}

export fn Statement.new(terms: Terms, season: Season, cover: Cover) -> Statement fails CoverError {
  claim succeeds == (terms.markets.has(cover.market) and cover.fits(terms.season))

  // Each event is settled as it would be alone, but earlier payouts come off the cover first.
  claim if succeeds {
    result.entries.size == season.events.size and every at, entry in result.entries {
      event = season.events[at]
      entry.event == event.id
        and entry.days == event.days
        and entry.verdict.follows(terms, event, cover, left_after(cover, result.entries[..at]))
    }
  }

  // A statement never takes a member past the cover.
  claim if succeeds {
    cover.paid() + result.total.units + result.cover_left.units == cover.amount.units
      and result.total.units == result.entries.sum(entry => entry.payout().units)
  }

  // What's recorded is what's sent.
  claim if succeeds { are_payments_of(result.payments, result.entries) }
  claim if succeeds {
    result.payments.sum(payment => payment.amount.units) == result.total.units
  }

  claim if succeeds {
    result.undecided.units
      == min(result.entries.sum(entry => entry.undecided().units), result.cover_left.units)
  }

  // If covered weather meets a tier, at least that share is shown, in an event or as overlooked.
  claim if succeeds {
    every share: Share {
      if qualifies(terms, season.as_one_event(terms.season), cover, share) {
        result.entries.any(entry => entry.share() >= share)
          or result.overlooked.any(item => item.tier.share >= share)
      }
    }
  }

  claim if succeeds {
    every item in result.overlooked {
      qualifies(terms, season.as_one_event(terms.season), cover, item.tier.share)
    }
  }

  market = market_of(terms, cover)
  unpaid = cover.unpaid(terms.season)

  var entries = List<Entry>(), left = unpaid
  for at, event in season.events {
    invariant entries.size == at and left.units == left_after(cover, entries)
    invariant every i, done in entries {
      done.event == season.events[i].id
        and done.days == season.events[i].days
        and done.verdict.follows(terms, season.events[i], cover, left_after(cover, entries[..i]))
    }

    entry = Entry { event: event.id, days: event.days, verdict: judge(terms, event, cover, left) }
    left -= entry.payout()
    entries.push(entry)
  }

  Statement {
    total: unpaid - left,
    cover_left: left,
    undecided: undecided_within(entries, left),
    payments: entries.filter(entry => entry.payout() > 0).map(entry => entry.payment()),
    overlooked: all_overlooked(terms, season, cover, market, entries.map(entry => entry.share())),
    entries,
  }
}

// Settles an event against the cover's own payments, when earlier events have left only this much.
fn judge(terms: Terms, event: Event, cover: Cover, left: Amount) -> Verdict {
  claim if terms.markets.has(cover.market) { result.follows(terms, event, cover, left.units) }

  alone = settle(terms, event, cover) catch refusal { return :refused(refusal) }
  payout = min(alone.payout, left)
  cover_left = left - payout
  :settled(Settlement { ..alone, payout, cover_left, undecided: min(alone.undecided, cover_left) })
}

// The sum stops at `left` as it goes, since the whole of it might overflow.
fn undecided_within(entries: [Entry], left: Amount) -> Amount {
  var undecided: Amount = 0
  for entry in entries { undecided += min(entry.undecided(), left - undecided) }
  undecided
}

// Looks at each trigger's covered days of the whole season, as if they were one event.
fn all_overlooked(
  terms: Terms,
  season: Season,
  cover: Cover,
  market: Market,
  met: [Share],
) -> List<Overlooked> {
  require met.size == season.events.size
  proved require terms.markets.get(cover.market) == market

  spec whole = season.as_one_event(terms.season)

  claim every share: Share {
    if qualifies(terms, whole, cover, share) { is_shown(share, met, result) }
  }

  claim every item in result { qualifies(terms, whole, cover, item.tier.share) }

  var found = List<Overlooked>()
  for at, trigger in terms.triggers {
    invariant every done in terms.triggers[..at] {
      every share: Share {
        if covered_days(done, terms.season, cover.starts, terms.season) is some(span)
            and earns(done.peril, market, whole, span, share) {
          is_shown(share, met, found)
        }
      }
    }

    days = covered_days(trigger, terms.season, cover.starts, terms.season) else continue
    prove every share: Share {
      earns(trigger.peril, market, whole, days, share)
        == earns(trigger.peril, market, season.as_one_event(days), days, share)
    }

    found.append(find_overlooked(trigger, market, season, met, days))
  }

  found
}
