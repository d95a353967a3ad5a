// A member's statement for a whole season.

part of typhoon

import ./calendar { Days }
import ./cover { Payment }
import ./overlooked { Overlooked, find_overlooked }
import ./season { Season }

pub data Statement {
  entries: List<Entry>,          // One for each event, in date order.
  total: Amount,                 // What to send now.
  cover_left: Amount,            // What is left once the total has been sent.
  undecided: Amount,             // The events' undecided amounts, up to the cover that's left.
  payments: List<Payment>,       // What to record: one for each payout above zero.
  overlooked: List<Overlooked>,  // In the order of the triggers. It changes no amount.
}

pub data Entry { event: Text, days: Days, verdict: Verdict }

// An event is refused if the cover's payments disagree with it about its id or its days.
pub type Verdict = settled(Settlement) | refused(CoverError)

pub fn Entry.payout(self) -> Amount {
  if @verdict is :settled(settlement) { settlement.payout } else { 0 }
}

pub fn Entry.undecided(self) -> Amount {
  if @verdict is :settled(settlement) { settlement.undecided } else { 0 }
}

// The share of the highest tier that the event met, by any trigger.
pub fn Entry.share(self) -> Share {
  :settled(settlement) = @verdict else return 0
  highest_share(settlement.findings)
}

fn Entry.payment(self) -> Payment { Payment { event: @event, days: @days, amount: @payout() } }

export fn Statement.new(terms: Terms, season: Season, cover: Cover) -> Statement fails CoverError {
  market = market_of(terms, cover)
  unpaid = cover.unpaid(terms.season)

  var entries = List<Entry>(), left = unpaid
  for event in season.events {
    entry = Entry { event: event.id, days: event.days, verdict: judge(terms, event, cover, left) }
    left -= entry.payout()
    entries.push(entry)
  }

  met = entries.map(entry => entry.share())
  overlooked = terms.triggers.flat_map(trigger => {
    covered = covered_days(trigger, terms.season, cover.starts, terms.season)
    find_overlooked(trigger, market, season, met, covered)
  })

  Statement {
    total: unpaid - left,
    cover_left: left,
    undecided: undecided_within(entries, left),
    payments: entries.map(entry => entry.payment()).filter(payment => payment.amount > 0),
    entries,
    overlooked,
  }
}

// Settles an event against the cover's own payments, when earlier events have left only this much.
fn judge(terms: Terms, event: Event, cover: Cover, left: Amount) -> Verdict {
  alone = settle(terms, event, cover) catch refusal { return :refused(refusal) }
  payout = min(alone.payout, left)
  cover_left = left - payout
  :settled(Settlement { ..alone, payout, cover_left, undecided: min(alone.undecided, cover_left) })
}

// The sum stops at `left` as it goes, since the whole of it might overflow.
fn undecided_within(entries: [Entry], left: Amount) -> Amount {
  var undecided: Amount = 0
  for entry in entries { undecided += min(entry.undecided(), left - undecided) }
  undecided
}
