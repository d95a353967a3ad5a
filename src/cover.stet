// A member's cover for one season, with what it has paid so far. The caller keeps these.

import time { Date }
import ./calendar { Days }
import ./event { Event }
import ./money { Account, Amount }

pub data Cover { market: Text, amount: Amount, starts: Date, payments: List<Payment> }

// An earlier payout, with the id and the days of its event. One of zero only lists those days.
pub data Payment { event: Text, days: Days, amount: Amount }

pub data CoverError { message: Text }

// These two are in centavos.
pub spec fn Cover.paid(self) -> Int { @payments.sum(payment => payment.amount.units) }

pub spec fn Cover.paid_for(self, event: Event) -> Int {
  @payments.sum(payment => if payment.event == event.id { payment.amount.units } else { 0 })
}

spec fn Cover.has_paid(self, id: Text) -> Bool {
  any payment in @payments { payment.event == id and payment.amount > 0 }
}

// Whether one of the event's days is listed under another id that has paid.
spec fn Cover.is_held_against(self, event: Event) -> Bool {
  any listed in @payments {
    listed.event != event.id and listed.days.overlaps(event.days) and @has_paid(listed.event)
  }
}

// Whether the payments are within the cover and the season, whatever the events are.
pub spec fn Cover.fits(self, season: Days) -> Bool {
  @paid() <= @amount.units
    and every payment in @payments { payment.amount == 0 or payment.days.overlaps(season) }
}

// Whether each payment above zero has the event's id just when it has one of the event's days.
spec fn Cover.agrees_with(self, event: Event) -> Bool {
  every payment in @payments {
    payment.amount == 0 or (payment.event == event.id) == payment.days.overlaps(event.days)
  }
}

// Whether the event can be settled against these payments.
pub spec fn Cover.is_consistent(self, season: Days, event: Event) -> Bool {
  @fits(season) and @agrees_with(event) and not @is_held_against(event)
}

// Returns what the payments leave of the cover.
pub fn Cover.unpaid(self, season: Days) -> Amount fails CoverError {
  claim succeeds == @fits(season)
  claim if succeeds { result.units == @amount.units - @paid() }

  @amount - @add_up(season, none).paid_in_season
}

pub fn Cover.account(self, season: Days, event: Event) -> Account fails CoverError {
  claim succeeds == @is_consistent(season, event)
  claim if succeeds {
    result.cover == @amount
      and result.paid_in_season.units == @paid()
      and result.paid_for_event.units == @paid_for(event)
  }

  // Both of these refuse a shared day. `add_up` does so for a payment above zero, in its place in
  // the list, so that it's reported before a later payment's fault. A zero holds its days only if
  // its id has paid, which takes the whole list to tell, so `holder` looks for those afterward.
  account = @add_up(season, event)
  if @holder(event) is some(listed) { fail listed.shared_day(event) }

  account
}

// Adds up the payments in the order that they're listed, and refuses the first that's at fault.
// With no event, only the season and the total are checked.
fn Cover.add_up(self, season: Days, event: read Event?) -> Account fails CoverError {
  claim succeeds == (@fits(season) and if event is some(own) { @agrees_with(own) })
  claim if succeeds {
    result.cover == @amount and result.paid_in_season.units == @paid()
  }

  claim if succeeds and event is some(own) { result.paid_for_event.units == @paid_for(own) }

  var in_season: Amount = 0, for_event: Amount = 0
  for i, payment in @payments {
    invariant in_season.units == @payments[..i].sum(earlier => earlier.amount.units)

    if payment.amount == 0 { continue }
    if not payment.days.overlaps(season) { fail payment.other_season() }
    if event is some(own) and payment.conflict(own) is some(refusal) { fail refusal }
    if payment.amount > @amount - in_season { fail @overpaid() }

    in_season += payment.amount
    if event is some(own) and payment.event == own.id { for_event += payment.amount }
  }

  Account { cover: @amount, paid_in_season: in_season, paid_for_event: for_event }
}

// Returns a payment, even of zero, that lists one of the event's days under another id that has
// paid.
fn Cover.holder(self, event: Event) -> Payment? {
  claim (result is not none) == @is_held_against(event)

  sharing =
    @payments.filter(listed => listed.event != event.id and listed.days.overlaps(event.days))
  if sharing.is_empty() { return none }

  paid_ids = Set.of(@payments.filter(payment => payment.amount > 0).map(payment => payment.event))
  sharing.first_where(listed => paid_ids.has(listed.event))
}

// Carrying on after one of these would pay for the same weather twice, or hold back what is due.
fn Payment.conflict(self, event: Event) -> CoverError? {
  match (@event == event.id, @days.overlaps(event.days)) {
    (true, false) => @reused_id()
    (false, true) => @shared_day(event)
    (true, true) | (false, false) => none
  }
}

fn Cover.overpaid(self) -> CoverError {
  CoverError { message: "the payments add up to more than the cover of {@amount}" }
}

fn Payment.other_season(self) -> CoverError {
  CoverError { message: "the payment for {@event} ({@days}) is from another season" }
}

fn Payment.reused_id(self) -> CoverError {
  message = "{@event} was paid for other days ({@days}), so this event needs its own id"
  CoverError { message }
}

fn Payment.shared_day(self, event: Event) -> CoverError {
  CoverError { message: "{event.id} shares a day with {@event} ({@days}), which was already paid" }
}
