// What a `round up` line does to a member's money, and what it must never do.

part of proved

// Given the same payments, a statement's total is never less with the line than without it.
pub proof fn rounding_never_lowers_total(
  plain: Terms,
  rounding: Terms,
  season: Season,
  cover: Cover,
) {
  require only_adds_step(rounding, plain)
  require every event in season.events {
    settled_alone(plain, event, cover) returns _ and settled_alone(rounding, event, cover) returns _
  }

  claim if Statement(plain, season, cover) returns exact
      and Statement(rounding, season, cover) returns rounded {
    rounded.total >= exact.total
  }

  if Statement(plain, season, cover) returns exact
      and Statement(rounding, season, cover) returns rounded {
    rounding_leaves_less(
      plain, rounding, season.events, cover, exact.entries, rounded.entries, season.events.size,
    )
  }
}

spec fn only_adds_step(rounding: Terms, plain: Terms) -> Bool {
  plain.step == 0.01
    and rounding.season == plain.season
    and identical(rounding.markets, plain.markets)
    and rounding.triggers == plain.triggers
}

spec fn are_entries_of(entries: [Entry], terms: Terms, events: [Event], cover: Cover) -> Bool {
  entries.size == events.size and every at, entry in entries {
    entry.verdict.follows(terms, events[at], cover, left_after(cover, entries[..at]))
  }
}

// One event may be paid less, but only because the earlier ones took more of the cover.
proof fn rounding_leaves_less(
  plain: Terms,
  rounding: Terms,
  events: [Event],
  cover: Cover,
  exact: [Entry],
  rounded: [Entry],
  count: Int,
) {
  require only_adds_step(rounding, plain), 0 <= count <= events.size
  require are_entries_of(exact, plain, events, cover)
  require are_entries_of(rounded, rounding, events, cover)

  claim left_after(cover, rounded[..count]) <= left_after(cover, exact[..count])

  if count > 0 {
    at = count - 1
    rounding_leaves_less(plain, rounding, events, cover, exact, rounded, at)
    rounding_never_lowers_payout(plain, rounding, events[at], cover)
  }
}

// For an event that's settled alone, the line adds less than one step, and changes no finding.
pub proof fn rounding_never_lowers_payout(
  plain: Terms,
  rounding: Terms,
  event: Event,
  cover: Cover,
) {
  require only_adds_step(rounding, plain)

  claim if settle(plain, event, cover) returns exact
      and settle(rounding, event, cover) returns rounded {
    rounded.findings == exact.findings
      and exact.payout.units <= rounded.payout.units < exact.payout.units + rounding.step.units
  }

  if settle(plain, event, cover) returns exact and settle(rounding, event, cover) returns rounded {
    prove every share: Share {
      qualifies(plain, event, cover, share) == qualifies(rounding, event, cover, share)
    }

    if exact.deciding is some(at) {
      step_adds_little(plain, rounding, cover, exact.findings[at].outcome.share())
    }

    if rounded.deciding is some(at) {
      step_adds_little(plain, rounding, cover, rounded.findings[at].outcome.share())
    }
  }
}

proof fn step_adds_little(plain: Terms, rounding: Terms, cover: Cover, share: Share) {
  require plain.step == 0.01

  claim 0 <= worth(rounding, cover, share) - worth(plain, cover, share) < rounding.step.units
}

// A payout needs small change only if it ends the cover, or the event's earlier payments had some.
pub proof fn payout_needs_no_change(terms: Terms, event: Event, cover: Cover) {
  require cover.paid_for(event) % terms.step.units == 0

  claim if settle(terms, event, cover) returns settlement and settlement.cover_left > 0 {
    settlement.payout.units % terms.step.units == 0
  }
}

// Terms without the line have a step of a centavo, so `settle`'s claims give them the plain share.
pub proof fn plain_terms_round_nothing_up(terms: Terms, cover: Cover, share: Share) {
  require terms.step == 0.01

  claim worth(terms, cover, share) == cover.amount.units * share.units / 10_000
}
