// What happens when an event is settled again, with readings for its missing days.

part of proved

// They never lower the payout, and never add more than was said to be undecided.
// - That leaves out a corrected reading, and a main gauge's late one that replaces its backup's.
pub proof fn late_readings_add_at_most_undecided(
  terms: Terms,
  early: Event,
  late: Event,
  cover: Cover,
) {
  require terms.markets.get(cover.market) is some(market) and completes(late, early, market)

  claim if settle(terms, early, cover) returns first and settle(terms, late, cover) returns second {
    first.payout.units <= second.payout.units <= first.payout.units + first.undecided.units
  }

  if settle(terms, early, cover) returns first and settle(terms, late, cover) returns second {
    if first.deciding is some(at) {
      share = first.findings[at].outcome.share()
      completing_keeps_share(terms, early, late, cover, share)
    }

    if second.deciding is some(at) {
      share = second.findings[at].outcome.share()
      completing_keeps_share(terms, early, late, cover, share)
      prove second.payout.units == owed(terms, cover, early, share)
    }
  }
}

spec fn completes(late: Event, early: Event, market: Market) -> Bool {
  late.id == early.id
    and late.days == early.days
    and late.storms == early.storms
    and late.records.only_fill_gaps(early.records, market.gauges)
}

proof fn completing_keeps_share(
  terms: Terms,
  early: Event,
  late: Event,
  cover: Cover,
  share: Share,
) {
  require terms.markets.get(cover.market) is some(market) and completes(late, early, market)

  claim if qualifies(terms, early, cover, share) { qualifies(terms, late, cover, share) }
  claim if qualifies(terms, late, cover, share) {
    qualifies(terms, early, cover, share) or may_yet_qualify(terms, early, cover, share)
  }

  if terms.markets.get(cover.market) is some(own) {
    prove every trigger in terms.triggers {
      if covered_days(trigger, terms.season, cover.starts, early.days) is some(days) {
        keeps_tier(trigger.peril, own, early, late, days, share)
      }
    } by {
      if covered_days(trigger, terms.season, cover.starts, early.days) is some(covered) {
        completing_keeps_tier(trigger.peril, own, early, late, covered, share)
      }
    }
  }
}

// A tier that was earned still is, and a new one is one that was waiting for a reading.
spec fn keeps_tier(
  peril: Peril,
  market: Market,
  early: Event,
  late: Event,
  days: Days,
  share: Share,
) -> Bool {
  if earns(peril, market, early, days, share) {
    earns(peril, market, late, days, share)
  } else {
    awaits(peril, market, early, days, share) or not earns(peril, market, late, days, share)
  }
}

proof fn completing_keeps_tier(
  peril: Peril,
  market: Market,
  early: Event,
  late: Event,
  days: Days,
  share: Share,
) {
  require completes(late, early, market)

  claim keeps_tier(peril, market, early, late, days, share)

  if peril is :rain(length, tiers) {
    dates = days.dates()
    size = min(length, dates.size)
    prove every tier in tiers {
      was_met = early.records.reach(market.gauges, dates, size, tier.total)
      is_met = late.records.reach(market.gauges, dates, size, tier.total)
      if was_met {
        is_met
      } else {
        not is_met or dates.any(day => early.records.lack(market.gauges, day))
      }
    } by {
      filling_gaps_keeps_runs(early.records, late.records, market.gauges, dates, size, tier.total)
    }
  }
}
