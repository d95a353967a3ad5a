// The rules about weather, from the days, fixes and readings that a caller gives `Event.new` to the
// settlement that comes back.

part of proved

// Whether a day is in the event and the season, and after the member's wait for this trigger.
spec fn counts(day: Int, days: Days, terms: Terms, trigger: Trigger, cover: Cover) -> Bool {
  days.first.day_number() <= day <= days.last.day_number()
    and terms.season.first.day_number() <= day <= terms.season.last.day_number()
    and day >= cover.starts.day_number() + trigger.waiting_days
}

// A storm that meets a tier at any second, at a fix or between two, earns at least that tier.
pub proof fn a_pass_between_fixes_counts(
  terms: Terms,
  id: Str,
  days: Days,
  fixes: [Fix],
  readings: [Reading],
  cover: Cover,
  trigger: Trigger,
  tier: StormTier,
  leg: Leg,
  at: Int,
) {
  require terms.triggers.has(trigger), trigger.peril is :storm(tiers) and tiers.has(tier)
  require is_leg_of(fixes, leg), leg.from.at <= at <= leg.to.at
  require counts(local_day(at), days, terms, trigger, cover)
  require leg.blows(tier.wind.units, at)
  require terms.markets.get(cover.market) is some(market)
    and leg.is_within(market.place, tier.distance.units, at)

  claim if Event(id, days, fixes, readings) returns event
      and settle(terms, event, cover) returns settlement {
    settlement.earned.units >= worth(cover, tier.clause.share)
  }

  prove covered_days(trigger, terms.season, cover.starts, days) is some(span)
    and span.has(local_day(at))

  if Event(id, days, fixes, readings) returns event
      and terms.markets.get(cover.market) is some(market)
      and covered_days(trigger, terms.season, cover.starts, days) is some(covered) {
    prove covered.seconds().has(at)
    every_leg_counts(
      event.track,
      fixes,
      leg,
      market.place,
      tier.distance.units,
      tier.wind,
      covered.seconds(),
    )
    prove earns(trigger.peril, market, event, covered, tier.clause.share)
    prove qualifies(terms, event, cover, tier.clause.share)
  }
}

// A storm's evidence is a true measurement between two of the caller's fixes, on a day that counts.
pub proof fn storm_evidence_is_real(
  terms: Terms,
  id: Str,
  days: Days,
  fixes: [Fix],
  readings: [Reading],
  cover: Cover,
) {
  claim if Event(id, days, fixes, readings) returns event
      and settle(terms, event, cover) returns settlement {
    every i, finding in settlement.findings {
      if finding.outcome.measurement is some(:storm(seen)) {
        is_leg_of(fixes, seen.leg)
          and counts(local_day(seen.at), days, terms, terms.triggers[i], cover)
          and terms.markets.get(cover.market) is some(market)
          and seen.is_true_for(market.place)
      }
    }
  }
}
