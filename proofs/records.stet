// The rules about weather, from the days, fixes and readings that a caller gives `Event.new` to the
// settlement that comes back.

part of proved

// Whether a day is in the event and the season, and after the member's wait for this trigger.
spec fn counts(day: Int, days: Days, terms: Terms, trigger: Trigger, cover: Cover) -> Bool {
  days.first.day_number() <= day <= days.last.day_number()
    and terms.season.first.day_number() <= day <= terms.season.last.day_number()
    and day >= cover.starts.day_number() + trigger.waiting_days
}

// A storm that meets a tier at any second, at a fix or between two, earns at least that tier.
pub proof fn a_pass_between_fixes_counts(
  terms: Terms,
  id: Str,
  days: Days,
  fixes: [Fix],
  readings: [Reading],
  cover: Cover,
  trigger: Trigger,
  tier: StormTier,
  leg: Leg,
  at: Int,
) {
  require terms.triggers.has(trigger), trigger.peril is :storm(tiers) and tiers.has(tier)
  require is_leg_of(fixes, leg), leg.from.at <= at <= leg.to.at
  require counts(local_day(at), days, terms, trigger, cover)
  require leg.blows(tier.wind.units, at)
  require terms.markets.get(cover.market) is some(market)
    and leg.is_within(market.place, tier.distance.units, at)

  claim if Event(id, days, fixes, readings) returns event
      and settle(terms, event, cover) returns settlement {
    settlement.earned.units >= worth(cover, tier.clause.share)
  }

  prove covered_days(trigger, terms.season, cover.starts, days) is some(span)
    and span.has(local_day(at))

  if Event(id, days, fixes, readings) returns event
      and terms.markets.get(cover.market) is some(market)
      and covered_days(trigger, terms.season, cover.starts, days) is some(covered) {
    every_leg_counts(
      event.track,
      fixes,
      leg,
      market.place,
      tier.distance.units,
      tier.wind,
      covered.seconds(),
    )
    prove earns(trigger.peril, market, event, covered, tier.clause.share)
  }
}

// A storm's evidence is a true measurement between two of the caller's fixes, on a day that counts.
pub proof fn storm_evidence_is_real(
  terms: Terms,
  id: Str,
  days: Days,
  fixes: [Fix],
  readings: [Reading],
  cover: Cover,
) {
  claim if Event(id, days, fixes, readings) returns event
      and settle(terms, event, cover) returns settlement {
    every i, finding in settlement.findings {
      if finding.outcome.measurement is some(:storm(seen)) {
        is_leg_of(fixes, seen.leg)
          and counts(local_day(seen.at), days, terms, terms.triggers[i], cover)
          and terms.markets.get(cover.market) is some(market)
          and seen.is_true_for(market.place)
      }
    }
  }
}

// A rain total adds up the caller's own readings, for days in a row that count.
pub proof fn rain_evidence_is_real(
  terms: Terms,
  id: Str,
  days: Days,
  fixes: [Fix],
  readings: [Reading],
  cover: Cover,
  at: Size,
) {
  require at < terms.triggers.size

  claim if Event(id, days, fixes, readings) returns event
      and settle(terms, event, cover) returns settlement
      and settlement.findings[at].outcome.measurement is some(:rain(seen)) {
    seen.rain.units == seen.days.sum(daily => daily.reading.rain.units)
      and is_run(seen.days, readings, days, terms, terms.triggers[at], cover)
  }

  if Event(id, days, fixes, readings) returns event
      and terms.markets.get(cover.market) is some(market) {
    trigger = terms.triggers[at]
    if settle(terms, event, cover) returns settlement
        and settlement.findings[at].outcome.measurement is some(:rain(seen)) {
      span = covered_days(trigger, terms.season, cover.starts, days)
      prove settlement.findings[at] == decide(trigger, market, event, span)
      if span is some(covered) {
        total_is_real(seen, market, event, covered, readings)
        prove is_run(seen.days, readings, days, terms, trigger, cover)
      }
    }
  }
}

proof fn total_is_real(
  seen: Total,
  market: Market,
  event: Event,
  covered: Days,
  readings: [Reading],
) {
  require Measurement.rain(seen).is_true_for(market, event, covered)
  require event.records.are_exactly(readings)

  claim seen.rain.units == seen.days.sum(daily => daily.reading.rain.units)
  claim every i, daily in seen.days {
    day = daily.reading.day.day_number()
    stands_for(readings, market.gauges, daily)
      and day == seen.days[0].reading.day.day_number() + i
      and covered.has(day)
  }

  records_follow_readings(event.records, readings, market.gauges)
}

// Whether these are the right readings for the member's market, for days in a row that all count.
spec fn is_run(
  run: [DailyRain],
  readings: [Reading],
  days: Days,
  terms: Terms,
  trigger: Trigger,
  cover: Cover,
) -> Bool {
  terms.markets.get(cover.market) is some(market) and every i, daily in run {
    day = daily.reading.day.day_number()
    stands_for(readings, market.gauges, daily)
      and day == run[0].reading.day.day_number() + i
      and counts(day, days, terms, trigger, cover)
  }
}

// A day is reported missing exactly when it counts, and the caller gave neither gauge's reading.
pub proof fn missing_days_are_real(
  terms: Terms,
  id: Str,
  days: Days,
  fixes: [Fix],
  readings: [Reading],
  cover: Cover,
  at: Size,
  day: Date,
) {
  require at < terms.triggers.size and terms.triggers[at].peril is :rain(_, _)

  claim if Event(id, days, fixes, readings) returns event
      and settle(terms, event, cover) returns settlement {
    settlement.findings[at].outcome.missing_days.has(day)
      == (counts(day.day_number(), days, terms, terms.triggers[at], cover)
        and terms.markets.get(cover.market) is some(market)
        and is_missing(readings, market.gauges, day))
  }

  if Event(id, days, fixes, readings) returns event
      and terms.markets.get(cover.market) is some(market) {
    records_follow_readings(event.records, readings, market.gauges)
  }

  if covered_days(terms.triggers[at], terms.season, cover.starts, days) is some(covered) {
    prove covered.dates().has(day) == covered.has(day.day_number())
  }
}
