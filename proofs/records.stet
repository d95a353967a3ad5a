// The rules about weather, from the days, fixes and readings that a caller gives `Event.new` to the
// settlement that comes back.

part of proved

// Whether a day is in the event and the season, and after the member's wait for this trigger.
spec fn counts(day: Int, days: Days, terms: Terms, trigger: Trigger, cover: Cover) -> Bool {
  days.first.day_number() <= day <= days.last.day_number()
    and terms.season.first.day_number() <= day <= terms.season.last.day_number()
    and day >= cover.starts.day_number() + trigger.waiting_days
}

// A storm that meets a tier at any second, at a fix or between two, earns at least that tier.
pub proof fn a_pass_between_fixes_counts(
  terms: Terms,
  id: Str,
  days: Days,
  fixes: [Fix],
  readings: [Reading],
  cover: Cover,
  trigger: Trigger,
  tier: StormTier,
  leg: Leg,
  at: Int,
) {
  require terms.triggers.has(trigger), trigger.peril is :storm(tiers) and tiers.has(tier)
  require is_leg_of(fixes, leg), leg.from.at <= at <= leg.to.at
  require counts(local_day(at), days, terms, trigger, cover)
  require leg.blows(tier.wind.units, at)
  require terms.markets.get(cover.market) is some(market)
    and leg.is_within(market.place, tier.distance.units, at)

  claim if Event(id, days, fixes, readings) returns event
      and settle(terms, event, cover) returns settlement {
    settlement.earned.units >= worth(terms, cover, tier.clause.share)
  }

  prove covered_days(trigger, terms.season, cover.starts, days) is some(span)
    and span.has(local_day(at))

  if Event(id, days, fixes, readings) returns event
      and terms.markets.get(cover.market) is some(market)
      and covered_days(trigger, terms.season, cover.starts, days) is some(covered) {
    every_leg_counts(
      event.storms[0].track,
      fixes,
      leg,
      market.place,
      tier.distance.units,
      tier.wind,
      covered.seconds(),
    )
    prove earns(trigger.peril, market, event, covered, tier.clause.share)
  }
}

// A storm's evidence is a true measurement between two of the caller's fixes, on a day that counts.
// Those fixes are at most 24 hours apart, and the storm didn't have to jump from one to the other.
pub proof fn storm_evidence_is_real(
  terms: Terms,
  id: Str,
  days: Days,
  fixes: [Fix],
  readings: [Reading],
  cover: Cover,
) {
  claim if Event(id, days, fixes, readings) returns event
      and settle(terms, event, cover) returns settlement {
    every i, finding in settlement.findings {
      if finding.outcome.measurement is some(:storm(seen)) {
        is_leg_of(fixes, seen.leg)
          and seen.leg.to.at - seen.leg.from.at <= 24 * 60 * 60
          and not is_jump(seen.leg)
          and counts(local_day(seen.at), days, terms, terms.triggers[i], cover)
          and terms.markets.get(cover.market) is some(market)
          and seen.is_true_for(market.place)
      }
    }
  }
}

// Any readings that fall within one run and reach a tier earn at least that tier, whatever is
// missing.
pub proof fn measured_rain_counts(
  terms: Terms,
  id: Str,
  days: Days,
  fixes: [Fix],
  readings: [Reading],
  cover: Cover,
  trigger: Trigger,
  tier: RainTier,
  run: [DailyRain],
) {
  require terms.triggers.has(trigger), not run.is_empty()
  require trigger.peril is :rain(length, tiers) and tiers.has(tier) and fit_in_days(run, length)
  require terms.markets.get(cover.market) is some(market) and every daily in run {
    stands_for(readings, market.gauges, daily)
      and counts(daily.reading.day.day_number(), days, terms, trigger, cover)
  }

  require run.sum(daily => daily.reading.rain.units) >= tier.total.units

  claim if Event(id, days, fixes, readings) returns event
      and settle(terms, event, cover) returns settlement {
    settlement.earned.units >= worth(terms, cover, tier.clause.share)
  }

  prove covered_days(trigger, terms.season, cover.starts, days) is some(span)
    and span.has(run[0].reading.day.day_number())

  if Event(id, days, fixes, readings) returns event
      and terms.markets.get(cover.market) is some(market)
      and covered_days(trigger, terms.season, cover.starts, days) is some(covered)
      and trigger.peril is :rain(length, _) {
    records_follow_readings(event.records, readings, market.gauges)
    prove every daily in run { covered.has(daily.reading.day.day_number()) }
    dates = covered.dates()
    readings_reach(event.records, market.gauges, dates, min(length, dates.size), run, tier.total)
    prove earns(trigger.peril, market, event, covered, tier.clause.share)
  }
}

// A rain total adds up the caller's own readings, from one run of days that count.
pub proof fn rain_evidence_is_real(
  terms: Terms,
  id: Str,
  days: Days,
  fixes: [Fix],
  readings: [Reading],
  cover: Cover,
  at: Size,
) {
  require at < terms.triggers.size

  claim if Event(id, days, fixes, readings) returns event
      and settle(terms, event, cover) returns settlement
      and settlement.findings[at].outcome.measurement is some(:rain(seen)) {
    seen.rain.units == seen.days.sum(daily => daily.reading.rain.units)
      and is_run(seen.days, readings, days, terms, terms.triggers[at], cover)
  }

  if Event(id, days, fixes, readings) returns event
      and terms.markets.get(cover.market) is some(market) {
    trigger = terms.triggers[at]
    if settle(terms, event, cover) returns settlement
        and settlement.findings[at].outcome.measurement is some(:rain(seen)) {
      span = covered_days(trigger, terms.season, cover.starts, days)
      prove settlement.findings[at] == decide(trigger, market, event, span)
      if span is some(covered) {
        total_is_real(seen, trigger.peril, market, event, covered, readings)
        prove is_run(seen.days, readings, days, terms, trigger, cover)
      }
    }
  }
}

proof fn total_is_real(
  seen: Total,
  peril: Peril,
  market: Market,
  event: Event,
  covered: Days,
  readings: [Reading],
) {
  require Measurement.rain(seen).is_true_for(peril, market, event, covered)
  require event.records.are_exactly(readings)

  claim seen.rain.units == seen.days.sum(daily => daily.reading.rain.units)
  claim every daily in seen.days {
    stands_for(readings, market.gauges, daily) and covered.has(daily.reading.day.day_number())
  }

  claim peril is :rain(length, _) and is_in_a_row(seen.days, readings, market.gauges, length)

  records_follow_readings(event.records, readings, market.gauges)
  if peril is :rain(length, _) {
    dates = covered.dates()
    size = min(length, dates.size)
    prove every start in 0..dates.size - size + 1 {
      if seen.is_true_for(event.records, market.gauges, dates[start..start + size]) {
        is_in_a_row(seen.days, readings, market.gauges, length)
      }
    } by {
      total_is_in_a_row(
        seen,
        event.records,
        readings,
        market.gauges,
        dates[start..start + size],
        length,
      )
    }
  }
}

proof fn total_is_in_a_row(
  seen: Total,
  records: Records,
  readings: [Reading],
  gauges: Gauges,
  dates: [Date],
  length: Int,
) {
  require seen.is_true_for(records, gauges, dates), records.are_exactly(readings)
  require dates.size <= length
  require every i, date in dates { date.day_number() == dates[0].day_number() + i }

  claim is_in_a_row(seen.days, readings, gauges, length)

  records_follow_readings(records, readings, gauges)
  measured = dates.filter(day => not records.lack(gauges, day))
  prove measured.size == seen.days.size
    and every i, daily in seen.days { daily.reading.day == measured[i] }
  prove every i, earlier in measured {
    every j, later in measured {
      if i < j { earlier.day_number() < later.day_number() }
    }
  }

  prove every daily in seen.days {
    0 <= daily.reading.day.day_number() - dates[0].day_number() < dates.size
  }

  prove every day: Date {
    if 0 <= day.day_number() - dates[0].day_number() < dates.size
        and not records.lack(gauges, day) {
      seen.days.any(daily => daily.reading.day == day)
    }
  } by {
    prove dates[day.day_number() - dates[0].day_number()] == day
  }
}

// Whether these are in order within `length` days in a row, and skip only days that are missing.
spec fn is_in_a_row(run: [DailyRain], readings: [Reading], gauges: Gauges, length: Int) -> Bool {
  fit_in_days(run, length) and every earlier in run {
    every later in run {
      every day: Date {
        if earlier.reading.day.day_number() < day.day_number() < later.reading.day.day_number() {
          is_missing(readings, gauges, day) or run.any(daily => daily.reading.day == day)
        }
      }
    }
  }
}

// Whether these are the right readings for the member's market, from one run of days that count.
spec fn is_run(
  run: [DailyRain],
  readings: [Reading],
  days: Days,
  terms: Terms,
  trigger: Trigger,
  cover: Cover,
) -> Bool {
  terms.markets.get(cover.market) is some(market)
    and trigger.peril is :rain(length, _)
    and is_in_a_row(run, readings, market.gauges, length)
    and every daily in run {
      stands_for(readings, market.gauges, daily)
        and counts(daily.reading.day.day_number(), days, terms, trigger, cover)
    }
}

// A day is reported missing exactly when it counts, and the caller gave neither gauge's reading.
pub proof fn missing_days_are_real(
  terms: Terms,
  id: Str,
  days: Days,
  fixes: [Fix],
  readings: [Reading],
  cover: Cover,
  at: Size,
  day: Date,
) {
  require at < terms.triggers.size and terms.triggers[at].peril is :rain(_, _)

  claim if Event(id, days, fixes, readings) returns event
      and settle(terms, event, cover) returns settlement {
    settlement.findings[at].outcome.missing_days.has(day)
      == (counts(day.day_number(), days, terms, terms.triggers[at], cover)
        and terms.markets.get(cover.market) is some(market)
        and is_missing(readings, market.gauges, day))
  }

  if Event(id, days, fixes, readings) returns event
      and terms.markets.get(cover.market) is some(market) {
    records_follow_readings(event.records, readings, market.gauges)
  }

  if covered_days(terms.triggers[at], terms.season, cover.starts, days) is some(covered) {
    prove covered.dates().has(day) == covered.has(day.day_number())
    if Event(id, days, fixes, readings) returns event
        and terms.markets.get(cover.market) is some(market) {
      // This is all that the proof needs of the list of missing days, and saves a long search.
      prove covered.dates().filter(date => event.records.lack(market.gauges, date)).has(day)
        == (covered.has(day.day_number()) and event.records.lack(market.gauges, day))
    }
  }
}
