// Decides one trigger, for one market and one member.

import time { Date }
import ./calendar { Days }
import ./event { Event, Storm }
import ./leg { Approach }
import ./money { Share }
import ./rain { Millimeters, Total }
import ./terms { Clause, Market, Peril, RainTier, RunLength, StormTier, Trigger }

// `not_covered` means that the whole event was outside the season, or before the wait had ended.
// `undecided` means that missing rainfall could still raise what the trigger pays.
pub type Status = not_covered | not_met | met | undecided

pub type Measurement = storm(Approach) | rain(Total)

pub data Finding {
  trigger: Text,
  status: Status,
  days: Days?,  // The days of the event that counted.
  outcome: Outcome,
}

pub data Outcome {
  tier: Clause? = none,              // The highest tier that was met.
  measurement: Measurement? = none,  // What met it, or else the nearest that the weather came.
  storm: Text? = none,               // The name of the storm that was measured.
  missing_days: List<Date> = [],
  possible_share: Share = 0,  // The most that it could pay once the missing days are known.
}

pub fn Outcome.share(self) -> Share { @tier?.share else 0 }

// Returns the days of an event that are in the season, and after the trigger's waiting period.
pub fn covered_days(trigger: Trigger, season: Days, cover_starts: Date, event: Days) -> Days? {
  claim every day: Int {
    (result is some(days) and days.has(day))
      == (event.has(day)
        and season.has(day)
        and day >= cover_starts.day_number() + trigger.waiting_days)
  }

  last = min(event.last.day_number(), season.last.day_number())
  if last - cover_starts.day_number() < trigger.waiting_days { return none }
  first = max(
    max(event.first.day_number(), season.first.day_number()),
    cover_starts.day_number() + trigger.waiting_days,
  )
  if first > last { return none }
  Days { first: Date.from_day_number(first), last: Date.from_day_number(last) }
}

// Whether the weather of these days met a tier that pays this share.
pub spec fn earns(peril: Peril, market: Market, event: Event, days: Days, share: Share) -> Bool {
  match peril {
    :storm(tiers) => any storm in event.storms { storm_earns(tiers, market, storm, days, share) }
    :rain(length, tiers) => any tier in tiers {
      dates = days.dates()
      tier.clause.share == share
        and event.records.reach(market.gauges, dates, min(length, dates.size), tier.total)
    }
  }
}

pub spec fn storm_earns(
  tiers: [StormTier],
  market: Market,
  storm: Storm,
  days: Days,
  share: Share,
) -> Bool {
  any tier in tiers {
    tier.clause.share == share
      and storm.track.strikes(market.place, tier.distance.units, tier.wind, days.seconds())
  }
}

// Whether a rain tier pays this share, and both gauges lack one of these days.
pub spec fn awaits(peril: Peril, market: Market, event: Event, days: Days, share: Share) -> Bool {
  peril is :rain(_, tiers)
    and tiers.any(tier => tier.clause.share == share)
    and days.dates().any(day => event.records.lack(market.gauges, day))
}

// Whether an outcome's tier is one of the peril's, and its measurement meets that tier.
pub spec fn Outcome.has_evidence(self, peril: Peril) -> Bool {
  match peril {
    :storm(tiers) => @measurement is some(:storm(seen)) and any tier in tiers {
      @tier == tier.clause and seen.distance <= tier.distance and seen.wind >= tier.wind
    }
    :rain(length, tiers) => @measurement is some(:rain(seen))
      and seen.days.size <= length
      and any tier in tiers { @tier == tier.clause and seen.rain >= tier.total }
  }
}

// Whether a measurement is what the event's own records give for this market, within these days.
pub spec fn Measurement.is_true_for(
  self,
  peril: Peril,
  market: Market,
  event: Event,
  days: Days,
) -> Bool {
  match self {
    :storm(seen) => event.storms.any(storm => storm.track.legs.has(seen.leg))
      and seen.is_true_for(market.place)
      and days.seconds().has(seen.at)
    :rain(seen) => {
      dates = days.dates()
      peril is :rain(length, _) and any start in 0..dates.size - min(length, dates.size) + 1 {
        seen.is_true_for(
          event.records,
          market.gauges,
          dates[start..start + min(length, dates.size)],
        )
      }
    }
  }
}

pub fn decide(trigger: Trigger, market: Market, event: Event, covered: Days?) -> Finding {
  claim result.trigger == trigger.name and result.days == covered
  claim if result.outcome.tier is some(tier) {
    covered is some(days)
      and earns(trigger.peril, market, event, days, tier.share)
      and result.outcome.has_evidence(trigger.peril)
  }

  claim every share: Share {
    if covered is some(days) and earns(trigger.peril, market, event, days, share) {
      result.outcome.share() >= share
    }
  }

  claim if result.outcome.measurement is some(measurement) {
    covered is some(days) and measurement.is_true_for(trigger.peril, market, event, days)
  }

  // The storm that's named is the one that was measured.
  claim if result.outcome.measurement is some(:storm(seen)) {
    any storm in event.storms {
      storm.name == result.outcome.storm and storm.track.legs.has(seen.leg)
    }
  } else {
    result.outcome.storm is none
  }

  claim (result.status is :undecided)
    == (covered is some(days)
      and trigger.peril is :rain(_, tiers)
      and days.dates().any(day => event.records.lack(market.gauges, day))
      and tiers.any(tier => tier.clause.share > result.outcome.share()))

  // A trigger that's covered and decided is met exactly when the weather earned one of its tiers.
  claim (result.status is :not_covered) == (covered is none)
  claim if covered is some(days) and result.status is not :undecided {
    (result.status is :met) == any share: Share { earns(trigger.peril, market, event, days, share) }
  }

  claim if result.status is not :undecided {
    (result.status is :met) == (result.outcome.tier is not none)
  }

  // The missing days are the covered ones that both gauges lack, each once and in order.
  claim if covered is some(days) and trigger.peril is :rain(_, _) {
    result.outcome.missing_days
      == days.dates().filter(day => event.records.lack(market.gauges, day))
  } else {
    result.outcome.missing_days.is_empty()
  }

  // What it could yet pay is the highest tier that's either earned or waiting for a reading.
  claim result.outcome.possible_share >= result.outcome.share()
  claim result.outcome.possible_share == result.outcome.share()
    or (covered is some(days)
      and awaits(trigger.peril, market, event, days, result.outcome.possible_share))
  claim every share: Share {
    if covered is some(days) and awaits(trigger.peril, market, event, days, share) {
      result.outcome.possible_share >= share
    }
  }

  days = covered else return Finding {
    trigger: trigger.name,
    status: :not_covered,
    days: none,
    outcome: Outcome {},
  }

  outcome = match trigger.peril {
    :storm(tiers) => worst_storm_outcome(tiers, market, event.storms, days)
    :rain(length, tiers) => rain_outcome(tiers, length, market, event, days)
  }

  Finding { trigger: trigger.name, status: outcome.status(), days, outcome }
}

fn Outcome.status(self) -> Status {
  if @possible_share > @share() { return :undecided }
  if @tier is none { :not_met } else { :met }
}

// Each storm is measured by itself. The highest tier wins, then the nearest, and then the first.
fn worst_storm_outcome(tiers: [StormTier], market: Market, storms: [Storm], days: Days) -> Outcome {
  claim result == Outcome {}
    or any storm in storms { result == storm_outcome(tiers, market, storm, days) }
  claim every storm in storms {
    not storm_outcome(tiers, market, storm, days).outranks(result)
  }

  var worst = Outcome {}
  for at, storm in storms {
    invariant every earlier in storms[..at] {
      not storm_outcome(tiers, market, earlier, days).outranks(worst)
    }

    outcome = storm_outcome(tiers, market, storm, days)
    if outcome.outranks(worst) { worst = outcome }
  }

  worst
}

fn Outcome.outranks(self, other: Outcome) -> Bool {
  some(:storm(own)) = @measurement else return false
  some(:storm(rival)) = other.measurement else return true
  if @tier?.share == other.tier?.share { return own.distance < rival.distance }
  other.tier is none or @share() > other.share()
}

pub fn storm_outcome(tiers: [StormTier], market: Market, storm: Storm, days: Days) -> Outcome {
  claim if result.tier is some(tier) {
    storm_earns(tiers, market, storm, days, tier.share)
      and result.measurement is some(:storm(seen))
      and any reached in tiers {
        reached.clause == tier and seen.distance <= reached.distance and seen.wind >= reached.wind
      }
  }

  claim every share: Share {
    if storm_earns(tiers, market, storm, days, share) {
      result.tier is some(tier) and tier.share >= share
    }
  }

  claim result.possible_share == result.share() and result.missing_days.is_empty()
  claim if result.measurement is some(:storm(seen)) {
    result.storm == storm.name
      and storm.track.legs.has(seen.leg)
      and seen.is_true_for(market.place)
      and days.seconds().has(seen.at)
  } else {
    result == Outcome {}
  }

  met = tiers.filter(tier => {
    storm.track.closest(market.place, tier.wind, days.seconds()) is some(seen)
      and seen.distance <= tier.distance
  })

  highest = met.max_by(tier => tier.clause.share)
  closest = storm.track.closest(market.place, highest?.wind else 0, days.seconds())
    else return Outcome {}
  Outcome {
    tier: highest?.clause,
    measurement: Measurement.storm(closest),
    storm: storm.name,
    possible_share: highest?.clause.share else 0,
  }
}

fn rain_outcome(
  tiers: [RainTier],
  length: RunLength,
  market: Market,
  event: Event,
  days: Days,
) -> Outcome {
  // Rain that meets a tier in fewer days than the terms allow still meets it.
  dates = days.dates()
  wettest = event.records.wettest(market.gauges, dates, min(length, dates.size))
  highest = if wettest is some(seen) { highest_rain_tier(tiers, seen.rain) } else { none }

  missing_days = event.records.missing_days(market.gauges, dates)
  possible = if missing_days.is_empty() {
    highest
  } else {
    tiers.max_by(tier => tier.clause.share)?.clause
  }

  Outcome {
    tier: highest,
    measurement: wettest.map(seen => Measurement.rain(seen)),
    missing_days,
    possible_share: possible?.share else 0,
  }
}

// Whether this is a tier that the rain meets, and none that it meets pays more.
pub spec fn is_highest(clause: Clause, tiers: [RainTier], rain: Millimeters) -> Bool {
  (any tier in tiers { tier.clause == clause and rain >= tier.total }) and every tier in tiers {
    if rain >= tier.total { tier.clause.share <= clause.share }
  }
}

pub fn highest_rain_tier(tiers: [RainTier], rain: Millimeters) -> Clause? {
  claim if result is some(clause) {
    is_highest(clause, tiers, rain)
  } else {
    every tier in tiers { rain < tier.total }
  }

  met = tiers.filter(tier => rain >= tier.total)
  met.max_by(tier => tier.clause.share)?.clause
}
