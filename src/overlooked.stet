// Finds weather that meets a higher tier than the events do, as the association drew them.

import ./calendar { Days }
import ./event { Storm }
import ./finding { Measurement, earns, highest_rain_tier, is_highest, storm_earns, storm_outcome }
import ./money { Share }
import ./rain { Millimeters }
import ./season { Season }
import ./terms { Clause, Market, RainTier, RunLength, StormTier, Trigger }

pub data Overlooked {
  trigger: Text,
  tier: Clause,  // The highest tier that it meets.
  measurement: Measurement,
  storm: Text? = none,  // A storm's name.
  days: Days? = none,   // A run's first and last days, which may have no reading.
}

// Whether an event met at least this share, or else some overlooked weather does.
pub spec fn is_shown(share: Share, met: [Share], overlooked: [Overlooked]) -> Bool {
  met.any(other => other >= share) or overlooked.any(item => item.tier.share >= share)
}

// `met` has the share that each of the season's events met, by any trigger.
pub fn find_overlooked(
  trigger: Trigger,
  market: Market,
  season: Season,
  met: [Share],
  days: Days,
) -> List<Overlooked> {
  require met.size == season.events.size

  spec whole = season.as_one_event(days)

  claim every share: Share {
    if earns(trigger.peril, market, whole, days, share) { is_shown(share, met, result) }
  }

  claim every item in result { earns(trigger.peril, market, whole, days, item.tier.share) }

  match trigger.peril {
    :storm(tiers) => overlooked_storms(trigger.name, tiers, market, season, met, days)
    :rain(length, tiers) => {
      overlooked_runs(
        trigger.name,
        runs_that_meet(tiers, length, market, season, days),
        market,
        season,
        met,
      )
    }
  }
}

fn overlooked_storms(
  trigger: Str,
  tiers: [StormTier],
  market: Market,
  season: Season,
  met: [Share],
  days: Days,
) -> List<Overlooked> {
  require met.size == season.events.size

  claim every storm in season.storms {
    every share: Share {
      if storm_earns(tiers, market, storm, days, share) { is_shown(share, met, result) }
    }
  }

  claim every item in result {
    any storm in season.storms { storm_earns(tiers, market, storm, days, item.tier.share) }
  }

  var found = List<Overlooked>()
  for storm in season.storms {
    outcome = storm_outcome(tiers, market, storm, days)
    tier = outcome.tier else continue
    if is_storm_shown(season, met, storm, tier.share) { continue }
    measurement = outcome.measurement else never
    found.push(Overlooked { trigger, tier, measurement, storm: storm.name })
  }

  found
}

// Whether the event that names a storm met at least this share.
fn is_storm_shown(season: Season, met: [Share], storm: Storm, share: Share) -> Bool {
  require met.size == season.events.size

  any at, event in season.events {
    met[at] >= share and event.storms.any(named => named.name == storm.name)
  }
}

// A run of days, with its rain and the highest tier which that meets.
type Run { days: Days, rain: Millimeters, tier: Clause }

fn overlooked_runs(
  trigger: Str,
  runs: [Run],
  market: Market,
  season: Season,
  met: [Share],
) -> List<Overlooked> {
  require met.size == season.events.size
  proved require every run in runs {
    season.records.sum(market.gauges, run.days.dates()) is not none
  }

  proved require wetter_pays_no_less(runs)

  claim every run in runs { is_shown(run.tier.share, met, result) }
  claim every item in result {
    any run in runs { item.tier == run.tier }
  }

  unshown = runs.filter(run => not is_run_shown(season, met, run))
  var found = List<Overlooked>()
  wettest = wettest_of_each_spell(unshown)
  for at, run in wettest {
    invariant found.size == at and every i, item in found { item.tier == wettest[i].tier }

    total = season.records.total(market.gauges, run.days.dates()) else never
    found.push(Overlooked { trigger, tier: run.tier, measurement: :rain(total), days: run.days })
  }

  found
}

spec fn wetter_pays_no_less(runs: [Run]) -> Bool {
  every a in runs {
    every b in runs {
      if a.rain <= b.rain { a.tier.share <= b.tier.share }
    }
  }
}

// Whether an event that shares a day with a run met at least the run's share.
fn is_run_shown(season: Season, met: [Share], run: Run) -> Bool {
  require met.size == season.events.size

  any at, event in season.events { met[at] >= run.tier.share and event.days.overlaps(run.days) }
}

// Returns each run of the covered days that meets a tier, by date.
fn runs_that_meet(
  tiers: [RainTier],
  length: RunLength,
  market: Market,
  season: Season,
  covered: Days,
) -> List<Run> {
  claim every run in result {
    season.records.sum(market.gauges, run.days.dates()) == run.rain.units
  }

  claim every run in result { is_highest(run.tier, tiers, run.rain) }
  claim every least: Millimeters {
    all = covered.dates()
    if tiers.any(tier => tier.total == least) {
      season.records.reach(market.gauges, all, min(length, all.size), least)
        == result.any(run => run.rain >= least)
    }
  }

  dates = covered.dates()
  size = min(length, dates.size)
  var runs = List<Run>()
  totals = season.records.run_totals(market.gauges, dates, size)
  for start, total in totals {
    invariant every earlier in totals[..start] {
      if earlier is some(sum) and tiers.any(tier => sum >= tier.total) {
        runs.any(run => run.rain == sum)
      }
    }

    rain = total else continue
    tier = highest_rain_tier(tiers, rain) else continue
    days = Days { first: dates[start], last: dates[start + size - 1] }
    prove days.dates() == dates[start..start + size]
    runs.push(Run { days, rain, tier })
  }

  runs
}

// A spell is a chain of runs that share days. The earliest of its wettest runs stands for it.
// The runs are by date and of one length, so each only has to be compared with the one before.
fn wettest_of_each_spell(runs: [Run]) -> List<Run> {
  claim every kept in result { runs.has(kept) }
  claim every run in runs { result.any(kept => kept.rain >= run.rain) }

  var wettest = List<Run>()
  for at, run in runs {
    if at == 0 or not runs[at - 1].days.overlaps(run.days) {
      wettest.push(run)
    } else if run.rain > wettest[wettest.size - 1].rain {
      wettest[wettest.size - 1] = run
    }
  }

  wettest
}
