// Finds weather that meets a higher tier than the events do, as the association drew them.

import ./calendar { Days }
import ./event { Storm }
import ./finding { Measurement, highest_rain_tier, storm_outcome }
import ./money { Share }
import ./rain { Millimeters }
import ./season { Season }
import ./terms { Clause, Market, RainTier, RunLength, StormTier, Trigger }

pub data Overlooked {
  trigger: Text,
  tier: Clause,  // The highest tier that it meets.
  measurement: Measurement,
  storm: Text? = none,  // A storm's name.
  days: Days? = none,   // A run's first and last days, which may have no reading.
}

// `met` has the share that each of the season's events met, by any trigger.
pub fn find_overlooked(
  trigger: Trigger,
  market: Market,
  season: Season,
  met: [Share],
  covered: Days?,
) -> List<Overlooked> {
  require met.size == season.events.size

  days = covered else return []
  match trigger.peril {
    :storm(tiers) => season.storms.filter_map(storm => {
      outcome = storm_outcome(tiers, market, storm, days)
      tier = try outcome.tier
      if is_storm_shown(season, met, storm, tier.share) { return none }
      Overlooked {
        trigger: trigger.name,
        tier,
        measurement: try outcome.measurement,
        storm: storm.name,
      }
    })
    :rain(length, tiers) => {
      runs = runs_that_meet(tiers, length, market, season, days)
        .filter(run => not is_run_shown(season, met, run))
      wettest_of_each_spell(runs).map(run => {
        total = season.records.total(market.gauges, run.days.dates()) else never
        Overlooked {
          trigger: trigger.name,
          tier: run.tier,
          measurement: :rain(total),
          days: run.days,
        }
      })
    }
  }
}

// Whether the event that names a storm met at least this share.
fn is_storm_shown(season: Season, met: [Share], storm: Storm, share: Share) -> Bool {
  require met.size == season.events.size

  any at, event in season.events {
    met[at] >= share and event.storms.any(named => named.name == storm.name)
  }
}

// A run of days, with its rain and the highest tier which that meets.
type Run { days: Days, rain: Millimeters, tier: Clause }

// Whether an event that shares a day with a run met at least the run's share.
fn is_run_shown(season: Season, met: [Share], run: Run) -> Bool {
  require met.size == season.events.size

  any at, event in season.events { met[at] >= run.tier.share and event.days.overlaps(run.days) }
}

// Returns each run of the covered days that meets a tier, by date.
fn runs_that_meet(
  tiers: [RainTier],
  length: RunLength,
  market: Market,
  season: Season,
  covered: Days,
) -> List<Run> {
  claim every run in result {
    season.records.sum(market.gauges, run.days.dates()) == run.rain.units
  }

  dates = covered.dates()
  size = min(length, dates.size)
  var runs = List<Run>()
  for start, total in season.records.run_totals(market.gauges, dates, size) {
    rain = total else continue
    tier = highest_rain_tier(tiers, rain) else continue
    days = Days { first: dates[start], last: dates[start + size - 1] }
    prove days.dates() == dates[start..start + size]
    runs.push(Run { days, rain, tier })
  }

  runs
}

// A spell is a chain of runs that share days. The earliest of its wettest runs stands for it.
// The runs are by date and of one length, so each only has to be compared with the one before.
fn wettest_of_each_spell(runs: [Run]) -> List<Run> {
  claim every kept in result { runs.has(kept) }

  var wettest = List<Run>()
  for at, run in runs {
    if at == 0 or not runs[at - 1].days.overlaps(run.days) {
      wettest.push(run)
    } else if run.rain > wettest[wettest.size - 1].rain {
      wettest[wettest.size - 1] = run
    }
  }

  wettest
}
