// Compiles weather-based insurance terms, and works out what an event or a season pays a member.
//
// The exports are `Terms.compile`, `Event.new`, `settle`, `Season.new` and `Statement.new`. go/
// wraps them for the service.

part src/statement

// A call with valid arguments always ends in an answer or a refusal, unless memory runs out.
must not panic
must terminate
must be proved

import ./src/cover { Cover, CoverError }
import ./src/event { Event }
import ./src/finding { Finding, awaits, covered_days, decide, earns }
import ./src/money { Amount, Share, rounded_up }
import ./src/terms { Market, Terms }

pub data Settlement {
  payout: Amount,  // What to send now.
  earned: Amount,  // What the highest tier is worth, before earlier payments are counted.
  undecided: Amount,  // The most that missing rainfall could add to the payout.
  cover_left: Amount,  // What is left once the payout has been sent.
  findings: List<Finding>,  // One for each trigger, in the order of the terms.
  deciding: Size?,  // Which finding has the highest tier, if any has one. The first wins a tie.
}

// Whether the event met a tier that pays this share, at the member's market and on covered days.
pub spec fn qualifies(terms: Terms, event: Event, cover: Cover, share: Share) -> Bool {
  terms.markets.get(cover.market) is some(market) and any trigger in terms.triggers {
    covered_days(trigger, terms.season, cover.starts, event.days) is some(days)
      and earns(trigger.peril, market, event, days, share)
  }
}

// Whether a rain tier that pays this share has a covered day missing, at the member's market.
pub spec fn may_yet_qualify(terms: Terms, event: Event, cover: Cover, share: Share) -> Bool {
  terms.markets.get(cover.market) is some(market) and any trigger in terms.triggers {
    covered_days(trigger, terms.season, cover.starts, event.days) is some(days)
      and awaits(trigger.peril, market, event, days, share)
  }
}

// A share of the cover, in centavos, rounded up to the terms' step.
pub spec fn worth(terms: Terms, cover: Cover, share: Share) -> Int {
  rounded_up(cover.amount.units * share.units / 10_000, terms.step)
}

// What would be sent now if the event earned this share, in centavos.
pub spec fn owed(terms: Terms, cover: Cover, event: Event, share: Share) -> Int {
  min(max(worth(terms, cover, share) - cover.paid_for(event), 0), cover.amount.units - cover.paid())
}

export fn settle(terms: Terms, event: Event, cover: Cover) -> Settlement fails CoverError {
  claim succeeds == (terms.markets.has(cover.market) and cover.is_consistent(terms.season, event))

  // No event is settled on a day that the payments list under another one that has paid.
  claim if succeeds {
    every paid in cover.payments {
      every listed in cover.payments {
        if paid.amount > 0 and listed.event == paid.event and listed.days.overlaps(event.days) {
          paid.event == event.id
        }
      }
    }
  }

  // A season's payouts never exceed the cover.
  claim if succeeds {
    cover.paid() + result.payout.units + result.cover_left.units == cover.amount.units
  }

  // The event is paid what it earned and no more, unless the cover runs out first.
  claim if succeeds {
    for_event = cover.paid_for(event) + result.payout.units
    (result.payout == 0 or for_event <= result.earned.units)
      and (result.cover_left == 0 or for_event >= result.earned.units)
  }

  // What it earned is its highest tier, and the deciding finding has the evidence for that.
  claim if succeeds {
    every share: Share {
      if qualifies(terms, event, cover, share) { result.earned.units >= worth(terms, cover, share) }
    }
  }

  claim if succeeds {
    if result.deciding is some(at) {
      outcome = result.findings[at].outcome
      qualifies(terms, event, cover, outcome.share())
        and result.earned.units == worth(terms, cover, outcome.share())
        and outcome.has_evidence(terms.triggers[at].peril)
    } else {
      result.earned == 0
    }
  }

  // The first trigger wins a tie, and one decides whenever a tier was met.
  claim if succeeds {
    if result.deciding is some(at) {
      every earlier in result.findings[..at] {
        earlier.outcome.tier?.share != result.findings[at].outcome.tier?.share
      }
    } else {
      every finding in result.findings { finding.outcome.tier is none }
    }
  }

  // What's undecided is exactly what the highest tier that waits for a reading would add.
  claim if succeeds {
    every share: Share {
      if may_yet_qualify(terms, event, cover, share) {
        result.payout.units + result.undecided.units >= owed(terms, cover, event, share)
      }
    }
  }

  claim if succeeds and result.undecided > 0 {
    any share: Share {
      may_yet_qualify(terms, event, cover, share)
        and result.payout.units + result.undecided.units == owed(terms, cover, event, share)
    }
  }

  // Each finding is for the member's own market and covered days, so `decide`'s claims hold of it.
  claim if succeeds {
    result.findings.size == terms.triggers.size
      and terms.markets.get(cover.market) is some(own)
      and every at, trigger in terms.triggers {
        days = covered_days(trigger, terms.season, cover.starts, event.days)
        result.findings[at] == decide(trigger, own, event, days)
      }
  }

  market = market_of(terms, cover)
  account = cover.account(terms.season, event)
  findings = terms.triggers.map(trigger => {
    decide(trigger, market, event, covered_days(trigger, terms.season, cover.starts, event.days))
  })

  share = highest_share(findings)
  possible_share = findings.map(found => found.outcome.possible_share).max() else 0
  payout = account.due(share, terms.step)
  prove share <= possible_share
  prove possible_share == share or may_yet_qualify(terms, event, cover, possible_share)
  prove every open: Share {
    if may_yet_qualify(terms, event, cover, open) { open <= possible_share }
  }

  prove payout.units == owed(terms, cover, event, share)
  prove account.due(possible_share, terms.step).units == owed(terms, cover, event, possible_share)
  prove every lower: Share {
    if lower <= possible_share {
      worth(terms, cover, lower) <= worth(terms, cover, possible_share)
    }
  } by {
    worth_grows(terms, cover, lower, possible_share)
  }

  prove every lower: Share {
    if lower <= share { worth(terms, cover, lower) <= worth(terms, cover, share) }
  } by {
    worth_grows(terms, cover, lower, share)
  }

  Settlement {
    payout,
    earned: account.earned(share, terms.step),
    undecided: account.due(possible_share, terms.step) - payout,
    cover_left: account.cover - account.paid_in_season - payout,
    deciding: findings.find_where(found => found.outcome.tier?.share == share),
    findings,
  }
}

fn highest_share(findings: [Finding]) -> Share {
  findings.map(found => found.outcome.share()).max() else 0
}

fn market_of(terms: Terms, cover: Cover) -> read Market fails CoverError {
  terms.markets.get(cover.market)
    else fail CoverError { message: "the terms have no market called {cover.market}" }
}

proof fn worth_grows(terms: Terms, cover: Cover, lower: Share, higher: Share) {
  claim if lower <= higher { worth(terms, cover, lower) <= worth(terms, cover, higher) }
}
