import ./leg { Coordinate, Fix, Wind }
import ./rain { Rainfall, Records }
import ./samples { fix_at, leyte_terms, november, november_days, readings }
import ./terms { Terms }
import ./track { Track }

fn at_tacloban(trigger: Size, event: Event, days: Days?) -> Finding {
  terms = Terms.compile(leyte_terms)
  market = terms.markets.get("Tacloban") else panic("the example has Tacloban")
  decide(terms.triggers[trigger], market, event, days)
}

// A storm that goes west along a line, and is due north or south of Tacloban at noon on the 8th.
fn passing(north: Coordinate, wind: Wind) -> List<Fix> {
  [fix_at(8, 0, 1018, north, wind), fix_at(9, 0, 418, north, wind)]
}

fn storm(track: [Fix], days: Days? = november_days(7, 10)) -> Finding {
  at_tacloban(0, Event("Amihan", november_days(7, 10), track, []), days)
}

fn rain(amounts: [Rainfall?], first: Int = 1) -> Finding {
  records = readings("Tacloban Airport", 1, amounts)
  event = Event("Habagat", november_days(1, amounts.size), [], records)
  at_tacloban(1, event, november_days(first, amounts.size))
}

fn Finding.verdict(self) -> (Status, Share) { (@status, @outcome.share()) }

test "a storm tier is met at exactly its distance and its wind" {
  expect storm(passing(1269, 185)).verdict() == (:met, 100)
  expect storm(passing(1269.001, 185)).verdict() == (:met, 60)
  expect storm(passing(1269, 184.9)).verdict() == (:met, 60)
  expect storm(passing(1144, 89)).verdict() == (:met, 25)
  expect storm(passing(1143.999, 300)).verdict() == (:not_met, 0)
}

test "a storm that is strong far away and weak overhead meets no tier" {
  track = [fix_at(7, 0, 1318, 1244, 250)] + passing(1244, 80)
  finding = storm(track)
  expect finding.verdict() == (:not_met, 0)
  expect finding.outcome.measurement is some(:storm(seen))
    and seen.distance == 0
    and seen.wind == 80
}

test "a storm with no wind still has its nearest pass measured" {
  finding = storm(passing(1250, 0))
  expect finding.outcome.measurement is some(:storm(seen)) and seen.distance == 6
}

test "the first of two tiers that pay the same is the one that's shown" {
  terms = Terms.compile(leyte_terms.replace("60% within 50 km at 118", "25% within 50 km at 62"))
  market = terms.markets.get("Tacloban") else panic("the example has Tacloban")
  (wind, line) = each((89, 20), (88, 21))
  event = Event("Amihan", november_days(7, 10), passing(1250, Wind(wind)), [])
  expect decide(terms.triggers[0], market, event, event.days).outcome.tier?.line == line
}

test "a storm counts from the first second of the covered days to the last" {
  midnight = fix_at(9, 0, 718, 1244, 200)
  just_before = Fix { ..midnight, at: midnight.at - 1 }
  expect storm([midnight], november_days(9, 10)).verdict() == (:met, 100)
  expect storm([just_before], november_days(9, 10)).verdict() == (:not_met, 0)
  expect storm([midnight], november_days(7, 8)).verdict() == (:not_met, 0)
  expect storm([just_before], november_days(7, 8)).verdict() == (:met, 100)
  expect storm([midnight], none).verdict() == (:not_covered, 0)
}

// Returns the share that two storms earn together, and the name of the one that's shown.
fn worse(first: [Fix], second: [Fix]) -> (Share, Text?) {
  storms: List<Storm> = [
    Storm { name: "First", track: Track(first) },
    Storm { name: "Second", track: Track(second) },
  ]
  event = Event.of("Both", november_days(7, 10), storms, Frozen.of(Records([])))
  outcome = at_tacloban(0, event, event.days).outcome
  (outcome.share(), outcome.storm)
}

test "the storm that's shown has the highest tier, then the nearest pass, and then comes first" {
  expect worse(passing(1244, 100), passing(1290, 120)) == (60, "Second")
  expect worse(passing(1290, 120), passing(1244, 100)) == (60, "First")
  expect worse(passing(1290, 180), passing(1289.999, 120)) == (60, "Second")
  expect worse(passing(1290, 120), passing(1198, 180)) == (60, "First")
  expect worse(passing(1500, 200), passing(1400, 50)) == (0, "Second")
}

test "a storm with no measurement on a covered day isn't named" {
  later = [fix_at(11, 0, 718, 1244, 200)]
  expect worse(later, passing(9000, 0)) == (0, "Second")
  expect worse(later, []) == (0, none)
}

test "the storm of an event that's settled alone has no name" {
  expect storm(passing(1244, 200)).outcome.storm is none
}

test "a rain tier is met at exactly its total" {
  expect rain([0, 100, 100, 100]).verdict() == (:met, 40)
  expect rain([0, 100, 100, 99.99]).verdict() == (:met, 20)
  expect rain([100, 50, 49, 100]).verdict() == (:not_met, 0)
}

test "fewer days than the run are totaled by themselves" {
  expect rain([250]).verdict() == (:met, 20)
  expect rain([400, 100, 100], first: 2).verdict() == (:met, 20)
}

test "a run with a missing day earns what its other days reach, and a higher tier stays open" {
  (first, status, share) =
    each((0, Status.undecided, 0), (190, Status.undecided, 20), (500, Status.met, 75))
  finding = rain([Rainfall(first), none, 10])
  expect finding.verdict() == (status, Share(share))
  expect finding.outcome.missing_days == [november(2)] and finding.outcome.possible_share == 75
}

test "a complete run earns its tier while a higher one is undecided" {
  expect rain([100, 100, 100, none]).verdict() == (:undecided, 40)
}

test "a missing day that can't change the answer doesn't hold it up" {
  expect rain([150, 150, 150, none]).verdict() == (:met, 75)
  expect rain([none, 1, 1, 1], first: 2).verdict() == (:not_met, 0)
}

test "a wait of 7 days from the 1st ends as the 8th begins" {
  typhoon = Terms.compile(leyte_terms).triggers[0]
  season = november_days(1, 20)
  expect covered_days(typhoon, season, november(1), november_days(5, 7)) is none
  expect covered_days(typhoon, season, november(1), november_days(5, 25)) == november_days(8, 20)
  expect covered_days(typhoon, season, november(1), november_days(21, 25)) is none

  endless = Trigger { ..typhoon, waiting_days: Int.max_value() }
  expect covered_days(endless, season, november(1), season) is none
}
