// A storm's whole track.

import ./calendar { Seconds, UnixTime }
import ./leg { Approach, Fix, Leg, Point, Wind, ends_agree }

pub type Track { pub readonly legs: List<Leg> }

// Fixes that are farther apart may be of two storms, and the line between them is no storm at all.
const max_gap_hours = 24

// A jump is a leg that's both longer and faster than this, and so has a bad position at one end. A
// short leg may be any speed, since fixes that are minutes apart can disagree about the center.
const max_short_leg_km = 150
const max_speed_kph = 150

pub type TrackError = conflict(UnixTime) | long_gap(Leg) | jump(Leg)

pub TrackError is Shown {
  fn text(self) -> Text {
    match self {
      :conflict(at) => "the track has two different fixes at {Moment.from_seconds(at)}"
      :long_gap(leg) => "the track has more than {max_gap_hours} hours {between_fixes(leg)}"
      :jump(leg) => {
        limits = "more than {max_short_leg_km} km, at more than {max_speed_kph} km/h"
        "the track moves {limits}, {between_fixes(leg)}"
      }
    }
  }
}

fn between_fixes(leg: Leg) -> Text {
  "between its fixes at {Moment.from_seconds(leg.from.at)} and {Moment.from_seconds(leg.to.at)}"
}

// The fixes may come in any order, and may be repeated. A conflict or a gap anywhere in the track
// is reported before a jump.
pub fn Track.new(fixes: [Fix]) -> Track fails TrackError {
  claim fails == is_faulty(fixes)
  claim if succeeds { result.joins(fixes) and result.is_unbroken(fixes) }

  track = join(fixes)
  if track.first_jump() is some(leg) { fail :jump(leg) }
  track
}

// Joins each fix to the next one in time.
fn join(fixes: [Fix]) -> Track fails TrackError {
  claim fails == (fixes_conflict(fixes) or has_long_gap(fixes))
  claim if succeeds { result.joins(fixes) and result.is_unbroken(fixes) }

  in_order = fixes.sorted_by(fix => fix.at)
  if in_order is [only] { return Track { legs: [Leg { from: only, to: only }] } }

  var legs = List<Leg>()
  for i in 1..in_order.size {
    invariant legs.size == i - 1
    invariant every k, leg in legs { leg.from == in_order[k] and leg.to == in_order[k + 1] }
    invariant if i > 1 {
      every fix in in_order[..i] { touches(legs, fix) }
    }

    invariant every leg: Leg {
      if is_leg_of(fixes, leg) and leg.from.at < leg.to.at <= in_order[i - 1].at {
        any made in legs { made.from.at == leg.from.at and made.to.at == leg.to.at }
      }
    }

    invariant if i > 1 {
      every at in in_order[0].at..=in_order[i - 1].at { spans(legs, at) }
    }

    from = in_order[i - 1]
    to = in_order[i]
    if from.at == to.at and from != to { fail :conflict(from.at) }
    if to.at - from.at > max_gap_hours * 3600 { fail :long_gap(Leg { from, to }) }

    legs.push(Leg { from, to })
  }

  Track { legs }
}

// `is_jump` has numbers of its own, so that a slip in the constants is caught.
fn Track.first_jump(self) -> Leg? {
  claim result == @legs.first_where(leg => is_jump(leg))

  @legs.first_where(leg => {
    meters = leg.meters()
    seconds = leg.to.at - leg.from.at
    meters > max_short_leg_km * 1000 and meters * 3600 > max_speed_kph * 1000 * seconds
  })
}

// Whether every second from any one of the fixes to any other is in a leg.
pub spec fn Track.is_unbroken(self, fixes: [Fix]) -> Bool {
  every a in fixes {
    every b in fixes {
      every at in a.at..=b.at { spans(@legs, at) }
    }
  }
}

spec fn spans(legs: [Leg], at: Int) -> Bool {
  any leg in legs { leg.has(at) }
}

pub spec fn is_faulty(fixes: [Fix]) -> Bool {
  fixes_conflict(fixes) or has_long_gap(fixes) or has_jump(fixes)
}

pub spec fn fixes_conflict(fixes: [Fix]) -> Bool {
  any a in fixes {
    any b in fixes { a.at == b.at and a != b }
  }
}

// Whether two fixes are more than 24 hours apart, with no other between them in time.
spec fn has_long_gap(fixes: [Fix]) -> Bool {
  any leg: Leg {
    is_leg_of(fixes, leg) and leg.to.at - leg.from.at > 24 * 60 * 60
  }
}

spec fn has_jump(fixes: [Fix]) -> Bool {
  any leg: Leg { is_leg_of(fixes, leg) and is_jump(leg) }
}

// Whether a leg is over 150 km long, to the meter below, and longer than 150 km/h would cover.
pub spec fn is_jump(leg: Leg) -> Bool {
  east = leg.to.center.east.units - leg.from.center.east.units
  north = leg.to.center.north.units - leg.from.center.north.units
  meters = (east * east + north * north).isqrt()
  meters > 150 * 1000 and meters > 150 * 1000 * (leg.to.at - leg.from.at) / (60 * 60)
}

// Whether a leg runs between two of these fixes, with no other between them in time.
pub spec fn is_leg_of(fixes: [Fix], leg: Leg) -> Bool {
  fixes.has(leg.from)
    and fixes.has(leg.to)
    and every fix in fixes { fix.at <= leg.from.at or fix.at >= leg.to.at }
}

// Whether the track has every fix, every leg from one to the next, and nothing else.
pub spec fn Track.joins(self, fixes: [Fix]) -> Bool {
  (every fix in fixes { touches(@legs, fix) })
    and (every leg: Leg {
      if is_leg_of(fixes, leg) and leg.from != leg.to { @legs.has(leg) }
    })
    and every leg in @legs { is_leg_of(fixes, leg) }
}

spec fn touches(legs: [Leg], fix: Fix) -> Bool {
  any leg in legs { leg.from == fix or leg.to == fix }
}

pub spec fn Track.strikes(self, place: Point, meters: Int, wind: Wind, period: Seconds) -> Bool {
  any leg in @legs { leg.strikes(place, meters, wind, period) }
}

// Returns the closest that the storm came to a place in `period`, while it had at least this wind.
pub fn Track.closest(self, place: Point, wind: Wind, period: Seconds) -> Approach? {
  claim if result is some(found) {
    @legs.has(found.leg)
      and found.is_true_for(place)
      and period.has(found.at)
      and found.wind >= wind
  }

  claim every meters: Int {
    @strikes(place, meters, wind, period)
      == (result is some(found) and found.distance.units <= meters)
  }

  @legs.filter_map(leg => leg.closest(place, wind, period)).min_by(found => found.distance)
}

// The leg may be a fix by itself, which the track only has as the end of a longer leg.
pub proof fn every_leg_counts(
  track: Track,
  fixes: [Fix],
  leg: Leg,
  place: Point,
  meters: Int,
  wind: Wind,
  period: Seconds,
) {
  require track.joins(fixes), not fixes_conflict(fixes), is_leg_of(fixes, leg)
  require leg.strikes(place, meters, wind, period)

  claim track.strikes(place, meters, wind, period)

  if leg.from == leg.to {
    prove every longer in track.legs {
      if longer.from == leg.from or longer.to == leg.from {
        longer.strikes(place, meters, wind, period)
      }
    } by {
      ends_agree(longer, leg, place, meters, wind.units)
    }
  }
}
