// A storm between two recorded positions. It moves in a straight line at a steady speed, and its
// wind changes at a steady rate. All of the arithmetic is in whole numbers, so it's exact.

import ./calendar { Seconds, UnixTime }

// The map is as large as a UTM zone needs, and small enough that the products below fit an i128.
pub type Kilometers = Decimal(3)
pub type Coordinate = Kilometers where -10_000 <= it <= 10_000
pub data Point { east: Coordinate, north: Coordinate }

// No storm comes near this limit. It stops a feed's 999 for "unknown" from earning a payout.
pub type Speed = Decimal(1)
pub type Wind = Speed where 0 <= it <= 500

// A recorded position of the storm's center, with the storm's sustained wind in km/h.
pub data Fix { at: UnixTime, center: Point, wind: Wind }

// A track with a single fix has one leg, from that fix to itself.
pub data Leg { from: Fix, to: Fix } where from.at <= to.at

// The storm as seen from a market at one second of a leg. The distance is rounded down to the
// meter, and the wind to 0.1 km/h.
pub data Approach { at: UnixTime, distance: Kilometers, wind: Speed, leg: Leg }

pub fn Leg.has(self, at: Int) -> Bool { @from.at <= at <= @to.at }

fn Leg.duration(self) -> Int { max(@to.at - @from.at, 1) }

// The leg's length, rounded down.
pub fn Leg.meters(self) -> Int {
  path = @from.center.offset_to(@to.center)
  path.dot(path).isqrt()
}

// What a value that goes steadily from `start` to `end` is at a second, times the leg's duration.
spec fn Leg.scaled(self, start: Int, end: Int, at: Int) -> Int {
  claim if at == @from.at { result == start * @duration() }
  claim if @from.at < at and at == @to.at { result == end * @duration() }

  start * @duration() + (end - start) * (at - @from.at)
}

// The square of the storm's distance from a place, times the square of the leg's duration.
spec fn Leg.scaled_square(self, place: Point, at: Int) -> Int {
  start = @from.center
  end = @to.center
  east = @scaled(start.east.units - place.east.units, end.east.units - place.east.units, at)
  north = @scaled(start.north.units - place.north.units, end.north.units - place.north.units, at)
  east * east + north * north
}

// Whether the center is within a distance of a place, once a fraction of a meter is dropped.
pub spec fn Leg.is_within(self, place: Point, meters: Int, at: Int) -> Bool {
  beyond = (meters + 1) * @duration()
  meters >= 0 and @scaled_square(place, at) < beyond * beyond
}

// Whether the wind is at least this many tenths of a km/h.
pub spec fn Leg.blows(self, tenths: Int, at: Int) -> Bool {
  @scaled(@from.wind.units, @to.wind.units, at) >= tenths * @duration()
}

// Whether there was a second in `period` when the storm was both this near and this strong.
pub spec fn Leg.strikes(self, place: Point, meters: Int, wind: Wind, period: Seconds) -> Bool {
  any at in @from.at..=@to.at {
    period.has(at) and @blows(wind.units, at) and @is_within(place, meters, at)
  }
}

// Whether the distance and the wind are what the leg had at that second.
pub spec fn Approach.is_true_for(self, place: Point) -> Bool {
  @leg.has(@at)
    and @leg.is_within(place, @distance.units, @at)
    and not @leg.is_within(place, @distance.units - 1, @at)
    and @leg.blows(@wind.units, @at)
    and not @leg.blows(@wind.units + 1, @at)
}

// Returns the closest that the storm came to a place in `period`, while it had at least this wind.
pub fn Leg.closest(self, place: Point, wind: Wind, period: Seconds) -> Approach? {
  claim if result is some(found) {
    found.leg == self and found.is_true_for(place) and period.has(found.at) and found.wind >= wind
  }

  claim every meters: Int {
    @strikes(place, meters, wind, period)
      == (result is some(found) and found.distance.units <= meters)
  }

  strong = try @while_blowing(wind)
  first = max(strong.first, period.first)
  last = min(strong.last, period.last)
  if first > last { return none }
  nearest = @measure(place, @nearest_second(place, first, last))
  prove every meters: Int {
    @is_within(place, meters, nearest.at) == (nearest.distance.units <= meters)
  } by {
    squares_grow(meters + 1, nearest.distance.units, @duration())
  }

  nearest
}

// Returns the part of the leg that has at least this wind.
fn Leg.while_blowing(self, wind: Wind) -> Seconds? {
  claim if result is some(strong) { @from.at <= strong.first and strong.last <= @to.at }
  claim every at in @from.at..=@to.at {
    @blows(wind.units, at) == (result is some(strong) and strong.has(at))
  }

  start = @from.wind.units
  end = @to.wind.units
  match (start >= wind.units, end >= wind.units) {
    (true, true) => Seconds { first: @from.at, last: @to.at }
    (false, false) => none
    (false, true) => {
      rising = ((wind.units - start) * @duration()).ceil_div(end - start)
      Seconds { first: @from.at + rising, last: @to.at }
    }
    (true, false) => {
      fading = (start - wind.units) * @duration() / (start - end)
      Seconds { first: @from.at, last: @from.at + fading }
    }
  }
}

// The storm is nearest at the foot of the perpendicular from the place to its path, or else at the
// end of `first..=last` that's on that side.
fn Leg.nearest_second(self, place: Point, first: UnixTime, last: UnixTime) -> UnixTime {
  require first <= last

  claim first <= result <= last
  claim every at in first..=last { @scaled_square(place, result) <= @scaled_square(place, at) }

  ahead = @from.center.offset_to(place)
  path = @from.center.offset_to(@to.center)
  path_squared = path.dot(path)
  if path_squared == 0 { return first }

  elapsed = (i128(ahead.dot(path)) * @duration()).div_round(path_squared, :half_up) else never
  nearest = Int((elapsed + @from.at).clamp(first, last))
  prove every at in first..=last {
    @scaled_square(place, nearest) <= @scaled_square(place, at)
  } by {
    t = at - @from.at
    u = nearest - @from.at
    prove @scaled_square(place, at) == square_after(ahead, path, @duration(), t)
    prove @scaled_square(place, nearest) == square_after(ahead, path, @duration(), u)

    // The two squares differ by a product, whose factors have the same sign.
    difference_of_squares(ahead, path, @duration(), t, u)
    parabola_rises(path_squared, ahead.dot(path) * @duration(), elapsed, t, u)
  }

  nearest
}

fn Leg.measure(self, place: Point, at: UnixTime) -> Approach {
  require @has(at)

  claim result.at == at and result.leg == self and result.is_true_for(place)

  duration = @duration()
  elapsed = at - @from.at
  start = place.offset_to(@from.center)
  end = place.offset_to(@to.center)
  east = i128(start.east) * (duration - elapsed) + i128(end.east) * elapsed
  north = i128(start.north) * (duration - elapsed) + i128(end.north) * elapsed
  proof blend_is_bounded(start.east, end.east, duration, elapsed)
  proof blend_is_bounded(start.north, end.north, duration, elapsed)
  square = (east * east + north * north) / (i128(duration) * duration)
  wind = (@from.wind.units * (duration - elapsed) + @to.wind.units * elapsed) / duration
  Approach {
    at,
    distance: Kilometers.units(Int(square).isqrt()),
    wind: Speed.units(wind),
    leg: self,
  }
}

type Meters = Int where -20_000_000 <= it <= 20_000_000
type Offset { east: Meters, north: Meters }

fn Point.offset_to(self, other: Point) -> Offset {
  Offset { east: other.east.units - @east.units, north: other.north.units - @north.units }
}

fn Offset.dot(self, other: Offset) -> Int { @east * other.east + @north * other.north }

// A point between two others is no farther away than the map is wide, so its square fits an i128.
proof fn blend_is_bounded(start: Meters, end: Meters, duration: Int, elapsed: Int) {
  require 0 <= elapsed <= duration

  spec blend = start * (duration - elapsed) + end * elapsed

  claim -20_000_000 * duration <= blend <= 20_000_000 * duration
  claim 0 <= blend * blend <= 20_000_000 * 20_000_000 * (duration * duration)

  square_is_bounded(blend, 20_000_000 * duration)
}

proof fn square_is_bounded(x: Int, limit: Int) {
  claim if -limit <= x <= limit { 0 <= x * x <= limit * limit }
}

// At each of its ends, a leg is as near and as strong as that fix is by itself.
pub proof fn ends_agree(leg: Leg, lone: Leg, place: Point, meters: Int, tenths: Int) {
  require lone.from == lone.to
  require lone.from == leg.from or (lone.from == leg.to and leg.from.at < leg.to.at)

  claim leg.blows(tenths, lone.from.at) == lone.blows(tenths, lone.from.at)
  claim leg.is_within(place, meters, lone.from.at) == lone.is_within(place, meters, lone.from.at)

  offset = place.offset_to(lone.from.center)
  scaling_keeps_order(offset.east, offset.north, meters + 1, leg.duration())
}

proof fn scaling_keeps_order(x: Int, y: Int, r: Int, scale: Int) {
  require scale > 0

  claim (x * x + y * y < r * r)
    == ((x * scale) * (x * scale) + (y * scale) * (y * scale) < (r * scale) * (r * scale))
}

// The scaled square of the distance is a parabola in the time, so the difference between its values
// at two times has factors.
proof fn difference_of_squares(ahead: Offset, path: Offset, duration: Int, t: Int, u: Int) {
  claim square_after(ahead, path, duration, t) - square_after(ahead, path, duration, u)
    == (t - u) * (path.dot(path) * (t + u) - 2 * (ahead.dot(path) * duration))
}

spec fn square_after(ahead: Offset, path: Offset, duration: Int, elapsed: Int) -> Int {
  east = path.east * elapsed - ahead.east * duration
  north = path.north * elapsed - ahead.north * duration
  east * east + north * north
}

// A parabola whose lowest point b / a rounds to `lowest` is no lower at t than at a u that's on the
// way there.
proof fn parabola_rises(a: Int, b: Int, lowest: Int, t: Int, u: Int) {
  require a > 0, -a <= 2 * (lowest * a - b) <= a
  require t == u or lowest <= u < t or t < u <= lowest

  claim (t - u) * (a * (t + u) - 2 * b) >= 0

  prove if t > u { a * (t + u) >= 2 * b }
  prove if t < u { a * (t + u) <= 2 * b }
}

proof fn squares_grow(a: Int, b: Int, scale: Int) {
  claim if 0 <= a <= b and scale > 0 { (a * scale) * (a * scale) <= (b * scale) * (b * scale) }
}
