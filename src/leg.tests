const market = Point { east: 0, north: 0 }
const always = Seconds { first: Int.min_value(), last: Int.max_value() }

fn fix(at: UnixTime, east: Coordinate, north: Coordinate, wind: Wind) -> Fix {
  Fix { at, center: Point { east, north }, wind }
}

fn nearest(leg: Leg, wind: Wind, period: Seconds = always) -> (Int, Kilometers, Speed)? {
  found = try leg.closest(market, wind, period)
  (found.at, found.distance, found.wind)
}

test "a storm is closest between two fixes that are both far away" {
  leg = Leg { from: fix(0, 200, 30, 150), to: fix(40_000, -200, 30, 170) }
  expect nearest(leg, 118) == (20_000, 30, 160)
}

test "the wind has to be strong at the same time as the storm is near" {
  fading = Leg { from: fix(0, 200, 30, 200), to: fix(40_000, -200, 30, 100) }
  expect nearest(fading, 160) == (16_000, 50, 160)
  expect nearest(fading, 200.1) is none

  rising = Leg { from: fix(0, 200, 30, 100), to: fix(40_000, -200, 30, 200) }
  expect nearest(rising, 160) == (24_000, 50, 160)
}

test "only the seconds in the period count" {
  leg = Leg { from: fix(0, 200, 30, 150), to: fix(40_000, -200, 30, 150) }
  expect nearest(leg, 0, Seconds { first: 24_000, last: 99_000 }) == (24_000, 50, 150)
  expect nearest(leg, 0, Seconds { first: 40_001, last: 99_000 }) is none
}

test "a path that grazes a distance between two seconds reaches that distance" {
  leg = Leg { from: fix(0, 100, 50, 150), to: fix(21_601, -77, 50, 150) }
  expect nearest(leg, 0) == (12_204, 50, 150)
}

test "a storm that stands still, or has one fix, is measured where it is" {
  expect nearest(Leg { from: fix(0, 3, 4, 100), to: fix(100, 3, 4, 200) }, 150) == (50, 5, 150)
  expect nearest(Leg { from: fix(7, 3, 4, 100), to: fix(7, 3, 4, 100) }, 100) == (7, 5, 100)
}

test "the longest and slowest leg doesn't overflow" {
  leg = Leg {
    from: fix(-62_167_219_200, 10_000, 10_000, 500),
    to: fix(253_402_300_799, -10_000, -10_000, 0),
  }

  corner = Point { east: -10_000, north: -10_000 }
  expect leg.closest(corner, 500, always)?.distance == 28_284.271
  expect leg.closest(corner, 0, always)?.distance == 0
}

type Near = Int where -300 <= it <= 300
type Gale = Int where 100 <= it <= 110
type Brief = Int where 1 <= it <= 200

test "agrees with trying every second in floating point" (
  from: (Near, Near, Gale),
  to: (Near, Near, Gale),
  duration: Brief,
  wind: Gale,
) {
  var best = F64.infinity()
  for at in 0..=duration {
    if from.2 * (duration - at) + to.2 * at < wind * duration { continue }
    done = F64(at) / F64(duration)
    east = F64(from.0) + F64(to.0 - from.0) * done
    north = F64(from.1) + F64(to.1 - from.1) * done
    best = min(best, (east * east + north * north).sqrt())
  }

  leg = Leg {
    from: fix(0, Kilometers(from.0), Kilometers(from.1), Speed(from.2)),
    to: fix(duration, Kilometers(to.0), Kilometers(to.1), Speed(to.2)),
  }

  match leg.closest(market, Speed(wind), always) {
    some(found) => expect -1e-9 < best - F64(found.distance) < 0.001
    none => expect best == F64.infinity()
  }
}
