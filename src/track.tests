import ./leg { Kilometers }
import ./samples { fix_at, november_days }

fn distance(fixes: [Fix], wind: Wind) -> Kilometers? {
  market = Point { east: 0, north: 0 }
  Track(fixes).closest(market, wind, november_days(1, 30).seconds())?.distance
}

// It passes 80 km to the north as a typhoon, weakens, and comes back 20 km to the south.
fn looping() -> List<Fix> {
  [
    fix_at(8, 0, 300, 80, 180),
    fix_at(9, 0, -300, 80, 180),
    fix_at(10, 0, -300, -20, 70),
    fix_at(11, 0, 300, -20, 70),
  ]
}

test "each strength of wind has its own closest approach" {
  expect distance(looping(), 60) == 20
  expect distance(looping(), 118) == 80
  expect distance(looping(), 185) is none
}

test "the order of the fixes doesn't matter, and nor does a repeat" {
  fixes = looping()
  expect distance([fixes[2], fixes[0], fixes[3], fixes[0], fixes[1]], 118) == 80
}

test "a track may have one fix, or none" {
  expect distance([fix_at(8, 0, 30, 40, 120)], 118) == 50
  expect distance([], 0) is none
}

test "a storm can't be in two places at once" {
  fixes = [fix_at(8, 0, 30, 40, 120), fix_at(9, 0, 0, 0, 120), fix_at(8, 0, 31, 40, 120)]
  expect Track(fixes) fails :conflict(_)
}

type Step = Int where 0 <= it <= 7

// The fixes are on a grid of 12 hours or a second after it, so gaps fall on both sides of the
// limit.
test "a track is refused at its earliest gap of over 24 hours" (steps: List<(Step, Bool)>) {
  start = fix_at(8, 0, 0, 0, 120)
  times = steps.map(((step, is_late)) => start.at + step * 43_200 + if is_late { 1 } else { 0 })
  fixes = times.map(at => Fix { ..start, at })
  for from in times.sorted() {
    if times.filter(at => at > from).min() is some(to) and to - from > 86_400 {
      expect Track(fixes) fails :long_gap(gap) and gap.from.at == from and gap.to.at == to
      return
    }
  }

  _ = Track(fixes)
}

type Corner = Int where -2 <= it <= 2
type Nudge = Int where -1 <= it <= 1
type Stride { east: Corner, north: Corner, nudge: Nudge, pause: Pause }

table Pause         | seconds: Int {
  second            | 1
  almost_an_hour    | 3599
  hour              | 3600
  just_over_an_hour | 3601
  almost_two_hours  | 7199
  two_hours         | 7200
  day               | 86_400
}

// Strides of 90 km east and 120 km north, give or take a meter, fall on both sides of both limits.
fn walk(strides: [Stride]) -> List<Fix> {
  var fixes: List<Fix> = [fix_at(8, 0, 0, 0, 120)]
  for stride in strides.first_items(30) {
    var next = fixes[fixes.size - 1]
    next.at += stride.pause.seconds
    next.center.east += Kilometers.units(90_000 * stride.east + stride.nudge)
    next.center.north += Kilometers.units(120_000 * stride.north + stride.nudge)
    fixes.push(next)
  }

  fixes
}

fn refusal(fixes: [Fix]) -> Text {
  _ = Track(fixes) catch fault { return "{fault}" }
  "it was accepted"
}

test "of a gap and a conflict, the earlier is reported" {
  fixes = [fix_at(8, 8, 0, 0, 100), fix_at(9, 9, 0, 0, 100)]
  expect refusal(fixes + [fix_at(9, 9, 0, 0, 101)])
    == "the track has more than 24 hours between its fixes at "
      + "2027-11-08T00:00:00.000Z and 2027-11-09T01:00:00.000Z"
  expect refusal(fixes + [fix_at(8, 8, 0, 0, 101)])
    == "the track has two different fixes at 2027-11-08T00:00:00.000Z"
}

// It compares squares, and so takes no root.
fn is_out_of_reach(from: Fix, to: Fix) -> Bool {
  reach = max(150_000, (to.at - from.at) * 125 / 3)
  (east, north) = (to.center.east - from.center.east, to.center.north - from.center.north)
  east.units.pow(2) + north.units.pow(2) >= (reach + 1).pow(2)
}

test "a track is refused at its earliest jump, and at no other move" (strides: List<Stride>) {
  fixes = walk(strides)
  said = refusal(fixes.reversed() + fixes)
  for at in 1..fixes.size {
    (from, to) = (fixes[at - 1], fixes[at])
    if is_out_of_reach(from, to) {
      expect said.starts_with("the track moves")
      expect said.ends_with("{Moment.from_seconds(from.at)} and {Moment.from_seconds(to.at)}")
      return
    }
  }

  expect said == "it was accepted"
}

test "a jump doesn't hide a later gap or conflict" (strides: List<Stride>) {
  fixes = walk(strides)
  last = fixes[fixes.size - 1]
  bad = Fix { ..last, at: last.at + each(0, 86_401), center: Point { east: 9999, north: 0 } }
  expect refusal(fixes + [bad]) == refusal([last, bad])
  expect not refusal([last, bad]).starts_with("the track moves")
}

// The storm stays 1,400 km away, and in six hours it could have come only 900 km nearer.
test "one stray fix can't bring a distant storm to a market" (stray: Point, which: Step) {
  var fixes = List.filled_by(8, i => fix_at(8, 6 * i, 1400, Kilometers(50 * i), 190))
  fixes[which].center = stray
  nearest = distance(fixes, 0) catch _ { return }
  expect nearest is some(km) and km >= 499
}
