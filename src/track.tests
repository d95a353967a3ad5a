import ./leg { Kilometers }
import ./samples { fix_at, november_days }

fn distance(fixes: [Fix], wind: Wind) -> Kilometers? {
  market = Point { east: 0, north: 0 }
  Track(fixes).closest(market, wind, november_days(1, 30).seconds())?.distance
}

// It passes 80 km to the north as a typhoon, weakens, and comes back 20 km to the south.
fn looping() -> List<Fix> {
  [
    fix_at(8, 0, 300, 80, 180),
    fix_at(9, 0, -300, 80, 180),
    fix_at(10, 0, -300, -20, 70),
    fix_at(11, 0, 300, -20, 70),
  ]
}

test "each strength of wind has its own closest approach" {
  expect distance(looping(), 60) == 20
  expect distance(looping(), 118) == 80
  expect distance(looping(), 185) is none
}

test "the order of the fixes doesn't matter, and nor does a repeat" {
  fixes = looping()
  expect distance([fixes[2], fixes[0], fixes[3], fixes[0], fixes[1]], 118) == 80
}

test "a track may have one fix, or none" {
  expect distance([fix_at(8, 0, 30, 40, 120)], 118) == 50
  expect distance([], 0) is none
}

test "a storm can't be in two places at once" {
  fixes = [fix_at(8, 0, 30, 40, 120), fix_at(9, 0, 0, 0, 120), fix_at(8, 0, 31, 40, 120)]
  expect Track(fixes) fails ConflictingFixes { .. }
}

type Step = Int where 0 <= it <= 7

// The fixes are on a grid of 12 hours or a second after it, so gaps fall on both sides of the
// limit.
test "a track is refused at its earliest gap of over 24 hours" (steps: List<(Step, Bool)>) {
  start = fix_at(8, 0, 0, 0, 120)
  times = steps.map(((step, is_late)) => start.at + step * 43_200 + if is_late { 1 } else { 0 })
  fixes = times.map(at => Fix { ..start, at })
  for from in times.sorted() {
    if times.filter(at => at > from).min() is some(to) and to - from > 86_400 {
      expect Track(fixes) fails LongGap(gap) and gap == LongGap { from, to }
      return
    }
  }

  _ = Track(fixes)
}
