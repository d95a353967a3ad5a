import ./samples { fix_at, november_days, readings }

fn problem(id: Str, track: [Fix], rain: [Reading]) -> Text {
  _ = Event(id, november_days(7, 10), track, rain) catch e { return e.message }
  "it was accepted"
}

test "an event says what is wrong with its records" {
  expect problem(" ", [], []) == "an event needs an id"
  expect problem("Amihan", [fix_at(8, 8, 0, 0, 100), fix_at(8, 8, 0, 0, 101)], [])
    == "the track has two different fixes at 2027-11-08T00:00:00.000Z"
  expect problem("Amihan", [], readings("Palo", 8, [1]) + readings("Palo", 8, [2]))
    == "gauge Palo has two different readings for 2027-11-08"
}

test "a gap of a second over 24 hours refuses the event, even outside its days" {
  next_day = fix_at(21, 0, 568, 1274, 130)
  track = [fix_at(20, 0, 868, 1274, 150), Fix { ..next_day, at: next_day.at + 1 }]
  times = "2027-11-19T16:00:00.000Z and 2027-11-20T16:00:01.000Z"
  expect problem("Amihan", if each(false, true) { track.reversed() } else { track }, [])
    == "the track has more than 24 hours between its fixes at {times}"
}

test "a fix that the storm couldn't have reached refuses the event, in any order" {
  fixes = [
    fix_at(20, 0, 1436, 2488, 190),
    fix_at(20, 6, 0, 0, 190),
    fix_at(20, 12, 1400, 2550, 190),
  ]
  order = each([0, 1, 2], [0, 2, 1], [1, 0, 2], [1, 2, 0], [2, 0, 1], [2, 1, 0])
  expect problem("Amihan", order.map(at => fixes[at]), [])
    == "the track moves more than 150 km, at more than 150 km/h, between its fixes at "
      + "2027-11-19T16:00:00.000Z and 2027-11-19T22:00:00.000Z"
}
