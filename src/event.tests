import ./samples { fix_at, november_days, readings }

fn problem(id: Str, track: [Fix], rain: [Reading]) -> Text {
  _ = Event(id, november_days(7, 10), track, rain) catch e { return e.message }
  "it was accepted"
}

test "an event says what is wrong with its records" {
  expect problem(" ", [], []) == "an event needs an id"
  expect problem("Amihan", [fix_at(8, 8, 0, 0, 100), fix_at(8, 8, 0, 0, 101)], [])
    == "the track has two different fixes at 2027-11-08T00:00:00.000Z"
  expect problem("Amihan", [], readings("Palo", 8, [1]) + readings("Palo", 8, [2]))
    == "gauge Palo has two different readings for 2027-11-08"
}
