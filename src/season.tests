import ./samples { declared, fix_at, passes, readings }

fn problem(storms: [NamedTrack], events: [DeclaredEvent], rain: [Reading] = []) -> Text {
  _ = Season(storms, rain, events) catch e { return e.message }
  "it was accepted"
}

test "events are put in date order, and keep their storms in the order that they name them" {
  storms = [passes("Amihan", 20), passes("Bagwis", 21), passes("Chito", 5)]
  season = Season(storms, [], [declared("B", 19, 22, ["Bagwis", "Amihan"]), declared("A", 5, 18)])
  expect season.events.map(event => event.id) == ["A", "B"]
  expect season.events[0].storms.is_empty()
  expect season.events[1].storms == [season.storms[1], season.storms[0]]
  expect season.storms.filter_map(storm => storm.name) == ["Amihan", "Bagwis", "Chito"]
}

test "any of a season's lists may be empty" {
  expect problem([], []) == "it was accepted"
  expect problem([NamedTrack { name: "Amihan", fixes: [] }], [declared("A", 5, 7, ["Amihan"])])
    == "it was accepted"
}

test "two events can't share a day" {
  expect problem([], [declared("B", 20, 22), declared("C", 1, 2), declared("A", 17, 20)])
    == "A (2027-11-17 to 2027-11-20) shares a day with B (2027-11-20 to 2027-11-22)"
}

test "an id or a storm's name can't be blank or repeated" {
  expect problem([], [declared("A", 5, 7), declared("A", 19, 22)])
    == "two events have the id A (2027-11-05 to 2027-11-07, and 2027-11-19 to 2027-11-22)"
  expect problem([], [declared(" ", 5, 7)]) == "the event of 2027-11-05 to 2027-11-07 needs an id"
  expect problem([passes("Amihan", 20), passes("Amihan", 26)], []) == "two storms are called Amihan"
  expect problem([passes("Amihan", 20), passes(" ", 26)], []) == "storms[1] needs a name"
}

test "a storm that an event names has to be known, and named only once" {
  amihan = [passes("Amihan", 20)]
  first = declared("A", 18, 20, ["Amihan"])
  expect problem([], [first]) == `A names an unknown storm, "Amihan"`
  expect problem(amihan, [first, declared("B", 21, 23, ["Amihan"])])
    == "storm Amihan is named by A, and again by B"
  expect problem(amihan, [declared("A", 18, 20, ["Amihan", "Amihan"])])
    == "storm Amihan is named by A, and again by A"
}

test "records are checked though no event uses them, and a track's refusal names its storm" {
  start = fix_at(8, 8, 0, 0, 100)
  expect problem([NamedTrack { name: "Bagwis", fixes: [start, fix_at(9, 9, 0, 0, 100)] }], [])
    == "storm Bagwis: the track has more than 24 hours between its fixes at "
      + "2027-11-08T00:00:00.000Z and 2027-11-09T01:00:00.000Z"
  expect problem([NamedTrack { name: "Bagwis", fixes: [start, fix_at(8, 8, 0, 0, 101)] }], [])
    == "storm Bagwis: the track has two different fixes at 2027-11-08T00:00:00.000Z"
  expect problem([], [], readings("Palo", 8, [1]) + readings("Palo", 8, [2]))
    == "gauge Palo has two different readings for 2027-11-08"
}

test "a storm that jumps refuses the season, whether or not an event names it" {
  fixes = [
    fix_at(20, 0, 1436, 2488, 190),
    fix_at(20, 6, 0, 0, 190),
    fix_at(20, 12, 1400, 2550, 190),
  ]
  event = declared("A", 19, 22, if each(false, true) { ["Bagwis"] } else { [] })
  expect problem([passes("Amihan", 20), NamedTrack { name: "Bagwis", fixes }], [event])
    == "storm Bagwis: the track moves more than 150 km, at more than 150 km/h, between its fixes at "
      + "2027-11-19T16:00:00.000Z and 2027-11-19T22:00:00.000Z"
}

test "a season is refused for its first faulty storm, before its rain" {
  start = fix_at(8, 8, 0, 0, 100)
  amihan = NamedTrack { name: "Amihan", fixes: [start, fix_at(8, 9, 151, 0, 100)] }
  bagwis = NamedTrack { name: "Bagwis", fixes: [start, fix_at(9, 9, 0, 0, 100)] }
  rain = readings("Palo", 8, [1]) + readings("Palo", 8, [2])
  expect problem([amihan, bagwis], [], rain).starts_with("storm Amihan: the track moves more than")
  expect problem([bagwis, amihan], [], rain).starts_with("storm Bagwis: the track has more than 24")
}
