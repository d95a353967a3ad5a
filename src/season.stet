// A whole season's weather, and the events that the association declared in it.

import ./calendar { Days }
import ./event { Event, Storm }
import ./leg { Fix }
import ./rain { Reading, Records }
import ./track { Track }

pub data NamedTrack { name: Text, fixes: List<Fix> }
pub data DeclaredEvent { id: Text, days: Days, storms: List<Text> }

pub type Season {
  pub readonly storms: List<Storm>,  // In the order that they were given.
  pub readonly records: Frozen<Records>,
  pub readonly events: List<Event>,  // In date order, each with the storms that it names.
}

pub data SeasonError { message: Text }

export fn Season.new(storms: [NamedTrack], rain: [Reading], events: [DeclaredEvent]) -> Season
    fails SeasonError {
  by_name = storms_by_name(storms)
  records = Frozen.of(Records(rain)) catch conflict { fail SeasonError { message: "{conflict}" } }
  in_order = events.sorted_by(event => event.days.first.day_number())
  check_ids(in_order)
  check_days(in_order)
  check_named_once(in_order)
  Season {
    storms: by_name.values(),
    events: in_order.map(
      event => Event.of(event.id, event.days, event.find_storms(by_name), records)
    ),
    records,
  }
}

fn storms_by_name(given: [NamedTrack]) -> Map<Text, Storm> fails SeasonError {
  var storms = Map<Text, Storm>()
  for at, storm in given {
    name = storm.name
    if name.is_blank() { fail SeasonError { message: "storms[{at}] needs a name" } }
    if storms.has(name) { fail SeasonError { message: "two storms are called {name}" } }
    track = Track(storm.fixes) catch fault { fail SeasonError { message: "storm {name}: {fault}" } }
    storms[name] = Storm { name, track }
  }

  storms
}

fn check_ids(events: [DeclaredEvent]) fails SeasonError {
  var seen = Map<Text, Days>()
  for event in events {
    if event.id.is_blank() {
      fail SeasonError { message: "the event of {event.days} needs an id" }
    }

    if seen.put(event.id, event.days) is some(earlier) {
      fail SeasonError {
        message: "two events have the id {event.id} ({earlier}, and {event.days})",
      }
    }
  }
}

fn check_days(in_order: [DeclaredEvent]) fails SeasonError {
  for at in 1..in_order.size {
    earlier = in_order[at - 1]
    later = in_order[at]
    if earlier.days.overlaps(later.days) {
      message = "{earlier.id} ({earlier.days}) shares a day with {later.id} ({later.days})"
      fail SeasonError { message }
    }
  }
}

fn check_named_once(events: [DeclaredEvent]) fails SeasonError {
  var named_by = Map<Text, Text>()
  for event in events {
    for name in event.storms {
      if named_by.put(name, event.id) is some(earlier) {
        fail SeasonError { message: "storm {name} is named by {earlier}, and again by {event.id}" }
      }
    }
  }
}

fn DeclaredEvent.find_storms(self, by_name: Map<Text, Storm>) -> List<Storm> fails SeasonError {
  @storms.map(name => {
    by_name.get(name) else fail SeasonError { message: "{@id} names an unknown storm, \"{name}\"" }
  })
}
