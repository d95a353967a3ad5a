// A whole season's weather, and the events that the association declared in it.

import ./calendar { Days }
import ./event { Event, Storm }
import ./leg { Fix }
import ./rain { Reading, Records, readings_conflict }
import ./track { Track, is_faulty }

pub data NamedTrack { name: Text, fixes: List<Fix> }
pub data DeclaredEvent { id: Text, days: Days, storms: List<Text> }

pub type Season {
  pub readonly storms: List<Storm>,  // In the order that they were given.
  pub readonly records: Frozen<Records>,
  pub readonly events: List<Event>,  // In date order, each with the storms that it names.
}
  // No two events share an id, a day or a storm.
  claim every j, later in @events {
    every earlier in @events[..j] { are_apart(earlier, later) }
  }
  claim every event in @events {
    identical(event.records, @records)
      and every storm in event.storms { storm.name is not none and @storms.has(storm) }
  }

pub spec fn are_apart(earlier: Event, later: Event) -> Bool {
  earlier.id != later.id
    and earlier.days.last.day_number() < later.days.first.day_number()
    and every a in earlier.storms {
      every b in later.storms { a.name != b.name }
    }
}

// All of the season's storms and rain, as if they were one event on these days.
pub spec fn Season.as_one_event(self, days: Days) -> Event { Event.of("", days, @storms, @records) }

pub data SeasonError { message: Text }

export fn Season.new(storms: [NamedTrack], rain: [Reading], events: [DeclaredEvent]) -> Season
    fails SeasonError {
  claim succeeds
    == (are_sound(storms)
      and not readings_conflict(rain)
      and have_own_ids(events)
      and have_own_days(events)
      and have_own_storms(events)
      and every event in events {
        every name in event.storms { storms.any(storm => storm.name == name) }
      })

  // The season is what the caller gave, with nothing lost and nothing made up.
  claim if succeeds {
    result.records.are_exactly(rain) and are_made_from(result.storms, storms)
  }

  claim if succeeds {
    result.events.size == events.size
      and (every given in events {
        any event in result.events { given.describes(event) }
      })
      and every event in result.events {
        any given in events { given.describes(event) }
      }
  }

  by_name = storms_by_name(storms)
  records = Frozen.of(Records(rain)) catch conflict { fail SeasonError { message: "{conflict}" } }
  in_order = events.sorted_by(event => event.days.first.day_number())
  check_ids(in_order)
  check_days(in_order)
  check_named_once(in_order)
  Season { storms: by_name.values(), events: with_weather(in_order, by_name, records), records }
}

spec fn are_sound(storms: [NamedTrack]) -> Bool {
  every j, storm in storms {
    not (storm.name.is_blank() or is_faulty(storm.fixes))
      and every i in 0..j { storms[i].name != storm.name }
  }
}

spec fn have_own_ids(events: [DeclaredEvent]) -> Bool {
  (every event in events { not event.id.is_blank() }) and every i, a in events {
    every j, b in events {
      if i != j { a.id != b.id }
    }
  }
}

spec fn have_own_days(events: [DeclaredEvent]) -> Bool {
  every i, a in events {
    every j, b in events {
      if i != j { not a.days.overlaps(b.days) }
    }
  }
}

spec fn have_own_storms(events: [DeclaredEvent]) -> Bool {
  (every event in events {
    every j, name in event.storms { not event.storms[..j].has(name) }
  })
    and every i, a in events {
      every j, b in events {
        if i != j {
          every name in a.storms { not b.storms.has(name) }
        }
      }
    }
}

spec fn are_made_from(storms: [Storm], given: [NamedTrack]) -> Bool {
  storms.size == given.size and every i, storm in storms {
    storm.name == given[i].name and storm.track.joins(given[i].fixes)
  }
}

spec fn DeclaredEvent.describes(self, event: Event) -> Bool {
  event.id == @id
    and event.days == @days
    and event.storms.size == @storms.size
    and every i, storm in event.storms { storm.name == @storms[i] }
}

fn storms_by_name(given: [NamedTrack]) -> Map<Text, Storm> fails SeasonError {
  claim succeeds == are_sound(given)
  claim if succeeds { are_made_from(result.values(), given) }
  claim if succeeds {
    every name, storm in result { storm.name == name }
  }

  claim if succeeds {
    every name: Text { result.has(name) == given.any(storm => storm.name == name) }
  }

  var storms = Map<Text, Storm>()
  for at, storm in given {
    invariant every key: Text {
      storms.has(key) == given[..at].any(earlier => earlier.name == key)
    }

    name = storm.name
    if name.is_blank() { fail SeasonError { message: "storms[{at}] needs a name" } }
    if storms.has(name) { fail SeasonError { message: "two storms are called {name}" } }
    track = Track(storm.fixes) catch fault { fail SeasonError { message: "storm {name}: {fault}" } }
    storms[name] = Storm { name, track }
  }

  storms
}

fn check_ids(events: [DeclaredEvent]) fails SeasonError {
  claim succeeds == have_own_ids(events)

  var seen = Map<Text, Days>()
  for at, event in events {
    invariant have_own_ids(events[..at])
    invariant every id: Text { seen.has(id) == events[..at].any(other => other.id == id) }

    if event.id.is_blank() {
      fail SeasonError { message: "the event of {event.days} needs an id" }
    }

    if seen.put(event.id, event.days) is some(earlier) {
      fail SeasonError {
        message: "two events have the id {event.id} ({earlier}, and {event.days})",
      }
    }
  }
}

fn check_days(in_order: [DeclaredEvent]) fails SeasonError {
  proved require every j, later in in_order {
    every i in 0..j {
      in_order[i].days.first.day_number() <= later.days.first.day_number()
    }
  }

  claim succeeds == have_own_days(in_order)

  for at in 1..in_order.size {
    invariant every j in 0..min(at, in_order.size) {
      every i in 0..j {
        in_order[i].days.last.day_number() < in_order[j].days.first.day_number()
      }
    }

    earlier = in_order[at - 1]
    later = in_order[at]
    if earlier.days.overlaps(later.days) {
      message = "{earlier.id} ({earlier.days}) shares a day with {later.id} ({later.days})"
      fail SeasonError { message }
    }
  }
}

fn check_named_once(events: [DeclaredEvent]) fails SeasonError {
  claim succeeds == have_own_storms(events)

  var named_by = Map<Text, Text>()
  for at, event in events {
    for nth, name in event.storms {
      invariant every key: Text {
        named_by.has(key)
          == (events[..at].any(other => other.storms.has(key)) or event.storms[..nth].has(key))
      }

      invariant every j in 0..nth {
        not event.storms[..j].has(event.storms[j])
          and not events[..at].any(other => other.storms.has(event.storms[j]))
      }

      if named_by.put(name, event.id) is some(earlier) {
        fail SeasonError { message: "storm {name} is named by {earlier}, and again by {event.id}" }
      }
    }
  }
}

fn with_weather(
  declared: [DeclaredEvent],
  by_name: Map<Text, Storm>,
  records: Frozen<Records>,
) -> List<Event> fails SeasonError {
  proved require every name, storm in by_name { storm.name == name }

  claim succeeds == every given in declared {
    every name in given.storms { by_name.has(name) }
  }

  claim if succeeds {
    result.size == declared.size and every i, event in result {
      declared[i].describes(event)
        and identical(event.records, records)
        and every storm in event.storms { by_name.values().has(storm) }
    }
  }

  var events = List<Event>()
  for given in declared {
    events.push(Event.of(given.id, given.days, given.find_storms(by_name), records))
  }

  events
}

fn DeclaredEvent.find_storms(self, by_name: Map<Text, Storm>) -> List<Storm> fails SeasonError {
  claim succeeds == every name in @storms { by_name.has(name) }
  claim if succeeds {
    result.size == @storms.size and every i, storm in result { by_name.get(@storms[i]) == storm }
  }

  @storms.map(name => {
    by_name.get(name) else fail SeasonError { message: "{@id} names an unknown storm, \"{name}\"" }
  })
}
