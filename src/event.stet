// One spell of severe weather, as the association declared it.

import ./calendar { Days }
import ./leg { Fix }
import ./rain { Reading, Records, readings_conflict }
import ./track { Track, is_faulty }

// The storm of an event that's settled alone has no name.
pub data Storm { name: Text?, track: Track }

// Weather outside `days` doesn't count, so the tracks and the records may run past them.
pub type Event {
  pub readonly id: Text,
  pub readonly days: Days,
  pub readonly storms: List<Storm>,
  pub readonly records: Frozen<Records>,  // The events of a season all share these.
}

pub data EventError { message: Text }

export fn Event.new(id: Str, days: Days, track: [Fix], rain: [Reading]) -> Event fails EventError {
  claim fails == (id.is_blank() or is_faulty(track) or readings_conflict(rain))

  // The event is what the caller gave, with nothing lost and nothing made up.
  claim if succeeds { result.id == id and result.days == days }
  claim if succeeds {
    result.storms is [only] and only.track.joins(track) and result.records.are_exactly(rain)
  }

  if id.is_blank() { fail EventError { message: "an event needs an id" } }
  (joined, records) = (Track(track), Records(rain)) catch fault {
    fail EventError { message: "{fault}" }
  }

  Event.of(id, days, [Storm { name: none, track: joined }], Frozen.of(records))
}

pub fn Event.of(
  id: Str,
  days: Days,
  take storms: List<Storm>,
  take records: Frozen<Records>,
) -> Event {
  Event { id, days, storms, records }
}
