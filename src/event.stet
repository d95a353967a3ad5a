// One spell of severe weather, as the association declared it.

import ./calendar { Days }
import ./leg { Fix }
import ./rain { Reading, Records, readings_conflict }
import ./track { Track, fixes_conflict, has_long_gap }

// Weather outside `days` doesn't count, so the track and the records may run past them.
pub type Event {
  pub readonly id: Text,
  pub readonly days: Days,
  pub readonly track: Track,
  pub readonly records: Records,
}

pub data EventError { message: Text }

export fn Event.new(id: Str, days: Days, track: [Fix], rain: [Reading]) -> Event fails EventError {
  claim fails
    == (id.is_blank() or fixes_conflict(track) or has_long_gap(track) or readings_conflict(rain))

  // The event is what the caller gave, with nothing lost and nothing made up.
  claim if succeeds { result.id == id and result.days == days }
  claim if succeeds {
    result.track.joins(track) and result.records.are_exactly(rain)
  }

  if id.is_blank() { fail EventError { message: "an event needs an id" } }
  (Event { id, days, track: Track(track), records: Records(rain) }) catch conflict {
    fail EventError { message: "{conflict}" }
  }
}
