// Tries generated lists of payments against a plain model of which days they hold. There are few
// ids and days, so that they often meet.

import /src/cover { CoverError }
import /src/event { Event }
import /src/samples { leyte_terms, november_cover, november_days, paid, readings }
import /src/terms { Terms }
import /typhoon { Settlement, settle }

// The season ends on the 25th, so that some days are outside it.
const short_season = Terms.compile(leyte_terms.replace("2027-12-31", "2027-11-25")) catch e {
  panic("{e.message}")
}

type Id = amihan | bagwis | habagat
type First = Int where 20 <= it <= 27
type Length = Int where 1 <= it <= 3
type Listing { id: Id, first: First, length: Length }

fn Listing.last(self) -> Int { @first + @length - 1 }

fn Listing.event(self) -> Event {
  Event(@id.name, november_days(@first, @last()), [], readings("Palo", @first, [300]))
}

// Returns none if the cover is refused.
fn settled(event: Listing, entries: [(Listing, Bool)]) -> Settlement? {
  payments = entries.map(((listing, is_paid)) => {
    paid(listing.id.name, listing.first, listing.last(), if is_paid { 0.01 } else { 0 })
  })

  settle(short_season, event.event(), november_cover(payments)) catch CoverError(_) { return none }
}

fn is_held(day: Int, id: Id, entries: [(Listing, Bool)]) -> Bool {
  own = entries.filter(((listing, _)) => listing.id == id)
  own.any(((_, is_paid)) => is_paid)
    and own.any(((listing, _)) => listing.first <= day <= listing.last())
}

test "a zero holds its days if its id has paid, and does nothing else" (
  event: Listing,
  slots: [(Listing, Bool)?; 6],
) {
  entries = slots.filter_map(slot => slot)
  var expected = settled(event, entries.filter(((_, is_paid)) => is_paid))
  for day in event.first..=event.last() {
    if Id.all.any(id => id != event.id and is_held(day, id, entries)) { expected = none }
  }

  expect settled(event, entries) == expected
}
