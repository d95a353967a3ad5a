// Helpers that the tests of several modules share.

import time { Date }
import ./calendar { Days }
import ./cover { Cover, Payment }
import ./leg { Coordinate, Fix, Point, Wind }
import ./money { Amount }
import ./rain { Rainfall, Reading }
import ./season { DeclaredEvent, NamedTrack }
import ./terms { Terms }

pub fn november(day: Int) -> Date { Date.of(2027, 11, day) else panic("November has 30 days") }

pub fn november_days(first: Int, last: Int) -> Days {
  Days { first: november(first), last: november(last) }
}

// A fix at an hour of a day in November, in Philippine time.
pub fn fix_at(day: Int, hour: Int, east: Coordinate, north: Coordinate, wind: Wind) -> Fix {
  at = november(day).start_of_day().seconds() + (hour - 8) * 3600
  Fix { at, center: Point { east, north }, wind }
}

// One gauge's readings from a day in November on. A none is a day that it missed.
pub fn readings(gauge: Str, first: Int, amounts: [Rainfall?]) -> List<Reading> {
  var all = List<Reading>()
  for i, amount in amounts {
    if amount is some(rain) { all.push(Reading { gauge, day: november(first + i), rain }) }
  }

  all
}

// The main gauge's readings for November, which is dry apart from these days.
pub fn wet_from(first: Int, amounts: [Rainfall?]) -> List<Reading> {
  var month = List<Rainfall?>.filled(30, 0)
  for i, amount in amounts { month[first - 1 + i] = amount }
  readings("Tacloban Airport", 1, month)
}

pub const leyte_terms: Str = embed "../examples/leyte.terms"
pub const leyte = Terms.compile(leyte_terms) catch e { panic("{e.message}") }

// The example, with this put in under the season, as line 3.
pub fn leyte_with(line: Str) -> Text {
  leyte_terms.replace("2027-12-31\n", "2027-12-31\n  {line}\n")
}

// A storm that passes 30 km north of Tacloban at noon, which meets the 60% tier there.
pub fn passes(name: Str, day: Int) -> NamedTrack {
  NamedTrack { name, fixes: [fix_at(day, 6, 868, 1274, 150), fix_at(day, 18, 568, 1274, 130)] }
}

pub fn declared(id: Str, first: Int, last: Int, storms: [Text] = []) -> DeclaredEvent {
  DeclaredEvent { id, days: november_days(first, last), storms }
}

// A Tacloban cover that starts with the season, so its waits are long over by November.
pub fn june_cover(payments: [Payment] = [], amount: Amount = 10_000) -> Cover {
  Cover { market: "Tacloban", amount, starts: Date { year: 2027, month: 6, day: 1 }, payments }
}

// One that starts on 1 November, so storms count from the 8th, and rain from the 15th.
pub fn november_cover(payments: [Payment] = []) -> Cover {
  Cover { ..june_cover(payments), starts: november(1) }
}

pub fn paid(event: Str, first: Int, last: Int, amount: Amount) -> Payment {
  Payment { event, days: november_days(first, last), amount }
}
