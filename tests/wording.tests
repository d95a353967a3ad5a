// Writes terms out as text, and expects the compiler to read back exactly what was written. The
// numbers come from the whole of their ranges.

import time { Date }
import /src/calendar { Days }
import /src/leg { Kilometers, Point, Wind }
import /src/money { Percent }
import /src/rain { Gauges, Millimeters }
import /src/terms {
  Clause, DayCount, Market, Peril, RainTier, RunLength, StormTier, Terms, Trigger,
}

type PaidShare = Percent where 0 < it <= 100
type Radius = Kilometers where it > 0
type Depth = Millimeters where it > 0

type StormRow { share: PaidShare, distance: Radius, wind: Wind }
type RainRow { share: PaidShare, total: Depth }

type Entry =
  | market(Point, Bool)
  | storm(DayCount?, List<StormRow>)
  | rain(DayCount?, RunLength, List<RainRow>)

// The text so far, and what it should compile to.
type Draft { lines: List<Text>, markets: Map<Text, Market> = Map(), triggers: List<Trigger> = [] }

fn Draft.add_market(edit self, place: Point, has_backup: Bool) {
  name = "Market #{@lines.size}"
  gauges = Gauges { main: "{name} roof", backup: if has_backup { "{name} pier" } else { none } }
  @lines += [
    "market {name}",
    "gauge {gauges.main}",
    "at {place.east} km east {place.north} km north",
  ]
  if gauges.backup is some(backup) { @lines.push("backup {backup}") }
  @markets[name] = Market { place, gauges }
}

fn Draft.add_clause(edit self, share: PaidShare, condition: Str) -> Clause {
  text = "pay {share}% {condition}"
  @lines += ["", "  # pay 100% {condition}", "  {text}  # agreed in 2027"]
  Clause { share, line: @lines.size, text }
}

fn Draft.add_trigger(edit self, kind: Str, wait: DayCount?, add_peril: fn(edit Draft) -> Peril) {
  name = "Signal {@lines.size}"
  @lines.push("{kind} trigger {name}")
  peril = add_peril(edit self)
  if wait is some(days) { @lines.push("wait {days} days") }
  @triggers.push(Trigger { name, waiting_days: wait else 0, peril })
}

fn Draft.add(edit self, entry: Entry) {
  match entry {
    :market(place, has_backup) => @add_market(place, has_backup)
    :storm(wait, rows) => @add_trigger("storm", wait, (edit draft) => {
      :storm(rows.map(row => StormTier {
        clause: draft.add_clause(row.share, "within {row.distance} km at {row.wind} km/h"),
        distance: row.distance,
        wind: row.wind,
      }))
    })
    :rain(wait, length, rows) => @add_trigger("rain", wait, (edit draft) => {
      draft.lines.push("total {length} days")
      :rain(length, rows.map(row => RainTier {
        clause: draft.add_clause(row.share, "at {row.total} mm"),
        total: row.total,
      }))
    })
  }
}

// A trigger needs a tier, and each has to pay more than any other that its weather also meets.
fn Entry.is_valid(self) -> Bool {
  match self {
    :market(_, _) => true
    :storm(_, rows) => not rows.is_empty() and rows.all(a => {
      rows.count(b => b.share >= a.share and b.distance >= a.distance and b.wind <= a.wind) == 1
    })
    :rain(_, _, rows) => not rows.is_empty()
      and rows.all(a => rows.count(b => b.share >= a.share and b.total <= a.total) == 1)
  }
}

fn expect_read_back(season: Days, entries: [Entry]) {
  var draft = Draft { lines: ["season {season.first} to {season.last}"] }
  for entry in entries { draft.add(entry) }
  text = draft.lines.join("\n")
  if entries.all(entry => entry.is_valid()) {
    terms = Terms.compile(text)
    expect terms.season == season
    expect terms.markets == draft.markets
    expect terms.triggers == draft.triggers
  } else {
    expect Terms.compile(text) fails _
  }
}

const plaza = Entry.market(Point { east: -9_999.999, north: 10_000 }, true)

const year = Days {
  first: Date { year: 2027, month: 1, day: 1 },
  last: Date { year: 2027, month: 12, day: 31 },
}

test "terms compile to what was written" (a: Date, b: Date, row: StormRow, more: List<Entry>) {
  entries: List<Entry> = [plaza, :storm(none, [row])]
  season = if a < b { Days { first: a, last: b } } else { Days { first: b, last: a } }
  expect_read_back(season, entries + more.filter(entry => entry.is_valid()))
}

test "long terms lose no market, trigger or tier" {
  storm_rows = List.filled_by(300, i => StormRow {
    share: Percent.units(10_000 - 33 * i),
    distance: Kilometers.units(1 + 100_003 * i),
    wind: Wind.units(5000 - 13 * i),
  })

  rain_rows = List.filled_by(300, i => RainRow {
    share: Percent.units(1 + 33 * i),
    total: Millimeters.units(1 + 10_007 * i),
  })

  var entries: List<Entry> = [:storm(400, storm_rows), :rain(none, 400, rain_rows)]
  for i, row in rain_rows { entries += [plaza, :rain(i, i + 1, [row])] }
  expect_read_back(year, entries)
}

test "two tiers are refused exactly when one adds nothing" {
  share: PaidShare = each(19.99, 20, 20.01)
  if each(true, false) {
    other = StormRow { share, distance: each(49.999, 50, 50.001), wind: each(99.9, 100, 100.1) }
    rows: List<StormRow> = [StormRow { share: 20, distance: 50, wind: 100 }, other]
    expect_read_back(year, [plaza, :storm(none, rows)])
  } else {
    other = RainRow { share, total: each(199.99, 200, 200.01) }
    expect_read_back(year, [plaza, :rain(none, 3, [RainRow { share: 20, total: 200 }, other])])
  }
}
