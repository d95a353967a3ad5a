// Compiles terms from their text. README.md describes the language.

part of terms

import ./leg { Coordinate, Speed }
import ./money { Percent, centavo }
import ./source { Line, Section, TermsError, is_name }

const headings = ["season", "market", "storm", "rain"]

export fn Terms.compile(text: Str) -> Terms fails TermsError {
  // The terms have every market, trigger and tier in the text, with the numbers that are written.
  // No line is passed over, so a misspelled `wait` can't lose a waiting period.
  // - Cutting the text into sections, lines and words is only tested.
  claim if succeeds { result.is_read_from(source.sections(text, headings)) }

  var season: Days? = none, step: Step = centavo
  var markets = Map<Text, Market>(), triggers = Map<Text, Trigger>()
  sections = source.sections(text, headings)
  for at, section in sections {
    invariant gives_season(headed(sections[..at], "season"), season, step)
    invariant gives_markets(headed(sections[..at], "market"), markets)
    invariant gives_triggers(trigger_sections(sections[..at]), triggers.values())

    heading = section.heading
    match heading.keyword() {
      "season" => {
        if season is not none { fail heading.error("the terms already have a season") }
        season = read_season(section)
        if section.optional("round") is some(line) { step = read_step(line) }
      }
      "market" => {
        name = heading.name_after(1)
        if markets.has(name) { fail heading.error("there's already a market called {name}") }
        markets[name] = read_market(section)
      }
      else => {
        trigger = read_trigger(section)
        name = trigger.name
        if triggers.has(name) {
          fail heading.error("there's already a trigger called {name}")
        }

        triggers[name] = trigger
      }
    }
  }

  days = season else fail missing("season")
  if markets.is_empty() { fail missing("market") }
  if triggers.is_empty() { fail missing("trigger") }
  Terms { season: days, step, markets, triggers: triggers.values() }
}

fn missing(what: Str) -> TermsError {
  TermsError { line: none, message: "the terms have no {what}" }
}

fn read_season(section: Section) -> Days {
  claim if succeeds { is_season(section, result) }

  line = section.heading
  [_, from, "to", to] = line.words else fail line.expected("season 2027-06-01 to 2027-12-31")
  first = line.date(from)
  last = line.date(to)
  if last < first { fail line.error("the season ends before it starts") }
  if section.details.first_where(detail => detail.keyword() != "round") is some(stray) {
    fail stray.error("expected a market or a trigger")
  }

  Days { first, last }
}

fn read_step(line: Line) -> Step {
  claim if succeeds { is_step(line, result) }

  [_, "up", "to", word, "peso" | "pesos"] =
    line.words else fail line.expected("round up to 20 pesos")
  if word.to_int() is some(pesos) and 1 <= pesos <= 1000 { return Step(pesos) }
  fail line.error("the step has to be a whole number of pesos from 1 to 1000")
}

fn read_market(section: Section) -> Market {
  claim if succeeds { result.is_read_from(section) }

  section.allow_only(["at", "gauge", "backup"])
  place = read_place(section.one("at"))
  var gauges = Gauges { main: section.one("gauge").name_after(1), backup: none }
  if section.optional("backup") is some(line) {
    gauges.backup = line.name_after(1)
    if gauges.backup == gauges.main { fail line.error("a gauge can't be its own backup") }
  }

  Market { place, gauges }
}

fn read_place(line: Line) -> Point {
  claim if succeeds { is_place(line, result) }

  [_, east, "km", "east", north, "km", "north"] =
    line.words else fail line.expected("at 718 km east 1244 km north")
  Point { east: read_coordinate(line, east), north: read_coordinate(line, north) }
}

fn read_coordinate(line: Line, word: Str) -> Coordinate {
  Coordinate.of(line.decimal<Kilometers>(word))
    else fail line.error("the map runs from -10000 to 10000 km")
}

fn read_trigger(section: Section) -> Trigger {
  claim if succeeds { result.is_read_from(section) }

  peril = match section.heading.words {
    ["storm", "trigger", ..] => read_storm(section)
    ["rain", "trigger", ..] => read_rain(section)
    else => fail section.heading.expected("{section.heading.keyword()} trigger NAME")
  }

  waiting_days = if section.optional("wait") is some(line) { read_day_count(line) } else { 0 }
  Trigger { name: section.heading.name_after(2), waiting_days, peril }
}

fn read_day_count(line: Line) -> DayCount {
  claim if succeeds { is_day_count(line, result) }

  [keyword, word, "day" | "days"] = line.words else fail line.expected("{line.keyword()} 3 days")
  if word.to_int() is some(count) and count >= 0 { return count }
  fail line.error("`{keyword}` needs a whole number of days")
}

fn read_storm(section: Section) -> Peril {
  claim if succeeds { result is :storm(_) and result.is_read_from(section) }

  section.allow_only(["wait", "pay"])
  tiers = section.at_least_one("pay").map(line => read_storm_tier(line))
  refuse_idle_tiers(tiers.map(tier => tier.clause), (a, b) => {
    tiers[a].distance <= tiers[b].distance and tiers[a].wind >= tiers[b].wind
  })

  :storm(tiers)
}

fn read_storm_tier(line: Line) -> StormTier {
  claim if succeeds { result.is_read_from(line) }

  [_, share, "within", radius, "km", "at", speed, "km/h"] =
    line.words else fail line.expected("pay 25% within 100 km at 89 km/h")
  distance = line.decimal<Kilometers>(radius)
  if distance <= 0 { fail line.error("the distance has to be more than 0 km") }
  wind = Wind.of(line.decimal<Speed>(speed))
    else fail line.error("the wind has to be from 0 to 500 km/h")
  StormTier { clause: read_clause(line, share), distance, wind }
}

fn read_rain(section: Section) -> Peril {
  claim if succeeds { result is :rain(_, _) and result.is_read_from(section) }

  section.allow_only(["wait", "total", "pay"])
  total = section.one("total")
  length = RunLength.of(read_day_count(total)) else fail total.error("a total needs at least 1 day")
  tiers = section.at_least_one("pay").map(line => read_rain_tier(line))
  refuse_idle_tiers(tiers.map(tier => tier.clause), (a, b) => tiers[a].total >= tiers[b].total)
  :rain(length, tiers)
}

fn read_rain_tier(line: Line) -> RainTier {
  claim if succeeds { result.is_read_from(line) }

  [_, share, "at", amount, "mm"] = line.words else fail line.expected("pay 20% at 200 mm")
  total = line.decimal<Millimeters>(amount)
  if total <= 0 { fail line.error("the rainfall has to be more than 0 mm") }
  RainTier { clause: read_clause(line, share), total }
}

fn read_clause(line: Line, word: Str) -> Clause {
  claim if succeeds { result.is_read_from(line, word) }

  digits = word.strip_suffix("%") else fail line.error("`{word}` isn't a share like 25%")
  share = line.decimal<Percent>(digits)
  if share <= 0 or share > 100 {
    fail line.error("a share has to be over 0% and at most 100%")
  }

  Clause { share, line: line.number, text: line.text() }
}

// A tier that needs worse weather than another, and pays no more, is a slip that would underpay
// members. `implies(a, b)` says whether all weather that meets tier a also meets tier b.
fn refuse_idle_tiers(clauses: [Clause], implies: fn(Size, Size) -> Bool) fails TermsError {
  for a, idle in clauses {
    for b, other in clauses {
      if a != b and idle.share <= other.share and implies(a, b) {
        message = "this tier adds nothing, since line {other.line} pays at least as much for the same weather"
        fail TermsError { line: idle.line, message }
      }
    }
  }
}
