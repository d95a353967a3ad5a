// What each line of the terms means. The compiler's claims are stated in these.

part of terms

import time { Date }

spec fn Terms.is_read_from(self, sections: [Section]) -> Bool {
  gives_season(headed(sections, "season"), @season, @step)
    and gives_markets(headed(sections, "market"), @markets)
    and gives_triggers(trigger_sections(sections), @triggers)
}

spec fn gives_season(sections: [Section], season: Days?, step: Step) -> Bool {
  match season {
    some(days) => sections is [only] and is_season(only, days) and gives_step(only, step)
    none => sections.is_empty() and step == 0.01
  }
}

spec fn gives_markets(sections: [Section], markets: Map<Text, Market>) -> Bool {
  markets.size == sections.size and every i, entry in markets.entry_list() {
    is_name(sections[i].heading, 1, entry.key) and entry.value.is_read_from(sections[i])
  }
}

spec fn gives_triggers(sections: [Section], triggers: [Trigger]) -> Bool {
  triggers.size == sections.size
    and every i, trigger in triggers { trigger.is_read_from(sections[i]) }
}

spec fn headed(sections: [Section], keyword: Str) -> [Section] {
  sections.filter(section => section.heading.words[0] == keyword)
}

spec fn trigger_sections(sections: [Section]) -> [Section] {
  sections.filter(section => section.heading.words[0] is not "season" | "market")
}

spec fn is_season(section: Section, season: Days) -> Bool {
  opaque

  section.has_only(["round"])
    and section.heading.words is [_, first, "to", last]
    and Date.parse(first) == season.first
    and Date.parse(last) == season.last
}

spec fn gives_step(section: Section, step: Step) -> Bool {
  lines = section.lines("round")
  if lines is [only] { is_step(only, step) } else { lines.is_empty() and step == 0.01 }
}

spec fn is_step(line: Line, step: Step) -> Bool {
  line.words is [_, "up", "to", digits, "peso" | "pesos"]
    and digits.to_int() is some(pesos)
    and step.units == 100 * pesos
}

spec fn Market.is_read_from(self, section: Section) -> Bool {
  opaque

  section.has_only(["at", "gauge", "backup"])
    and section.lines("at") is [at]
    and is_place(at, @place)
    and section.lines("gauge") is [gauge]
    and is_name(gauge, 1, @gauges.main)
    and match @gauges.backup {
      some(name) => section.lines("backup") is [backup] and is_name(backup, 1, name)
      none => section.lines("backup").is_empty()
    }
}

spec fn is_place(line: Line, place: Point) -> Bool {
  line.words is [_, east, "km", "east", north, "km", "north"]
    and Kilometers.read(east) == place.east
    and Kilometers.read(north) == place.north
}

spec fn Trigger.is_read_from(self, section: Section) -> Bool {
  opaque

  waits = section.lines("wait")
  is_name(section.heading, 2, @name)
    and section.heading.words[0] == (if @peril is :storm(_) { "storm" } else { "rain" })
    and section.heading.words[1] == "trigger"
    and @peril.is_read_from(section)
    and if waits is [wait] {
      is_day_count(wait, @waiting_days)
    } else {
      waits.is_empty() and @waiting_days == 0
    }
}

spec fn Peril.is_read_from(self, section: Section) -> Bool {
  pays = section.lines("pay")
  match self {
    :storm(tiers) => section.has_only(["wait", "pay"])
      and tiers.size == pays.size
      and every i, tier in tiers { tier.is_read_from(pays[i]) }
    :rain(length, tiers) => section.has_only(["wait", "total", "pay"])
      and section.lines("total") is [total]
      and is_day_count(total, length)
      and tiers.size == pays.size
      and every i, tier in tiers { tier.is_read_from(pays[i]) }
  }
}

spec fn StormTier.is_read_from(self, line: Line) -> Bool {
  line.words is [_, share, "within", distance, "km", "at", wind, "km/h"]
    and @clause.is_read_from(line, share)
    and Kilometers.read(distance) == @distance
    and Speed.read(wind) == @wind
}

spec fn RainTier.is_read_from(self, line: Line) -> Bool {
  line.words is [_, share, "at", total, "mm"]
    and @clause.is_read_from(line, share)
    and Millimeters.read(total) == @total
}

spec fn Clause.is_read_from(self, line: Line, share: Str) -> Bool {
  @line == line.number
    and share.strip_suffix("%") is some(digits)
    and Percent.read(digits) == @share
}

spec fn is_day_count(line: Line, count: Int) -> Bool {
  line.words is [_, digits, "day" | "days"] and digits.to_int() == count
}
