import ./samples { leyte_terms, leyte_with }

test "the example compiles to what it says" {
  terms = Terms.compile(leyte_terms)
  expect "{terms.season}" == "2027-06-01 to 2027-12-31" and terms.step == 0.01
  expect terms.markets.keys() == ["Tacloban", "Ormoc", "Maasin"]
  expect terms.markets.get("Ormoc")?.place == Point { east: 675.5, north: 1217 }
  expect terms.markets.get("Ormoc")?.gauges == Gauges { main: "Ormoc Port", backup: "Kananga" }
  expect terms.markets.get("Maasin")?.gauges == Gauges { main: "Maasin City", backup: none }

  [typhoon, downpour] = terms.triggers else panic("there are two triggers")
  expect typhoon.name == "Typhoon" and typhoon.waiting_days == 7
  :storm(winds) = typhoon.peril else panic("the first is for storms")
  clause = Clause { share: 60, line: 21, text: "pay 60% within 50 km at 118 km/h" }
  expect winds.size == 3 and winds[1] == StormTier { clause, distance: 50, wind: 118 }

  expect downpour.name == "Three-day rain" and downpour.waiting_days == 14
  :rain(3, totals) = downpour.peril else panic("the second totals 3 days")
  expect totals.map(tier => tier.clause.share) == [20, 40, 75]
  expect totals.map(tier => tier.total) == [200, 300, 450]
}

test "a Windows editor's file compiles the same" {
  saved = "\u{feff}" + leyte_terms.replace("\n", "\r\n").replace("  ", "\t")
  expect Terms.compile(saved) == Terms.compile(leyte_terms)
}

test "a name may have accents and a #, and be followed by a comment" {
  terms = Terms.compile(leyte_terms.replace("Maasin City", "Santo  Niño #2  # by the pier"))
  expect terms.markets.get("Maasin")?.gauges.main == "Santo Niño #2"
}

test "a trigger needn't wait" {
  expect Terms.compile(leyte_terms.replace("wait 7 days", "")).triggers[0].waiting_days == 0
}

fn problem(text: Str) -> Text {
  _ = Terms.compile(text) catch e { return "{e.line else 0}: {e.message}" }
  "it compiled"
}

// The problem with the example, once a slip has been made in it.
fn slip(right: Str, wrong: Str) -> Text { problem(leyte_terms.replace(right, wrong)) }

test "terms need one season, a market and a trigger" {
  expect problem("") == "0: the terms have no season"
  expect problem("season 2027-06-01 to 2027-06-01") == "0: the terms have no market"
  expect problem(leyte_terms.cut_text("storm").0) == "0: the terms have no trigger"
  expect problem(leyte_terms.repeat(2)) == "31: the terms already have a season"
  expect slip("season", "from")
    == "2: found `from`, but expected one of: season, market, storm, rain"
  expect slip(" to ", " until ") == "2: expected a line like `season 2027-06-01 to 2027-12-31`"
  expect slip("12-31", "05-31") == "2: the season ends before it starts"
  expect slip("12-31", "11-31") == "2: `2027-11-31` isn't a date like 2027-06-01"
  expect slip("market Tacloban", "markt Tacloban") == "4: expected a market or a trigger"
}

test "a step may be any whole number of pesos from 1 to 1000" {
  unit = each("peso", "pesos")
  for pesos in 1..=1000 {
    expect Terms.compile(leyte_with("round up to {pesos} {unit}")).step.units == 100 * pesos
  }
}

test "any other step is refused" {
  step = each("0", "-20", "1001", "0.25", "20.00", "20.", "1,000", "1e2", "99999999999999999999")
  expect problem(leyte_with("round up to {step} pesos"))
    == "3: the step has to be a whole number of pesos from 1 to 1000"
}

test "any other wording of the step is refused" {
  rest = each(
    "up to 20",
    "down to 20 pesos",
    "up 20 pesos",
    "up to 20 centavos",
    "up to 20 pesos each",
    "",
  )
  expect problem(leyte_with("round {rest}")) == "3: expected a line like `round up to 20 pesos`"
}

test "the step is given once, under the season" {
  line = "round up to 20 pesos"
  expect problem(leyte_with("{line}\n{line}"))
    == "4: season 2027-06-01 to 2027-12-31 already has a `round` line"
  expect problem(leyte_with("{line}\nwait 7 days")) == "4: expected a market or a trigger"
  expect problem("{line}\n{leyte_terms}").starts_with("1: found `round`, but expected")
  expect slip("Palo", "Palo\n{line}").starts_with("8: found `round`, but expected")
  expect slip("7 days", "7 days\n{line}").starts_with("20: found `round`, but expected")
  expect slip("450 mm", "450 mm\n{line}").starts_with("30: found `round`, but expected")
}

test "slips in a market are refused" {
  expect slip("market Ormoc", "market Tacloban") == "9: there's already a market called Tacloban"
  expect slip("market Ormoc", "market") == "9: expected a name after `market`"
  expect slip("gauge Ormoc Port", "") == "9: market Ormoc has no `gauge` line"
  expect slip("backup Palo", "gauge Palo") == "7: market Tacloban already has a `gauge` line"
  expect slip("backup Palo", "spare Palo")
    == "7: found `spare`, but expected one of: at, gauge, backup"
  expect slip("Kananga", "Ormoc Port") == "12: a gauge can't be its own backup"
  expect slip("718 km", "718 mi") == "5: expected a line like `at 718 km east 1244 km north`"
  expect slip("718", "718000") == "5: the map runs from -10000 to 10000 km"
  expect slip("718", "718.0001") == "5: `718.0001` isn't a number in steps of 0.001"
}

test "slips in a trigger are refused" {
  expect slip("Three-day rain", "Typhoon") == "24: there's already a trigger called Typhoon"
  expect slip("storm trigger", "storm") == "18: expected a line like `storm trigger NAME`"
  expect slip("7 days", "-7 days") == "19: `wait` needs a whole number of days"
  expect slip("7 days", "7 weeks") == "19: expected a line like `wait 3 days`"
  expect slip("wait 7", "total 7") == "19: found `total`, but expected one of: wait, pay"
  expect slip("wait 14", "wiat 14") == "25: found `wiat`, but expected one of: wait, total, pay"
  expect slip("rain trigger", "rain") == "24: expected a line like `rain trigger NAME`"
  expect slip("total 3 days", "") == "24: rain trigger Three-day rain has no `total` line"
  expect slip("total 3", "total 0") == "26: a total needs at least 1 day"
  expect slip("pay", "# pay") == "18: storm trigger Typhoon has no `pay` line"
}

test "slips in a tier are refused" {
  expect slip("25%", "25") == "20: `25` isn't a share like 25%"
  expect slip("25%", each("0%", "100.01%")) == "20: a share has to be over 0% and at most 100%"
  expect slip("100 km", "0 km") == "20: the distance has to be more than 0 km"
  expect slip("89", "890") == "20: the wind has to be from 0 to 500 km/h"
  expect slip("89 km/h", "89 kt") == "20: expected a line like `pay 25% within 100 km at 89 km/h`"
  expect slip("200 mm", "0 mm") == "27: the rainfall has to be more than 0 mm"
  expect slip("200 mm", "8 in") == "27: expected a line like `pay 20% at 200 mm`"
}

test "a tier that pays no more for worse weather is refused" {
  expect slip("100%", "10%").starts_with("22: this tier adds nothing, since line 20 ")
  expect slip("450 mm", "45 mm").starts_with("27: this tier adds nothing, since line 29 ")
  expect slip("60% within 50 km at 118", "25% within 50 km at 62") == "it compiled"
}

test "a character that can't be seen doesn't rename a gauge or hide a tier" {
  expect slip("Tacloban Airport", "Tacloban\u{a0}Airport")
    == "6: this line has a character that can't be seen, U+00A0"
  expect slip("Palo", "Palo\u{200b}") == "7: this line has a character that can't be seen, U+200B"
  expect slip("300 mm\n", "300 mm  # the middle tier\r")
    == "28: this line has a character that can't be seen, U+000D"
}

test "a comment may have any kind of space, and a line may end in stray carriage returns" {
  pasted = leyte_terms.replace("Made-up terms", "Made\u{ad}up\u{a0}terms").replace("\n", "\r\r\n")
  expect Terms.compile(pasted) == Terms.compile(leyte_terms)
}

test "a comment that touches its # doesn't become part of a name" {
  expect slip("Tacloban Airport", "Tacloban Airport  #main gauge")
    == "6: put spaces around a # that begins a comment, or a number after one in a name"
}

test "a line that runs into a name is refused" {
  advice = "can't come before another word in a name, so put it on a line of its own"
  expect slip("Typhoon\n", "Typhoon ") == "18: `wait` {advice}"
  expect slip("Three-day rain\n", "Three-day rain ") == "24: `wait` {advice}"
  expect slip("Tacloban Airport\n", "Tacloban Airport ") == "6: `backup` {advice}"
  expect slip("Typhoon\n  wait 7 days\n", "Typhoon ") == "18: `pay` {advice}"
}

test "quotation marks and // don't become part of a name" {
  quoted = "6: a name can't have a double quotation mark"
  expect slip("Tacloban Airport", `"Tacloban Airport"`) == quoted
  expect slip("Tacloban Airport", "“Tacloban Airport”") == quoted
  expect slip("Tacloban Airport", "Tacloban Airport // main")
    == "6: a name can't have //, and a comment begins with #"
}

test "a name with several slips is refused for its #, its keyword, its // and then its quotation" {
  (name, start) = each(
    (`"Pier" // pay later #x`, "6: put spaces around a #"),
    (`"Pier" // pay later`, "6: `pay` can't come before another word"),
    (`"Pier" // later`, "6: a name can't have //"),
    (`"Pier" later`, "6: a name can't have a double quotation mark"),
  )
  expect slip("Tacloban Airport", name).starts_with(start)
}

test "a name may look like a line, and its comment may hold anything" {
  expect slip("backup Palo", "backup Palo backup") == "it compiled"
  expect slip("Tacloban Airport", each("Pier #2", "St. Paul's")) == "it compiled"
  expect slip("market Tacloban", "market Pay Less Arcade") == "it compiled"
  expect slip("storm trigger Typhoon", "storm trigger Wind before the rain") == "it compiled"

  noted = leyte_terms.replace("Airport", `Airport # "main" // wait for it`)
  expect Terms.compile(noted) == Terms.compile(leyte_terms)
}
