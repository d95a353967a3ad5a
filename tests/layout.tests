// The association approves the terms by reading them, so they have to compile to what a person
// sees.

import random
import unicode
import /src/source { TermsError }
import /src/terms { Terms }

const text = """
  season 2027-06-01 to 2027-12-31
  round up to 20 pesos
  market San Jose
  at 1 km east 2 km north
  gauge Pier #2
  backup Palo
  storm trigger Wind
  pay 25% within 100 km at 89 km/h
  rain trigger Heavy rain
  # agreed
  wait 7 days
  total 3 days # in a row
  pay 20% at 200 mm
  pay 40% at 300 mm
  """

// Everything in the compiled terms but their line numbers, or none if they're refused.
fn meaning(written: Str) -> Text? {
  terms = Terms.compile(written) catch _ { return none }
  triggers = terms.triggers.map(trigger => {
    (length, tiers) = match trigger.peril {
      :storm(winds) => (0, winds.map(tier => tier.clause.text))
      :rain(days, totals) => (Int(days), totals.map(tier => tier.clause.text))
    }

    "{trigger.name} {trigger.waiting_days} {length} {tiers}"
  })

  "{terms.season} {terms.step} {terms.markets} {triggers}"
}

// What an editor may show for a character that has no shape of its own.
fn shown(c: Char) -> Str? {
  if c is '\n'..='\r' | '\u{85}' | '\u{2028}' | '\u{2029}' { return "\n" }
  match unicode.category(c) {
    :space_separator => " "
    :control => if c == '\t' { " " } else { "" }
    else => if unicode.is_default_ignorable(c) { "" } else { none }
  }
}

test "any unseen character, anywhere, is refused or means what it looks like" {
  expect meaning(text) is not none

  for code in 0..0x1_0000 {
    c = Char.of(u32(code)) else continue
    looks = shown(c) else continue
    for at in 0..=text.size {
      // It's either added here, or takes the place of the space or the line ending that's here.
      for end in [at, at + 1] {
        if end > at and text.get(at) is not some(' ' | '\n') { continue }
        (before, after) = (text[..at], text[end..])
        if meaning("{before}{c}{after}") is some(compiled) {
          expect compiled == meaning("{before}{looks}{after}")
        }
      }
    }
  }
}

// The terms, with something added to the end of one line.
fn with_ending(at: Size, ending: Str) -> Text {
  var lines = text.lines().map(line => "{line}")
  lines[at].add(ending)
  lines.join("\n")
}

test "a comment on any line, however it's spaced, is dropped or refused" {
  before = each("", " ", "\t")
  after = each("", " ", "\t")
  comment = "{before}{each("#", "##", "#-")}{after}{each("", "note", "see # 2", "Ñ", "(2)")}"
  for at in 0..text.lines().size {
    compiled = meaning(with_ending(at, comment))
    expect compiled is none or compiled == meaning(text)
  }
}

test "a # that stands alone or begins a line always begins a comment" (note: List<Note>) {
  words = note.map(word => word.text).join(" ")
  for at in 0..text.lines().size {
    for comment in [" # {words}", "\t#\t{words}", "\n#{words}", "\n  #{words}"] {
      expect meaning(with_ending(at, comment)) == meaning(text)
    }
  }
}

table Note | text: Str {
  hash     | "#"
  number   | "#2"
  tag      | "#note"
  word     | "note"
  tier     | "pay 100% at 999 mm"
}

// The lines under a heading may come in any order, so any of them may follow a name.
test "lines that run together are refused, and never lost" (seed: Int) {
  var rng = random.new(seed), lines = List<Str>()
  for section in [
    ["season 2027-06-01 to 2027-12-31", "round up to 20 pesos"][..],
    ["market San Jose", "at 1 km east 2 km north", "gauge Pier #2", "backup Palo"],
    [
      "storm trigger Wind",
      "wait 1 day",
      "pay 5% within 9 km at 8 km/h",
      "pay 9% within 5 km at 8 km/h",
    ],
    ["market Dulag", "at 3 km east 4 km north", "gauge Roof", "backup Old Pier"],
    ["rain trigger Rain", "wait 7 days", "total 3 days", "pay 20% at 200 mm", "pay 40% at 300 mm"],
  ] {
    var details = copy section[1..]
    rng.shuffle(edit details)
    lines.push(section[0])
    lines.append(details)
  }

  expect meaning(lines.join("\n")) is not none

  for at in 1..lines.size {
    for gap in [" ", "\t", "   "] {
      expect meaning(lines[..at].join("\n") + gap + lines[at..].join("\n")) is none
    }
  }
}

// `is_keyword` marks a word that can only end a name, and `is_barred` one that can't be in it at
// all.
table Word      | text: Str  | is_keyword: Bool | is_barred: Bool {
  wait          | "wait"     | true             | false
  pay           | "pay"      | true             | false
  backup        | "backup"   | true             | false
  capital       | "Pay"      | false            | false
  longer        | "waiting"  | false            | false
  suffix        | "pre-pay"  | false            | false
  other_keyword | "total"    | false            | false
  slash         | "N/S"      | false            | false
  apostrophes   | "‘Paul's’" | false            | false
  slashes       | "a//b"     | false            | true
  straight      | `6"`       | false            | true
  opening       | "“Old"     | false            | true
  closing       | "Pier”"    | false            | true
}

test "a name of any kind is refused just when it has a slip" {
  (at, start) =
    each((2, "market"), (4, "gauge"), (5, "backup"), (6, "storm trigger"), (8, "rain trigger"))
  words = [each(Word.all), each(Word.all)]
  for name in [words[..1], words[..], [:capital, words[0], words[1]]] {
    var lines = text.lines().map(line => "{line}")
    lines[at] = "{start} {name.map(word => word.text).join(" ")} # wait for “it” // too"
    if name.any(word => word.is_barred) or name[..name.size - 1].any(word => word.is_keyword) {
      expect Terms.compile(lines.join("\n")) fails TermsError(e) and e.line == at + 1
    } else {
      _ = Terms.compile(lines.join("\n"))
    }
  }
}
