// The association approves the terms by reading them, so they have to compile to what a person
// sees.

import unicode
import /src/terms { Terms }

const text = """
  season 2027-06-01 to 2027-12-31
  round up to 20 pesos
  market San Jose
  at 1 km east 2 km north
  gauge Pier #2
  backup Palo
  storm trigger Wind
  pay 25% within 100 km at 89 km/h
  rain trigger Heavy rain
  # agreed
  wait 7 days
  total 3 days # in a row
  pay 20% at 200 mm
  pay 40% at 300 mm
  """

// Everything in the compiled terms but their line numbers, or none if they're refused.
fn meaning(written: Str) -> Text? {
  terms = Terms.compile(written) catch _ { return none }
  triggers = terms.triggers.map(trigger => {
    (length, tiers) = match trigger.peril {
      :storm(winds) => (0, winds.map(tier => tier.clause.text))
      :rain(days, totals) => (Int(days), totals.map(tier => tier.clause.text))
    }

    "{trigger.name} {trigger.waiting_days} {length} {tiers}"
  })

  "{terms.season} {terms.step} {terms.markets} {triggers}"
}

// What an editor may show for a character that has no shape of its own.
fn shown(c: Char) -> Str? {
  if c is '\n'..='\r' | '\u{85}' | '\u{2028}' | '\u{2029}' { return "\n" }
  match unicode.category(c) {
    :space_separator => " "
    :control => if c == '\t' { " " } else { "" }
    else => if unicode.is_default_ignorable(c) { "" } else { none }
  }
}

test "any unseen character, anywhere, is refused or means what it looks like" {
  expect meaning(text) is not none

  for code in 0..0x1_0000 {
    c = Char.of(u32(code)) else continue
    looks = shown(c) else continue
    for at in 0..=text.size {
      // It's either added here, or takes the place of the space or the line ending that's here.
      for end in [at, at + 1] {
        if end > at and text.get(at) is not some(' ' | '\n') { continue }
        (before, after) = (text[..at], text[end..])
        if meaning("{before}{c}{after}") is some(compiled) {
          expect compiled == meaning("{before}{looks}{after}")
        }
      }
    }
  }
}

// The terms, with something added to the end of one line.
fn with_ending(at: Size, ending: Str) -> Text {
  var lines = text.lines().map(line => "{line}")
  lines[at].add(ending)
  lines.join("\n")
}

test "a comment on any line, however it's spaced, is dropped or refused" {
  before = each("", " ", "\t")
  after = each("", " ", "\t")
  comment = "{before}{each("#", "##", "#-")}{after}{each("", "note", "see # 2", "Ñ", "(2)")}"
  for at in 0..text.lines().size {
    compiled = meaning(with_ending(at, comment))
    expect compiled is none or compiled == meaning(text)
  }
}

test "a # that stands alone or begins a line always begins a comment" (note: List<Note>) {
  words = note.map(word => word.text).join(" ")
  for at in 0..text.lines().size {
    for comment in [" # {words}", "\t#\t{words}", "\n#{words}", "\n  #{words}"] {
      expect meaning(with_ending(at, comment)) == meaning(text)
    }
  }
}

table Note | text: Str {
  hash     | "#"
  number   | "#2"
  tag      | "#note"
  word     | "note"
  tier     | "pay 100% at 999 mm"
}
