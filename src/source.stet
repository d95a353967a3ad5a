// The text of the terms, as sections of lines, and the numbers and dates in those lines.

import time { Date }
import unicode

// `line` counts from 1. It's none if the problem is with the terms as a whole.
pub data TermsError { line: Int?, message: Text }

// A line that isn't blank, without its comment.
pub data Line { number: Int, words: List<Str> } where words.size >= 1

pub data Section { heading: Line, details: List<Line> }

const byte_order_mark = "\u{feff}"

// Starts a new section at each line that begins with one of the `headings`.
pub fn sections(text: Str, headings: [Str]) -> List<Section> fails TermsError {
  var found = List<Section>()
  for index, raw in text.trim_prefix(byte_order_mark).lines() {
    words = words_before_comment(raw)
    if unseen_char(raw, words) is some(c) {
      message = "this line has a character that can't be seen, U+{Int(c).hex(4).upper_ascii()}"
      fail TermsError { line: index + 1, message }
    }

    if words.is_empty() { continue }

    line = Line { number: index + 1, words }
    if headings.has(line.keyword()) {
      found.push(Section { heading: line, details: [] })
    } else {
      if found.is_empty() { fail line.unexpected(headings) }
      found[found.size - 1].details.push(line)
    }
  }

  found
}

// After the first word, only a # that stands alone begins a comment, so a gauge can be Pier #2.
fn words_before_comment(line: Str) -> List<Str> {
  if line.trim_start().starts_with("#") { return [] }
  var words = line.words().list()
  if words.find("#") is some(at) { words.truncate(at) }
  words
}

// In a name, one of these would stop it from matching the service's. Even a comment can't hold one
// that an editor may show as the end of a line, since the next line would be lost in that comment.
fn unseen_char(line: Str, words: [Str]) -> Char? {
  for c in line.trim().chars {
    if c != '\t' and c.is_unsafe_to_print() { return c }
  }

  for word in words {
    for c in word.chars {
      if c.is_space() or unicode.is_default_ignorable(c) { return c }
    }
  }

  none
}

pub spec fn Section.has_only(self, keywords: [Str]) -> Bool {
  every line in @details { keywords.has(line.words[0]) }
}

pub fn Section.allow_only(self, keywords: [Str]) fails TermsError {
  claim succeeds == @has_only(keywords)

  for line in @details {
    if not keywords.has(line.keyword()) { fail line.unexpected(keywords) }
  }
}

pub spec fn Section.lines(self, keyword: Str) -> [Line] {
  @details.filter(line => line.words[0] == keyword)
}

pub fn Section.optional(self, keyword: Str) -> Line? fails TermsError {
  claim if succeeds {
    @lines(keyword).size <= 1 and result == @lines(keyword).first()
  }

  lines = @details.filter(line => line.keyword() == keyword)
  if lines.size > 1 {
    fail lines[1].error("{@heading.text()} already has a `{keyword}` line")
  }

  lines.first()
}

pub fn Section.one(self, keyword: Str) -> Line fails TermsError {
  claim if succeeds { @lines(keyword) == [result] }

  @optional(keyword) else fail @lacks(keyword)
}

pub fn Section.at_least_one(self, keyword: Str) -> List<Line> fails TermsError {
  claim if succeeds { result == @lines(keyword) }

  lines = @details.filter(line => line.keyword() == keyword)
  if lines.is_empty() { fail @lacks(keyword) }
  lines
}

fn Section.lacks(self, keyword: Str) -> TermsError {
  @heading.error("{@heading.text()} has no `{keyword}` line")
}

pub fn Line.keyword(self) -> Str { @words[0] }
pub fn Line.text(self) -> Text { @words.join(" ") }

pub fn Line.error(self, message: Str) -> TermsError { TermsError { line: @number, message } }

pub fn Line.expected(self, example: Str) -> TermsError {
  @error("expected a line like `{example}`")
}

fn Line.unexpected(self, keywords: [Str]) -> TermsError {
  @error("found `{@keyword()}`, but expected one of: {keywords.join(", ")}")
}

// A name is the rest of its line, and has taken in no other line, comment or quotation.
pub spec fn is_name(line: Line, words_before: Size, name: Str) -> Bool {
  opaque

  line.words.size > words_before
    and name == line.words[words_before..].join(" ")
    and not (name.contains("//") or name.contains(`"`) or name.contains("“") or name.contains("”"))
    and every at in words_before..line.words.size - 1 {
      line.words[at] is not "wait" | "pay" | "backup"
    }
}

// Returns the name that follows this many words.
pub fn Line.name_after(self, count: Size) -> Text fails TermsError {
  claim if succeeds { is_name(self, count, result) }

  if @words.size <= count { fail @error("expected a name after `{@text()}`") }
  name = @words[count..].join(" ")
  if slip_in(name, @words[count..]) is some(message) { fail @error(message) }
  name
}

// Says what's wrong with a name that has these words. Only the first of its slips is reported.
fn slip_in(name: Str, words: [Str]) -> Text? {
  if has_stray_hash(name) {
    "put spaces around a # that begins a comment, or a number after one in a name"
  } else if stray_keyword(words) is some(word) {
    "`{word}` can't come before another word in a name, so put it on a line of its own"
  } else if has_slashes(name) {
    "a name can't have //, and a comment begins with #"
  } else if has_quotation_mark(name) {
    "a name can't have a double quotation mark"
  } else {
    none
  }
}

// A # with no number was probably meant to begin a comment. In a gauge's name it would match no
// reading, and the backup would decide every day.
fn has_stray_hash(name: Str) -> Bool {
  for at, byte in name.bytes {
    if byte == '#' and name.get(at + 1) is not some('0'..='9') { return true }
  }

  false
}

// A line that ran into the name would lose its wait, its tier or its backup.
fn stray_keyword(words: [Str]) -> Str? {
  claim (result is none)
    == every at in 0..words.size - 1 { words[at] is not "wait" | "pay" | "backup" }

  for at, word in words {
    if at + 1 < words.size and word is "wait" | "pay" | "backup" { return word }
  }

  none
}

// These two were probably meant as a comment or as quoting, and the name would match nothing.
fn has_slashes(name: Str) -> Bool { name.contains("//") }

fn has_quotation_mark(name: Str) -> Bool {
  name.contains(`"`) or name.contains("“") or name.contains("”")
}

pub fn Line.date(self, word: Str) -> Date fails TermsError {
  Date.parse(word) else fail @error("`{word}` isn't a date like 2027-06-01")
}

pub fn Line.decimal<D: Decimal>(self, word: Str) -> D fails TermsError {
  D.read(word) else fail @error("`{word}` isn't a number in steps of {D.units(1)}")
}
