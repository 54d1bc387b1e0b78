// The names of people, jobs, stages, skills and scorecards.

pub module

import unicode

// A name has only one spelling, so that "Ada " can't get around a waiting period for "ada".
pub type Name { key: Text }

pub Name is Shown, FromText {
  misfit = "must be a name that isn't blank, with no control characters"

  fn text(self) -> Text { with_final_sigmas(@key) }

  // Returns none for a blank name, and for one that would garble a report.
  fn read(text: Str) -> Name? {
    if unicode.trim(text).chars.any(char => char.is_unsafe_to_print()) { return none }
    key = with_plain_apostrophes(unicode.name_key(as_seen(text)))
    if key.is_empty() { none } else { Name { key } }
  }
}

pub Name is Ordered

// Drops invisible characters, and leaves one plain space between words. A pasted name often differs
// from a typed one in those ways, and nobody who reads a report could tell.
fn as_seen(text: Str) -> Text {
  visible = unicode.split_where(text, unicode.is_default_ignorable).join("")
  unicode.words(visible).join(" ")
}

// This has to come after case is folded, which turns ŉ into ʼn.
fn with_plain_apostrophes(take key: Text) -> Text {
  if key.is_ascii() { return key }
  key.replace("\u{2018}", "'").replace("\u{2019}", "'").replace("\u{2bc}", "'")
}

// A key has only σ, so that the sigmas match. One that ends a word of several letters is written ς.
fn with_final_sigmas(key: Str) -> Text {
  if not key.contains("σ") { return key }
  chars = key.char_list()
  var shown = ""
  for at, char in chars {
    is_final = char == 'σ'
      and is_letter(chars[..at].last_where(other => not is_accent(other)))
      and not is_letter(chars[at + 1..].first_where(other => not is_accent(other)))
    shown.push_char(if is_final { 'ς' } else { char })
  }

  shown
}

fn is_letter(neighbor: Char?) -> Bool { neighbor is some(char) and unicode.is_letter(char) }

// It's part of the character that it follows.
fn is_accent(char: Char) -> Bool {
  unicode.category(char) is :nonspacing_mark | :spacing_mark | :enclosing_mark
}

test "case and surrounding spaces don't make a different name" {
  expect Name.read(" Zoë\n") is some(name) and name.text() == "zoë"
  expect Name.read("ZOE\u{308}") == Name.read("zoë")
  expect Name.read("zoe") != Name.read("zoë")
}

test "a name can't be blank or hold a control character" {
  expect Name.read(each("", "  ", "a\nb", "a\u{1b}[2J")) is none
}
