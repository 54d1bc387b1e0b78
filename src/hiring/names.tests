// Every character that has one of Unicode's properties.
fn chars_with(property: Str) -> List<Char> {
  bounds = unicode.property_ranges(property) else panic("Unicode has this property")
  var chars = List<Char>()
  for range in bounds.chunks(2) {
    for code in range[0]..=range[1] {
      chars.push(Char.of(u32(code)) else panic("no surrogate has this property"))
    }
  }

  chars
}

test "no invisible character makes a different name, wherever it is" {
  for char in chars_with("Default_Ignorable_Code_Point") {
    expected = if char.is_unsafe_to_print() { none } else { Name.read("zoë li") }
    for place in ["_ Zoë Li", "Z_oë Li", "Zoe_\u{308} Li", "Zoë _ Li", "Zoë Li_"] {
      expect Name.read(place.replace("_", "{char}")) == expected
    }

    expect Name.read("{char} {char}") is none
  }
}

test "no kind or amount of space between its words makes a different name" {
  for char in chars_with("White_Space") {
    expected = if char.is_unsafe_to_print() { none } else { Name.read("zoë li") }
    for place in ["Zoë_Li", "Zoë__Li", "_Zoë _Li_"] {
      expect Name.read(place.replace("_", "{char}")) == expected
    }
  }
}

test "a character that can be seen always makes a different name" (char: Char) {
  if char.is_space() or unicode.is_default_ignorable(char) { return }
  expect Name.read("zo{char}ë li") != Name.read("zoë li")
}

test "a space within a word makes a different name" {
  expect Name.read("an na") != Name.read("anna")
}

test "a name that's copied from a report is the same name" (text: Text) {
  if Name.read(text) is some(name) { expect Name.read("{name}") == name }
}

test "an e-mail address is kept whole, however long it is" {
  address = "ada.o'neil+jobs_2@" + "mail-7.".repeat(each(0, 30)) + "example.com"
  expect Name.read(address)?.text() == address
}

const apostrophes: Str = "'\u{2018}\u{2019}\u{2bc}"

test "no kind of apostrophe makes a different name, wherever it is" (before: Text, after: Text) {
  plain = Name.read("{before}'{after}'")
  for first in apostrophes.chars {
    for last in apostrophes.chars { expect Name.read("{before}{first}{after}{last}") == plain }
  }
}

// An apostrophe can also come from ignoring a letter's case, as it does from ŉ (U+0149).
test "no letter is shown with an apostrophe that isn't plain" {
  for char in chars_with("Alphabetic") {
    shown = Name.read("a{char}")?.text() else panic("a letter is safe to print")
    expect shown.chars.all(each => each == '\'' or not apostrophes.contains("{each}"))
  }
}

test "no other mark is taken for an apostrophe" {
  mark = each("`", "\u{b4}", "\u{2bb}", "\u{2032}", "\"", "\u{201d}")
  expect Name.read("o{mark}neil")?.text() == "o{mark}neil"
}
