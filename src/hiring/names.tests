// Every character that has one of Unicode's properties.
fn chars_with(property: Str) -> List<Char> {
  bounds = unicode.property_ranges(property) else panic("Unicode has this property")
  var chars = List<Char>()
  for range in bounds.chunks(2) {
    for code in range[0]..=range[1] {
      chars.push(Char.of(u32(code)) else panic("no surrogate has this property"))
    }
  }

  chars
}

test "no invisible character makes a different name, wherever it is" {
  for char in chars_with("Default_Ignorable_Code_Point") {
    expected = if char.is_unsafe_to_print() { none } else { Name.read("zoë li") }
    for place in ["_ Zoë Li", "Z_oë Li", "Zoe_\u{308} Li", "Zoë _ Li", "Zoë Li_"] {
      expect Name.read(place.replace("_", "{char}")) == expected
    }

    expect Name.read("{char} {char}") is none
  }
}

test "no kind or amount of space between its words makes a different name" {
  for char in chars_with("White_Space") {
    expected = if char.is_unsafe_to_print() { none } else { Name.read("zoë li") }
    for place in ["Zoë_Li", "Zoë__Li", "_Zoë _Li_"] {
      expect Name.read(place.replace("_", "{char}")) == expected
    }
  }
}

test "a character that can be seen always makes a different name" (char: Char) {
  if char.is_space() or unicode.is_default_ignorable(char) { return }
  expect Name.read("zo{char}ë li") != Name.read("zoë li")
}

test "a space within a word makes a different name" {
  expect Name.read("an na") != Name.read("anna")
}

test "a name that's copied from a report is the same name" (text: Text) {
  if Name.read(text) is some(name) { expect Name.read("{name}") == name }
}

test "an e-mail address is kept whole, however long it is" {
  address = "ada.o'neil+jobs_2@" + "mail-7.".repeat(each(0, 30)) + "example.com"
  expect Name.read(address)?.text() == address
}

const apostrophes: Str = "'\u{2018}\u{2019}\u{2bc}"

test "no kind of apostrophe makes a different name, wherever it is" (before: Text, after: Text) {
  plain = Name.read("{before}'{after}'")
  for first in apostrophes.chars {
    for last in apostrophes.chars { expect Name.read("{before}{first}{after}{last}") == plain }
  }
}

// An apostrophe can also come from ignoring a letter's case, as it does from ŉ (U+0149).
test "no letter is shown with an apostrophe that isn't plain" {
  for char in chars_with("Alphabetic") {
    shown = Name.read("a{char}")?.text() else panic("a letter is safe to print")
    expect shown.chars.all(each => each == '\'' or not apostrophes.contains("{each}"))
  }
}

test "no other mark is taken for an apostrophe" {
  mark = each("`", "\u{b4}", "\u{2bb}", "\u{2032}", "\"", "\u{201d}")
  expect Name.read("o{mark}neil")?.text() == "o{mark}neil"
}

// Each neighbor comes with whether it's a letter. An accent belongs to what it's on, even where
// Unicode has no single character for the two, and a name has no invisible characters.
const neighbors: List<(Text, Bool)> = [
  ("", false),
  ("ά", true),
  ("Α", true),
  ("ᾱ\u{301}", true),
  ("\u{ad}α\u{ad}", true),
  ("z", true),
  ("名", true),
  (" α ", false),
  ("-", false),
  (".", false),
  ("7", false),
  ("7\u{301}", false),
  ("'", false),
  ("\u{2bc}", false),
]

test "a sigma is shown as ς just when it has a letter before it and none after it" {
  for (before, is_letter_before) in neighbors {
    for (after, is_letter_after) in neighbors {
      sigma = if is_letter_before and not is_letter_after { "ς" } else { "σ" }
      for accent in ["", "\u{30c}"] {
        // No neighbor has a q or a sigma, so this is how the rest of the name is shown.
        around = Name.read("{before}q{accent}{after}")?.text() else panic("it's a valid name")
        for typed in ["σ", "ς", "Σ"] {
          name = Name.read("{before}{typed}{accent}{after}")
          expect name?.text() == around.replace("q", sigma)
          expect name == Name.read("{before}σ{accent}{after}")
        }
      }
    }
  }
}

test "each of a name's sigmas is shown by its own neighbors" {
  expect Name.read("ΟΔΥΣΣΕΑΣ ΣΣ Σ ΣΑΣ")?.text() == "οδυσσεας σς σ σας"
}

test "how a sigma is shown doesn't change the order of names" {
  expect Name.read("ασα") is some(first) and Name.read("ας—α") is some(second) and first < second
}
