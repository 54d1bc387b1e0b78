// Every character that has one of Unicode's properties.
fn chars_with(property: Str) -> List<Char> {
  bounds = unicode.property_ranges(property) else panic("Unicode has this property")
  var chars = List<Char>()
  for range in bounds.chunks(2) {
    for code in range[0]..=range[1] {
      chars.push(Char.of(u32(code)) else panic("no surrogate has this property"))
    }
  }

  chars
}

test "no invisible character makes a different name, wherever it is" {
  for char in chars_with("Default_Ignorable_Code_Point") {
    expected = if char.is_unsafe_to_print() { none } else { Name.read("zoë li") }
    for place in ["_ Zoë Li", "Z_oë Li", "Zoe_\u{308} Li", "Zoë _ Li", "Zoë Li_"] {
      expect Name.read(place.replace("_", "{char}")) == expected
    }

    expect Name.read("{char} {char}") is none
  }
}

test "no kind or amount of space between its words makes a different name" {
  for char in chars_with("White_Space") {
    expected = if char.is_unsafe_to_print() { none } else { Name.read("zoë li") }
    for place in ["Zoë_Li", "Zoë__Li", "_Zoë _Li_"] {
      expect Name.read(place.replace("_", "{char}")) == expected
    }
  }
}

test "a character that can be seen always makes a different name" (char: Char) {
  if char.is_space() or unicode.is_default_ignorable(char) { return }
  expect Name.read("zo{char}ë li") != Name.read("zoë li")
}

test "a space within a word makes a different name" {
  expect Name.read("an na") != Name.read("anna")
}

test "a name that's copied from a report is the same name" (text: Text) {
  if Name.read(text) is some(name) { expect Name.read("{name}") == name }
}

test "an e-mail address is kept whole, however long it is" {
  address = "ada.o'neil+jobs_2@" + "mail-7.".repeat(each(0, 30)) + "example.com"
  expect Name.read(address)?.text() == address
}
