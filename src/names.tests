fn characters_where(is_wanted: fn(Char) -> Bool) -> List<Char> {
  var found = List<Char>()
  for code in 0..=0x10ffff {
    if Char.of(u32(code)) is some(char) and is_wanted(char) { found.push(char) }
  }

  found
}

test "no kind of space makes a new name" {
  for space in characters_where(char => char.is_space()) {
    expect key("{space}12{space}Mill {space}Lane{space}") == "12 mill lane"
    expect Name.of("{space}") is none
  }
}

test "no invisible character makes a new name, even between a letter and its accent" {
  for mark in characters_where(unicode.is_default_ignorable) {
    expect key("{mark} 12 {mark} Ca{mark}fe{mark}\u{301} Row{mark}") == "12 caf\u{e9} row"
    expect Name.of("{mark} {mark}") is none
  }
}

test "any other character does" (char: Char) {
  is_unseen = char.is_space() or unicode.is_default_ignorable(char)
  expect (key("12{char} Mill Lane") == key("12 Mill Lane")) == is_unseen
}

const apostrophes: List<Char> = ['\'', '\u{2018}', '\u{2019}']

test "it doesn't matter which apostrophes a name has, wherever they are" (parts: List<(Text, u8)>) {
  typed = parts.map(((text, pick)) => "{text}{apostrophes[pick % 3]}").join("")
  expect key(typed) == key(parts.map(((text, _)) => "{text}'").join(""))
}

test "no other character counts as an apostrophe" {
  expect characters_where(char => key("{char}") == "'") == apostrophes
}
