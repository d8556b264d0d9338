fn chars_where(is_wanted: fn(Char) -> Bool) -> List<Char> {
  var chars = List<Char>()
  for code in 0..=0x10ffff {
    if Char.of(u32(code)) is some(char) and is_wanted(char) { chars.push(char) }
  }

  chars
}

test "any run of spaces reads as one, but still parts two words" {
  for space in chars_where(char => char.is_space()) {
    expect are_same("{space}Old{space}Course{space}", "Old Course")
    expect are_same("Old {space}{space}Course", "Old Course")
    expect not are_same("Ann{space}A", "Anna")
  }
}

test "no invisible character makes a new name, wherever it is" {
  name = "Sea\u{301}n O".char_list().map(char => "{char}")
  for unseen in chars_where(char => unicode.is_default_ignorable(char)) {
    for at in 0..=name.size {
      expect are_same("{name[..at].join("")}{unseen}{name[at..].join("")}", "Seán O")
    }
  }
}

test "any character that can be seen makes a new name" (char: Char) {
  if not is_invisible(char) { expect not are_same("Ann{char}", "Ann") }
}

// The characters that Unicode counts as letters or symbols, but draws as an empty space.
const blanks = "\u{115f}\u{1160}\u{2800}\u{3164}\u{ffa0}\u{13441}\u{13442}\u{1d159}"

test "a name is refused if it has only accents and blanks, or would take up no room" {
  unseen = chars_where(char => {
    unicode.category(char).label[0] is 'M' | 'Z'
      or unicode.display_width("{char}") == 0
      or blanks.contains("{char}")
  })

  for char in unseen {
    expect read("{char}") is none
    expect read("\u{301}{char} \u{2800}{char}\u{200b}") is none
  }
}

test "one letter, digit or sign is enough for a name, whatever accents and blanks it has" {
  seen = chars_where(char => {
    unicode.category(char).label[0] is 'L' | 'N' | 'P' | 'S'
      and unicode.display_width("{char}") > 0
      and not blanks.contains("{char}")
  })

  for char in seen {
    expect read("\u{2800}{char}\u{301}") == "\u{2800}{char}\u{301}"
  }
}

test "the three apostrophes are the same as one another, and as no other character" {
  expect chars_where(char => unicode.is_printable(char) and are_same("O{char}N", "O'N"))
    == ['\'', '‘', '’']
}
