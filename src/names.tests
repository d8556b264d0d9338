fn chars_where(is_wanted: fn(Char) -> Bool) -> List<Char> {
  var chars = List<Char>()
  for code in 0..=0x10ffff {
    if Char.of(u32(code)) is some(char) and is_wanted(char) { chars.push(char) }
  }

  chars
}

test "any run of spaces reads as one, but still parts two words" {
  for space in chars_where(char => char.is_space()) {
    expect are_same("{space}Old{space}Course{space}", "Old Course")
    expect are_same("Old {space}{space}Course", "Old Course")
    expect not are_same("Ann{space}A", "Anna")
  }
}

test "no invisible character makes a new name, wherever it is" {
  name = "Sea\u{301}n O".char_list().map(char => "{char}")
  for unseen in chars_where(char => unicode.is_default_ignorable(char)) {
    for at in 0..=name.size {
      expect are_same("{name[..at].join("")}{unseen}{name[at..].join("")}", "Seán O")
    }
  }
}

test "any character that can be seen makes a new name" (char: Char) {
  if not is_invisible(char) { expect not are_same("Ann{char}", "Ann") }
}
