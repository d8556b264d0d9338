// The names that people give to players, courses and tees.
import unicode

// Returns the name without the spaces around it, or none if it couldn't be printed on a card.
pub fn read(typed: Str) -> Text? {
  name = unicode.trim(typed)
  chars = name.char_list()
  if chars.all(is_accent_or_blank) or chars.any(char => char.is_unsafe_to_print()) { return none }
  name
}

fn is_invisible(char: Char) -> Bool { char.is_space() or unicode.is_default_ignorable(char) }

// The Braille blank, two hieroglyphs and a musical note's missing head are drawn as empty spaces.
fn is_accent_or_blank(char: Char) -> Bool {
  is_invisible(char)
    or unicode.char_width(char) == 0
    or unicode.category(char) is :nonspacing_mark | :spacing_mark | :enclosing_mark
    or char is '\u{2800}' | '\u{13441}' | '\u{13442}' | '\u{1d159}'
}

// Returns what names are compared and searched by. It leaves out case, and what a reader can't be
// expected to see: invisible characters, whether an apostrophe is curly, and the kind and number of
// spaces between words.
pub fn key(name: Str) -> Text {
  var visible = ""
  for char in name.chars {
    if unicode.is_default_ignorable(char) { continue }
    visible.push_char(if char is '‘' | '’' { '\'' } else { char })
  }

  unicode.name_key(unicode.words(visible).join(" "))
}

pub fn are_same(a: Str, b: Str) -> Bool { key(a) == key(b) }

// Returns the position of the name that all of them start with, in any case, if there is one.
pub fn find_shared_start(names: [Text]) -> Size? {
  keys = names.map(name => key(name))
  shortest = try keys.find_min_by(each => each.size)
  if keys.all(each => each.starts_with(keys[shortest])) { shortest } else { none }
}

expect read(" Seán Ó Sé ") == "Seán Ó Sé"
expect read("  ") is none
expect read("\u{200b} \u{feff}") is none
expect read("Ali\u{200c}reza") == "Ali\u{200c}reza"
expect read("Ann\u{1b}[2J") is none
expect are_same("SEÁN", "seán")
expect find_shared_start(["NORTH West", "North"]) == 1
expect find_shared_start(["North West", "North East"]) is none
