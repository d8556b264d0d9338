// The names that people give to players, courses and tees.
import unicode

// Returns the name without the spaces around it, or none if it couldn't be printed on a card.
pub fn read(typed: Str) -> Text? {
  name = unicode.trim(typed)
  if name.is_empty() or name.char_list().any(char => char.is_unsafe_to_print()) { return none }
  name
}

pub fn are_same(a: Str, b: Str) -> Bool { unicode.name_key(a) == unicode.name_key(b) }

expect read(" Seán Ó Sé ") == "Seán Ó Sé"
expect read("  ") is none
expect read("Ann\u{1b}[2J") is none
expect are_same("SEÁN", "seán")
