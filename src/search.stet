// Finds a course, a tee or any other choice from part of its name.
import unicode
import extra/fuzzy
import ./names

// Returns the positions of the choices that fit, with the best first.
pub fn ranked(choices: [Text], typed: Str) -> List<Size> {
  // A query with a capital in it would only match that capital.
  fuzzy.query(unicode.lower(typed)).best_match_indexes(choices, choices.size)
}

// Returns the positions of the choices that may be meant. A whole name means only itself, or there
// would be no way to type "White" beside "Winter White".
pub fn candidates(choices: [Text], typed: Str) -> List<Size> {
  if choices.find_where(choice => names.are_same(choice, typed)) is some(at) { return [at] }
  ranked(choices, typed)
}
