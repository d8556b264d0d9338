// Finds a course, a tee or any other choice from part of its name.
import extra/fuzzy
import ./names

// Returns the positions of the choices that fit, with the best first.
pub fn ranked(choices: [Text], typed: Str) -> List<Size> {
  rank_keys(keys_of(choices), names.key(typed))
}

// Returns the positions of the choices that may be meant. A whole name means only itself, or there
// would be no way to type "White" beside "Winter White".
pub fn candidates(choices: [Text], typed: Str) -> List<Size> {
  claim if choices.any(choice => names.are_same(choice, typed)) {
    result is [at] and at < choices.size and names.are_same(choices[at], typed)
  } else {
    result == ranked(choices, typed)
  }

  keys = keys_of(choices)
  typed_key = names.key(typed)
  if keys.find(typed_key) is some(at) { return [at] }
  rank_keys(keys, typed_key)
}

// The search is among keys, so that it ignores case just as `names.are_same` does. On the names
// themselves, a typed capital would only match that capital, and "SS" wouldn't match "ß".
fn keys_of(choices: [Text]) -> List<Text> { choices.map(choice => names.key(choice)) }

fn rank_keys(keys: [Text], typed_key: Str) -> List<Size> {
  fuzzy.query(typed_key).best_match_indexes(keys, keys.size)
}
