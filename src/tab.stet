// Decides what Tab offers at a question.
import ./names
import ./search

// Names are searched for, unless the line is a word that's an answer of its own. An index is never
// replaced, since one like it is still another number.
pub type Offer = names([Text]) | names_or_word([Text], Str) | indexes([Text])

// Returns what may replace `before`, the text up to the cursor. `after` is the rest of the line.
pub fn completions(offer: Offer, before: Str, after: Str) -> List<Text> {
  // Tab only ever adds to the end of an index.
  claim if offer is :indexes(_) {
    every index in result { after.is_empty() and index.starts_with(before) }
  }

  match offer {
    :names(choices) => fitting_names(choices, before)
    :names_or_word(_, word) if names.are_same(before + after, word) => []
    :names_or_word(choices, _) => fitting_names(choices, before)
    :indexes(earlier) => earlier.filter(index => after.is_empty() and index.starts_with(before))
  }
}

fn fitting_names(choices: [Text], typed: Str) -> List<Text> {
  var candidates = search.ranked(choices, typed).map(at => choices[at])

  // Tab fills in what the candidates all start with. For "North" and "North West" that's a whole
  // name, which Enter would pick with the other unseen. A space before it makes Tab list them.
  if candidates.size > 1 and names.find_shared_start(candidates) is some(at) {
    candidates[at] = " {candidates[at]}"
  }

  candidates
}
