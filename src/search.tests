const tees: List<Text> = ["Winter White", "White", "Yellow", "Château Rouge"]

fn meant(typed: Str) -> List<Text> { candidates(tees, typed).map(at => tees[at]) }

test "a few letters in order find a name, whatever their case or accents" {
  expect meant(each("y", "YEL", "ylw", " low ")) == ["Yellow"]
  expect meant(each("chateau", "rouge cha", "CHÂT")) == ["Château Rouge"]
}

test "every name that fits is a candidate, with the best first" {
  expect meant("whi") == ["White", "Winter White"]
  expect meant("") == tees
  expect meant("blue").is_empty()
}

test "a whole name means only itself" {
  expect meant(each("White", "white", " WHITE ")) == ["White"]
  expect ranked(tees, "white").size == 2
}

test "a capital that's written as two letters fits like any other" {
  courses: List<Text> = ["Weiß Nord", "Weiss Süd"]
  expect candidates(courses, each("WEISS", "weiss", "weiß")).sorted() == [0, 1]
}

test "no name that fits is left out of a long list" {
  courses = List.filled_by(3000, at => "Course {at}")
  expect candidates(courses, "cou").sorted() == List.filled_by(3000, at => at)
  expect candidates(courses, "299").map(at => courses[at]).sorted()
    == courses.filter(name => fits(name.lower_ascii(), "299")).sorted()
}

// With so few letters, drawn names often share them, or differ only by a capital, an accent,
// their kind of apostrophe or their spacing.
table Letter | written: Str | lower: Str | plain: Str {
  e          | "e"          | "e"        | "e"
  capital_e  | "E"          | "e"        | "e"
  e_acute    | "é"          | "é"        | "e"
  combined   | "E\u{301}"   | "é"        | "e"
  s          | "s"          | "s"        | "s"
  capital_s  | "S"          | "s"        | "s"
  sharp_s    | "ß"          | "ss"       | "ss"
  apostrophe | "'"          | "'"        | "'"
  opening    | "‘"          | "'"        | "'"
  closing    | "’"          | "'"        | "'"
  space      | " "          | " "        | " "
  no_break   | "\u{a0}"     | " "        | " "
  unseen     | "\u{200b}"   | ""         | ""
}

type Spelling = List<Letter> where it.size <= 5
type Spellings = List<Spelling> where it.size <= 8

// A name as it's written, as it reads without its capitals, and without its accents too.
data Name { written: Text, lower: Text, plain: Text }

fn spell(letters: [Letter]) -> Name {
  Name {
    written: letters.map(letter => letter.written).join(""),
    lower: letters.map(letter => letter.lower).join("").words().list().join(" "),
    plain: letters.map(letter => letter.plain).join(""),
  }
}

// A name fits if it has the letters of each typed word, in order.
fn fits(name: Str, typed: Str) -> Bool {
  for word in typed.words() {
    var found = 0
    for letter in name.bytes {
      if word.get(found) == letter { found += 1 }
    }

    if found < word.size { return false }
  }

  true
}

test "the candidates are the whole name, or else every name that fits" (
  spellings: Spellings,
  stray: Spelling,
) {
  // A course file refuses a blank name, and has no two that read the same.
  var known = List<Name>()
  for name in spellings.map(letters => spell(letters)) {
    if name.lower != "" and known.all(other => other.lower != name.lower) { known.push(name) }
  }

  choices: List<Text> = known.map(name => name.written.trim())
  for letters in spellings + [stray] {
    for size in 0..=letters.size {
      typed = spell(letters[..size])
      positions = List.filled_by(known.size, at => at)
      whole = positions.filter(at => known[at].lower == typed.lower)
      fitting = positions.filter(at => fits(known[at].plain, typed.plain))
      expect candidates(choices, typed.written).sorted()
        == if whole.is_empty() { fitting } else { whole }
    }
  }
}
