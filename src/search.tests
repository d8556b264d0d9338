const tees: List<Text> = ["Winter White", "White", "Yellow", "Château Rouge"]

fn meant(typed: Str) -> List<Text> { candidates(tees, typed).map(at => tees[at]) }

test "a few letters in order find a name, whatever their case or accents" {
  expect meant(each("y", "YEL", "ylw", " low ")) == ["Yellow"]
  expect meant(each("chateau", "rouge cha", "CHÂT")) == ["Château Rouge"]
}

test "every name that fits is a candidate, with the best first" {
  expect meant("whi") == ["White", "Winter White"]
  expect meant("") == tees
  expect meant("blue").is_empty()
}

test "a whole name means only itself" {
  expect meant(each("White", "white", " WHITE ")) == ["White"]
  expect ranked(tees, "white").size == 2
}
