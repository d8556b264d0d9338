const neutral = Difficulty { rating: 72.0, slope: 113, par: 72 }

test "a course handicap uses the slope, the rating and the par" {
  expect course_handicap(12.4, Difficulty { rating: 72.4, slope: 131, par: 72 }) == 15  // 14.78
  expect course_handicap(12.4, Difficulty { rating: 68.1, slope: 105, par: 71 }) == 9   // 8.62
  expect course_handicap(-2.3, Difficulty { rating: 72.4, slope: 131, par: 72 }) == -2  // -2.27

  // An easy tee can make a plus handicap of an ordinary index.
  expect course_handicap(1.0, Difficulty { rating: 68.0, slope: 113, par: 72 }) == -3
}

test "a half goes up, which is toward scratch for a plus handicap" {
  expect course_handicap(10.4, neutral) == 10
  expect course_handicap(10.5, neutral) == 11
  expect course_handicap(-2.5, neutral) == -2
  expect course_handicap(-2.6, neutral) == -3
  expect playing_handicap(15, 90) == 14
  expect playing_handicap(-5, 90) == -4
}

test "the ends of every range" {
  expect course_handicap(54.0, Difficulty { rating: 110.0, slope: 155, par: 54 }) == 130
  expect course_handicap(-54.0, Difficulty { rating: 40.0, slope: 155, par: 108 }) == -142
}

test "an index is read as golfers write it" {
  expect read_index("12.4") == 12.4
  expect read_index("7") == 7.0
  expect read_index("+2.3") == -2.3
  expect read_index("+0.0") == 0.0
  expect handicap_text(-2) == "+2"
  expect handicap_text(0) == "0"
}

test "anything else is refused" {
  typed = each("", "+", ".", "-2.3", "++2", "+-2", "54.1", "+54.1", "12.45", "12,4", "1e1", "1.2.3")
  expect read_index(typed) is none
  expect read_index("9".repeat(40)) is none
}

test "every index reads back from its text" {
  index: Index = Tenths.units(each(-540..=540))
  expect read_index(index_text(index)) == index
}
