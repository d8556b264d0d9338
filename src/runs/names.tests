// Names that look alike, can't be printed or read from right to left.
import server/scenarios
import ../main { with_courses, with_tool }
import ../printed
import ../samples { ann_and_bob, course_file, red_and_white, red_list, sample_courses, tee_row }
import ../viewer
import ./pipe_helpers { answer, holes_with, read_card, refusal, workings }

fn read_card_in_viewer(answers: Str) -> printed.Card {
  run = answer(answers)
  expect run.exit_code == 0
  printed.read_card(viewer.show(run.stdout))
}

test "a stray space in a course's name doesn't hide one of its tees" with scenarios {
  pasted = each("Old  Course", "Old\u{a0}Course", "Old Course\u{200b}")
  file =
    course_file([tee_row("Old Course", "Winter White", "67.8,118,70"), tee_row(pasted, "White")])
  with_courses(file.bytes, () => {
    expect answer("s|Ann|1|Bob|9|Old Course|White|").stdout.lines()[1]
      == "Singles at Old Course, White tee"
  })
}

test "a match can't have two players whose names look the same" with scenarios {
  with_tool(() => {
    expect refusal(answer("s|Ann Lee|1|Ann\u{a0}Lee|9|heath|white|"))
      .starts_with("Ann\u{a0}Lee is already in this match.")
  })
}

test "a whole name is picked whichever apostrophe it's typed with" with scenarios {
  file = course_file([tee_row("St Anne’s", "White"), tee_row("St Anne's Old", "White")])
  with_courses(file.bytes, () => {
    card = read_card("s|O‘Neil|1|Bob|9|St Anne's|white|")
    expect (card.heading[0], card.players[0].name) == ("Singles at St Anne’s, White tee", "O‘Neil")
  })
}

test "a match can't have two players whose names differ only by an apostrophe" with scenarios {
  with_tool(() => {
    expect refusal(answer("s|O'Neil|1|O’Neil|9|heath|white|"))
      .starts_with("O’Neil is already in this match.")
  })
}

test "a name of only an accent or a Braille blank is refused, but a sign will do" with scenarios {
  name = each("\u{301}", "\u{2800}")
  with_tool(() => {
    expect refusal(answer("s|{name}|1|Bob|9|heath|white|")) == "A player needs a printable name."
    expect read_card("s|?|1|Bob|9|heath|white|").players[0].name == "?"
  })
}

test "a player with a right-to-left name has her numbers and dots in their columns" with scenarios {
  name = each("سارة", "שרה")
  with_tool(() => {
    card = read_card_in_viewer("singles|{name}|14.0|Bob|10.0|heath|white|")
    shown = viewer.show(name)
    expect card.players[0]
      == printed.Summary { name: shown, index_tenths: 140, course: 17, playing: 17, total: 5 }
    expect (card.front.rows[0].name, card.back.rows[0].name) == (shown, shown)
    expect holes_with(card, 0, 1) == [2, 4, 7, 12, 16]
  })
}

test "a tee with a right-to-left name leaves its numbers in their columns" with scenarios {
  name = "אדום"
  with_courses(sample_courses.replace("Red", name), () => {
    card = read_card_in_viewer("{red_and_white.replace("red", name)}each|")
    shown = viewer.show(name)
    expect (card.players[0].name, card.players[0].index_tenths) == ("Ann", 140)
    expect card.players[0].own_tee?.name == shown
    expect workings(card)[0] == (16, 1, 17, 5)
    expect card.front.index_rows[0]
      == printed.IndexRow { label: "{shown} index", stroke_indexes: red_list[..9] }
  })
}

test "a right-to-left course has marks of direction, and nothing else on its card does"
    with scenarios {
  name = "קיסריה"
  with_courses(sample_courses.replace("Heatherdown Links", name), () => {
    card = answer(ann_and_bob.replace("heath", name)).stdout
    marked = "\u{200e}\u{2068}{name}\u{2069}\u{200e}"
    expect card.starts_with("\nSingles at {marked}, White tee\n")
    expect card.char_list().count(char => char != '\n' and char.is_unsafe_to_print()) == 4
  })
}
