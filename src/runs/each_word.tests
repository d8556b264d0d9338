// Where the word `each` is understood, and how it stays clear of the search, Tab and the menus.
import server/scenarios
import ../main { with_courses, with_tool }
import ../samples { course_file, falling_list, red_and_white, tee_row }
import ./pipe_helpers { read_card }
import ./terminal_helpers {
  escape, expect_asked, left, menu_rows, open_menu, press, start_at_course_question,
  start_at_terminal, type_keys,
}

// A search for "each" would find any of these tees but Red.
const beach_courses = course_file([
  tee_row("Dunes", "Beach"),
  tee_row("Dunes", "Red"),
  tee_row("Park", "Red"),
  tee_row("Park", "Each"),
  tee_row("Orchard", "Peach"),
  tee_row("Cove", "Beach"),
  tee_row("Cove", "Red", list: falling_list),
])

test "each is only the whole word, where it's offered and isn't a tee's name" with scenarios {
  (answers, title) = each(
    ("dunes| Each |beach|red|", "Dunes, mixed tees"),
    ("dunes|eac|", "Dunes, Beach tee"),
    ("dunes|each|each|each|", "Dunes, Beach tee"),
    ("park|EACH|", "Park, Each tee"),
    ("orchard|each|", "Orchard, Peach tee"),
    ("orchard||", "Orchard, Peach tee"),
  )
  with_courses(beach_courses.bytes, () => {
    expect read_card("s|Ann|1|Bob|9|{answers}").heading[0] == "Singles at {title}"
  })
}

test "for the stroke indexes too, each is only the whole word, and doesn't search" with scenarios {
  (typed, source) = each(("each", "each tee"), (" Each ", "each tee"), ("eac", "Beach"))
  with_courses(beach_courses.bytes, () => {
    expect read_card("s|Ann|1|Bob|9|cove|each|red|beach|{typed}|").heading.last()
      == "Allowance 100%, stroke indexes from {source}"
  })
}

test "at a terminal, Tab doesn't offer each for the stroke indexes, but it can be typed"
    with scenarios {
  with_tool(() => {
    app = start_at_terminal()
    press(app, red_and_white, "Stroke indexes from (or each):")
    press(app, "eac\t|", "Nothing matches that. The choices are: Red; White")
    press(app, "each|", "Allowance 100%, stroke indexes from each tee")
  })
}

test "each isn't in the menu of tees, but can still be typed after Esc or a mistake"
    with scenarios {
  with_tool(() => {
    app = start_at_course_question()
    press(app, "heath|eac|", "The choices are: White; Yellow; Red; Winter Yellow")
    open_menu(app, "")
    expect menu_rows(app) == ["White", "Yellow", "Red", "Winter Yellow"]
    type_keys(app, escape)
    expect_asked(app, "(or each):", times: 3)
    press(app, "each|", "Tee for Ann:")
  })
}

test "Tab leaves each alone beside a tee named Beach, but still completes that" with scenarios {
  with_courses(beach_courses.replace("Red", "White").bytes, () => {
    app = start_at_course_question()
    press(app, "dunes|bea\t", "Tee at Dunes (or each): Beach")
    press(app, "|s|Ann|1|Bob|9|dunes|", "Beach tee")
    press(app, "each\t|", "Tee for Ann:")
  })
}

test "wherever each is offered, Tab doesn't change what the whole word means" with scenarios {
  tee = each("Beach", "Each Way")
  typed = each("each", " EACH ", "each{left}{left}", "Each{left.repeat(4)}")
  with_courses(beach_courses.replace("Beach", tee).bytes, () => {
    app = start_at_terminal()
    press(app, "s|Ann|1|Bob|9|cove|{typed}\t|", "Tee for Ann:")

    // It isn't offered for a player's own tee, so there it's part of a name.
    press(app, "each\t", "Tee for Ann: {tee}")
    press(app, "|red|{typed}\t|", "stroke indexes from each tee")
  })
}
