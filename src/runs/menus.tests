// The menu that opens at a terminal when several names fit.
import server/scenarios { becomes_true }
import ../main { with_courses, with_tool }
import ../samples { course_file, tee_row }
import ./terminal_helpers {
  down, escape, expect_asked, menu_rows, open_menu, press, screen, start_at_course_question,
  type_keys,
}

test "a menu of only some of the choices returns the one that was chosen" with scenarios {
  with_tool(() => {
    app = start_at_course_question()
    press(app, "kings|", "Kingsmoor New")
    press(app, "{down}|", "Tee at Kingsmoor New (or each):")
  })
}

test "an Enter that's pressed twice doesn't choose from a menu that hasn't been seen"
    with scenarios {
  with_tool(() => {
    app = start_at_course_question()
    open_menu(app, "kings|")
    expect not becomes_true(1s, () => screen(app).contains("Tee at"))
    press(app, "{down}|", "Tee at Kingsmoor New (or each):")
  })
}

test "Enter alone lists every choice, and Esc goes back to typing" with scenarios {
  with_tool(() => {
    app = start_at_course_question()
    press(app, "|", "Heatherdown Links")
    type_keys(app, escape)
    expect_asked(app, "Course:", times: 2)
    press(app, "old k|", "Tee at Kingsmoor Old (or each):")
  })
}

test "a terminal that can't draw a menu asks for more of the name" with scenarios {
  with_tool(() => {
    app = start_at_course_question("TERM=dumb")
    press(app, "kings|", "That could be")

    // The simulated terminal echoes no Enter, so on its screen this line is wrapped.
    expect app.terminal_output().contains("That could be any of: Kingsmoor Old; Kingsmoor New")
    press(app, "kings new|", "Tee at Kingsmoor New (or each):")
  })
}

test "typing in a menu tells the apostrophes apart" with scenarios {
  file = course_file([tee_row("St Anne’s", "White"), tee_row("St Anne's Old", "White")])
  with_courses(file.bytes, () => {
    app = start_at_course_question()
    open_menu(app, "anne")
    expect menu_rows(app) == ["St Anne’s", "St Anne's Old"]
    press(app, "Anne's", "Which one? Anne's")
    expect menu_rows(app) == ["St Anne's Old"]
  })
}

test "a capital that's typed in a menu matches only a capital" with scenarios {
  (typed, rows): (Str, List<Text>) = each(("Old", ["Kingsmoor Old"]), ("OLD", []))
  with_tool(() => {
    app = start_at_course_question()
    open_menu(app, "kings")
    press(app, typed, "Which one? {typed}")
    expect menu_rows(app) == rows
  })
}
