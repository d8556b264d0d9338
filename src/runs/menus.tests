// The menu that opens at a terminal when several names fit.
import server/scenarios { becomes_true }
import ../main { with_tool }
import ./terminal_helpers {
  down, escape, expect_asked, open_menu, press, screen, start_at_course_question, type_keys,
}

test "a menu of only some of the choices returns the one that was chosen" with scenarios {
  with_tool(() => {
    app = start_at_course_question()
    press(app, "kings|", "Kingsmoor New")
    press(app, "{down}|", "Tee at Kingsmoor New (or each):")
  })
}

test "an Enter that's pressed twice doesn't choose from a menu that hasn't been seen"
    with scenarios {
  with_tool(() => {
    app = start_at_course_question()
    open_menu(app, "kings|")
    expect not becomes_true(1s, () => screen(app).contains("Tee at"))
    press(app, "{down}|", "Tee at Kingsmoor New (or each):")
  })
}

test "Enter alone lists every choice, and Esc goes back to typing" with scenarios {
  with_tool(() => {
    app = start_at_course_question()
    press(app, "|", "Heatherdown Links")
    type_keys(app, escape)
    expect_asked(app, "Course:", times: 2)
    press(app, "old k|", "Tee at Kingsmoor Old (or each):")
  })
}

test "a terminal that can't draw a menu asks for more of the name" with scenarios {
  with_tool(() => {
    app = start_at_course_question("TERM=dumb")
    press(app, "kings|", "That could be")

    // The simulated terminal echoes no Enter, so on its screen this line is wrapped.
    expect app.terminal_output().contains("That could be any of: Kingsmoor Old; Kingsmoor New")
    press(app, "kings new|", "Tee at Kingsmoor New (or each):")
  })
}
