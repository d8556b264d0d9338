// What Tab completes at a terminal.
import random
import server/scenarios { HostProcess, becomes_true }
import ../by_hand { tenths_text }
import ../main { with_courses, with_tool }
import ../samples { course_file, draw, tee_row }
import ./terminal_helpers {
  control_d, down, expect_asked, left, open_menu, press, screen, start_at_course_question,
  start_at_terminal, type_keys,
}

// The name of one course is the start of the others.
const nested_courses = course_file([
  tee_row("North East", "White"),
  tee_row("North", "White"),
  tee_row("North West", "White"),
])

fn lines_from_second(app: HostProcess, question: Str) -> List<Text> {
  shown = screen(app)
  shown.split_text(question)[2..].join(question).trim_end().lines().map(line => copy line)
}

// Types the keys and Enter at a question that's being asked for the second time, and returns the
// answer that they leave on its line.
fn second_answer(app: HostProcess, question: Str, keys: Str) -> Text {
  expect_asked(app, question, times: 2)
  type_keys(app, "{keys}|")
  expect becomes_true(1s, () => lines_from_second(app, question).size > 1)
  lines_from_second(app, question)[0].trim()
}

test "at a terminal, Tab completes a name and a menu settles between several" with scenarios {
  with_tool(() => {
    app = start_at_course_question()
    press(app, "hdl\t", "Course: Heatherdown Links")
    press(app, "|yel|", "Winter Yellow")
    press(app, "{down}|", "Singles at Heatherdown Links, Winter Yellow tee")
    type_keys(app, control_d)
    expect app.wait_for_exit(1s) == 0
  })
}

test "Tab doesn't fill in a whole name while others fit too" with scenarios {
  typed = each("", "n", "Nort")
  with_courses(nested_courses.bytes, () => {
    app = start_at_course_question()
    press(app, "{typed}\t", "North West")
    open_menu(app, "")
  })
}

test "a name that starts others can still be taken from Tab's list" with scenarios {
  with_courses(nested_courses.bytes, () => {
    app = start_at_course_question()
    press(app, "nor\t", "North West")
    press(app, "\t||", "Tee at North:")
  })
}

test "Tab completes a player from an earlier match, with their latest index" with scenarios {
  with_tool(() => {
    app = start_at_terminal()
    press(app, "s|Ann Lee|+2.3|Ann Roe|9|heath|red|", "Red tee")
    press(app, "s|Ann Lee|+1.8|Bob|9|heath|white|", "White tee")

    // Once Ann Roe is in the match, "ann" can only be completed to the other.
    press(app, "s|roe\t|\t|ann\t|\t|heath|yellow|", "Yellow tee")
    expect screen(app).contains("Ann Roe    9.0       8        8  receives 8")
    expect screen(app).contains("Ann Lee   +1.8      +4       +4  gives back 4")
  })
}

test "Tab doesn't replace an index with the player's earlier one" with scenarios {
  (name, keys, expected) = each(
    ("Ann", "4.0\t", "4.0"),
    ("Ann", "1\t", "14.0"),
    ("Ann", "\t", "14.0"),
    ("Bob", "2.3\t", "2.3"),
  )
  with_tool(() => {
    app = start_at_terminal()
    press(app, "s|Ann|14.0|Bob|+2.3|heath|white|s|{name}|", "White tee")
    expect second_answer(app, "Handicap index for {name}:", keys) == expected
  })
}

test "Tab only ever adds to the end of an index, wherever the cursor is" (seed: u64)
    with scenarios {
  var rng = random.new(seed), typed = ""
  earlier = tenths_text(draw(edit rng, -200, 540))

  // Most of what's typed is taken from the earlier index, in order.
  for char in "{earlier}5".chars {
    if rng.below(2) == 0 { typed.push_char(char) }
  }

  steps_back = if rng.below(2) == 0 { 0 } else { rng.below(typed.size + 1) }
  with_tool(() => {
    app = start_at_terminal()
    press(app, "s|Ann|{earlier}|Bob|9|heath|white|s|Ann|", "White tee")
    expect second_answer(app, "Handicap index for Ann:", "{typed}{left.repeat(steps_back)}\t")
      == if steps_back == 0 and earlier.starts_with(typed) { earlier } else { typed }
  })
}
