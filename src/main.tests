// Runs the real main on a simulated machine. The tests here are about its command line, its course
// file and where its cards go. Those about the questions are in runs/, with a file for each
// subject.
import server/scenarios { CommandResult, becomes_true, run_command, start_command }
import ./samples {
  ann_and_bob, course_file, fourball, rising_list, sample_courses, singles, tee_row, white_list,
}
import ./runs/pipe_helpers { answer, piped, read_card }
import ./runs/terminal_helpers { escape, press, type_keys }

const bad_courses = course_file([tee_row("Heath", "White", list: rising_list[..17] + [17])])

pub fn with_courses(courses: [u8], scene: fn()) {
  files: [(Str, [u8])] = [("courses.csv", courses), ("bad.csv", bad_courses.bytes)]
  scenarios.run(main, autostart: false, files: files, scene)
}

pub fn with_tool(scene: fn()) { with_courses(sample_courses, scene) }

test "a course file that's missing or has a bad tee" with scenarios {
  with_tool(() => {
    expect run_command("x")
      == CommandResult { exit_code: 2, stderr: "strokes: \"x\": no such file or folder\n" }
    expect run_command("bad.csv") == CommandResult {
      exit_code: 2,
      stderr: "strokes: in the course file, line 2: the stroke indexes must use each of 1 to 18 "
        + "once, but they leave out 18\n",
    }
  })
}

test "a heading can have capitals, and an underscore for its space" with scenarios {
  file =
    "Course,Tee,Rating,Slope,Par,Stroke_Indexes\n" + tee_row("Heath", "White", list: white_list)
  with_courses(file.bytes, () => {
    card = read_card("singles|Ann|14.0|Bob|10.0|||")
    expect (card.heading[0], card.players[0].total) == ("Singles at Heath, White tee", 5)
  })
}

test "a row with too few cells ends the list of what's wrong with a course file" with scenarios {
  file = course_file([
    tee_row("Heath", "White", "72.4,200,72"),
    "Heath,Yellow,70.1\n",
    tee_row("Heath", "Red", "73.0,128,20"),
  ])
  with_courses(file.bytes, () => {
    expect run_command("courses.csv") == CommandResult {
      exit_code: 2,
      stderr: "strokes: in the course file, line 2: the slope must be a whole number from 55 to 155\n"
        + "strokes: in the course file, a row has a different number of cells than the header, "
        + "on line 3\n",
    }
  })
}

test "a bad command line, or a course file that isn't UTF-8" with scenarios {
  arguments = each("", "courses.csv courses.csv", "--tee courses.csv", "latin1.csv")
  with_tool(() => {
    scenarios.write_file("latin1.csv", sample_courses.replace("Old", [0xd6, 'l', 'd']))
    run = run_command(arguments, input: piped(singles))
    expect (run.exit_code, run.stdout) == (2, "")
  })
}

test "a card that can't be written is reported" with scenarios {
  with_tool(() => {
    process = start_command("courses.csv")
    process.close_output()
    process.type_text(piped(singles))
    expect process.wait_for_exit(1m) == 3
  })
}

test "while another program has the cards, the terminal is never taken over" with scenarios {
  with_tool(() => {
    app = start_command("courses.csv", has_piped_output: true, has_terminal: true)
    press(app, "s|Ann|+2.3|Bob|12.4|kings|", "That could be")
    type_keys(app, "heath|wh|{fourball}|quit|")
    expect app.wait_for_exit(1s) == 0
    expect app.stdout() == answer(singles + fourball).stdout
    expect not app.terminal_output().contains(escape)

    // It's asked once for each card and for quit, and again after the blank line.
    expect app.terminal_output().count("Match (") == 4
  })
}

test "the match question comes before a piped card, and again after a mistake" with scenarios {
  with_tool(() => {
    app = start_command("courses.csv", has_piped_output: true, has_terminal: true)
    type_keys(app, ann_and_bob)
    expect becomes_true(1s, () => app.stdout().contains("a stroke given back"))
    expect app.terminal_output().count("Match (") == 2
    type_keys(app, "t|")
    expect becomes_true(1s, () => app.terminal_output().count("Match (") == 3)
    expect app.terminal_output()
      .contains("Nothing matches that. The choices are: singles; fourball; quit")

    // The simulated terminal doesn't end a plain line's input at Ctrl-D. test/terminal.py presses
    // it.
    app.close_input()
    expect app.wait_for_exit(1s) == 0
    expect app.stdout() == answer(ann_and_bob).stdout
  })
}
