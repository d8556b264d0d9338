// Runs the real main on a simulated machine. The tests here are about its command line, its course
// file and where its cards go. Those about the questions are in runs/, with a file for each
// subject.
import server/scenarios { CommandResult, run_command, start_command }
import ./samples { course_file, fourball, rising_list, sample_courses, singles, tee_row }
import ./runs/pipe_helpers { answer, piped }
import ./runs/terminal_helpers { escape, press, type_keys }

const bad_courses = course_file([tee_row("Heath", "White", list: rising_list[..17] + [17])])

pub fn with_courses(courses: [u8], scene: fn()) {
  files: [(Str, [u8])] = [("courses.csv", courses), ("bad.csv", bad_courses.bytes)]
  scenarios.run(main, autostart: false, files: files, scene)
}

pub fn with_tool(scene: fn()) { with_courses(sample_courses, scene) }

test "a course file that's missing or has a bad tee" with scenarios {
  with_tool(() => {
    expect run_command("x")
      == CommandResult { exit_code: 2, stderr: "strokes: \"x\": no such file or folder\n" }
    expect run_command("bad.csv") == CommandResult {
      exit_code: 2,
      stderr: "strokes: in the course file, line 2: the stroke indexes must use each of 1 to 18 "
        + "once, but they leave out 18\n",
    }
  })
}

test "a bad command line, or a course file that isn't UTF-8" with scenarios {
  arguments = each("", "courses.csv courses.csv", "--tee courses.csv", "latin1.csv")
  with_tool(() => {
    scenarios.write_file("latin1.csv", sample_courses.replace("Old", [0xd6, 'l', 'd']))
    run = run_command(arguments, input: piped(singles))
    expect (run.exit_code, run.stdout) == (2, "")
  })
}

test "a card that can't be written is reported" with scenarios {
  with_tool(() => {
    process = start_command("courses.csv")
    process.close_output()
    process.type_text(piped(singles))
    expect process.wait_for_exit(1m) == 3
  })
}

test "while another program has the cards, the terminal is never taken over" with scenarios {
  with_tool(() => {
    app = start_command("courses.csv", has_piped_output: true, has_terminal: true)
    press(app, "s|Ann|+2.3|Bob|12.4|kings|", "That could be")
    type_keys(app, "heath|wh|{fourball}|quit|")
    expect app.wait_for_exit(1s) == 0
    expect app.stdout() == answer(singles + fourball).stdout
    expect not app.terminal_output().contains(escape)

    // It's asked once for each card and for quit, and again after the blank line.
    expect app.terminal_output().count("Match (") == 4
  })
}
