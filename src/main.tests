// These tests run the real main on a simulated machine.
import random
import server/scenarios { CommandResult, HostProcess, run_command, start_command }
import ./samples {
  course_file, fourball, red_and_white, rising_list, sample_courses, singles, tee_row,
}
import ./runs/pipe_helpers { answer, expect_to_end_early, piped, refusal }
import ./runs/terminal_helpers {
  control_c, control_d, escape, open_menu, press, screen, start_at_course_question,
  start_at_terminal, type_keys,
}

const bad_courses = course_file([tee_row("Heath", "White", list: rising_list[..17] + [17])])

pub fn with_courses(courses: [u8], scene: fn()) {
  files: [(Str, [u8])] = [("courses.csv", courses), ("bad.csv", bad_courses.bytes)]
  scenarios.run(main, autostart: false, files: files, scene)
}

pub fn with_tool(scene: fn()) { with_courses(sample_courses, scene) }

test "matches follow one another until quit" with scenarios {
  with_tool(() => {
    run = answer("{singles}|{fourball}||q|{singles}")
    expect run.exit_code == 0
    expect run.stdout == answer(singles).stdout + answer(fourball).stdout
  })
}

test "a capital Q is enough to quit" with scenarios {
  with_tool(() => { expect answer("Q|").exit_code == 0 })
}

// These can spell parts of quit in any order, and can't pick a kind of match.
const quit_letters: List<Text> = ["q", "u", "i", "t", "Q", "U", "T", "ú", " "]

test "only the start of quit ends a run with nothing to report" (seed: u64) with scenarios {
  var rng = random.new(seed), typed = ""
  if rng.below(2) == 0 { typed.add(["q", "QU", "Qui", "quiT"][rng.below(4)]) }
  for _ in 0..rng.below(4) { typed.add(quit_letters[rng.below(quit_letters.size)]) }
  with_tool(() => {
    run = answer("{typed}|{singles}")
    if typed.is_blank() {
      expect (run.exit_code, run.stdout) == (0, answer(singles).stdout)
    } else {
      is_quit = typed.trim().lower_ascii() is "q" | "qu" | "qui" | "quit"
      expect (run.exit_code, run.stdout) == (if is_quit { 0 } else { 1 }, "")
    }
  })
}

test "a pipe that ends at any question about mixed tees fails, with no card" with scenarios {
  answers = red_and_white.trim_suffix(each("", "white|", "red|white|"))
  with_tool(() => { expect_to_end_early(answer(answers)) })
}

table Mistake | answers: Str                            | reason: Str {
  format      | "foursomes|"                            | "Nothing matches that. The choices are: singles; fourball; quit"
  stray_t     | "t|"                                    | "Nothing matches that. The choices are: singles; fourball; quit"
  no_name     | "s| |"                                  | "A player needs a printable name."
  same_name   | "s|Ann|1|ann|"                          | "ann is already in this match. Add an initial to tell two players apart."
  index       | "s|Ann|-2|"                             | "Write an index like 12.4, up to 54.0, or like +2.3 for a plus handicap."
  two_courses | "s|A|1|B|2|kings|"                      | "That could be any of: Kingsmoor Old; Kingsmoor New"
  two_tees    | "s|A|1|B|2|heath|yel|"                  | "That could be any of: Yellow; Winter Yellow"
  other_tee   | "s|A|1|B|2|k new|blue|"                 | "Nothing matches that. The choices are: White; Red"
  own_tee     | "s|Ann|14.0|Bob|10.0|heath|each|red|w|" | "That could be any of: White; Winter Yellow; Yellow"
  not_in_play | "s|Ann|14.0|Bob|10.0|heath|each|red|white|yellow|" | "Nothing matches that. The choices are: Red; White"
  part_word   | "s|Ann|14.0|Bob|10.0|heath|each|red|white|eac|" | "Nothing matches that. The choices are: Red; White"
  no_source   | "s|A|1|B|2|heath|each|white|red||"      | "That could be any of: White; Red"
}

test "a pipe stops at its first mistake, with no card" with scenarios {
  mistake = each(Mistake.all)
  with_tool(() => {
    expect refusal(answer("{mistake.answers}{singles}")) == mistake.reason
  })
}

test "the cards before a mistake in a pipe are still printed" with scenarios {
  mistake = each(Mistake.all)
  with_tool(() => {
    run = answer("{fourball}{mistake.answers}{singles}")
    expect (run.exit_code, run.stdout) == (1, answer(fourball).stdout)
  })
}

test "a pipe that ends at any question within a match fails, with no card" with scenarios {
  answers = fourball.split_text("|")
  count = each(1..answers.size - 1)
  with_tool(() => { expect_to_end_early(answer("{answers[..count].join("|")}|")) })
}

test "input that ends early or isn't text" with scenarios {
  with_tool(() => {
    expect_to_end_early(answer("singles|Ann|"))
    expect run_command("courses.csv", input: [0xff, '\n']).stderr.contains("isn't UTF-8")
  })
}

test "a course file that's missing or has a bad tee" with scenarios {
  with_tool(() => {
    expect run_command("x")
      == CommandResult { exit_code: 2, stderr: "strokes: \"x\": no such file or folder\n" }
    expect run_command("bad.csv") == CommandResult {
      exit_code: 2,
      stderr: "strokes: in the course file, line 2: the stroke indexes must use each of 1 to 18 "
        + "once, but they leave out 18\n",
    }
  })
}

test "a bad command line, or a course file that isn't UTF-8" with scenarios {
  arguments = each("", "courses.csv courses.csv", "--tee courses.csv", "latin1.csv")
  with_tool(() => {
    scenarios.write_file("latin1.csv", sample_courses.replace("Old", [0xd6, 'l', 'd']))
    run = run_command(arguments, input: piped(singles))
    expect (run.exit_code, run.stdout) == (2, "")
  })
}

test "a card that can't be written is reported" with scenarios {
  with_tool(() => {
    process = start_command("courses.csv")
    process.close_output()
    process.type_text(piped(singles))
    expect process.wait_for_exit(1m) == 3
  })
}

test "at a terminal, a mistake is asked about again" with scenarios {
  with_tool(() => {
    app = start_at_terminal()
    press(app, "s|Ann|124|", "Write an index like 12.4")
    press(app, "12.4|Bob|0|zzz|", "Nothing matches that.")
    press(app, "heath|white|", "Ann      12.4      15       15  receives 15")
  })
}

test "at a terminal, a part of quit is asked about again, but quit can be chosen in a menu"
    with scenarios {
  with_tool(() => {
    app = start_at_terminal()
    press(app, "it|", "Nothing matches that.")
    open_menu(app, "u")
    press(app, "t", "Which one? t")
    type_keys(app, "|")
    expect app.wait_for_exit(1s) == 0
  })
}

test "at a terminal, a blank or repeated name is asked for again" with scenarios {
  with_tool(() => {
    app = start_at_terminal()
    press(app, "s| |", "A player needs a printable name.")
    press(app, "Ann|12.4|ANN|", "ANN is already in this match.")
    press(app, "Bob|0|heath|white|", "Bob       0.0       0        0  none")
    expect screen(app).contains("Ann      12.4      15       15  receives 15")
  })
}

test "Ctrl-C stops the program, at a question or in a menu" with scenarios {
  is_in_menu = each(false, true)
  with_tool(() => {
    app = start_at_course_question()
    if is_in_menu { open_menu(app, "") }
    type_keys(app, control_c)
    expect app.wait_for_exit(1s) == 130
  })
}

// A menu is left in the same way whether or not something has been typed to narrow it.
type Place = question | menu | narrowed_menu

fn go_to(place: Place, app: HostProcess, ambiguous: Str) {
  if place is not :question { open_menu(app, ambiguous) }
  if place is :narrowed_menu { press(app, "g", "Which one? g") }
}

fn end_input(app: HostProcess, is_by_key: Bool) {
  if is_by_key { type_keys(app, control_d) } else { app.close_input() }
}

test "input that ends within a match is a failure, at a question or in a menu" with scenarios {
  place = each(Place.all)
  is_by_key = each(true, false)
  with_tool(() => {
    app = start_at_course_question()
    go_to(place, app, "kings")
    end_input(app, is_by_key)
    expect app.wait_for_exit(1s) == 1
    expect screen(app).contains("strokes: the input ended in the middle of a match")
  })
}

test "input that ends between matches is a normal end, at a question or in a menu" with scenarios {
  place = each(Place.all)
  is_by_key = each(true, false)
  with_tool(() => {
    app = start_at_course_question()
    press(app, "heath|white|", "White tee")
    go_to(place, app, "l")
    end_input(app, is_by_key)
    expect app.wait_for_exit(1s) == 0
  })
}

test "in a menu, the first of Ctrl-C and Ctrl-D decides the exit code" with scenarios {
  (keys, exit_code) = each((control_c + control_d, 130), (control_d + control_c, 1))
  with_tool(() => {
    app = start_at_course_question()
    open_menu(app, "kings")
    type_keys(app, keys)
    expect app.wait_for_exit(1s) == exit_code
  })
}

test "while another program has the cards, the terminal is never taken over" with scenarios {
  with_tool(() => {
    app = start_command("courses.csv", has_piped_output: true, has_terminal: true)
    press(app, "s|Ann|+2.3|Bob|12.4|kings|", "That could be")
    type_keys(app, "heath|wh|{fourball}|quit|")
    expect app.wait_for_exit(1s) == 0
    expect app.stdout() == answer(singles + fourball).stdout
    expect not app.terminal_output().contains(escape)

    // It's asked once for each card and for quit, and again after the blank line.
    expect app.terminal_output().count("Match (") == 4
  })
}
