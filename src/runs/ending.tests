// How a run ends: by quit, by the end of its input or by Ctrl-C.
import random
import server/scenarios { HostProcess, run_command }
import ../main { with_tool }
import ../samples { fourball, red_and_white, singles }
import ./pipe_helpers { answer, expect_to_end_early }
import ./terminal_helpers {
  control_c, control_d, open_menu, press, screen, start_at_course_question, start_at_terminal,
  type_keys,
}

// These can spell parts of quit in any order, and can't pick a kind of match.
const quit_letters: List<Text> = ["q", "u", "i", "t", "Q", "U", "T", "ú", " "]

// A menu is left in the same way whether or not something has been typed to narrow it.
type Place = question | menu | narrowed_menu

fn go_to(place: Place, app: HostProcess, ambiguous: Str) {
  if place is not :question { open_menu(app, ambiguous) }
  if place is :narrowed_menu { press(app, "g", "Which one? g") }
}

fn end_input(app: HostProcess, is_by_key: Bool) {
  if is_by_key { type_keys(app, control_d) } else { app.close_input() }
}

test "matches follow one another until quit" with scenarios {
  with_tool(() => {
    run = answer("{singles}|{fourball}||q|{singles}")
    expect run.exit_code == 0
    expect run.stdout == answer(singles).stdout + answer(fourball).stdout
  })
}

test "a capital Q is enough to quit" with scenarios {
  with_tool(() => { expect answer("Q|").exit_code == 0 })
}

test "only the start of quit ends a run with nothing to report" (seed: u64) with scenarios {
  var rng = random.new(seed), typed = ""
  if rng.below(2) == 0 { typed.add(["q", "QU", "Qui", "quiT"][rng.below(4)]) }
  for _ in 0..rng.below(4) { typed.add(quit_letters[rng.below(quit_letters.size)]) }
  with_tool(() => {
    run = answer("{typed}|{singles}")
    if typed.is_blank() {
      expect (run.exit_code, run.stdout) == (0, answer(singles).stdout)
    } else {
      is_quit = typed.trim().lower_ascii() is "q" | "qu" | "qui" | "quit"
      expect (run.exit_code, run.stdout) == (if is_quit { 0 } else { 1 }, "")
    }
  })
}

test "at a terminal, a part of quit is asked about again, but quit can be chosen in a menu"
    with scenarios {
  with_tool(() => {
    app = start_at_terminal()
    press(app, "it|", "Nothing matches that.")
    open_menu(app, "u")
    press(app, "t", "Which one? t")
    type_keys(app, "|")
    expect app.wait_for_exit(1s) == 0
  })
}

test "a pipe that ends at any question within a match fails, with no card" with scenarios {
  answers = fourball.split_text("|")
  count = each(1..answers.size - 1)
  with_tool(() => { expect_to_end_early(answer("{answers[..count].join("|")}|")) })
}

test "a pipe that ends at any question about mixed tees fails, with no card" with scenarios {
  answers = red_and_white.trim_suffix(each("", "white|", "red|white|"))
  with_tool(() => { expect_to_end_early(answer(answers)) })
}

test "input that ends early or isn't text" with scenarios {
  with_tool(() => {
    expect_to_end_early(answer("singles|Ann|"))
    expect run_command("courses.csv", input: [0xff, '\n']).stderr.contains("isn't UTF-8")
  })
}

test "input that ends within a match is a failure, at a question or in a menu" with scenarios {
  place = each(Place.all)
  is_by_key = each(true, false)
  with_tool(() => {
    app = start_at_course_question()
    go_to(place, app, "kings")
    end_input(app, is_by_key)
    expect app.wait_for_exit(1s) == 1
    expect screen(app).contains("strokes: the input ended in the middle of a match")
  })
}

test "input that ends between matches is a normal end, at a question or in a menu" with scenarios {
  place = each(Place.all)
  is_by_key = each(true, false)
  with_tool(() => {
    app = start_at_course_question()
    press(app, "heath|white|", "White tee")
    go_to(place, app, "l")
    end_input(app, is_by_key)
    expect app.wait_for_exit(1s) == 0
  })
}

test "Ctrl-C stops the program, at a question or in a menu" with scenarios {
  is_in_menu = each(false, true)
  with_tool(() => {
    app = start_at_course_question()
    if is_in_menu { open_menu(app, "") }
    type_keys(app, control_c)
    expect app.wait_for_exit(1s) == 130
  })
}

test "in a menu, the first of Ctrl-C and Ctrl-D decides the exit code" with scenarios {
  (keys, exit_code) = each((control_c + control_d, 130), (control_d + control_c, 1))
  with_tool(() => {
    app = start_at_course_question()
    open_menu(app, "kings")
    type_keys(app, keys)
    expect app.wait_for_exit(1s) == exit_code
  })
}
