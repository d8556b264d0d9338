// These tests run the real main on a simulated machine.
import server/scenarios { CommandResult, run_command, start_command }

const sample_courses: [u8] = embed "../courses.csv"
const bad_courses = """
  course,tee,rating,slope,par,stroke indexes
  Heath,White,72.4,131,72,1 2 3 4 5 6 7 8 9 10 11 12 13 14 15 16 17 17
  """

fn with_tool(scene: fn()) {
  files: [(Str, [u8])] = [("courses.csv", sample_courses), ("bad.csv", bad_courses.bytes)]
  scenarios.run(main, autostart: false, files: files, scene)
}

// Pipes in the answers, which are written here with a | after each in place of a line break.
fn answer(answers: Str) -> CommandResult {
  run_command("courses.csv", input: answers.replace("|", "\n"))
}

const singles = "singles|Ann|+2.3|Bob|12.4|heath|wh|"
const fourball = "f|Ann|+2.3|Bob|12.4|Cat|28|Dee|5.0|king old|blue|"

test "a singles match, from the questions to the card" with scenarios {
  with_tool(() => {
    run = answer(singles)
    expect run.exit_code == 0
    expect run.stderr.lines() == [
      "Match (singles, fourball or quit): singles",
      "Player 1: Ann",
      "Handicap index for Ann: +2.3",
      "Player 2: Bob",
      "Handicap index for Bob: 12.4",
      "Course: heath",
      "Tee at Heatherdown Links: wh",
      "Match (singles, fourball or quit): ",
    ]
    expect run.stdout.lines()[1..7] == [
      "Singles at Heatherdown Links, White tee",
      "Rating 72.4, slope 131, par 72, allowance 100%",
      "",
      "Player  Index  Course  Playing  Strokes",
      "Ann      +2.3      +2       +2  gives back 2",
      "Bob      12.4      15       15  receives 15",
    ]
  })
}

test "a fourball" with scenarios {
  with_tool(() => {
    expect answer(fourball).stdout.lines()[1..9] == [
      "Fourball at Kingsmoor Old, Blue tee",
      "Rating 74.6, slope 140, par 71, allowance 90%",
      "",
      "Player  Index  Course  Playing  Strokes",
      "Ann      +2.3       1        1  none",
      "Bob      12.4      19       17  receives 16",
      "Cat      28.0      38       34  receives 33",
      "Dee       5.0      10        9  receives 8",
    ]
  })
}

test "matches follow one another until quit" with scenarios {
  with_tool(() => {
    run = answer("{singles}|{fourball}||q|{singles}")
    expect run.exit_code == 0
    expect run.stdout == answer(singles).stdout + answer(fourball).stdout
  })
}

table Mistake | answers: Str            | reason: Str {
  format      | "foursomes|"            | "Nothing matches that. The choices are: singles; fourball; quit"
  no_name     | "s| |"                  | "A player needs a printable name."
  same_name   | "s|Ann|1|ann|"          | "ann is already in this match. Add an initial to tell two players apart."
  index       | "s|Ann|-2|"             | "Write an index like 12.4, up to 54.0, or like +2.3 for a plus handicap."
  two_courses | "s|A|1|B|2|kings|"      | "That could be any of: Kingsmoor Old; Kingsmoor New"
  two_tees    | "s|A|1|B|2|heath|yel|"  | "That could be any of: Yellow; Winter Yellow"
  other_tee   | "s|A|1|B|2|k new|blue|" | "Nothing matches that. The choices are: White; Red"
}

test "a pipe stops at its first mistake, with no card" with scenarios {
  mistake = each(Mistake.all)
  with_tool(() => {
    run = answer("{mistake.answers}{singles}")
    expect (run.exit_code, run.stdout) == (1, "")
    expect run.stderr.ends_with(
      "\n{mistake.reason}\nstrokes: stopped at an answer that can't be used\n"
    )
  })
}

test "input that ends early or isn't text" with scenarios {
  with_tool(() => {
    run = answer("singles|Ann|")
    expect (run.exit_code, run.stdout) == (1, "")
    expect run.stderr.ends_with("\nstrokes: the input ended in the middle of a match\n")
    expect run_command("courses.csv", input: [0xff, '\n']).stderr.contains("isn't UTF-8")
  })
}

test "a course file that's missing or has a bad tee" with scenarios {
  with_tool(() => {
    expect run_command("x")
      == CommandResult { exit_code: 2, stderr: "strokes: \"x\": no such file or folder\n" }
    expect run_command("bad.csv") == CommandResult {
      exit_code: 2,
      stderr: "strokes: in the course file, line 2: the stroke indexes must use each of 1 to 18 "
        + "once, but they leave out 18\n",
    }
  })
}

test "a card that can't be written is reported" with scenarios {
  with_tool(() => {
    process = start_command("courses.csv")
    process.close_output()
    process.type_text(singles.replace("|", "\n"))
    expect process.wait_for_exit(1m) == 3
  })
}
