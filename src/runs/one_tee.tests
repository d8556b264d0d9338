// Matches in which everyone plays the same tee.
import server/scenarios { run_command }
import ../main { with_courses, with_tool }
import ../samples { ann_and_bob, course_file, fourball, singles, tee_row }
import ./pipe_helpers { answer, read_card }

test "a singles match, from the questions to the card" with scenarios {
  with_tool(() => {
    run = answer(singles)
    expect run.exit_code == 0
    expect run.stderr.lines() == [
      "Match (singles, fourball or quit): singles",
      "Player 1: Ann",
      "Handicap index for Ann: +2.3",
      "Player 2: Bob",
      "Handicap index for Bob: 12.4",
      "Course: heath",
      "Tee at Heatherdown Links (or each): wh",
      "Match (singles, fourball or quit): ",
    ]
    expect run.stdout.lines()[1..7] == [
      "Singles at Heatherdown Links, White tee",
      "Rating 72.4, slope 131, par 72, allowance 100%",
      "",
      "Player  Index  Course  Playing  Strokes",
      "Ann      +2.3      +2       +2  gives back 2",
      "Bob      12.4      15       15  receives 15",
    ]
  })
}

test "a fourball" with scenarios {
  with_tool(() => {
    expect answer(fourball).stdout.lines()[1..9] == [
      "Fourball at Kingsmoor Old, Blue tee",
      "Rating 74.6, slope 140, par 71, allowance 90%",
      "",
      "Player  Index  Course  Playing  Strokes",
      "Ann      +2.3       1        1  none",
      "Bob      12.4      19       17  receives 16",
      "Cat      28.0      38       34  receives 33",
      "Dee       5.0      10        9  receives 8",
    ]
  })
}

test "red picks Forward Tee Gold at a course with no Red tee" with scenarios {
  file = course_file([
    tee_row("Heath", "Yellow", "70.1,125,72"),
    tee_row("Heath", "Forward Tee Gold", "67.8,118,70"),
  ])
  with_courses(file.bytes, () => {
    card = read_card("singles|Ann|14.0|Bob|10.0|heath|red|")
    expect card.heading[0] == "Singles at Heath, Forward Tee Gold tee"
    expect card.players.map(player => (player.playing, player.total)) == [(12, 4), (8, 0)]
  })
}

test "answers can end with CR LF, and the last with nothing" with scenarios {
  with_tool(() => {
    run = run_command("courses.csv", input: ann_and_bob.trim_suffix("|").replace("|", "\r\n"))
    expect (run.exit_code, run.stdout) == (0, answer(ann_and_bob).stdout)
  })
}

test "an index can be typed with more or fewer zeros than the card shows" with scenarios {
  (typed, tenths) = each((".5", 5), ("5.", 50), ("007", 70), ("12.40", 124))
  with_tool(() => {
    expect read_card(ann_and_bob.replace("14.0", typed)).players[0].index_tenths == tenths
  })
}
