// Matches in which everyone plays the same tee.
import server/scenarios
import ../main { with_tool }
import ../samples { fourball, singles }
import ./pipe_helpers { answer }

test "a singles match, from the questions to the card" with scenarios {
  with_tool(() => {
    run = answer(singles)
    expect run.exit_code == 0
    expect run.stderr.lines() == [
      "Match (singles, fourball or quit): singles",
      "Player 1: Ann",
      "Handicap index for Ann: +2.3",
      "Player 2: Bob",
      "Handicap index for Bob: 12.4",
      "Course: heath",
      "Tee at Heatherdown Links (or each): wh",
      "Match (singles, fourball or quit): ",
    ]
    expect run.stdout.lines()[1..7] == [
      "Singles at Heatherdown Links, White tee",
      "Rating 72.4, slope 131, par 72, allowance 100%",
      "",
      "Player  Index  Course  Playing  Strokes",
      "Ann      +2.3      +2       +2  gives back 2",
      "Bob      12.4      15       15  receives 15",
    ]
  })
}

test "a fourball" with scenarios {
  with_tool(() => {
    expect answer(fourball).stdout.lines()[1..9] == [
      "Fourball at Kingsmoor Old, Blue tee",
      "Rating 74.6, slope 140, par 71, allowance 90%",
      "",
      "Player  Index  Course  Playing  Strokes",
      "Ann      +2.3       1        1  none",
      "Bob      12.4      19       17  receives 16",
      "Cat      28.0      38       34  receives 33",
      "Dee       5.0      10        9  receives 8",
    ]
  })
}
