// Answers that can't be used, which stop a pipe and are asked for again at a terminal.
import server/scenarios
import ../main { with_tool }
import ../samples { fourball, singles }
import ./pipe_helpers { answer, refusal }
import ./terminal_helpers { press, screen, start_at_terminal }

table Mistake | answers: Str                            | reason: Str {
  format      | "foursomes|"                            | "Nothing matches that. The choices are: singles; fourball; quit"
  stray_t     | "t|"                                    | "Nothing matches that. The choices are: singles; fourball; quit"
  no_name     | "s| |"                                  | "A player needs a printable name."
  same_name   | "s|Ann|1|ann|"                          | "ann is already in this match. Add an initial to tell two players apart."
  index       | "s|Ann|-2|"                             | "Write an index like 12.4, up to 54.0, or like +2.3 for a plus handicap."
  two_courses | "s|A|1|B|2|kings|"                      | "That could be any of: Kingsmoor Old; Kingsmoor New"
  two_tees    | "s|A|1|B|2|heath|yel|"                  | "That could be any of: Yellow; Winter Yellow"
  other_tee   | "s|A|1|B|2|k new|blue|"                 | "Nothing matches that. The choices are: White; Red"
  own_tee     | "s|Ann|14.0|Bob|10.0|heath|each|red|w|" | "That could be any of: White; Winter Yellow; Yellow"
  not_in_play | "s|Ann|14.0|Bob|10.0|heath|each|red|white|yellow|" | "Nothing matches that. The choices are: Red; White"
  part_word   | "s|Ann|14.0|Bob|10.0|heath|each|red|white|eac|" | "Nothing matches that. The choices are: Red; White"
  no_source   | "s|A|1|B|2|heath|each|white|red||"      | "That could be any of: White; Red"
}

test "a pipe stops at its first mistake, with no card" with scenarios {
  mistake = each(Mistake.all)
  with_tool(() => {
    expect refusal(answer("{mistake.answers}{singles}")) == mistake.reason
  })
}

test "the cards before a mistake in a pipe are still printed" with scenarios {
  mistake = each(Mistake.all)
  with_tool(() => {
    run = answer("{fourball}{mistake.answers}{singles}")
    expect (run.exit_code, run.stdout) == (1, answer(fourball).stdout)
  })
}

test "at a terminal, a mistake is asked about again" with scenarios {
  with_tool(() => {
    app = start_at_terminal()
    press(app, "s|Ann|124|", "Write an index like 12.4")
    press(app, "12.4|Bob|0|zzz|", "Nothing matches that.")
    press(app, "heath|white|", "Ann      12.4      15       15  receives 15")
  })
}

test "at a terminal, a blank or repeated name is asked for again" with scenarios {
  with_tool(() => {
    app = start_at_terminal()
    press(app, "s| |", "A player needs a printable name.")
    press(app, "Ann|12.4|ANN|", "ANN is already in this match.")
    press(app, "Bob|0|heath|white|", "Bob       0.0       0        0  none")
    expect screen(app).contains("Ann      12.4      15       15  receives 15")
  })
}
