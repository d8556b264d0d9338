// Matches in which the players have their own tees, and go by one list of stroke indexes.
import server/scenarios
import ../main { with_tool }
import ../printed
import ../samples { red_and_white }
import ./pipe_helpers { answer, holes_with, read_card, workings }
import ./terminal_helpers {
  down, expect_asked, menu_rows, open_menu, press, screen, start_at_course_question,
  start_at_terminal,
}

test "a mixed match, from the questions to the card" with scenarios {
  with_tool(() => {
    run = answer("{red_and_white}red|")
    expect run.exit_code == 0
    expect run.stderr.lines()[6..] == [
      "Tee at Heatherdown Links (or each): each",
      "Tee for Ann: red",
      "Tee for Bob: white",
      "Stroke indexes from (or each): red",
      "Match (singles, fourball or quit): ",
    ]
    expect run.stdout.lines()[1..9] == [
      "Singles at Heatherdown Links, mixed tees",
      "Red tee: rating 73.0, slope 128, par 73",
      "White tee: rating 72.4, slope 131, par 72",
      "Allowance 100%, stroke indexes from Red",
      "",
      "Player  Tee    Index  Course  For par  Playing  Strokes",
      "Ann     Red     14.0      16        1       17  receives 5",
      "Bob     White   10.0      12        0       12  none",
    ]
    expect holes_with(printed.read_card(run.stdout), 0, 1) == [1, 4, 7, 12, 14]
    expect holes_with(read_card("{red_and_white}white|"), 0, 1) == [2, 4, 7, 12, 16]
  })
}

test "tees with the same stroke indexes need no more questions" with scenarios {
  with_tool(() => {
    run = answer("singles|Ann|10.0|Bob|10.0|heath|EACH|white|yellow|")
    expect run.exit_code == 0
    expect run.stderr.ends_with("Tee for Bob: yellow\nMatch (singles, fourball or quit): \n")
    card = printed.read_card(run.stdout)
    expect card.heading.last() == "Allowance 100%, stroke indexes from White"
    expect workings(card) == [(12, 0, 12, 3), (9, 0, 9, 0)]
    expect holes_with(card, 0, 1) == [2, 4, 12]
  })
}

test "a fourball from three tees" with scenarios {
  with_tool(() => {
    card = read_card("f|Ann|12.4|Bob|8.0|Cy|20.0|Di|30.0|heath|each|red|winter|white|red|red|")
    expect card.heading == [
      "Fourball at Heatherdown Links, mixed tees",
      "Red tee: rating 73.0, slope 128, par 73",
      "Winter Yellow tee: rating 67.8, slope 118, par 70",
      "White tee: rating 72.4, slope 131, par 72",
      "Allowance 90%, stroke indexes from Red",
    ]
    expect workings(card) == [(14, 3, 16, 11), (6, 0, 5, 0), (24, 2, 24, 19), (34, 3, 34, 29)]
    expect holes_with(card, 2, 2) == [4]
  })
}

test "strokes for par can leave a plus handicap with nothing to give back" with scenarios {
  with_tool(() => {
    card = read_card("singles|Ann|+1.0|Bob|6.0|heath|each|red|winter yellow|red|")
    expect workings(card) == [(-1, 3, 2, 0), (4, 0, 4, 2)]
    expect holes_with(card, 0, 0).size == 18
    expect holes_with(card, 1, 1) == [4, 14]
  })
}

test "a plus handicap gives back by the match's stroke indexes, not her tee's" with scenarios {
  with_tool(() => {
    card = read_card("singles|Ann|+3.0|Bob|2.0|heath|each|red|white|white|")
    expect workings(card) == [(-3, 1, -2, -2), (3, 0, 3, 3)]
    expect holes_with(card, 0, -1) == [6, 15]
    expect holes_with(card, 1, 1) == [2, 4, 12]
  })
}

test "if each player picks the same tee, the card is that tee's own" with scenarios {
  with_tool(() => {
    run = answer("singles|Ann|+2.3|Bob|17|heath|each|white|white|")
    expect run.exit_code == 0
    expect run.stdout == answer("singles|Ann|+2.3|Bob|17|heath|white|").stdout
    expect run.stdout.lines()[1..7] == [
      "Singles at Heatherdown Links, White tee",
      "Rating 72.4, slope 131, par 72, allowance 100%",
      "",
      "Player  Index  Course  Playing  Strokes",
      "Ann      +2.3      +2       +2  gives back 2",
      "Bob      17.0      20       20  receives 20",
    ]
  })
}

test "yellow picks Winter Yellow's stroke indexes if Yellow isn't in play" with scenarios {
  with_tool(() => {
    expect read_card("s|Ann|1|Bob|9|heath|each|red|winter|yellow|").heading.last()
      == "Allowance 100%, stroke indexes from Winter Yellow"
  })
}

test "at a terminal, the stroke indexes can only come from a tee in play" with scenarios {
  with_tool(() => {
    app = start_at_terminal()
    press(app, red_and_white, "Stroke indexes from (or each):")
    press(app, "yellow|", "Nothing matches that. The choices are: Red; White")
    expect_asked(app, "Stroke indexes from (or each):", times: 2)
    open_menu(app, "")
    expect menu_rows(app) == ["Red", "White"]
    press(app, "{down}|", "Allowance 100%, stroke indexes from White")
  })
}

test "a player's own tee has Tab, a menu and another try" with scenarios {
  with_tool(() => {
    app = start_at_course_question()
    press(app, "heath|each|blue|", "Nothing matches that.")
    press(app, "wh\t", "Tee for Ann: White")
    open_menu(app, "|yel")
    expect menu_rows(app) == ["Yellow", "Winter Yellow"]
    press(app, "{down}|", "Bob     Winter Yellow   12.4      11        0       11  receives 11")
    expect screen(app).contains("Ann     White           +2.3      +2        2        0  none")
  })
}
