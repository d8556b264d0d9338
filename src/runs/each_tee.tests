// Cards on which each player goes by their own tee's stroke indexes.
import server/scenarios
import ../main { with_tool }
import ../printed
import ../samples { red_and_white }
import ./pipe_helpers { answer, holes_with, playing_handicaps, read_card, workings }

test "by each tee's stroke indexes, from the question to the card" with scenarios {
  with_tool(() => {
    run = answer("{red_and_white}each|")
    expect run.exit_code == 0
    expect run.stderr.lines()[9..]
      == ["Stroke indexes from (or each): each", "Match (singles, fourball or quit): "]
    card = printed.read_card(run.stdout)
    expect card.heading[3] == "Allowance 100%, stroke indexes from each tee"
    expect workings(card) == [(16, 1, 17, 5), (12, 0, 12, 0)]
    expect holes_with(card, 0, 1) == [1, 4, 7, 12, 14]
    expect card.front.index_rows == [
      printed.IndexRow { label: "Red index", stroke_indexes: [5, 9, 17, 1, 7, 15, 3, 13, 11] },
      printed.IndexRow { label: "White index", stroke_indexes: [7, 3, 15, 1, 11, 17, 5, 13, 9] },
    ]
  })
}

test "with each, the second player receives by his own tee" with scenarios {
  with_tool(() => {
    card = read_card("singles|Ann|6.0|Bob|10.0|heath|each|red|white|EACH|")
    expect playing_handicaps(card) == [8, 12]
    expect holes_with(card, 0, 0).size == 18
    expect holes_with(card, 1, 1) == [2, 4, 12, 16]
  })
}

test "with each, a plus handicap gives back by her own tee" with scenarios {
  with_tool(() => {
    card = read_card("singles|Ann|+3.0|Bob|2.0|heath|each|red|white|each|")
    expect playing_handicaps(card) == [-2, 3]
    expect holes_with(card, 0, -1) == [3, 11]
    expect holes_with(card, 1, 1) == [2, 4, 12]
  })
}

test "with each, second strokes go by the player's own tee too" with scenarios {
  with_tool(() => {
    card = read_card("singles|Ann|28.0|Bob|10.0|heath|each|red|white|each|")
    expect (card.players[0].playing, card.players[0].total) == (33, 21)
    expect holes_with(card, 0, 2) == [4, 7, 14]
    expect holes_with(card, 0, 1).size == 15
  })
}

test "with each, a fourball from three tees has three rows of stroke indexes" with scenarios {
  with_tool(() => {
    card = read_card("f|Ann|12.4|Bob|10.0|Cy|9.0|Di|18.0|heath|each|red|yellow|white|red|each|")
    for grid in [card.front, card.back] {
      expect grid.index_rows.map(row => row.label) == ["Red index", "Yellow index", "White index"]
    }

    expect playing_handicaps(card) == [14, 8, 10, 19]
    expect holes_with(card, 0, 1) == [1, 4, 7, 10, 12, 14]
    expect holes_with(card, 1, 0).size == 18
    expect holes_with(card, 2, 1) == [4, 12]
    expect holes_with(card, 3, 1) == [1, 2, 4, 5, 7, 9, 10, 12, 13, 14, 16]
  })
}
