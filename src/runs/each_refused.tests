// When `each` is refused for the stroke indexes, and what the refusal says.
import random
import server/scenarios
import ../by_hand { Golfer, tenths_text }
import ../main { with_tool }
import ../printed
import ../samples { draw, red_list, white_list }
import ./pipe_helpers { answer, holes_with, playing_handicaps, read_card, refusal }
import ./terminal_helpers { card_on_screen, expect_asked, press, screen, start_at_terminal }

// By their own tees, Cy would receive 3, with one on hole 2, and Ann 4, with none there.
const fourball_against_handicaps =
  "f|Ann|11.0|Bob|10.0|Cy|10.0|Di|18.0|heath|each|red|yellow|white|red|"

const against_handicaps_reason =
  "With each, Cy would get more strokes than Ann on hole 2, off a lower handicap. Name one tee."

// By their own tees, Bob would be two strokes better off on hole 11, and level on holes 6 and 15.
const uneven_singles = "singles|Ann|+2.0|Bob|13.5|heath|each|red|white|"

fn uneven_reason(player: Str, other: Str, better_hole: Int, worse_hole: Int) -> Text {
  "With each, {player} would be two strokes better off against {other} on hole {better_hole} "
    + "than on hole {worse_hole}. Name one tee."
}

// Lists every refusal that names two players and two holes which show that the card is uneven.
fn true_uneven_reasons(card: printed.Card) -> List<Text> {
  var reasons = List<Text>()
  for a, player in card.players {
    for b, other in card.players {
      between = by_hand.strokes_between(card, a, b)
      for x in 0..18 {
        for y in 0..18 {
          if between[x] != between[y] + 2 { continue }
          reasons.push(uneven_reason(player.name, other.name, x + 1, y + 1))
        }
      }
    }
  }

  reasons
}

fn heatherdown(name: Str, rating_tenths: Int, slope: Int, par: Int, list: [Int]) -> by_hand.Tee {
  by_hand.Tee { course: "Heatherdown Links", name, rating_tenths, slope, par, stroke_indexes: list }
}

test "each is refused if a lower playing handicap would get more strokes on a hole" with scenarios {
  with_tool(() => {
    expect refusal(answer("{fourball_against_handicaps}each|red|")) == against_handicaps_reason
    expect playing_handicaps(read_card("{fourball_against_handicaps}red|")) == [12, 8, 11, 19]
  })
}

test "each is refused if the strokes between two players would be uneven" with scenarios {
  tees = "heath|each|red|yellow|red|yellow|"
  (answers, reason) = each(
    (uneven_singles, uneven_reason("Bob", "Ann", 11, 6)),
    ("f|Ann|11.2|Bob|20.6|Cy|23.2|Di|25.9|{tees}", uneven_reason("Di", "Cy", 18, 13)),
    ("f|Ann|5.1|Bob|22.4|Cy|25.2|Di|12.4|{tees}", uneven_reason("Di", "Cy", 2, 14)),
    (fourball_against_handicaps.replace("Cy|10.0", "Cy|11.0"), uneven_reason("Cy", "Ann", 2, 7)),
  )
  with_tool(() => { expect refusal(answer("{answers}each|red|")) == reason })
}

test "each is refused if two plus handicaps would give back on different holes" with scenarios {
  answers = "f|Ann|+5.0|Bob|+3.0|Cy|+2.0|Di|+4.0|heath|each|red|white|yellow|red|"
  with_tool(() => {
    card = read_card("{answers}red|")
    expect playing_handicaps(card) == [-4, -3, -4, -3]
    expect card.players.map(player => player.total) == [-1, 0, -1, 0]
    expect (holes_with(card, 0, -1), holes_with(card, 2, -1)) == ([11], [11])
    expect refusal(answer("{answers}each|")) == uneven_reason("Cy", "Ann", 11, 15)
  })
}

test "each is refused exactly when the card by hand would go against the handicaps or be uneven" (
  seed: u64,
) with scenarios {
  var rng = random.new(seed)
  red = heatherdown("Red", 730, 128, 73, red_list)
  white = heatherdown("White", 724, 131, 72, white_list)
  yellow = heatherdown("Yellow", 701, 125, 72, white_list)
  is_singles = rng.below(3) == 0
  var own: List<by_hand.Tee> = if is_singles { [red, white] } else { [red, red, white, yellow] }
  rng.shuffle(edit own)

  // Strokes are likeliest to go against close handicaps, on either side of scratch, and to be
  // uneven between those about 18 apart.
  best = draw(edit rng, -120, 60)
  worst = best + if rng.below(2) == 0 { 120 } else { 300 }
  names: List<Text> = ["Ann", "Bob", "Cy", "Di"]
  golfers =
    names[..own.size].map(name => Golfer { name, index_tenths: draw(edit rng, best, worst) })
  players = golfers.map(golfer => "{golfer.name}|{tenths_text(golfer.index_tenths)}").join("|")
  format = if is_singles { "s" } else { "f" }
  expected = by_hand.card(golfers, own, none)
  with_tool(() => {
    run = answer("{format}|{players}|heath|each|{own.map(tee => tee.name).join("|")}|each|")
    if not by_hand.follows_handicaps(expected) {
      expect refusal(run).contains("off a lower handicap")
    } else if not by_hand.is_even(expected) {
      expect true_uneven_reasons(expected).has(refusal(run))
    } else {
      expect (run.exit_code, printed.read_card(run.stdout)) == (0, expected)
    }
  })
}

test "at a terminal, a tee can be named after each is refused" with scenarios {
  with_tool(() => {
    app = start_at_terminal()
    press(app, fourball_against_handicaps, "Stroke indexes from (or each):")
    press(app, "each|", "With each, Cy would get more strokes than Ann on hole 2")
    expect_asked(app, "Stroke indexes from (or each):", times: 2)
    expect not screen(app).contains("Allowance")
    press(app, "white|", "Allowance 90%, stroke indexes from White")
  })
}

test "at a terminal, a tee can be named after each is refused as uneven" with scenarios {
  with_tool(() => {
    app = start_at_terminal()
    press(app, "{uneven_singles}each|", "With each, Bob would be two strokes")
    expect_asked(app, "Stroke indexes from (or each):", times: 2)
    press(app, "white|", "a stroke given back")
    card = card_on_screen(app)
    expect holes_with(card, 0, -1) == [15]
    expect (holes_with(card, 1, 0), holes_with(card, 1, 1).size) == ([6, 15], 16)
  })
}
