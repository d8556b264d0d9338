// Whole runs on drawn courses and players, compared with cards that are worked out by hand.
import random
import server/scenarios
import ../by_hand { Golfer, tenths_text }
import ../main { with_courses }
import ../printed
import ../samples { draw, list_text, rising_list }
import ./pipe_helpers { answer }

// The names start and contain one another, and courses have tees of the same name. Some tees share
// their stroke indexes.
fn draw_tees(edit rng: random.Rng) -> List<by_hand.Tee> {
  var tees = List<by_hand.Tee>()
  for course in ["North", "North West", "Château, Old"] {
    var stroke_indexes = rising_list
    for name in ["White", "Winter White", "Red", "Blue"] {
      if rng.below(3) > 0 { rng.shuffle(edit stroke_indexes) }
      par = draw(edit rng, 54, 108)
      rating_tenths = min(10 * par + draw(edit rng, -60, 60), 1100)
      slope = draw(edit rng, 55, 155)
      tees.push(by_hand.Tee { course, name, rating_tenths, slope, par, stroke_indexes })
    }
  }

  rng.shuffle(edit tees)
  tees.truncate(draw(edit rng, 1, tees.size))
  tees
}

// Writes the columns in any order.
fn draw_file(edit rng: random.Rng, tees: [by_hand.Tee]) -> Text {
  var rows: List<List<Text>> = [["course", "tee", "rating", "slope", "par", "stroke indexes"]]
  for tee in tees {
    rating = tenths_text(tee.rating_tenths)
    indexes = list_text(tee.stroke_indexes)
    rows.push(["\"{tee.course}\"", tee.name, rating, "{tee.slope}", "{tee.par}", indexes])
  }

  var columns = [0, 1, 2, 3, 4, 5]
  rng.shuffle(edit columns)
  rows.map(row => columns.map(column => row[column]).join(",") + "\n").join("")
}

// The same people come back with new indexes. Half the matches are near scratch, to mix plus
// handicaps with the others.
fn draw_golfers(edit rng: random.Rng) -> List<Golfer> {
  var names: List<Text> = ["Ann", "Ann Lee", "Bob", "Seán", "quit"]
  rng.shuffle(edit names)
  widest = if rng.below(2) == 0 { 60 } else { 540 }
  names[..2 * draw(edit rng, 1, 2)].map(name => Golfer {
    name,
    index_tenths: draw(edit rng, -widest, widest),
  })
}

// Adds the answers that pick a course and tees, and returns the card that they should give.
fn draw_card(
  edit rng: random.Rng,
  edit answers: Text,
  tees: [by_hand.Tee],
  golfers: [Golfer],
) -> printed.Card {
  tee = tees[rng.below(tees.size)]
  at_course = tees.filter(other => other.course == tee.course)
  if at_course.size == 1 or rng.below(2) == 0 {
    answers.add("{tee.course}|{tee.name}|")
    return by_hand.card(golfers, golfers.map(_ => tee), tee)
  }

  own = golfers.map(_ => at_course[rng.below(at_course.size)])
  answers.add("{tee.course}|each|{own.map(picked => picked.name).join("|")}|")
  if Set.of(own.map(picked => picked.stroke_indexes)).size == 1 {
    return by_hand.card(golfers, own, own[0])
  }

  by_each = by_hand.card(golfers, own, none)
  if rng.below(2) == 0 and by_hand.follows_handicaps(by_each) and by_hand.is_even(by_each) {
    answers.add("each|")
    return by_each
  }

  source = own[rng.below(own.size)]
  answers.add("{source.name}|")
  by_hand.card(golfers, own, source)
}

test "every card of a run is the one that's worked out by hand" (seed: u64) with scenarios {
  var rng = random.new(seed), answers = "", expected = List<printed.Card>()
  tees = draw_tees(edit rng)
  for _ in 0..10 {
    golfers = draw_golfers(edit rng)
    answers.add(if golfers.size == 2 { "singles|" } else { "fourball|" })
    for golfer in golfers {
      answers.add("{golfer.name}|{tenths_text(golfer.index_tenths)}|")
    }

    expected.push(draw_card(edit rng, edit answers, tees, golfers))
  }

  with_courses(draw_file(edit rng, tees).bytes, () => {
    run = answer(answers)
    expect run.exit_code == 0
    expect run.stdout.split_text("\n\n\n").map(card => printed.read_card(card)) == expected
  })
}
