// Works out a card the slow way that a secretary would, from the rules in README.md, for tests. It
// shares no code with the program, and has to stay that way.
import ./printed { Card, Grid, Row, Summary }

pub data Tee {
  course: Text,
  name: Text,
  rating_tenths: Int,
  slope: Int,
  par: Int,
  stroke_indexes: List<Int>,
}

pub data Golfer { name: Text, index_tenths: Int }

// Writes a number of tenths as a golfer would, with a + for one that's below zero.
pub fn tenths_text(tenths: Int) -> Text {
  "{if tenths < 0 { "+" } else { "" }}{tenths.abs() / 10}.{tenths.abs() % 10}"
}

// Counts up to the whole number that's nearest the fraction. A half goes up.
fn rounded(numerator: Int, denominator: Int) -> Int {
  var whole = -200
  while 2 * numerator >= (2 * whole + 1) * denominator { whole += 1 }
  whole
}

// Deals the strokes out one at a time.
fn deal(total: Int, stroke_indexes: [Int]) -> List<Int> {
  var dealt = List.filled(18, 0)
  for turn in 0..total.abs() {
    index = if total > 0 { 1 + turn % 18 } else { 18 - turn % 18 }
    hole = stroke_indexes.find(index) else panic("every index is on the card")
    dealt[hole] += total.sign()
  }

  dealt
}

fn played_off(handicaps: [Int]) -> Int {
  in_order = handicaps.sorted()
  plus_count = handicaps.count(handicap => handicap < 0)
  if plus_count == 0 { return in_order[0] }
  if plus_count == handicaps.size { in_order[plus_count - 1] } else { 0 }
}

pub fn card(tee: Tee, golfers: [Golfer]) -> Card {
  (title, allowance) = if golfers.size == 2 { ("Singles", 100) } else { ("Fourball", 90) }
  course = golfers.map(golfer => {
    rounded(golfer.index_tenths * tee.slope + (tee.rating_tenths - 10 * tee.par) * 113, 1130)
  })

  playing = course.map(handicap => rounded(handicap * allowance, 100))
  players = List.filled_by(golfers.size, at => Summary {
    name: golfers[at].name,
    index_tenths: golfers[at].index_tenths,
    course: course[at],
    playing: playing[at],
    total: playing[at] - played_off(playing),
  })

  Card {
    heading: [
      "{title} at {tee.course}, {tee.name} tee",
      "Rating {tenths_text(tee.rating_tenths)}, slope {tee.slope}, par {tee.par}, "
        + "allowance {allowance}%",
    ],
    front: grid("Out", 0, tee, players),
    back: grid("In", 9, tee, players),
    players,
  }
}

fn grid(title: Str, start: Int, tee: Tee, players: [Summary]) -> Grid {
  Grid {
    holes: List.filled_by(9, at => start + at + 1),
    title,
    stroke_indexes: tee.stroke_indexes[start..start + 9],
    rows: players.map(player => {
      strokes = copy deal(player.total, tee.stroke_indexes)[start..start + 9]
      Row { name: player.name, subtotal: strokes.sum(), strokes }
    }),
  }
}
