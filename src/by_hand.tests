// Works out a card the slow way that a secretary would, from the rules in README.md, for tests. It
// shares no code with the program, and has to stay that way.
import ./printed { Card, Grid, IndexRow, OwnTee, Row, Summary }

pub data Tee {
  course: Text,
  name: Text,
  rating_tenths: Int,
  slope: Int,
  par: Int,
  stroke_indexes: List<Int>,
}

pub data Golfer { name: Text, index_tenths: Int }

// Writes a number of tenths as a golfer would, with a + for one that's below zero.
pub fn tenths_text(tenths: Int) -> Text {
  "{if tenths < 0 { "+" } else { "" }}{tenths.abs() / 10}.{tenths.abs() % 10}"
}

// Counts up to the whole number that's nearest the fraction. A half goes up.
fn rounded(numerator: Int, denominator: Int) -> Int {
  var whole = -200
  while 2 * numerator >= (2 * whole + 1) * denominator { whole += 1 }
  whole
}

// Deals the strokes out one at a time.
fn deal(total: Int, stroke_indexes: [Int]) -> List<Int> {
  var dealt = List.filled(18, 0)
  for turn in 0..total.abs() {
    index = if total > 0 { 1 + turn % 18 } else { 18 - turn % 18 }
    hole = stroke_indexes.find(index) else panic("every index is on the card")
    dealt[hole] += total.sign()
  }

  dealt
}

fn played_off(handicaps: [Int]) -> Int {
  in_order = handicaps.sorted()
  plus_count = handicaps.count(handicap => handicap < 0)
  if plus_count == 0 { return in_order[0] }
  if plus_count == handicaps.size { in_order[plus_count - 1] } else { 0 }
}

// Counts down from this tee's par until nobody's is lower.
fn strokes_for_par(tee: Tee, tees: [Tee]) -> Int {
  var strokes = 0
  while tees.any(other => other.par < tee.par - strokes) { strokes += 1 }
  strokes
}

fn numbers_text(tee: Tee) -> Text {
  "{tenths_text(tee.rating_tenths)}, slope {tee.slope}, par {tee.par}"
}

// `tees` has each golfer's own, and the stroke indexes are those of `source`.
pub fn card(golfers: [Golfer], tees: [Tee], source: Tee) -> Card {
  (title, allowance) = if golfers.size == 2 { ("Singles", 100) } else { ("Fourball", 90) }
  is_mixed = tees.any(tee => tee.name != tees[0].name)
  course = List.filled_by(golfers.size, at => {
    tee = tees[at]
    rounded(golfers[at].index_tenths * tee.slope + (tee.rating_tenths - 10 * tee.par) * 113, 1130)
  })

  for_par = tees.map(tee => strokes_for_par(tee, tees))
  playing = List.filled_by(golfers.size, at => rounded(course[at] * allowance, 100) + for_par[at])
  players = List.filled_by(golfers.size, at => Summary {
    name: golfers[at].name,
    index_tenths: golfers[at].index_tenths,
    course: course[at],
    playing: playing[at],
    total: playing[at] - played_off(playing),
    own_tee: if is_mixed { OwnTee { name: tees[at].name, for_par: for_par[at] } } else { none },
  })

  var heading = List<Text>()
  if is_mixed {
    heading.push("{title} at {source.course}, mixed tees")
    for at, tee in tees {
      if not tees[..at].has(tee) { heading.push("{tee.name} tee: rating {numbers_text(tee)}") }
    }

    heading.push("Allowance {allowance}%, stroke indexes from {source.name}")
  } else {
    heading.push("{title} at {source.course}, {source.name} tee")
    heading.push("Rating {numbers_text(source)}, allowance {allowance}%")
  }

  Card {
    heading,
    front: grid("Out", 0, source, players),
    back: grid("In", 9, source, players),
    players,
  }
}

fn grid(title: Str, start: Int, tee: Tee, players: [Summary]) -> Grid {
  Grid {
    holes: List.filled_by(9, at => start + at + 1),
    title,
    index_rows: [
      IndexRow { label: "Stroke index", stroke_indexes: tee.stroke_indexes[start..start + 9] },
    ],
    rows: players.map(player => {
      strokes = copy deal(player.total, tee.stroke_indexes)[start..start + 9]
      Row { name: player.name, subtotal: strokes.sum(), strokes }
    }),
  }
}
