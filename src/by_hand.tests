// Works out a card the slow way that a secretary would, from the rules in README.md, for tests. It
// shares no code with the program, and has to stay that way.
import ./printed { Card, Grid, IndexRow, OwnTee, Row, Summary }

pub data Tee {
  course: Text,
  name: Text,
  rating_tenths: Int,
  slope: Int,
  par: Int,
  stroke_indexes: List<Int>,
}

pub data Golfer { name: Text, index_tenths: Int }

// Writes a number of tenths as a golfer would, with a + for one that's below zero.
pub fn tenths_text(tenths: Int) -> Text {
  "{if tenths < 0 { "+" } else { "" }}{tenths.abs() / 10}.{tenths.abs() % 10}"
}

// Counts up to the whole number that's nearest the fraction. A half goes up.
fn rounded(numerator: Int, denominator: Int) -> Int {
  var whole = -200
  while 2 * numerator >= (2 * whole + 1) * denominator { whole += 1 }
  whole
}

// Deals the strokes out one at a time.
fn deal(total: Int, stroke_indexes: [Int]) -> List<Int> {
  var dealt = List.filled(18, 0)
  for turn in 0..total.abs() {
    index = if total > 0 { 1 + turn % 18 } else { 18 - turn % 18 }
    hole = stroke_indexes.find(index) else panic("every index is on the card")
    dealt[hole] += total.sign()
  }

  dealt
}

fn played_off(handicaps: [Int]) -> Int {
  in_order = handicaps.sorted()
  plus_count = handicaps.count(handicap => handicap < 0)
  if plus_count == 0 { return in_order[0] }
  if plus_count == handicaps.size { in_order[plus_count - 1] } else { 0 }
}

// Counts down from this tee's par until nobody's is lower.
fn strokes_for_par(tee: Tee, tees: [Tee]) -> Int {
  var strokes = 0
  while tees.any(other => other.par < tee.par - strokes) { strokes += 1 }
  strokes
}

fn numbers_text(tee: Tee) -> Text {
  "{tenths_text(tee.rating_tenths)}, slope {tee.slope}, par {tee.par}"
}

fn without_repeats(tees: [Tee]) -> List<Tee> {
  var seen = List<Tee>()
  for tee in tees {
    if not seen.has(tee) { seen.push(tee) }
  }

  seen
}

// `tees` has each golfer's own. The stroke indexes are those of `source`, or without one, of those.
pub fn card(golfers: [Golfer], tees: [Tee], source: Tee?) -> Card {
  (title, allowance) = if golfers.size == 2 { ("Singles", 100) } else { ("Fourball", 90) }
  is_mixed = tees.any(tee => tee.name != tees[0].name)
  course = List.filled_by(golfers.size, at => {
    tee = tees[at]
    rounded(golfers[at].index_tenths * tee.slope + (tee.rating_tenths - 10 * tee.par) * 113, 1130)
  })

  for_par = tees.map(tee => strokes_for_par(tee, tees))
  playing = List.filled_by(golfers.size, at => rounded(course[at] * allowance, 100) + for_par[at])
  players = List.filled_by(golfers.size, at => Summary {
    name: golfers[at].name,
    index_tenths: golfers[at].index_tenths,
    course: course[at],
    playing: playing[at],
    total: playing[at] - played_off(playing),
    own_tee: if is_mixed { OwnTee { name: tees[at].name, for_par: for_par[at] } } else { none },
  })

  var heading = List<Text>()
  if is_mixed {
    heading.push("{title} at {tees[0].course}, mixed tees")
    for tee in without_repeats(tees) { heading.push("{tee.name} tee: rating {numbers_text(tee)}") }
    heading.push("Allowance {allowance}%, stroke indexes from {source?.name else "each tee"}")
  } else {
    heading.push("{title} at {tees[0].course}, {tees[0].name} tee")
    heading.push("Rating {numbers_text(tees[0])}, allowance {allowance}%")
  }

  Card {
    heading,
    front: grid("Out", 0, tees, source, players),
    back: grid("In", 9, tees, source, players),
    players,
  }
}

fn grid(title: Str, start: Int, tees: [Tee], source: Tee?, players: [Summary]) -> Grid {
  shown: List<Tee> = if source is some(tee) { [tee] } else { without_repeats(tees) }
  Grid {
    holes: List.filled_by(9, at => start + at + 1),
    title,
    index_rows: shown.map(tee => IndexRow {
      label: if source is none { "{tee.name} index" } else { "Stroke index" },
      stroke_indexes: tee.stroke_indexes[start..start + 9],
    }),
    rows: List.filled_by(players.size, at => {
      goes_by = source else tees[at]
      strokes = copy deal(players[at].total, goes_by.stroke_indexes)[start..start + 9]
      Row { name: players[at].name, subtotal: strokes.sum(), strokes }
    }),
  }
}

// Whether, on every hole, the strokes never go down from one playing handicap to a higher one.
pub fn follows_handicaps(card: Card) -> Bool {
  for grid in [card.front, card.back] {
    for hole in 0..9 {
      in_order = List
        .filled_by(card.players.size, at => (card.players[at].playing, grid.rows[at].strokes[hole]))
        .sorted()
      if not in_order.map(((_, strokes)) => strokes).is_sorted() { return false }
    }
  }

  true
}

// Lists the strokes that one player has on another, on each of the eighteen holes.
pub fn strokes_between(card: Card, player: Size, other: Size) -> List<Int> {
  [card.front, card.back].flat_map(grid => {
    List.filled_by(9, hole => grid.rows[player].strokes[hole] - grid.rows[other].strokes[hole])
  })
}

// Whether the strokes between any two players are one number, or the next, on every hole.
pub fn is_even(card: Card) -> Bool {
  for player in 0..card.players.size {
    for other in 0..player {
      in_order = strokes_between(card, player, other).sorted()
      if in_order[17] > in_order[0] + 1 { return false }
    }
  }

  true
}
