import random
import ./handicap { Difficulty }

// On this tee a course handicap is the rounded index.
const neutral = Difficulty { rating: 72.0, slope: 113, par: 72 }

// Hole n has stroke index n.
fn in_order() -> StrokeIndexes { StrokeIndexes(List.filled_by(18, hole => hole + 1)) }

fn competitor(index: Index, difficulty: Difficulty) -> Competitor {
  Competitor {
    player: Player { name: "", index },
    tee: Tee { name: "", difficulty, stroke_indexes: in_order() },
  }
}

fn entries(format: Format, indexes: [Index]) -> List<Entry> {
  allocate(format, indexes.map(index => competitor(index, neutral)), in_order())
}

fn totals(format: Format, indexes: [Index]) -> List<Int> {
  entries(format, indexes).map(entry => entry.strokes.sum())
}

test "singles is the full difference, off the lower player" {
  expect totals(:singles, [18.0, 5.0]) == [13, 0]
  expect totals(:singles, [0.0, 54.0]) == [0, 54]
  expect totals(:singles, [9.6, 10.4]) == [0, 0]
}

test "a fourball is off the lowest of the four, after 90% of each course handicap" {
  fourball = entries(:fourball, [10.0, 18.0, 5.0, 27.0])
  expect fourball.map(entry => Int(entry.playing_handicap)) == [9, 16, 5, 24]
  expect fourball.map(entry => entry.strokes.sum()) == [4, 11, 0, 19]
}

test "the allowance is taken from the rounded course handicap" {
  // 90% of 15 is 13.5, where 90% of 14.6 would be 13.14.
  expect totals(:fourball, [14.6, 0.0, 0.0, 0.0]) == [14, 0, 0, 0]
}

test "a plus handicap gives back from index 18, and the opponent receives from index 1" {
  singles = entries(:singles, [-2.0, 5.0])
  expect singles[0].strokes == [0, 0, 0, 0, 0, 0, 0, 0, 0, 0, 0, 0, 0, 0, 0, 0, -1, -1]
  expect singles[1].strokes == [1, 1, 1, 1, 1, 0, 0, 0, 0, 0, 0, 0, 0, 0, 0, 0, 0, 0]
}

test "when everyone is plus, only the differences are given back" {
  expect totals(:singles, [-4.0, -1.0]) == [-3, 0]
  expect totals(:singles, [-2.0, -2.0]) == [0, 0]
  expect totals(:fourball, [-4.0, -1.0, -2.0, -1.0]) == [-3, 0, -1, 0]
}

test "two plus handicaps in a mixed fourball each give back their own" {
  expect totals(:fourball, [-4.0, 10.0, -1.0, 0.0]) == [-4, 9, -1, 0]
}

// The rating is the par, so the course handicap is still the rounded index.
fn on_par(index: Index, par: Par) -> Competitor {
  competitor(index, Difficulty { rating: handicap.Tenths.units(10 * par), slope: 113, par })
}

test "each course handicap comes from the player's own tee" {
  hard = Difficulty { rating: 74.6, slope: 140, par: 72 }
  singles = allocate(:singles, [competitor(10.0, hard), competitor(10.0, neutral)], in_order())
  expect singles.map(entry => Int(entry.course_handicap)) == [15, 10]
  expect singles.map(entry => entry.strokes.sum()) == [5, 0]
}

test "strokes for par are counted from the lowest in play, and the allowance doesn't reduce them" {
  competitors = [on_par(10.0, 72), on_par(10.0, 62), on_par(20.0, 73), on_par(0.0, 62)]
  fourball = allocate(:fourball, competitors, in_order())
  expect fourball.map(entry => entry.for_par) == [10, 0, 11, 0]
  expect fourball.map(entry => Int(entry.playing_handicap)) == [19, 9, 29, 0]
}

test "a +1 who gets three for par plays off 2, and gives nothing back" {
  singles = allocate(:singles, [on_par(-1.0, 73), on_par(6.0, 70)], in_order())
  expect singles.map(entry => Int(entry.playing_handicap)) == [2, 6]
  expect singles[0].strokes == List.filled(18, 0)
  expect singles[1].strokes.sum() == 4
}

test "the players and tees that are furthest apart" {
  best = competitor(-54.0, Difficulty { rating: 40.0, slope: 155, par: 54 })
  worst = competitor(54.0, Difficulty { rating: 110.0, slope: 155, par: 108 })
  singles = allocate(:singles, [best, worst], in_order())
  expect singles.map(entry => entry.strokes.sum()) == [-88, 76 + 54]
}

test "the order of the players changes nobody's entry" (
  format: Format,
  drawn: [(Index, Difficulty); 4],
  seed: u64,
) {
  competitors = drawn[..format.player_count].map(((index, tee)) => competitor(index, tee))
  var order = List.filled_by(competitors.size, at => at), rng = random.new(seed)
  rng.shuffle(edit order)
  as_entered = allocate(format, competitors, in_order())
  expect allocate(format, order.map(at => competitors[at]), in_order())
    == order.map(at => as_entered[at])
}
