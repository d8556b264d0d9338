import random
import ./handicap { Difficulty }
import ./samples { falling_list, rising_list }

// On this tee a course handicap is the rounded index.
pub const neutral = Difficulty { rating: 72.0, slope: 113, par: 72 }

fn plain_tee(difficulty: Difficulty, list: [Int]) -> Tee {
  Tee { name: "", difficulty, stroke_indexes: StrokeIndexes(list) }
}

fn in_order() -> TeeChoice { :one_tee(plain_tee(neutral, rising_list)) }

pub fn competitor(index: Index, difficulty: Difficulty, list: [Int] = rising_list) -> Competitor {
  Competitor { player: Player { name: "", index }, tee: plain_tee(difficulty, list) }
}

fn entries(format: Format, indexes: [Index]) -> List<Entry> {
  allocate(format, indexes.map(index => competitor(index, neutral)), in_order())
}

fn totals(format: Format, indexes: [Index]) -> List<Int> {
  entries(format, indexes).map(entry => entry.strokes.sum())
}

test "singles is the full difference, off the lower player" {
  expect totals(:singles, [18.0, 5.0]) == [13, 0]
  expect totals(:singles, [0.0, 54.0]) == [0, 54]
  expect totals(:singles, [9.6, 10.4]) == [0, 0]
}

test "a fourball is off the lowest of the four, after 90% of each course handicap" {
  fourball = entries(:fourball, [10.0, 18.0, 5.0, 27.0])
  expect fourball.map(entry => Int(entry.playing_handicap)) == [9, 16, 5, 24]
  expect fourball.map(entry => entry.strokes.sum()) == [4, 11, 0, 19]
}

test "the allowance is taken from the rounded course handicap" {
  // 90% of 15 is 13.5, where 90% of 14.6 would be 13.14.
  expect totals(:fourball, [14.6, 0.0, 0.0, 0.0]) == [14, 0, 0, 0]
}

test "a plus handicap gives back from index 18, and the opponent receives from index 1" {
  singles = entries(:singles, [-2.0, 5.0])
  expect singles[0].strokes == [0, 0, 0, 0, 0, 0, 0, 0, 0, 0, 0, 0, 0, 0, 0, 0, -1, -1]
  expect singles[1].strokes == [1, 1, 1, 1, 1, 0, 0, 0, 0, 0, 0, 0, 0, 0, 0, 0, 0, 0]
}

test "when everyone is plus, only the differences are given back" {
  expect totals(:singles, [-4.0, -1.0]) == [-3, 0]
  expect totals(:singles, [-2.0, -2.0]) == [0, 0]
  expect totals(:fourball, [-4.0, -1.0, -2.0, -1.0]) == [-3, 0, -1, 0]
}

test "two plus handicaps in a mixed fourball each give back their own" {
  expect totals(:fourball, [-4.0, 10.0, -1.0, 0.0]) == [-4, 9, -1, 0]
}

// The rating is the par, so the course handicap is still the rounded index.
fn on_par(index: Index, par: Par) -> Competitor {
  competitor(index, Difficulty { rating: handicap.Tenths.units(10 * par), slope: 113, par })
}

test "each course handicap comes from the player's own tee" {
  hard = Difficulty { rating: 74.6, slope: 140, par: 72 }
  singles = allocate(:singles, [competitor(10.0, hard), competitor(10.0, neutral)], in_order())
  expect singles.map(entry => Int(entry.course_handicap)) == [15, 10]
  expect singles.map(entry => entry.strokes.sum()) == [5, 0]
}

test "strokes for par are counted from the lowest in play, and the allowance doesn't reduce them" {
  competitors = [on_par(10.0, 72), on_par(10.0, 62), on_par(20.0, 73), on_par(0.0, 62)]
  fourball = allocate(:fourball, competitors, in_order())
  expect fourball.map(entry => entry.for_par) == [10, 0, 11, 0]
  expect fourball.map(entry => Int(entry.playing_handicap)) == [19, 9, 29, 0]
}

test "a +1 who gets three for par plays off 2, and gives nothing back" {
  singles = allocate(:singles, [on_par(-1.0, 73), on_par(6.0, 70)], in_order())
  expect singles.map(entry => Int(entry.playing_handicap)) == [2, 6]
  expect singles[0].strokes == List.filled(18, 0)
  expect singles[1].strokes.sum() == 4
}

test "the players and tees that are furthest apart" {
  best = competitor(-54.0, Difficulty { rating: 40.0, slope: 155, par: 54 })
  worst = competitor(54.0, Difficulty { rating: 110.0, slope: 155, par: 108 })
  singles = allocate(:singles, [best, worst], in_order())
  expect singles.map(entry => entry.strokes.sum()) == [-88, 76 + 54]
}

pub fn on_reversed(index: Index) -> Competitor { competitor(index, neutral, falling_list) }

test "with each tee's stroke indexes, a player receives and gives back by their own" {
  competitors = [
    competitor(-2.0, neutral),
    on_reversed(-1.0),
    competitor(2.0, neutral),
    on_reversed(3.0),
  ]
  expect allocate(:fourball, competitors, :each_tee).map(entry => entry.strokes) == [
    [0, 0, 0, 0, 0, 0, 0, 0, 0, 0, 0, 0, 0, 0, 0, 0, -1, -1],
    [-1, 0, 0, 0, 0, 0, 0, 0, 0, 0, 0, 0, 0, 0, 0, 0, 0, 0],
    [1, 1, 0, 0, 0, 0, 0, 0, 0, 0, 0, 0, 0, 0, 0, 0, 0, 0],
    [0, 0, 0, 0, 0, 0, 0, 0, 0, 0, 0, 0, 0, 0, 0, 1, 1, 1],
  ]
}

fn on_any_lists(edit rng: random.Rng, drawn: [(Index, Difficulty)]) -> List<Competitor> {
  var competitors = List<Competitor>(), by_hole = rising_list
  for (index, difficulty) in drawn {
    rng.shuffle(edit by_hole)
    competitors.push(competitor(index, difficulty, by_hole))
  }

  competitors
}

test "with each tee's stroke indexes, my entry is the one I'd have if my tee were named" (
  format: Format,
  drawn: [(Index, Difficulty); 4],
  seed: u64,
) {
  var rng = random.new(seed)
  competitors = on_any_lists(edit rng, drawn[..format.player_count])
  for at, entry in allocate(format, competitors, :each_tee) {
    expect entry == allocate(format, competitors, :one_tee(entry.tee))[at]
  }
}

test "the order of the players changes nobody's entry" (
  format: Format,
  drawn: [(Index, Difficulty); 4],
  seed: u64,
) {
  var order = List.filled_by(format.player_count, at => at), rng = random.new(seed)
  competitors = on_any_lists(edit rng, drawn[..format.player_count])
  rng.shuffle(edit order)
  for source in [in_order(), TeeChoice.each_tee] {
    as_entered = allocate(format, competitors, source)
    expect allocate(format, order.map(at => competitors[at]), source)
      == order.map(at => as_entered[at])
  }
}
