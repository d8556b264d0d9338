// On this tee a course handicap is the rounded index, and hole n has stroke index n.
const neutral = Difficulty { rating: 72.0, slope: 113, par: 72 }

fn entries(format: Format, indexes: [Index]) -> List<Entry> {
  in_order = StrokeIndexes(List.filled_by(18, hole => hole + 1))
  allocate(format, indexes.map(index => Player { name: "", index }), neutral, in_order)
}

fn totals(format: Format, indexes: [Index]) -> List<Int> {
  entries(format, indexes).map(entry => entry.strokes.sum())
}

test "singles is the full difference, off the lower player" {
  expect totals(:singles, [18.0, 5.0]) == [13, 0]
  expect totals(:singles, [0.0, 54.0]) == [0, 54]
  expect totals(:singles, [9.6, 10.4]) == [0, 0]
}

test "a fourball is off the lowest of the four, after 90% of each course handicap" {
  fourball = entries(:fourball, [10.0, 18.0, 5.0, 27.0])
  expect fourball.map(entry => Int(entry.playing_handicap)) == [9, 16, 5, 24]
  expect fourball.map(entry => entry.strokes.sum()) == [4, 11, 0, 19]
}

test "the allowance is taken from the rounded course handicap" {
  // 90% of 15 is 13.5, where 90% of 14.6 would be 13.14.
  expect totals(:fourball, [14.6, 0.0, 0.0, 0.0]) == [14, 0, 0, 0]
}

test "a plus handicap gives back from index 18, and the opponent receives from index 1" {
  singles = entries(:singles, [-2.0, 5.0])
  expect singles[0].strokes == [0, 0, 0, 0, 0, 0, 0, 0, 0, 0, 0, 0, 0, 0, 0, 0, -1, -1]
  expect singles[1].strokes == [1, 1, 1, 1, 1, 0, 0, 0, 0, 0, 0, 0, 0, 0, 0, 0, 0, 0]
}

test "when everyone is plus, only the differences are given back" {
  expect totals(:singles, [-4.0, -1.0]) == [-3, 0]
  expect totals(:singles, [-2.0, -2.0]) == [0, 0]
  expect totals(:fourball, [-4.0, -1.0, -2.0, -1.0]) == [-3, 0, -1, 0]
}

test "two plus handicaps in a mixed fourball each give back their own" {
  expect totals(:fourball, [-4.0, 10.0, -1.0, 0.0]) == [-4, 9, -1, 0]
}
