import ./samples { white_list }

test "strokes are received from index 1 up" {
  card = StrokeIndexes(white_list)
  expect card.allocate(0) == [0, 0, 0, 0, 0, 0, 0, 0, 0, 0, 0, 0, 0, 0, 0, 0, 0, 0]
  expect card.allocate(3) == [0, 1, 0, 1, 0, 0, 0, 0, 0, 0, 0, 1, 0, 0, 0, 0, 0, 0]
  expect card.allocate(18) == [1, 1, 1, 1, 1, 1, 1, 1, 1, 1, 1, 1, 1, 1, 1, 1, 1, 1]
  expect card.allocate(20) == [1, 1, 1, 2, 1, 1, 1, 1, 1, 1, 1, 2, 1, 1, 1, 1, 1, 1]
}

test "strokes are given back from index 18 down" {
  expect StrokeIndexes(white_list).allocate(-2)
    == [0, 0, 0, 0, 0, -1, 0, 0, 0, 0, 0, 0, 0, 0, -1, 0, 0, 0]
}

test "it's the same as dealing the strokes out one at a time" {
  total = each(-300..=300)
  var dealt = List.filled(18, 0)
  for turn in 0..total.abs() {
    index = if total > 0 { 1 + turn % 18 } else { 18 - turn % 18 }
    hole = white_list.find(index) else panic("every index is on the card")
    dealt[hole] += total.sign()
  }

  expect StrokeIndexes(white_list).allocate(total) == dealt
}

test "a repeated or stray index is refused, with the one that's left out" {
  hole = each(0..18)
  var indexes = white_list
  indexes[hole] = each(white_list[(hole + 1) % 18], 0, 19, -1)
  expect StrokeIndexes(indexes) fails :missing(left_out) and left_out == [white_list[hole]]
}

test "too few or too many indexes are refused" {
  expect StrokeIndexes([]) fails :wrong_count(0)
  expect StrokeIndexes([1, 2, 3, 4, 5, 6, 7, 8, 9]) fails :wrong_count(9)
  expect StrokeIndexes(white_list + [1]) fails :wrong_count(19)
}
