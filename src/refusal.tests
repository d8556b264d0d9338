import ./matches { competitor, neutral, on_reversed }
import ./handicap { Index }

// Two scratch players, and two whose tees have their stroke indexes in opposite orders.
fn fourball_refusal(forward: Index, reversed: Index) -> Refusal? {
  scratch = competitor(0.0, neutral)
  find(
    :fourball,
    [scratch, competitor(forward, neutral), on_reversed(reversed), scratch],
    :each_tee,
  )
}

// Returns the hole's number and the two playing handicaps, if that's the reason for the refusal.
fn against_handicaps(forward: Index, reversed: Index) -> (Int, Int, Int)? {
  found = try fourball_refusal(forward, reversed)
  if found.reason is not :against_handicaps { return none }
  (found.hole + 1, found.favored.playing_handicap, found.other.playing_handicap)
}

test "the refusal names the first hole on which a lower playing handicap has more strokes" {
  expect against_handicaps(2.0, 3.0) == (1, 2, 3)
  expect against_handicaps(3.0, 2.0) == (17, 2, 3)
  expect against_handicaps(1.0, 19.0) == (1, 1, 17)
  expect against_handicaps(19.0, 1.0) == (18, 1, 17)
  expect against_handicaps(1.0, 20.0) is none
  expect against_handicaps(21.0, 22.0) == (1, 19, 20)
}

test "giving back on a hole where a lower playing handicap doesn't goes against the handicaps" {
  expect against_handicaps(-2.0, -1.0) == (1, -2, -1)
  expect against_handicaps(-2.0, 1.0) is none
}

test "two players off the same handicap, with strokes on different holes, are refused as uneven" {
  expect fourball_refusal(3.0, 3.0)?.reason is some(:uneven(_))
}
