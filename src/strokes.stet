// A card's stroke indexes, and how a number of strokes is spread over its holes.

pub const holes = 18

const one_to_eighteen: [Int] = [1, 2, 3, 4, 5, 6, 7, 8, 9, 10, 11, 12, 13, 14, 15, 16, 17, 18]

// The stroke index of each hole, in the order that they're played. Index 1 is the hardest.
pub type StrokeIndexes { pub readonly by_hole: List<Int> }
  claim is_permutation(@by_hole, one_to_eighteen)

pub type Fault = wrong_count(Int) | missing(List<Int>)

pub fn StrokeIndexes.new(take by_hole: List<Int>) -> StrokeIndexes {
  // They're accepted exactly when they use each number from 1 to 18 once.
  claim succeeds == is_permutation(old by_hole, one_to_eighteen)
  claim if succeeds { result.by_hole == old by_hole }

  if by_hole.size != holes { fail Fault.wrong_count(by_hole.size) }
  if by_hole.sorted() != one_to_eighteen {
    fail Fault.missing(one_to_eighteen.filter(index => not by_hole.has(index)))
  }

  StrokeIndexes { by_hole }
}

// Every hole gets the same share, and the strokes left over go to the lowest indexes. Rounding down
// makes that serve for giving back too: -2 is -1 on every hole, with indexes 1 to 16 restored.
fn strokes_at(index: Int, total: Int) -> Int {
  total.floor_div(holes) + if index <= total.floor_mod(holes) { 1 } else { 0 }
}

proof fn adds_up_in_index_order(total: Int) {
  claim one_to_eighteen.sum(index => strokes_at(index, total)) == total
}

// Returns the strokes on each hole. If `total` is negative, they're strokes given back.
pub fn StrokeIndexes.allocate(self, total: Int) -> List<Int> {
  claim result.size == 18 and result.sum() == total
  claim every a in result, b in result { a - b <= 1 }
  claim every on_hole in result {
    if total >= 0 { on_hole >= 0 } else { on_hole <= 0 }
  }

  // A harder hole receives a stroke sooner than an easier one, and gives one back later.
  claim every a in 0..18, b in 0..18 {
    if @by_hole[a] < @by_hole[b] { result[a] >= result[b] }
  }

  proof permutation_sum(@by_hole, one_to_eighteen, index => strokes_at(index, total))
  proof adds_up_in_index_order(total)
  @by_hole.map(index => strokes_at(index, total))
}

// On one list, the gap between two totals is spread as evenly as a single total is.
pub proof fn gap_is_even(list: StrokeIndexes, a: Int, b: Int) {
  claim every x in 0..18, y in 0..18 {
    (list.allocate(a)[x] - list.allocate(b)[x]) - (list.allocate(a)[y] - list.allocate(b)[y]) <= 1
  }
}
