// Turns a handicap index into a course handicap, and that into a playing handicap.
//
// A plus handicap is held as a negative number, so +2.3 is -2.3. Only `read_index` and the two
// `_text` functions deal in the golfer's way of writing it.

pub type Tenths = Decimal(1)

// The World Handicap System sets the highest index and the range of slopes. The other bounds are
// wider than any real player or course, and are there to catch slips such as 724 for 72.4.
pub type Index = Tenths where -54 <= it <= 54
pub type Slope = Int where 55 <= it <= 155
pub type Rating = Tenths where 40 <= it <= 110
pub type Par = Int where 54 <= it <= 108

pub type Percent = Int where 1 <= it <= 100

// Wide enough for every course or playing handicap that the ranges above can give.
pub type Handicap = Int where -150 <= it <= 150

pub data Difficulty { rating: Rating, slope: Slope, par: Par }

const standard_slope = 113

// Whether `whole` is the nearest whole number to the fraction, where a half goes up.
spec fn is_nearest(whole: Int, numerator: Int, denominator: Int) -> Bool {
  -denominator <= 2 * (numerator - whole * denominator) < denominator
}

// A half goes up, which for a plus handicap is toward scratch.
fn nearest(numerator: Int, denominator: Int) -> Int {
  (2 * numerator + denominator).floor_div(2 * denominator)
}

pub fn course_handicap(index: Index, tee: Difficulty) -> Handicap {
  // It's index × slope / 113 + rating - par, rounded once. A `units` is in tenths.
  claim is_nearest(result, index.units * tee.slope + 113 * tee.rating.units - 1130 * tee.par, 1130)

  tenths_over_par = tee.rating.units - 10 * tee.par
  nearest(index.units * tee.slope + tenths_over_par * standard_slope, 10 * standard_slope)
}

pub fn playing_handicap(course: Handicap, allowance: Percent) -> Handicap {
  claim is_nearest(result, course * allowance, 100)

  // An allowance only ever moves a player toward scratch, and never past it.
  claim min(course, 0) <= result <= max(course, 0)

  nearest(course * allowance, 100)
}

// A worse index never earns a lower playing handicap.
pub proof fn order_is_kept(better: Index, worse: Index, tee: Difficulty, allowance: Percent) {
  require better <= worse

  claim playing_handicap(course_handicap(better, tee), allowance)
    <= playing_handicap(course_handicap(worse, tee), allowance)
}

// Reads an index such as 12.4, 7 or +2.3. A minus sign is refused, since some people mean a plus
// handicap by it and others mean the opposite.
pub fn read_index(typed: Str) -> Index? {
  digits = typed.trim_prefix("+")
  if not digits.bytes.all(byte => byte.is_digit() or byte == '.') { return none }
  number = try Tenths.read(digits)
  Index.of(if typed.starts_with("+") { -number } else { number })
}

pub fn index_text(index: Index) -> Text {
  if index < 0 { "+{-index}" } else { "{index}" }
}

pub fn handicap_text(handicap: Handicap) -> Text {
  if handicap < 0 { "+{-handicap}" } else { "{handicap}" }
}
