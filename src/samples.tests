// Lists of stroke indexes, course files and answers that several tests share.
import random

pub const sample_courses: [u8] = embed "../courses.csv"

// These are Heatherdown's, as in courses.csv.
pub const white_list: List<Int> = [7, 3, 15, 1, 11, 17, 5, 13, 9, 8, 16, 2, 12, 6, 18, 4, 14, 10]
pub const red_list: List<Int> = [5, 9, 17, 1, 7, 15, 3, 13, 11, 6, 18, 4, 10, 2, 16, 8, 14, 12]

// Hole 1 has stroke index 1 on the first of these, and 18 on the second.
pub const rising_list: List<Int> = List.filled_by(18, hole => hole + 1)
pub const falling_list: List<Int> = rising_list.reversed()

// Writes a list as a course file has it.
pub fn list_text(list: [Int]) -> Text { list.map(index => "{index}").join(" ") }

// Returns a row of a course file, with Heatherdown White's rating, slope and par unless others are
// given.
pub fn tee_row(
  course: Str,
  tee: Str,
  numbers: Str = "72.4,131,72",
  list: [Int] = rising_list,
) -> Text {
  "{course},{tee},{numbers},{list_text(list)}\n"
}

pub fn course_file(rows: [Text]) -> Text {
  "course,tee,rating,slope,par,stroke indexes\n" + rows.join("")
}

// These answer the questions about a match on the sample courses, with a | for Enter.
pub const singles = "singles|Ann|+2.3|Bob|12.4|heath|wh|"
pub const ann_and_bob = "singles|Ann|14.0|Bob|10.0|heath|white|"
pub const fourball = "f|Ann|+2.3|Bob|12.4|Cat|28|Dee|5.0|king old|blue|"

// Ann is on Red and Bob on White, whose stroke indexes differ. One more answer is needed.
pub const red_and_white = "singles|Ann|14.0|Bob|10.0|heath|each|red|white|"

pub fn draw(edit rng: random.Rng, low: Int, high: Int) -> Int { low + rng.below(high - low + 1) }
