// Reads the club's file of courses, which is CSV with a row for each tee.
import csv
import ./handicap { Difficulty, Par, Rating, Slope, Tenths }
import ./names
import ./strokes { StrokeIndexes }

pub data Tee { name: Text, difficulty: Difficulty, stroke_indexes: StrokeIndexes }
pub data Course { name: Text, tees: List<Tee> }

// All that's wrong with a file, with a line of text for each mistake.
pub data Refused { reasons: List<Text> }

type BadRow { reason: Text }

// The cells stay as text here, so that a mistake in one can be explained in a golfer's words.
data Row { course: Text, tee: Text, rating: Text, slope: Text, par: Text, stroke_indexes: Text }

Row is csv.Csv

// One bad row refuses the whole file. If its tee were only left out, typing that tee's name could
// pick another that's named like it.
pub fn read(text: Str) -> List<Course> {
  var courses = Map<Text, Course>(), reasons = List<Text>()
  {
    var reader = csv.named_reader(text, ',')
    reader.rename_columns(name => name.trim().lower_ascii().replace(" ", "_"))
    while reader.next() {
      if reader.row.all(cell => cell.is_blank()) { continue }
      row = reader.decode<Row>(csv.RecordOptions { trim_cells: true })
      add_tee(edit courses, row) catch e { reasons.push("line {reader.line}: {e.reason}") }
    }
  } catch e {
    reasons.push("{e}")
  }

  if reasons.is_empty() and courses.is_empty() { reasons.push("there are no tees") }
  if not reasons.is_empty() { fail Refused { reasons } }
  courses.values()
}

fn add_tee(edit courses: Map<Text, Course>, row: Row) {
  name = names.read(row.course) else fail BadRow { reason: "the course needs a printable name" }
  tee = read_tee(row)
  edit course = courses.get_or_insert(names.key(name), Course { name, tees: [] })
  if course.tees.any(other => names.are_same(other.name, tee.name)) {
    fail BadRow { reason: "{course.name} already has a tee called {tee.name}" }
  }

  course.tees.push(tee)
}

fn read_tee(row: Row) -> Tee {
  name = names.read(row.tee) else fail BadRow { reason: "the tee needs a printable name" }
  rating = read_rating(row.rating)
    else fail BadRow { reason: "the rating must be from 40.0 to 110.0, in tenths" }
  slope = read_slope(row.slope)
    else fail BadRow { reason: "the slope must be a whole number from 55 to 155" }
  par = read_par(row.par) else fail BadRow { reason: "par must be a whole number from 54 to 108" }
  stroke_indexes = read_stroke_indexes(row.stroke_indexes)
  Tee { name, difficulty: Difficulty { rating, slope, par }, stroke_indexes }
}

fn read_rating(cell: Str) -> Rating? { Rating.of(try Tenths.read(cell)) }
fn read_slope(cell: Str) -> Slope? { Slope.of(try cell.to_int()) }
fn read_par(cell: Str) -> Par? { Par.of(try cell.to_int()) }

fn read_stroke_indexes(cell: Str) -> StrokeIndexes {
  var by_hole = List<Int>()
  for word in cell.words() {
    index = word.to_int()
      else fail BadRow { reason: "the stroke indexes must be whole numbers with spaces between" }
    by_hole.push(index)
  }

  StrokeIndexes(by_hole) catch fault {
    detail = match fault {
      :wrong_count(count) => "the row has {count}"
      :missing(indexes) => "they leave out {indexes.map(index => "{index}").join(", ")}"
    }

    fail BadRow { reason: "the stroke indexes must use each of 1 to 18 once, but {detail}" }
  }
}
