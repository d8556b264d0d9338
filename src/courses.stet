// Reads the club's file of courses, which is CSV with a row for each tee.
import csv
import ./handicap { Difficulty, Par, Rating, Slope, Tenths }
import ./names
import ./strokes { StrokeIndexes }

pub data Tee { name: Text, difficulty: Difficulty, stroke_indexes: StrokeIndexes }
pub data Course { name: Text, tees: List<Tee> }

// All that's wrong with a file, with a line of text for each mistake.
pub data Refused { reasons: List<Text> }

// A course while the file is being read, with its tees under the keys of their names.
type DraftCourse { name: Text, tees: Map<Text, Tee> }

type BadRow { reason: Text }

// The cells stay as text here, so that a mistake in one can be explained in a golfer's words.
data Row { course: Text, tee: Text, rating: Text, slope: Text, par: Text, stroke_indexes: Text }

// Where each of a Row's cells is in the file, and how many columns the file has in all.
data Columns {
  count: Size,
  course: Size,
  tee: Size,
  rating: Size,
  slope: Size,
  par: Size,
  stroke_indexes: Size,
}

type MissingColumn { heading: Text, line: Size }

MissingColumn is Shown {
  fn text(self) -> Text { "there's no column headed \"{@heading}\", on line {@line}" }
}

// One bad row refuses the whole file. If its tee were only left out, typing that tee's name could
// pick another that's named like it.
pub fn read(text: Str) -> List<Course> {
  var courses = Map<Text, DraftCourse>(), reasons = List<Text>()
  {
    // csv.named_reader would refuse some empty rows, and a repeated heading that isn't needed.
    var reader = csv.reader(text, ',')
    if next_filled_row(edit reader) {
      columns = read_columns(reader)
      while next_filled_row(edit reader) {
        row = read_row(reader, columns)
        add_tee(edit courses, row) catch e { reasons.push("line {reader.line}: {e.reason}") }
      }
    }
  } catch e {
    reasons.push("{e}")
  }

  if reasons.is_empty() and courses.is_empty() { reasons.push("there are no tees") }
  if not reasons.is_empty() { fail Refused { reasons } }
  courses.map((_, course) => Course { name: course.name, tees: course.tees.values() })
}

// Moves to the next row that isn't empty, and returns false if there's none.
fn next_filled_row(edit reader: csv.Reader) -> Bool {
  while reader.next() {
    if reader.row.any(cell => not cell.is_blank()) { return true }
  }

  false
}

fn read_columns(header: csv.Reader) -> Columns {
  Columns {
    count: header.row.size,
    course: find_column(header, "course"),
    tee: find_column(header, "tee"),
    rating: find_column(header, "rating"),
    slope: find_column(header, "slope"),
    par: find_column(header, "par"),
    stroke_indexes: find_column(header, "stroke indexes"),
  }
}

fn find_column(header: csv.Reader, heading: Str) -> Size {
  headings = header.row.map(cell => cell.trim().lower_ascii().replace("_", " "))
  if headings.count(each => each == heading) > 1 {
    fail csv.ParseError { line: header.line, kind: :duplicate_column }
  }

  headings.find(heading) else fail MissingColumn { heading, line: header.line }
}

fn read_row(reader: csv.Reader, columns: Columns) -> Row {
  if reader.row.size != columns.count {
    fail csv.ParseError { line: reader.line, kind: :wrong_cell_count }
  }

  cells = reader.row.map(cell => cell.trim())
  Row {
    course: cells[columns.course],
    tee: cells[columns.tee],
    rating: cells[columns.rating],
    slope: cells[columns.slope],
    par: cells[columns.par],
    stroke_indexes: cells[columns.stroke_indexes],
  }
}

fn add_tee(edit courses: Map<Text, DraftCourse>, row: Row) {
  name = names.read(row.course) else fail BadRow { reason: "the course needs a printable name" }
  tee = read_tee(row)
  edit course = courses.get_or_insert(names.key(name), DraftCourse { name, tees: Map() })
  tee_key = names.key(tee.name)
  if course.tees.has(tee_key) {
    fail BadRow { reason: "{course.name} already has a tee called {tee.name}" }
  }

  course.tees[tee_key] = tee
}

fn read_tee(row: Row) -> Tee {
  name = names.read(row.tee) else fail BadRow { reason: "the tee needs a printable name" }
  rating = read_rating(row.rating)
    else fail BadRow { reason: "the rating must be from 40.0 to 110.0, in tenths" }
  slope = read_slope(row.slope)
    else fail BadRow { reason: "the slope must be a whole number from 55 to 155" }
  par = read_par(row.par) else fail BadRow { reason: "par must be a whole number from 54 to 108" }
  stroke_indexes = read_stroke_indexes(row.stroke_indexes)
  Tee { name, difficulty: Difficulty { rating, slope, par }, stroke_indexes }
}

fn read_rating(cell: Str) -> Rating? { Rating.of(try Tenths.read(cell)) }
fn read_slope(cell: Str) -> Slope? { Slope.of(try cell.to_int()) }
fn read_par(cell: Str) -> Par? { Par.of(try cell.to_int()) }

fn read_stroke_indexes(cell: Str) -> StrokeIndexes {
  var by_hole = List<Int>()
  for word in cell.words() {
    index = word.to_int()
      else fail BadRow { reason: "the stroke indexes must be whole numbers with spaces between" }
    by_hole.push(index)
  }

  StrokeIndexes(by_hole) catch fault {
    detail = match fault {
      :wrong_count(count) => "the row has {count}"
      :missing(indexes) => "they leave out {indexes.map(index => "{index}").join(", ")}"
    }

    fail BadRow { reason: "the stroke indexes must use each of 1 to 18 once, but {detail}" }
  }
}
