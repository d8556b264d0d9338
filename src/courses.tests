import random
import ./samples { list_text, white_list }

const header = "course,tee,rating,slope,par,stroke indexes\n"
const white_list_text = list_text(white_list)

fn reasons(text: Str) -> List<Text> {
  _ = read(text) catch e { return e.reasons }
  []
}

fn refusal(row: Str) -> Text { reasons("{header}{row}\n").join("\n") }

test "tees are gathered under their course, in the file's order" {
  courses = read(
    header + """
      Heath,White,72.4,131,72,{white_list_text}
      "Moor, Old",Red,70,120,71,{white_list_text}
      HEATH, Yellow , 70.1 ,125,72,{white_list_text}
      """
  )
  expect courses.map(course => course.name) == ["Heath", "Moor, Old"]
  expect courses[0].tees.map(tee => tee.name) == ["White", "Yellow"]
  expect courses[0].tees[1].difficulty == Difficulty { rating: 70.1, slope: 125, par: 72 }
  expect courses[0].tees[1].stroke_indexes.by_hole[..4] == [7, 3, 15, 1]
}

test "a file as a spreadsheet saves it" {
  text = "\u{feff}Tee,Course,Par,Slope,Rating,Stroke Indexes,Yards\r\n"
    + "White,Heath,72,131,72.4,{white_list_text},6710\r\n,,,,,,\r\n"
  expect read(text)[0].tees[0].difficulty == Difficulty { rating: 72.4, slope: 131, par: 72 }
}

test "an empty row is ignored, wherever it is and however many cells it has" {
  empty = each(" ", ",,", ",,,,,", ",,,,,,,,")
  row = "Heath,White,72.4,131,72,{white_list_text}\n"
  expect reasons(each("{header}{row}{empty}\n", "{empty}\n{header}{row}")) == []
}

test "other columns are ignored, even if two have the same heading" {
  expect reasons("Yards,yards,{header}3310,3400,Heath,White,72.4,131,72,{white_list_text}\n") == []
}

// Adds other columns and empty rows anywhere. Returns the file and the line of its last tee.
fn clutter(edit rng: random.Rng, take rows: List<List<Text>>) -> (Text, Int) {
  others: List<Text> = ["Yards", "yards", "", " ", "72", "\"Wet, slow\""]
  for _ in 0..rng.below(5) {
    at = rng.below(rows[0].size + 1)
    for edit row in rows { row.insert(at, others[rng.below(others.size)]) }
  }

  blanks: List<Text> = ["", " ", "\t", "\"\""]
  var lines = List<Text>(), last_line = 0
  for at in 0..=rows.size {
    for _ in 0..rng.below(3) {
      lines.push(List.filled_by(rng.below(12), _ => blanks[rng.below(blanks.size)]).join(","))
    }

    if at < rows.size {
      lines.push(rows[at].join(","))
      last_line = lines.size
    }
  }

  (lines.join(if rng.below(2) == 0 { "\n" } else { "\r\n" }), last_line)
}

test "other columns and empty rows change nothing but the line numbers" (seed: u64) {
  plain =
    header + "Heath,White,72.4,131,72,{white_list_text}\nMoor,Red,70.2,121,71,{white_list_text}"
  var rng = random.new(seed)
  (good, _) = clutter(edit rng, csv.rows(plain, ','))
  expect read(good) == read(plain)

  (bad, line) = clutter(edit rng, csv.rows(plain.replace("121", "12"), ','))
  expect reasons(bad) == ["line {line}: the slope must be a whole number from 55 to 155"]
}

test "a tee is refused unless its stroke indexes are 1 to 18, once each" {
  rule = "line 2: the stroke indexes must use each of 1 to 18 once, but"
  expect refusal("Heath,White,72.4,131,72,{white_list_text.replace("15", "7").replace("18", "19")}")
    == "{rule} they leave out 15, 18"
  expect refusal("Heath,White,72.4,131,72,{white_list_text} 1") == "{rule} the row has 19"
  expect refusal("Heath,White,72.4,131,72,") == "{rule} the row has 0"
  expect refusal("Heath,White,72.4,131,72,{white_list_text} x")
    == "line 2: the stroke indexes must be whole numbers with spaces between"
}

test "each number is held to its range" {
  expect refusal("Heath,White,40.0,55,54,{white_list_text}") == ""
  expect refusal("Heath,White,110.0,155,108,{white_list_text}") == ""
  expect refusal("Heath,White,{each("39.9", "110.1", "72.45", "")},131,72,{white_list_text}")
    == "line 2: the rating must be from 40.0 to 110.0, in tenths"
  expect refusal("Heath,White,72.4,{each("54", "156", "113.5")},72,{white_list_text}")
    == "line 2: the slope must be a whole number from 55 to 155"
  expect refusal("Heath,White,72.4,131,{each("53", "109")},{white_list_text}")
    == "line 2: par must be a whole number from 54 to 108"
}

test "a course or tee is refused if its name couldn't be seen or printed" {
  name =
    each("\u{200b}", "\u{a0}", "\u{301}", "\u{2800}", "Red\u{1b}[2J", "Red\tTee", "\"Red\nTee\"")
  expect refusal("{name},White,72.4,131,72,{white_list_text}")
    == "line 2: the course needs a printable name"
  expect refusal("Heath,{name},72.4,131,72,{white_list_text}")
    == "line 2: the tee needs a printable name"
}

test "a course can't have two tees whose names look the same" {
  expect refusal(
    "Heath,White,72.4,131,72,{white_list_text}\nHeath,White\u{200b},70.1,125,72,{white_list_text}"
  ) == "line 3: Heath already has a tee called White\u{200b}"
}

test "every bad row is reported" {
  expect reasons(
    header + """
      Heath,White,72.4,131,72,{white_list_text}
      ,White,72.4,131,72,{white_list_text}
      Heath,,72.4,131,72,{white_list_text}
      heath,WHITE,70.0,120,72,{white_list_text}
      """
  )
    == [
      "line 3: the course needs a printable name",
      "line 4: the tee needs a printable name",
      "line 5: Heath already has a tee called WHITE",
    ]
}

test "a file that isn't a list of tees" {
  expect reasons(each("", header)) == ["there are no tees"]
  expect reasons("course,tee\nHeath,White\n") == ["there's no column headed \"rating\", on line 1"]
  expect refusal("Heath,White,72.4")
    == "a row has a different number of cells than the header, on line 2"
}

test "a column that's needed can't be there twice" {
  expect reasons("Par,{header}73,Heath,White,72.4,131,72,{white_list_text}\n")
    == ["two columns have the same name, on line 1"]
}

test "a row with a cell too many is refused, since its cells may have shifted" {
  expect refusal("Heath,White,72.4,131,72,{white_list_text},{each("", "6710")}")
    == "a row has a different number of cells than the header, on line 2"
}

test "a damaged file is read or refused, without a panic" (position: u8, new_char: Char?) {
  text = "{header}Heath,White,72.4,131,72,{white_list_text}\n"
  at = Int(position) % text.size
  damaged = if new_char is some(char) { "{text[..at]}{char}{text[at + 1..]}" } else { text[..at] }
  courses = read(damaged) catch e {
    expect not e.reasons.is_empty()
    return
  }

  expect courses[0].tees[0].stroke_indexes.by_hole.sorted() == List.filled_by(18, hole => hole + 1)
}
