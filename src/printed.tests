// Reads a printed card back as a golfer would, for tests. It shares no code with what prints it.
import unicode

pub data Card { heading: List<Text>, players: List<Summary>, front: Grid, back: Grid }

// A player's line above the grids. A plus handicap and strokes given back are negative.
pub data Summary {
  name: Text,
  index_tenths: Int,
  course: Int,
  playing: Int,
  total: Int,
  own_tee: OwnTee? = none,
}

// The two columns that only a card for mixed tees has.
pub data OwnTee { name: Text, for_par: Int }

pub data Grid { holes: List<Int>, title: Text, index_rows: List<IndexRow>, rows: List<Row> }
pub data IndexRow { label: Text, stroke_indexes: List<Int> }
pub data Row { name: Text, strokes: List<Int>, subtotal: Int }

pub fn read_card(text: Str) -> Card {
  [heading, players, front, back, key] =
    text.trim().split_text("\n\n") else panic("a card has five parts")
  expect key == "• a stroke received   + a stroke given back"
  is_mixed = heading.lines()[0].ends_with(", mixed tees")
  expect read_cells(players.lines()[0]).join("|")
    == if is_mixed {
      "Player|Tee|Index|Course|For par|Playing|Strokes"
    } else {
      "Player|Index|Course|Playing|Strokes"
    }

  Card {
    heading: heading.lines().map(line => copy line),
    players: players.lines()[1..].map(line => read_summary(line, is_mixed)),
    front: read_grid(front),
    back: read_grid(back),
  }
}

// Reads a number that has no sign, or a + for one that's below zero.
fn read_number(cell: Str) -> Int {
  digits = cell.trim_prefix("+").parse_digits(10) else panic("not a number: {cell}")
  expect cell != "+0"
  if cell.starts_with("+") { -digits } else { digits }
}

fn read_cells(line: Str) -> List<Str> {
  line.split_text("  ").map(cell => cell.trim()).filter(cell => not cell.is_empty())
}

fn read_summary(line: Str, is_mixed: Bool) -> Summary {
  var cells = read_cells(line), own_tee: OwnTee? = none
  if is_mixed {
    for_par = read_number(cells.remove(4))
    own_tee = OwnTee { name: cells.remove(1), for_par }
  }

  [name, index, course, playing, total] = cells else panic("not a player's line: {line}")
  expect index.last_bytes(2).starts_with(".")
  Summary {
    name,
    index_tenths: read_number(index.replace(".", "")),
    course: read_number(course),
    playing: read_number(playing),
    total: read_total(total),
    own_tee,
  }
}

fn read_total(cell: Str) -> Int {
  if cell == "none" { return 0 }
  (verb, some(digits)) = cell.cut_last(' ') else panic("not a total: {cell}")
  count = digits.parse_digits(10) else panic("not a total: {cell}")
  expect count > 0 and verb is "receives" | "gives back"
  if verb == "receives" { count } else { -count }
}

fn read_grid(text: Str) -> Grid {
  lines = text.lines().filter(line => line.starts_with("│")).map(line => line.split_text("│"))

  // Every cell stands under its hole, however wide the names are.
  for line in lines {
    expect line.map(cell => unicode.display_width(cell))
      == lines[0].map(cell => unicode.display_width(cell))
  }

  rows = lines.map(line => line[1..line.size - 1].map(cell => cell.trim()))
  expect rows[0].size == 11
  expect rows[0][0] == "Hole"

  // The stroke indexes come before the players, and only they have no total.
  first_player = 1 + rows.count(row => row[10] == "")
  Grid {
    holes: rows[0][1..10].map(cell => read_number(cell)),
    title: rows[0][10],
    index_rows: rows[1..first_player].map(row => IndexRow {
      label: row[0],
      stroke_indexes: row[1..10].map(cell => read_number(cell)),
    }),
    rows: rows[first_player..].map(row => Row {
      name: row[0],
      strokes: row[1..10].map(cell => read_marks(cell)),
      subtotal: read_number(row[10]),
    }),
  }
}

fn read_marks(cell: Str) -> Int {
  count = cell.char_count()
  expect cell == "•".repeat(count) or cell == "+".repeat(count)
  if cell.starts_with("+") { -count } else { count }
}
