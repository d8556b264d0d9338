// Keeps a right-to-left name from moving what's around it. A viewer that follows Unicode's rules
// would otherwise take the numbers and marks after the name for part of it, and mirror them.
import unicode

const left_to_right_mark = "\u{200e}"
const isolate_start = "\u{2068}"
const isolate_end = "\u{2069}"

// These are the blocks that Unicode keeps for right-to-left scripts, including any that it adds
// later. An accent or a byte order mark there has no direction of its own.
fn is_right_to_left(char: Char) -> Bool {
  is_in_block = char is '\u{590}'..='\u{8ff}' | '\u{fb1d}'..='\u{fdff}' | '\u{fe70}'..='\u{fefe}'
    | '\u{10800}'..='\u{10fff}' | '\u{1e800}'..='\u{1efff}'
  is_in_block and unicode.category(char) is not :nonspacing_mark
}

fn has_right_to_left(text: Str) -> Bool {
  not text.is_ascii() and text.char_list().any(is_right_to_left)
}

// Returns the name, inside invisible marks if it needs them. The isolate lets it read in its own
// direction. The marks outside that are for viewers that take a line's direction from its first
// letter even so, or that don't know isolates.
pub fn isolate(name: Str) -> Text {
  if not has_right_to_left(name) { return name }
  "{left_to_right_mark}{isolate_start}{name}{isolate_end}{left_to_right_mark}"
}

// Returns the table that `format` makes of the rows, with their marks of direction, which the
// libraries' tables would drop. So it's given a stand-in for each cell that has any.
pub fn lay_out(rows: [List<Text>], format: fn([List<Text>]) -> Text) -> Text {
  if not rows.any(row => row.any(cell => has_right_to_left(cell))) { return format(rows) }
  stand_ins = rows.map(row => row.map(cell => {
    if has_right_to_left(cell) { stand_in(cell) } else { copy cell }
  }))

  formatted = format(stand_ins)
  var text = "", rest = formatted[..]
  for row in rows {
    for cell in row {
      if not has_right_to_left(cell) { continue }
      (before, some(after)) = rest.cut_text(stand_in(cell)) else panic("a table has every cell")
      text.add(before + cell)
      rest = after
    }
  }

  text + rest
}

// It's as wide as the cell. Its letter is right-to-left, so no other kind of cell can hold it.
fn stand_in(cell: Str) -> Text { "\u{5d0}".repeat(unicode.display_width(cell)) }
