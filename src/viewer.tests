// Lays out text as a viewer would that follows Unicode's rules for right-to-left text (UAX 9), for
// tests. It knows Hebrew and Arabic, and leaves out the rules for brackets and a number's signs.
import unicode

type Kind = left | right | digit | arabic_digit | neutral

// What moves as one: a character with its accents, or all that's inside an isolate.
data Piece { kind: Kind, text: Text }

fn kind_of(char: Char) -> Kind {
  if char is '0'..='9' { return :digit }
  if char is '\u{660}'..='\u{669}' { return :arabic_digit }
  if char == '\u{200e}' { return :left }
  if not unicode.is_letter(char) { return :neutral }
  if unicode.script(char) is :hebrew | :arabic { :right } else { :left }
}

// Returns the characters of each line from left to right, without the marks of direction. A line
// takes its direction from its first letter, even one inside an isolate.
pub fn show(text: Str) -> Text { text.split('\n').map(line => show_line(line)).join("\n") }

fn show_line(line: Str) -> Text {
  kinds = line.char_list().map(char => kind_of(char))
  base = kinds.first_where(kind => kind is :left | :right) else Kind.left
  var pieces = read_pieces(line)
  var levels = levels_of(pieces.map(piece => piece.kind), base)
  for level in [2, 1] {
    var start = 0
    for end in 0..=pieces.size {
      if end < pieces.size and levels[end] >= level { continue }
      pieces[start..end].reverse()
      levels[start..end].reverse()
      start = end + 1
    }
  }

  pieces.map(piece => piece.text).join("").replace("\u{200e}", "")
}

fn read_pieces(line: Str) -> List<Piece> {
  var pieces = List<Piece>()
  for at, part in line.split_text("\u{2068}") {
    var rest = part
    if at > 0 {
      (inside, some(after)) = part.cut_text("\u{2069}") else panic("an isolate isn't closed")
      pieces.push(Piece { kind: :neutral, text: show_line(inside) })
      rest = after
    }

    for text in unicode.graphemes(rest) {
      pieces.push(Piece { kind: kind_of(text.char_list()[0]), text })
    }
  }

  for at in 2..pieces.size {
    if pieces[at - 2].kind is :digit and pieces[at - 1].text == "." and pieces[at].kind is :digit {
      pieces[at - 1].kind = :digit
    }
  }

  pieces
}

fn levels_of(take kinds: List<Kind>, base: Kind) -> List<Int> {
  // A digit goes with the last letter before it.
  var last_letter = base
  for edit kind in kinds {
    if kind is :left | :right { last_letter = kind }
    if kind is :digit and last_letter is :left { kind = :left }
  }

  // A neutral goes with both of its neighbors, or else with the line.
  List.filled_by(kinds.size, at => {
    before = side(kinds[..at].last_where(kind => kind is not :neutral) else base)
    after = side(kinds[at..].first_where(kind => kind is not :neutral) else base)
    kind = if kinds[at] is not :neutral {
      kinds[at]
    } else if before == after {
      after
    } else {
      base
    }

    if kind is :right { 1 } else if kind is :left and base is :left { 0 } else { 2 }
  })
}

fn side(kind: Kind) -> Kind {
  if kind is :left { :left } else { :right }
}

// These are as FriBidi lays them out.
test "a right-to-left name mirrors the numbers and marks after it" {
  expect show("Ann אב 14.0 17 none") == "Ann 17 14.0 בא none"
  expect show("│ אב │ • │   │ 1 │") == "│ 1 │   │ • │ בא │"
  expect show("Ann ٣ ٤ 17") == "Ann ٤ ٣ 17"
}
