// Lays out the printed card: the handicaps, and then each nine with every player's dots.
import unicode
import extra/prompt/tables
import ./courses { Tee }
import ./handicap { Difficulty, handicap_text, index_text }
import ./matches { Competitor, Entry, Format, Player }

const received_mark = "•"
const given_back_mark = "+"

table Nine | title: Str | start: Size {
  front    | "Out"      | 0
  back     | "In"       | 9
}

pub fn render(format: Format, course_name: Str, tee: Tee, players: [Player]) -> Text {
  competitors = players.map(player => Competitor { player, tee })
  entries = matches.allocate(format, competitors, tee.stroke_indexes)
  [
    heading(format, course_name, tee),
    handicaps(entries),
    grid(:front, tee, entries),
    grid(:back, tee, entries),
    "{received_mark} a stroke received   {given_back_mark} a stroke given back\n",
  ].join("\n")
}

fn heading(format: Format, course_name: Str, tee: Tee) -> Text {
  Difficulty { rating, slope, par } = tee.difficulty
  "{format.title} at {course_name}, {tee.name} tee\n"
    + "Rating {rating}, slope {slope}, par {par}, allowance {format.allowance}%\n"
}

fn handicaps(entries: [Entry]) -> Text {
  var rows: List<List<Text>> = [["Player", "Index", "Course", "Playing", "Strokes"]]
  for entry in entries {
    rows.push([
      entry.player.name,
      index_text(entry.player.index),
      handicap_text(entry.course_handicap),
      handicap_text(entry.playing_handicap),
      total_text(entry.strokes.sum()),
    ])
  }

  unicode.format_table(rows, [:left, :right, :right, :right, :left])
}

fn total_text(total: Int) -> Text {
  if total > 0 { "receives {total}" } else if total < 0 { "gives back {-total}" } else { "none" }
}

fn grid(nine: Nine, tee: Tee, entries: [Entry]) -> Text {
  start = nine.start
  end = start + 9
  var rows = [
    row("Hole", List.filled_by(9, at => "{start + at + 1}".pad_start(2)), nine.title.pad_start(3)),
    row("Stroke index", tee.stroke_indexes.by_hole[start..end].map(index => "{index}"), ""),
  ] + entries.map(entry => player_row(entry.player.name, entry.strokes[start..end]))

  align: List<unicode.Align> = [:left] + List.filled(10, unicode.Align.right)
  tables.render(rows, tables.Options { align, row_separators: true })
}

fn player_row(name: Str, strokes: [Int]) -> List<Text> {
  row(name, strokes.map(on_hole => marks(on_hole)), subtotal_text(strokes.sum()))
}

fn row(label: Str, holes: [Text], total: Str) -> List<Text> { [copy label] + holes + [copy total] }

fn marks(strokes: Int) -> Text {
  if strokes < 0 { given_back_mark.repeat(-strokes) } else { received_mark.repeat(strokes) }
}

fn subtotal_text(strokes: Int) -> Text {
  if strokes < 0 { "{given_back_mark}{-strokes}" } else { "{strokes}" }
}
