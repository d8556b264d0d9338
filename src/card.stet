// Lays out the printed card: the handicaps, and then each nine with every player's dots.
import unicode
import extra/prompt/tables
import ./courses { Tee }
import ./direction { isolate }
import ./handicap { Difficulty, handicap_text, index_text }
import ./matches { Competitor, Entry, Format, TeeChoice }

const received_mark = "•"
const given_back_mark = "+"

table Nine | title: Str | start: Size {
  front    | "Out"      | 0
  back     | "In"       | 9
}

pub fn render(
  format: Format,
  course_name: Str,
  competitors: [Competitor],
  source: TeeChoice,
) -> Text {
  entries = matches.allocate(format, competitors, source)
  tees = matches.tees_in_play(competitors)
  top = if tees is [only] {
    [heading(format, course_name, only), handicaps(entries)]
  } else {
    [mixed_heading(format, course_name, tees, source), mixed_handicaps(entries)]
  }

  [
    top.join("\n"),
    grid(:front, source, tees, entries),
    grid(:back, source, tees, entries),
    "{received_mark} a stroke received   {given_back_mark} a stroke given back\n",
  ].join("\n")
}

fn heading(format: Format, course_name: Str, tee: Tee) -> Text {
  Difficulty { rating, slope, par } = tee.difficulty
  "{format.title} at {isolate(course_name)}, {isolate(tee.name)} tee\n"
    + "Rating {rating}, slope {slope}, par {par}, allowance {format.allowance}%\n"
}

fn mixed_heading(format: Format, course_name: Str, tees: [Tee], source: TeeChoice) -> Text {
  var text = "{format.title} at {isolate(course_name)}, mixed tees\n"
  for tee in tees {
    Difficulty { rating, slope, par } = tee.difficulty
    text.add("{isolate(tee.name)} tee: rating {rating}, slope {slope}, par {par}\n")
  }

  source_name: Text = if source is :one_tee(tee) { isolate(tee.name) } else { "each tee" }
  text + "Allowance {format.allowance}%, stroke indexes from {source_name}\n"
}

fn handicaps(entries: [Entry]) -> Text {
  var rows: List<List<Text>> = [["Player", "Index", "Course", "Playing", "Strokes"]]
  for entry in entries {
    rows.push([
      isolate(entry.player.name),
      index_text(entry.player.index),
      handicap_text(entry.course_handicap),
      handicap_text(entry.playing_handicap),
      total_text(entry.strokes.sum()),
    ])
  }

  columns(rows, [:left, :right, :right, :right, :left])
}

fn mixed_handicaps(entries: [Entry]) -> Text {
  var rows: List<List<Text>> = [
    ["Player", "Tee", "Index", "Course", "For par", "Playing", "Strokes"],
  ]
  for entry in entries {
    rows.push([
      isolate(entry.player.name),
      isolate(entry.tee.name),
      index_text(entry.player.index),
      handicap_text(entry.course_handicap),
      "{entry.for_par}",
      handicap_text(entry.playing_handicap),
      total_text(entry.strokes.sum()),
    ])
  }

  columns(rows, [:left, :left, :right, :right, :right, :right, :left])
}

fn columns(rows: [List<Text>], align: [unicode.Align]) -> Text {
  direction.lay_out(rows, cells => unicode.format_table(cells, align))
}

fn total_text(total: Int) -> Text {
  if total > 0 { "receives {total}" } else if total < 0 { "gives back {-total}" } else { "none" }
}

fn grid(nine: Nine, source: TeeChoice, tees: [Tee], entries: [Entry]) -> Text {
  start = nine.start
  end = start + 9
  index_rows: List<List<Text>> = match source {
    :one_tee(tee) => [index_row("Stroke index", tee, start)]
    :each_tee => tees.map(tee => index_row("{isolate(tee.name)} index", tee, start))
  }

  holes = List.filled_by(9, at => "{start + at + 1}".pad_start(2))
  rows = [row("Hole", holes, nine.title.pad_start(3))]
    + index_rows
    + entries.map(entry => player_row(entry.player.name, entry.strokes[start..end]))

  align: List<unicode.Align> = [:left] + List.filled(10, unicode.Align.right)
  options = tables.Options { align, row_separators: true }
  direction.lay_out(rows, cells => tables.render(cells, options))
}

fn index_row(label: Str, tee: Tee, start: Size) -> List<Text> {
  row(label, tee.stroke_indexes.by_hole[start..start + 9].map(index => "{index}"), "")
}

fn player_row(name: Str, strokes: [Int]) -> List<Text> {
  row(isolate(name), strokes.map(on_hole => marks(on_hole)), subtotal_text(strokes.sum()))
}

fn row(label: Str, holes: [Text], total: Str) -> List<Text> { [copy label] + holes + [copy total] }

fn marks(strokes: Int) -> Text {
  if strokes < 0 { given_back_mark.repeat(-strokes) } else { received_mark.repeat(strokes) }
}

fn subtotal_text(strokes: Int) -> Text {
  if strokes < 0 { "{given_back_mark}{-strokes}" } else { "{strokes}" }
}
