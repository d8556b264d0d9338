// Lays out the printed card: the handicaps, and then each nine with every player's dots.
import unicode
import extra/prompt/tables
import ./courses { Tee }
import ./direction { isolate }
import ./handicap { Difficulty }
import ./matches { Competitor, Entry, Format, TeeChoice }

const received_mark = "•"
const given_back_mark = "+"

table Nine | title: Str | start: Size {
  front    | "Out"      | 0
  back     | "In"       | 9
}

// The columns of the table of handicaps, from left to right.
table Column | title: Str | align: unicode.Align | is_only_for_mixed_tees: Bool {
  player     | "Player"   | :left                | false
  tee        | "Tee"      | :left                | true
  index      | "Index"    | :right               | false
  course     | "Course"   | :right               | false
  for_par    | "For par"  | :right               | true
  playing    | "Playing"  | :right               | false
  strokes    | "Strokes"  | :left                | false
}

// All that a card shows. `tees` are those in play.
type Card {
  format: Format,
  course_name: Text,
  tees: List<Tee>,
  source: TeeChoice,
  entries: List<Entry>,
}

pub fn render(
  format: Format,
  course_name: Str,
  competitors: [Competitor],
  source: TeeChoice,
) -> Text {
  var card = Card {
    format,
    course_name,
    tees: matches.tees_in_play(competitors),
    source,
    entries: matches.allocate(format, competitors, source),
  }

  card.isolate_names()
  [
    card.heading(),
    card.handicaps(),
    card.grid(:front),
    card.grid(:back),
    "{received_mark} a stroke received   {given_back_mark} a stroke given back\n",
  ].join("\n")
}

// Gives every name any marks of direction that it needs, so that the rest can print it as it is.
fn Card.isolate_names(edit self) {
  @course_name = isolate(@course_name)
  for edit tee in @tees { tee.name = isolate(tee.name) }
  if edit @source is :one_tee(tee) { tee.name = isolate(tee.name) }
  for edit entry in @entries {
    entry.player.name = isolate(entry.player.name)
    entry.tee.name = isolate(entry.tee.name)
  }
}

fn Card.heading(self) -> Text {
  title = "{@format.title} at {@course_name}"
  allowance = "{@format.allowance}%"
  if @tees is [only] {
    return "{title}, {only.name} tee\nRating {rating_slope_and_par(only)}, allowance {allowance}\n"
  }

  var text = "{title}, mixed tees\n"
  for tee in @tees {
    text.add("{tee.name} tee: rating {rating_slope_and_par(tee)}\n")
  }

  source_name: Str = if @source is :one_tee(tee) { tee.name } else { "each tee" }
  text + "Allowance {allowance}, stroke indexes from {source_name}\n"
}

// The word "rating" is left to the caller, since it may start a line.
fn rating_slope_and_par(tee: Tee) -> Text {
  Difficulty { rating, slope, par } = tee.difficulty
  "{rating}, slope {slope}, par {par}"
}

fn Card.handicaps(self) -> Text {
  columns = Column.all.filter(column => @tees.size > 1 or not column.is_only_for_mixed_tees)
  var rows: List<List<Text>> = [columns.map(column => copy column.title)]
  for entry in @entries { rows.push(columns.map(column => cell(column, entry))) }
  align = columns.map(column => column.align)
  direction.lay_out(rows, cells => unicode.format_table(cells, align))
}

fn cell(column: Column, entry: Entry) -> Text {
  match column {
    :player => entry.player.name
    :tee => entry.tee.name
    :index => handicap.index_text(entry.player.index)
    :course => handicap.handicap_text(entry.course_handicap)
    :for_par => "{entry.for_par}"
    :playing => handicap.handicap_text(entry.playing_handicap)
    :strokes => total_text(entry.strokes.sum())
  }
}

fn total_text(total: Int) -> Text {
  if total > 0 { "receives {total}" } else if total < 0 { "gives back {-total}" } else { "none" }
}

fn Card.grid(self, nine: Nine) -> Text {
  start = nine.start
  end = start + 9
  stroke_index_rows: List<List<Text>> = match @source {
    :one_tee(tee) => [stroke_index_row("Stroke index", tee, start)]
    :each_tee => @tees.map(tee => stroke_index_row("{tee.name} index", tee, start))
  }

  holes = List.filled_by(9, at => "{start + at + 1}".pad_start(2))
  rows = [row("Hole", holes, nine.title.pad_start(3))]
    + stroke_index_rows
    + @entries.map(entry => player_row(entry.player.name, entry.strokes[start..end]))

  align: List<unicode.Align> = [:left] + List.filled(10, unicode.Align.right)
  options = tables.Options { align, row_separators: true }
  direction.lay_out(rows, cells => tables.render(cells, options))
}

fn stroke_index_row(label: Str, tee: Tee, start: Size) -> List<Text> {
  row(label, tee.stroke_indexes.by_hole[start..start + 9].map(index => "{index}"), "")
}

fn player_row(name: Str, strokes: [Int]) -> List<Text> {
  row(name, strokes.map(on_hole => marks(on_hole)), subtotal_text(strokes.sum()))
}

fn row(label: Str, holes: [Text], total: Str) -> List<Text> { [copy label] + holes + [copy total] }

fn marks(strokes: Int) -> Text {
  if strokes < 0 { given_back_mark.repeat(-strokes) } else { received_mark.repeat(strokes) }
}

fn subtotal_text(strokes: Int) -> Text {
  if strokes < 0 { "{given_back_mark}{-strokes}" } else { "{strokes}" }
}
