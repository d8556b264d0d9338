import random
import unicode
import ./handicap { Index }
import ./matches { Player }
import ./printed
import ./samples { red_list, white_list }
import ./strokes { StrokeIndexes }
import ./viewer

fn white(difficulty: Difficulty, by_hole: [Int]) -> Tee {
  Tee { name: "White", difficulty, stroke_indexes: StrokeIndexes(by_hole) }
}

fn all_on(tee: Tee, players: [Player]) -> List<Competitor> {
  players.map(player => Competitor { player, tee })
}

// Names that are wide, long or accented, or that look like other parts of the card.
const awkward_names: List<Text> = [
  "Al",
  "Sea\u{301}n",
  "松山 英樹",
  "Alexandra Featherstonehaugh-Cholmondeley of that Ilk the Younger",
  "Hole",
  "+2",
  "••",
]

// `lists` has the label and the tee of each row of stroke indexes.
fn expect_grids(card: printed.Card, lists: [(Text, Tee)], entries: [Entry]) {
  expect (card.front.title, card.back.title) == ("Out", "In")
  expect card.front.holes + card.back.holes == List.filled_by(18, at => at + 1)
  for (grid, start) in [(card.front, 0), (card.back, 9)] {
    expect grid.index_rows == lists.map(((label, tee)) => printed.IndexRow {
      label,
      stroke_indexes: tee.stroke_indexes.by_hole[start..start + 9],
    })

    expect grid.rows == entries.map(entry => printed.Row {
      name: entry.player.name,
      strokes: entry.strokes[start..start + 9],
      subtotal: entry.strokes[start..start + 9].sum(),
    })
  }
}

fn expect_one_tee_heading(card: printed.Card, format: Format, tee: Tee) {
  Difficulty { rating, slope, par } = tee.difficulty
  (title, allowance) = if format is :singles { ("Singles", 100) } else { ("Fourball", 90) }
  expect card.heading == [
    "{title} at Heath, {tee.name} tee",
    "Rating {rating.units / 10}.{rating.units % 10}, slope {slope}, par {par}, "
      + "allowance {allowance}%",
  ]
}

// The players have to be all on one tee, or all on different ones.
fn expect_to_read_back(format: Format, competitors: [Competitor], source: TeeChoice) {
  card = printed.read_card(render(format, "Heath", competitors, source))
  entries = matches.allocate(format, competitors, source)
  is_mixed = competitors[0].tee != competitors[1].tee
  if not is_mixed { expect_one_tee_heading(card, format, competitors[0].tee) }

  expect card.players == entries.map(entry => printed.Summary {
    name: entry.player.name,
    index_tenths: entry.player.index.units,
    course: entry.course_handicap,
    playing: entry.playing_handicap,
    total: entry.strokes.sum(),
    own_tee: if is_mixed {
      printed.OwnTee { name: entry.tee.name, for_par: entry.for_par }
    } else {
      none
    },
  })

  lists: List<(Text, Tee)> = match source {
    :one_tee(tee) => [("Stroke index", tee)]
    :each_tee => competitors.map(each => ("{each.tee.name} index", each.tee))
  }

  expect_grids(card, lists, entries)
}

test "a singles card with a plus handicap" {
  tee = white(Difficulty { rating: 72.4, slope: 131, par: 72 }, white_list)
  players = [Player { name: "Ann", index: -2.3 }, Player { name: "Seán", index: 17.0 }]
  expect render(:singles, "Heath", all_on(tee, players), :one_tee(tee)) == """
    Singles at Heath, White tee
    Rating 72.4, slope 131, par 72, allowance 100%

    Player  Index  Course  Playing  Strokes
    Ann      +2.3      +2       +2  gives back 2
    Seán     17.0      20       20  receives 20

    ┌──────────────┬────┬────┬────┬────┬────┬────┬────┬────┬────┬─────┐
    │ Hole         │  1 │  2 │  3 │  4 │  5 │  6 │  7 │  8 │  9 │ Out │
    ├──────────────┼────┼────┼────┼────┼────┼────┼────┼────┼────┼─────┤
    │ Stroke index │  7 │  3 │ 15 │  1 │ 11 │ 17 │  5 │ 13 │  9 │     │
    ├──────────────┼────┼────┼────┼────┼────┼────┼────┼────┼────┼─────┤
    │ Ann          │    │    │    │    │    │  + │    │    │    │  +1 │
    ├──────────────┼────┼────┼────┼────┼────┼────┼────┼────┼────┼─────┤
    │ Seán         │  • │  • │  • │ •• │  • │  • │  • │  • │  • │  10 │
    └──────────────┴────┴────┴────┴────┴────┴────┴────┴────┴────┴─────┘

    ┌──────────────┬────┬────┬────┬────┬────┬────┬────┬────┬────┬─────┐
    │ Hole         │ 10 │ 11 │ 12 │ 13 │ 14 │ 15 │ 16 │ 17 │ 18 │  In │
    ├──────────────┼────┼────┼────┼────┼────┼────┼────┼────┼────┼─────┤
    │ Stroke index │  8 │ 16 │  2 │ 12 │  6 │ 18 │  4 │ 14 │ 10 │     │
    ├──────────────┼────┼────┼────┼────┼────┼────┼────┼────┼────┼─────┤
    │ Ann          │    │    │    │    │    │  + │    │    │    │  +1 │
    ├──────────────┼────┼────┼────┼────┼────┼────┼────┼────┼────┼─────┤
    │ Seán         │  • │  • │ •• │  • │  • │  • │  • │  • │  • │  10 │
    └──────────────┴────┴────┴────┴────┴────┴────┴────┴────┴────┴─────┘

    • a stroke received   + a stroke given back

    """
}

test "every name and number on any card reads back" (
  format: Format,
  indexes: [Index; 4],
  difficulty: Difficulty,
  seed: u64,
) {
  var by_hole = white_list, names = awkward_names, rng = random.new(seed)
  rng.shuffle(edit by_hole)
  rng.shuffle(edit names)
  players =
    List.filled_by(format.player_count, at => Player { name: names[at], index: indexes[at] })
  tee = white(difficulty, by_hole)
  expect_to_read_back(format, all_on(tee, players), :one_tee(tee))
}

test "the cards with the most strokes read back" {
  format = each(Format.all)
  (rating, par): (handicap.Rating, handicap.Par) = each((40.0, 108), (72.0, 72), (110.0, 54))
  indexes: [Index; 4] = [-54.0, 54.0, 0.0, -0.1]
  players = List.filled_by(format.player_count, at => Player { name: "P{at}", index: indexes[at] })
  tee = white(Difficulty { rating, slope: 155, par }, white_list)
  expect_to_read_back(format, all_on(tee, players), :one_tee(tee))
}

test "a card for mixed tees has a line for each tee, in the order first picked" {
  back = white(Difficulty { rating: 72.4, slope: 131, par: 72 }, white_list)
  red = Tee { ..back, name: "Red", difficulty: Difficulty { rating: 73.0, slope: 128, par: 73 } }
  competitors = [
    Competitor { player: Player { name: "Ann", index: -3.0 }, tee: red },
    Competitor { player: Player { name: "Bob", index: 2.0 }, tee: back },
    Competitor { player: Player { name: "Cy", index: 14.0 }, tee: red },
    Competitor { player: Player { name: "Di", index: 0.0 }, tee: back },
  ]
  expect render(:fourball, "Heath", competitors, :one_tee(back)).lines()[..11] == [
    "Fourball at Heath, mixed tees",
    "Red tee: rating 73.0, slope 128, par 73",
    "White tee: rating 72.4, slope 131, par 72",
    "Allowance 90%, stroke indexes from White",
    "",
    "Player  Tee    Index  Course  For par  Playing  Strokes",
    "Ann     Red     +3.0      +3        1       +2  gives back 2",
    "Bob     White    2.0       3        0        3  receives 3",
    "Cy      Red     14.0      16        1       15  receives 15",
    "Di      White    0.0       0        0        0  none",
    "",
  ]
}

test "every player and hole on a card for mixed tees reads back" (
  format: Format,
  drawn: [(Index, Difficulty); 4],
  seed: u64,
) {
  var by_hole = white_list, names = awkward_names, rng = random.new(seed)
  rng.shuffle(edit names)
  var competitors = List<Competitor>()
  for at, (index, difficulty) in drawn[..format.player_count] {
    rng.shuffle(edit by_hole)
    tee = Tee { name: names[at + 1], difficulty, stroke_indexes: StrokeIndexes(by_hole) }
    competitors.push(Competitor { player: Player { name: names[at], index }, tee })
  }

  named = competitors[rng.below(competitors.size)].tee
  expect_to_read_back(format, competitors, :one_tee(named))
  expect_to_read_back(format, competitors, :each_tee)
}

test "a card by each tee's stroke indexes has a row for each tee" {
  back = white(Difficulty { rating: 72.4, slope: 131, par: 72 }, white_list)
  red = Tee {
    name: "Red",
    difficulty: Difficulty { rating: 73.0, slope: 128, par: 73 },
    stroke_indexes: StrokeIndexes(red_list),
  }

  competitors = [
    Competitor { player: Player { name: "Ann", index: -3.0 }, tee: red },
    Competitor { player: Player { name: "Bob", index: 2.0 }, tee: back },
  ]
  expect render(:singles, "Heath", competitors, :each_tee) == """
    Singles at Heath, mixed tees
    Red tee: rating 73.0, slope 128, par 73
    White tee: rating 72.4, slope 131, par 72
    Allowance 100%, stroke indexes from each tee

    Player  Tee    Index  Course  For par  Playing  Strokes
    Ann     Red     +3.0      +3        1       +2  gives back 2
    Bob     White    2.0       3        0        3  receives 3

    ┌─────────────┬────┬────┬────┬────┬────┬────┬────┬────┬────┬─────┐
    │ Hole        │  1 │  2 │  3 │  4 │  5 │  6 │  7 │  8 │  9 │ Out │
    ├─────────────┼────┼────┼────┼────┼────┼────┼────┼────┼────┼─────┤
    │ Red index   │  5 │  9 │ 17 │  1 │  7 │ 15 │  3 │ 13 │ 11 │     │
    ├─────────────┼────┼────┼────┼────┼────┼────┼────┼────┼────┼─────┤
    │ White index │  7 │  3 │ 15 │  1 │ 11 │ 17 │  5 │ 13 │  9 │     │
    ├─────────────┼────┼────┼────┼────┼────┼────┼────┼────┼────┼─────┤
    │ Ann         │    │    │  + │    │    │    │    │    │    │  +1 │
    ├─────────────┼────┼────┼────┼────┼────┼────┼────┼────┼────┼─────┤
    │ Bob         │    │  • │    │  • │    │    │    │    │    │   2 │
    └─────────────┴────┴────┴────┴────┴────┴────┴────┴────┴────┴─────┘

    ┌─────────────┬────┬────┬────┬────┬────┬────┬────┬────┬────┬─────┐
    │ Hole        │ 10 │ 11 │ 12 │ 13 │ 14 │ 15 │ 16 │ 17 │ 18 │  In │
    ├─────────────┼────┼────┼────┼────┼────┼────┼────┼────┼────┼─────┤
    │ Red index   │  6 │ 18 │  4 │ 10 │  2 │ 16 │  8 │ 14 │ 12 │     │
    ├─────────────┼────┼────┼────┼────┼────┼────┼────┼────┼────┼─────┤
    │ White index │  8 │ 16 │  2 │ 12 │  6 │ 18 │  4 │ 14 │ 10 │     │
    ├─────────────┼────┼────┼────┼────┼────┼────┼────┼────┼────┼─────┤
    │ Ann         │    │  + │    │    │    │    │    │    │    │  +1 │
    ├─────────────┼────┼────┼────┼────┼────┼────┼────┼────┼────┼─────┤
    │ Bob         │    │    │  • │    │    │    │    │    │    │   1 │
    └─────────────┴────┴────┴────┴────┴────┴────┴────┴────┴────┴─────┘

    • a stroke received   + a stroke given back

    """
}

// Words of either direction, and what takes its direction from its neighbors.
const name_parts: List<Text> = [
  "سارة",
  "שרה",
  "א",
  "\u{301}ב",
  "שָׂרָה",
  "Ann",
  "松",
  "7",
  "٣",
  "'",
  "?",
  "│",
  "A  ב",
]

fn draw_name(edit rng: random.Rng) -> Text {
  parts = List.filled_by(1 + rng.below(3), _ => name_parts[rng.below(name_parts.size)])
  parts.join(if rng.below(2) == 0 { " " } else { "" })
}

type CardKind = one_tee | mixed_by_one_list | mixed_by_each

// `names` has the course's, four players' and four tees'.
fn render_named(format: Format, names: [Text], indexes: [Index], kind: CardKind) -> Text {
  competitors = List.filled_by(format.player_count, at => {
    tee_at = if kind is :one_tee { 0 } else { at }
    tee = white(Difficulty { rating: 72.4, slope: 131, par: 70 + tee_at }, white_list)
    Competitor {
      player: Player { name: names[1 + at], index: indexes[at] },
      tee: Tee { ..tee, name: names[5 + tee_at] },
    }
  })

  source: TeeChoice = if kind is :mixed_by_each { :each_tee } else { :one_tee(competitors[0].tee) }
  render(format, names[0], competitors, source)
}

test "in a viewer, any names are shown just where plain ones of their width would be" (
  format: Format,
  indexes: [Index; 4],
  kind: CardKind,
  seed: u64,
) {
  var rng = random.new(seed), names = List<Text>(), plain_names = List<Text>()
  for letter in "αβγδεζηθι".chars {
    name = draw_name(edit rng)
    plain_names.push("{letter}".repeat(unicode.display_width(name)))
    names.push(name)
  }

  var expected = render_named(format, plain_names, indexes, kind)
  var expected_in_old_viewer = expected
  for at, name in names {
    expected = expected.replace(plain_names[at], viewer.show(name))
    expected_in_old_viewer =
      expected_in_old_viewer.replace(plain_names[at], viewer.show("\u{200e}{name}"))
  }

  card = render_named(format, names, indexes, kind)
  expect viewer.show(card) == expected

  // A viewer from before Unicode had isolates ignores them.
  expect viewer.show(card.replace("\u{2068}", "").replace("\u{2069}", "")) == expected_in_old_viewer
}

test "a card with no right-to-left text has no marks of direction" {
  name = each(awkward_names + ["Ann\u{feff}", "Ann\u{5b8}", "Ali\u{200c}reza", "Ωμέγα", "राम"])
  card = render_named(:fourball, List.filled(9, name), [1.0, 2.0, 3.0, 4.0], :mixed_by_each)
  expect not card.char_list().any(char => char != '\n' and char.is_unsafe_to_print())
}
