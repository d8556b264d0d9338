// These tests run the real main on a simulated machine.
import random
import server/scenarios { CommandResult, HostProcess, becomes_true, run_command, start_command }
import ./by_hand { Golfer, tenths_text }
import ./printed
import ./samples {
  course_file, falling_list, fourball, list_text, red_and_white, red_list, rising_list,
  sample_courses, singles, tee_row, white_list,
}
import ./viewer
import ./runs/pipe_helpers {
  answer, expect_to_end_early, holes_with, piped, playing_handicaps, read_card, refusal, workings,
}
import ./runs/terminal_helpers {
  card_on_screen, control_c, control_d, down, escape, expect_asked, left, menu_rows, open_menu,
  press, screen, start_at_course_question, start_at_terminal, type_keys,
}

const bad_courses = course_file([tee_row("Heath", "White", list: rising_list[..17] + [17])])

pub fn with_courses(courses: [u8], scene: fn()) {
  files: [(Str, [u8])] = [("courses.csv", courses), ("bad.csv", bad_courses.bytes)]
  scenarios.run(main, autostart: false, files: files, scene)
}

pub fn with_tool(scene: fn()) { with_courses(sample_courses, scene) }

test "matches follow one another until quit" with scenarios {
  with_tool(() => {
    run = answer("{singles}|{fourball}||q|{singles}")
    expect run.exit_code == 0
    expect run.stdout == answer(singles).stdout + answer(fourball).stdout
  })
}

test "a capital Q is enough to quit" with scenarios {
  with_tool(() => { expect answer("Q|").exit_code == 0 })
}

// These can spell parts of quit in any order, and can't pick a kind of match.
const quit_letters: List<Text> = ["q", "u", "i", "t", "Q", "U", "T", "ú", " "]

test "only the start of quit ends a run with nothing to report" (seed: u64) with scenarios {
  var rng = random.new(seed), typed = ""
  if rng.below(2) == 0 { typed.add(["q", "QU", "Qui", "quiT"][rng.below(4)]) }
  for _ in 0..rng.below(4) { typed.add(quit_letters[rng.below(quit_letters.size)]) }
  with_tool(() => {
    run = answer("{typed}|{singles}")
    if typed.is_blank() {
      expect (run.exit_code, run.stdout) == (0, answer(singles).stdout)
    } else {
      is_quit = typed.trim().lower_ascii() is "q" | "qu" | "qui" | "quit"
      expect (run.exit_code, run.stdout) == (if is_quit { 0 } else { 1 }, "")
    }
  })
}

test "a pipe that ends at any question about mixed tees fails, with no card" with scenarios {
  answers = red_and_white.trim_suffix(each("", "white|", "red|white|"))
  with_tool(() => { expect_to_end_early(answer(answers)) })
}

test "by each tee's stroke indexes, from the question to the card" with scenarios {
  with_tool(() => {
    run = answer("{red_and_white}each|")
    expect run.exit_code == 0
    expect run.stderr.lines()[9..]
      == ["Stroke indexes from (or each): each", "Match (singles, fourball or quit): "]
    card = printed.read_card(run.stdout)
    expect card.heading[3] == "Allowance 100%, stroke indexes from each tee"
    expect workings(card) == [(16, 1, 17, 5), (12, 0, 12, 0)]
    expect holes_with(card, 0, 1) == [1, 4, 7, 12, 14]
    expect card.front.index_rows == [
      printed.IndexRow { label: "Red index", stroke_indexes: [5, 9, 17, 1, 7, 15, 3, 13, 11] },
      printed.IndexRow { label: "White index", stroke_indexes: [7, 3, 15, 1, 11, 17, 5, 13, 9] },
    ]
  })
}

test "with each, the second player receives by his own tee" with scenarios {
  with_tool(() => {
    card = read_card("singles|Ann|6.0|Bob|10.0|heath|each|red|white|EACH|")
    expect playing_handicaps(card) == [8, 12]
    expect holes_with(card, 0, 0).size == 18
    expect holes_with(card, 1, 1) == [2, 4, 12, 16]
  })
}

test "with each, a plus handicap gives back by her own tee" with scenarios {
  with_tool(() => {
    card = read_card("singles|Ann|+3.0|Bob|2.0|heath|each|red|white|each|")
    expect playing_handicaps(card) == [-2, 3]
    expect holes_with(card, 0, -1) == [3, 11]
    expect holes_with(card, 1, 1) == [2, 4, 12]
  })
}

test "with each, second strokes go by the player's own tee too" with scenarios {
  with_tool(() => {
    card = read_card("singles|Ann|28.0|Bob|10.0|heath|each|red|white|each|")
    expect (card.players[0].playing, card.players[0].total) == (33, 21)
    expect holes_with(card, 0, 2) == [4, 7, 14]
    expect holes_with(card, 0, 1).size == 15
  })
}

test "with each, a fourball from three tees has three rows of stroke indexes" with scenarios {
  with_tool(() => {
    card = read_card("f|Ann|12.4|Bob|10.0|Cy|9.0|Di|18.0|heath|each|red|yellow|white|red|each|")
    for grid in [card.front, card.back] {
      expect grid.index_rows.map(row => row.label) == ["Red index", "Yellow index", "White index"]
    }

    expect playing_handicaps(card) == [14, 8, 10, 19]
    expect holes_with(card, 0, 1) == [1, 4, 7, 10, 12, 14]
    expect holes_with(card, 1, 0).size == 18
    expect holes_with(card, 2, 1) == [4, 12]
    expect holes_with(card, 3, 1) == [1, 2, 4, 5, 7, 9, 10, 12, 13, 14, 16]
  })
}

// By their own tees, Cy would receive 3, with one on hole 2, and Ann 4, with none there.
const upset_fourball = "f|Ann|11.0|Bob|10.0|Cy|10.0|Di|18.0|heath|each|red|yellow|white|red|"

const upset_reason =
  "With each, Cy would get more strokes than Ann on hole 2, off a lower handicap. Name one tee."

test "each is refused if a lower playing handicap would get more strokes on a hole" with scenarios {
  with_tool(() => {
    expect refusal(answer("{upset_fourball}each|red|")) == upset_reason
    expect playing_handicaps(read_card("{upset_fourball}red|")) == [12, 8, 11, 19]
  })
}

// By their own tees, Bob would be two strokes better off on hole 11, and level on holes 6 and 15.
const uneven_singles = "singles|Ann|+2.0|Bob|13.5|heath|each|red|white|"

fn uneven_reason(player: Str, other: Str, better_hole: Int, worse_hole: Int) -> Text {
  "With each, {player} would be two strokes better off against {other} on hole {better_hole} "
    + "than on hole {worse_hole}. Name one tee."
}

test "each is refused if the strokes between two players would be uneven" with scenarios {
  tees = "heath|each|red|yellow|red|yellow|"
  (answers, reason) = each(
    (uneven_singles, uneven_reason("Bob", "Ann", 11, 6)),
    ("f|Ann|11.2|Bob|20.6|Cy|23.2|Di|25.9|{tees}", uneven_reason("Di", "Cy", 18, 13)),
    ("f|Ann|5.1|Bob|22.4|Cy|25.2|Di|12.4|{tees}", uneven_reason("Di", "Cy", 2, 14)),
    (upset_fourball.replace("Cy|10.0", "Cy|11.0"), uneven_reason("Cy", "Ann", 2, 7)),
  )
  with_tool(() => { expect refusal(answer("{answers}each|red|")) == reason })
}

// A search for "each" would find any of these tees but Red.
const beach_courses = course_file([
  tee_row("Dunes", "Beach"),
  tee_row("Dunes", "Red"),
  tee_row("Park", "Red"),
  tee_row("Park", "Each"),
  tee_row("Orchard", "Peach"),
  tee_row("Cove", "Beach"),
  tee_row("Cove", "Red", list: falling_list),
])

test "each is only the whole word, where it's offered and isn't a tee's name" with scenarios {
  (answers, title) = each(
    ("dunes| Each |beach|red|", "Dunes, mixed tees"),
    ("dunes|eac|", "Dunes, Beach tee"),
    ("dunes|each|each|each|", "Dunes, Beach tee"),
    ("park|EACH|", "Park, Each tee"),
    ("orchard|each|", "Orchard, Peach tee"),
    ("orchard||", "Orchard, Peach tee"),
  )
  with_courses(beach_courses.bytes, () => {
    expect read_card("s|Ann|1|Bob|9|{answers}").heading[0] == "Singles at {title}"
  })
}

test "for the stroke indexes too, each is only the whole word, and doesn't search" with scenarios {
  (typed, source) = each(("each", "each tee"), (" Each ", "each tee"), ("eac", "Beach"))
  with_courses(beach_courses.bytes, () => {
    expect read_card("s|Ann|1|Bob|9|cove|each|red|beach|{typed}|").heading.last()
      == "Allowance 100%, stroke indexes from {source}"
  })
}

fn draw(edit rng: random.Rng, low: Int, high: Int) -> Int { low + rng.below(high - low + 1) }

// The names start and contain one another, and courses have tees of the same name. Some tees share
// their stroke indexes.
fn draw_tees(edit rng: random.Rng) -> List<by_hand.Tee> {
  var tees = List<by_hand.Tee>()
  for course in ["North", "North West", "Château, Old"] {
    var stroke_indexes = rising_list
    for name in ["White", "Winter White", "Red", "Blue"] {
      if rng.below(3) > 0 { rng.shuffle(edit stroke_indexes) }
      par = draw(edit rng, 54, 108)
      rating_tenths = min(10 * par + draw(edit rng, -60, 60), 1100)
      slope = draw(edit rng, 55, 155)
      tees.push(by_hand.Tee { course, name, rating_tenths, slope, par, stroke_indexes })
    }
  }

  rng.shuffle(edit tees)
  tees.truncate(draw(edit rng, 1, tees.size))
  tees
}

// Writes the columns in any order.
fn draw_file(edit rng: random.Rng, tees: [by_hand.Tee]) -> Text {
  var rows: List<List<Text>> = [["course", "tee", "rating", "slope", "par", "stroke indexes"]]
  for tee in tees {
    rating = tenths_text(tee.rating_tenths)
    indexes = list_text(tee.stroke_indexes)
    rows.push(["\"{tee.course}\"", tee.name, rating, "{tee.slope}", "{tee.par}", indexes])
  }

  var columns = [0, 1, 2, 3, 4, 5]
  rng.shuffle(edit columns)
  rows.map(row => columns.map(column => row[column]).join(",") + "\n").join("")
}

// The same people come back with new indexes. Half the matches are near scratch, to mix plus
// handicaps with the others.
fn draw_golfers(edit rng: random.Rng) -> List<Golfer> {
  var names: List<Text> = ["Ann", "Ann Lee", "Bob", "Seán", "quit"]
  rng.shuffle(edit names)
  widest = if rng.below(2) == 0 { 60 } else { 540 }
  names[..2 * draw(edit rng, 1, 2)].map(name => Golfer {
    name,
    index_tenths: draw(edit rng, -widest, widest),
  })
}

// Adds the answers that pick a course and tees, and returns the card that they should give.
fn draw_card(
  edit rng: random.Rng,
  edit answers: Text,
  tees: [by_hand.Tee],
  golfers: [Golfer],
) -> printed.Card {
  tee = tees[rng.below(tees.size)]
  at_course = tees.filter(other => other.course == tee.course)
  if at_course.size == 1 or rng.below(2) == 0 {
    answers.add("{tee.course}|{tee.name}|")
    return by_hand.card(golfers, golfers.map(_ => tee), tee)
  }

  own = golfers.map(_ => at_course[rng.below(at_course.size)])
  answers.add("{tee.course}|each|{own.map(picked => picked.name).join("|")}|")
  if Set.of(own.map(picked => picked.stroke_indexes)).size == 1 {
    return by_hand.card(golfers, own, own[0])
  }

  by_each = by_hand.card(golfers, own, none)
  if rng.below(2) == 0 and by_hand.is_fair(by_each) and by_hand.is_even(by_each) {
    answers.add("each|")
    return by_each
  }

  source = own[rng.below(own.size)]
  answers.add("{source.name}|")
  by_hand.card(golfers, own, source)
}

test "every card of a run is the one that's worked out by hand" (seed: u64) with scenarios {
  var rng = random.new(seed), answers = "", expected = List<printed.Card>()
  tees = draw_tees(edit rng)
  for _ in 0..10 {
    golfers = draw_golfers(edit rng)
    answers.add(if golfers.size == 2 { "singles|" } else { "fourball|" })
    for golfer in golfers {
      answers.add("{golfer.name}|{tenths_text(golfer.index_tenths)}|")
    }

    expected.push(draw_card(edit rng, edit answers, tees, golfers))
  }

  with_courses(draw_file(edit rng, tees).bytes, () => {
    run = answer(answers)
    expect run.exit_code == 0
    expect run.stdout.split_text("\n\n\n").map(card => printed.read_card(card)) == expected
  })
}

fn heatherdown(name: Str, rating_tenths: Int, slope: Int, par: Int, list: [Int]) -> by_hand.Tee {
  by_hand.Tee { course: "Heatherdown Links", name, rating_tenths, slope, par, stroke_indexes: list }
}

// Lists every refusal that names two players and two holes which show that the card is uneven.
fn true_uneven_reasons(card: printed.Card) -> List<Text> {
  var reasons = List<Text>()
  for a, player in card.players {
    for b, other in card.players {
      between = by_hand.strokes_between(card, a, b)
      for x in 0..18 {
        for y in 0..18 {
          if between[x] != between[y] + 2 { continue }
          reasons.push(uneven_reason(player.name, other.name, x + 1, y + 1))
        }
      }
    }
  }

  reasons
}

test "each is refused exactly when the card worked out by hand would be unfair or uneven" (
  seed: u64,
) with scenarios {
  var rng = random.new(seed)
  red = heatherdown("Red", 730, 128, 73, red_list)
  white = heatherdown("White", 724, 131, 72, white_list)
  yellow = heatherdown("Yellow", 701, 125, 72, white_list)
  is_singles = rng.below(3) == 0
  var own: List<by_hand.Tee> = if is_singles { [red, white] } else { [red, red, white, yellow] }
  rng.shuffle(edit own)

  // Close handicaps are the likeliest to be unfair, on either side of scratch, and those about 18
  // apart to be uneven.
  best = draw(edit rng, -120, 60)
  worst = best + if rng.below(2) == 0 { 120 } else { 300 }
  names: List<Text> = ["Ann", "Bob", "Cy", "Di"]
  golfers =
    names[..own.size].map(name => Golfer { name, index_tenths: draw(edit rng, best, worst) })
  players = golfers.map(golfer => "{golfer.name}|{tenths_text(golfer.index_tenths)}").join("|")
  format = if is_singles { "s" } else { "f" }
  expected = by_hand.card(golfers, own, none)
  with_tool(() => {
    run = answer("{format}|{players}|heath|each|{own.map(tee => tee.name).join("|")}|each|")
    if not by_hand.is_fair(expected) {
      expect refusal(run).contains("off a lower handicap")
    } else if not by_hand.is_even(expected) {
      expect true_uneven_reasons(expected).has(refusal(run))
    } else {
      expect (run.exit_code, printed.read_card(run.stdout)) == (0, expected)
    }
  })
}

test "a stray space in a course's name doesn't hide one of its tees" with scenarios {
  pasted = each("Old  Course", "Old\u{a0}Course", "Old Course\u{200b}")
  file =
    course_file([tee_row("Old Course", "Winter White", "67.8,118,70"), tee_row(pasted, "White")])
  with_courses(file.bytes, () => {
    expect answer("s|Ann|1|Bob|9|Old Course|White|").stdout.lines()[1]
      == "Singles at Old Course, White tee"
  })
}

test "a match can't have two players whose names look the same" with scenarios {
  with_tool(() => {
    expect refusal(answer("s|Ann Lee|1|Ann\u{a0}Lee|9|heath|white|"))
      .starts_with("Ann\u{a0}Lee is already in this match.")
  })
}

test "a whole name is picked whichever apostrophe it's typed with" with scenarios {
  file = course_file([tee_row("St Anne’s", "White"), tee_row("St Anne's Old", "White")])
  with_courses(file.bytes, () => {
    card = read_card("s|O‘Neil|1|Bob|9|St Anne's|white|")
    expect (card.heading[0], card.players[0].name) == ("Singles at St Anne’s, White tee", "O‘Neil")
  })
}

test "a match can't have two players whose names differ only by an apostrophe" with scenarios {
  with_tool(() => {
    expect refusal(answer("s|O'Neil|1|O’Neil|9|heath|white|"))
      .starts_with("O’Neil is already in this match.")
  })
}

fn read_card_in_viewer(answers: Str) -> printed.Card {
  run = answer(answers)
  expect run.exit_code == 0
  printed.read_card(viewer.show(run.stdout))
}

test "a player with a right-to-left name has her numbers and dots in their columns" with scenarios {
  name = each("سارة", "שרה")
  with_tool(() => {
    card = read_card_in_viewer("singles|{name}|14.0|Bob|10.0|heath|white|")
    shown = viewer.show(name)
    expect card.players[0]
      == printed.Summary { name: shown, index_tenths: 140, course: 17, playing: 17, total: 5 }
    expect (card.front.rows[0].name, card.back.rows[0].name) == (shown, shown)
    expect holes_with(card, 0, 1) == [2, 4, 7, 12, 16]
  })
}

test "a tee with a right-to-left name leaves its numbers in their columns" with scenarios {
  name = "אדום"
  with_courses(sample_courses.replace("Red", name), () => {
    card = read_card_in_viewer("{red_and_white.replace("red", name)}each|")
    shown = viewer.show(name)
    expect (card.players[0].name, card.players[0].index_tenths) == ("Ann", 140)
    expect card.players[0].own_tee?.name == shown
    expect workings(card)[0] == (16, 1, 17, 5)
    expect card.front.index_rows[0]
      == printed.IndexRow { label: "{shown} index", stroke_indexes: red_list[..9] }
  })
}

test "a name of only an accent or a Braille blank is refused, but a sign will do" with scenarios {
  name = each("\u{301}", "\u{2800}")
  with_tool(() => {
    expect refusal(answer("s|{name}|1|Bob|9|heath|white|")) == "A player needs a printable name."
    expect read_card("s|?|1|Bob|9|heath|white|").players[0].name == "?"
  })
}

table Mistake | answers: Str                            | reason: Str {
  format      | "foursomes|"                            | "Nothing matches that. The choices are: singles; fourball; quit"
  stray_t     | "t|"                                    | "Nothing matches that. The choices are: singles; fourball; quit"
  no_name     | "s| |"                                  | "A player needs a printable name."
  same_name   | "s|Ann|1|ann|"                          | "ann is already in this match. Add an initial to tell two players apart."
  index       | "s|Ann|-2|"                             | "Write an index like 12.4, up to 54.0, or like +2.3 for a plus handicap."
  two_courses | "s|A|1|B|2|kings|"                      | "That could be any of: Kingsmoor Old; Kingsmoor New"
  two_tees    | "s|A|1|B|2|heath|yel|"                  | "That could be any of: Yellow; Winter Yellow"
  other_tee   | "s|A|1|B|2|k new|blue|"                 | "Nothing matches that. The choices are: White; Red"
  own_tee     | "s|Ann|14.0|Bob|10.0|heath|each|red|w|" | "That could be any of: White; Winter Yellow; Yellow"
  not_in_play | "s|Ann|14.0|Bob|10.0|heath|each|red|white|yellow|" | "Nothing matches that. The choices are: Red; White"
  part_word   | "s|Ann|14.0|Bob|10.0|heath|each|red|white|eac|" | "Nothing matches that. The choices are: Red; White"
  no_source   | "s|A|1|B|2|heath|each|white|red||"      | "That could be any of: White; Red"
}

test "a pipe stops at its first mistake, with no card" with scenarios {
  mistake = each(Mistake.all)
  with_tool(() => {
    expect refusal(answer("{mistake.answers}{singles}")) == mistake.reason
  })
}

test "the cards before a mistake in a pipe are still printed" with scenarios {
  mistake = each(Mistake.all)
  with_tool(() => {
    run = answer("{fourball}{mistake.answers}{singles}")
    expect (run.exit_code, run.stdout) == (1, answer(fourball).stdout)
  })
}

test "a pipe that ends at any question within a match fails, with no card" with scenarios {
  answers = fourball.split_text("|")
  count = each(1..answers.size - 1)
  with_tool(() => { expect_to_end_early(answer("{answers[..count].join("|")}|")) })
}

test "input that ends early or isn't text" with scenarios {
  with_tool(() => {
    expect_to_end_early(answer("singles|Ann|"))
    expect run_command("courses.csv", input: [0xff, '\n']).stderr.contains("isn't UTF-8")
  })
}

test "a course file that's missing or has a bad tee" with scenarios {
  with_tool(() => {
    expect run_command("x")
      == CommandResult { exit_code: 2, stderr: "strokes: \"x\": no such file or folder\n" }
    expect run_command("bad.csv") == CommandResult {
      exit_code: 2,
      stderr: "strokes: in the course file, line 2: the stroke indexes must use each of 1 to 18 "
        + "once, but they leave out 18\n",
    }
  })
}

test "a bad command line, or a course file that isn't UTF-8" with scenarios {
  arguments = each("", "courses.csv courses.csv", "--tee courses.csv", "latin1.csv")
  with_tool(() => {
    scenarios.write_file("latin1.csv", sample_courses.replace("Old", [0xd6, 'l', 'd']))
    run = run_command(arguments, input: piped(singles))
    expect (run.exit_code, run.stdout) == (2, "")
  })
}

test "a card that can't be written is reported" with scenarios {
  with_tool(() => {
    process = start_command("courses.csv")
    process.close_output()
    process.type_text(piped(singles))
    expect process.wait_for_exit(1m) == 3
  })
}

test "at a terminal, Tab completes a name and a menu settles between several" with scenarios {
  with_tool(() => {
    app = start_at_course_question()
    press(app, "hdl\t", "Course: Heatherdown Links")
    press(app, "|yel|", "Winter Yellow")
    press(app, "{down}|", "Singles at Heatherdown Links, Winter Yellow tee")
    type_keys(app, control_d)
    expect app.wait_for_exit(1s) == 0
  })
}

// The name of one course is the start of the others.
const nested_courses = course_file([
  tee_row("North East", "White"),
  tee_row("North", "White"),
  tee_row("North West", "White"),
])

test "Tab doesn't fill in a whole name while others fit too" with scenarios {
  typed = each("", "n", "Nort")
  with_courses(nested_courses.bytes, () => {
    app = start_at_course_question()
    press(app, "{typed}\t", "North West")
    open_menu(app, "")
  })
}

test "a name that starts others can still be taken from Tab's list" with scenarios {
  with_courses(nested_courses.bytes, () => {
    app = start_at_course_question()
    press(app, "nor\t", "North West")
    press(app, "\t||", "Tee at North:")
  })
}

test "a menu of only some of the choices returns the one that was chosen" with scenarios {
  with_tool(() => {
    app = start_at_course_question()
    press(app, "kings|", "Kingsmoor New")
    press(app, "{down}|", "Tee at Kingsmoor New (or each):")
  })
}

test "an Enter that's pressed twice doesn't choose from a menu that hasn't been seen"
    with scenarios {
  with_tool(() => {
    app = start_at_course_question()
    open_menu(app, "kings|")
    expect not becomes_true(1s, () => screen(app).contains("Tee at"))
    press(app, "{down}|", "Tee at Kingsmoor New (or each):")
  })
}

test "Enter alone lists every choice, and Esc goes back to typing" with scenarios {
  with_tool(() => {
    app = start_at_course_question()
    press(app, "|", "Heatherdown Links")
    type_keys(app, escape)
    expect_asked(app, "Course:", times: 2)
    press(app, "old k|", "Tee at Kingsmoor Old (or each):")
  })
}

test "at a terminal, a mistake is asked about again" with scenarios {
  with_tool(() => {
    app = start_at_terminal()
    press(app, "s|Ann|124|", "Write an index like 12.4")
    press(app, "12.4|Bob|0|zzz|", "Nothing matches that.")
    press(app, "heath|white|", "Ann      12.4      15       15  receives 15")
  })
}

test "at a terminal, a part of quit is asked about again, but quit can be chosen in a menu"
    with scenarios {
  with_tool(() => {
    app = start_at_terminal()
    press(app, "it|", "Nothing matches that.")
    open_menu(app, "u")
    press(app, "t", "Which one? t")
    type_keys(app, "|")
    expect app.wait_for_exit(1s) == 0
  })
}

test "at a terminal, a blank or repeated name is asked for again" with scenarios {
  with_tool(() => {
    app = start_at_terminal()
    press(app, "s| |", "A player needs a printable name.")
    press(app, "Ann|12.4|ANN|", "ANN is already in this match.")
    press(app, "Bob|0|heath|white|", "Bob       0.0       0        0  none")
    expect screen(app).contains("Ann      12.4      15       15  receives 15")
  })
}

test "at a terminal, Tab doesn't offer each for the stroke indexes, but it can be typed"
    with scenarios {
  with_tool(() => {
    app = start_at_terminal()
    press(app, red_and_white, "Stroke indexes from (or each):")
    press(app, "eac\t|", "Nothing matches that. The choices are: Red; White")
    press(app, "each|", "Allowance 100%, stroke indexes from each tee")
  })
}

test "at a terminal, a tee can be named after each is refused" with scenarios {
  with_tool(() => {
    app = start_at_terminal()
    press(app, upset_fourball, "Stroke indexes from (or each):")
    press(app, "each|", "With each, Cy would get more strokes than Ann on hole 2")
    expect_asked(app, "Stroke indexes from (or each):", times: 2)
    expect not screen(app).contains("Allowance")
    press(app, "white|", "Allowance 90%, stroke indexes from White")
  })
}

test "at a terminal, a tee can be named after each is refused as uneven" with scenarios {
  with_tool(() => {
    app = start_at_terminal()
    press(app, "{uneven_singles}each|", "With each, Bob would be two strokes")
    expect_asked(app, "Stroke indexes from (or each):", times: 2)
    press(app, "white|", "a stroke given back")
    card = card_on_screen(app)
    expect holes_with(card, 0, -1) == [15]
    expect (holes_with(card, 1, 0), holes_with(card, 1, 1).size) == ([6, 15], 16)
  })
}

test "each isn't in the menu of tees, but can still be typed after Esc or a mistake"
    with scenarios {
  with_tool(() => {
    app = start_at_course_question()
    press(app, "heath|eac|", "The choices are: White; Yellow; Red; Winter Yellow")
    open_menu(app, "")
    expect menu_rows(app) == ["White", "Yellow", "Red", "Winter Yellow"]
    type_keys(app, escape)
    expect_asked(app, "(or each):", times: 3)
    press(app, "each|", "Tee for Ann:")
  })
}

test "Ctrl-C stops the program, at a question or in a menu" with scenarios {
  is_in_menu = each(false, true)
  with_tool(() => {
    app = start_at_course_question()
    if is_in_menu { open_menu(app, "") }
    type_keys(app, control_c)
    expect app.wait_for_exit(1s) == 130
  })
}

// A menu is left in the same way whether or not something has been typed to narrow it.
type Place = question | menu | narrowed_menu

fn go_to(place: Place, app: HostProcess, ambiguous: Str) {
  if place is not :question { open_menu(app, ambiguous) }
  if place is :narrowed_menu { press(app, "g", "Which one? g") }
}

fn end_input(app: HostProcess, is_by_key: Bool) {
  if is_by_key { type_keys(app, control_d) } else { app.close_input() }
}

test "input that ends within a match is a failure, at a question or in a menu" with scenarios {
  place = each(Place.all)
  is_by_key = each(true, false)
  with_tool(() => {
    app = start_at_course_question()
    go_to(place, app, "kings")
    end_input(app, is_by_key)
    expect app.wait_for_exit(1s) == 1
    expect screen(app).contains("strokes: the input ended in the middle of a match")
  })
}

test "input that ends between matches is a normal end, at a question or in a menu" with scenarios {
  place = each(Place.all)
  is_by_key = each(true, false)
  with_tool(() => {
    app = start_at_course_question()
    press(app, "heath|white|", "White tee")
    go_to(place, app, "l")
    end_input(app, is_by_key)
    expect app.wait_for_exit(1s) == 0
  })
}

test "in a menu, the first of Ctrl-C and Ctrl-D decides the exit code" with scenarios {
  (keys, exit_code) = each((control_c + control_d, 130), (control_d + control_c, 1))
  with_tool(() => {
    app = start_at_course_question()
    open_menu(app, "kings")
    type_keys(app, keys)
    expect app.wait_for_exit(1s) == exit_code
  })
}

test "a terminal that can't draw a menu asks for more of the name" with scenarios {
  with_tool(() => {
    app = start_at_course_question("TERM=dumb")
    press(app, "kings|", "That could be")

    // The simulated terminal echoes no Enter, so on its screen this line is wrapped.
    expect app.terminal_output().contains("That could be any of: Kingsmoor Old; Kingsmoor New")
    press(app, "kings new|", "Tee at Kingsmoor New (or each):")
  })
}

test "while another program has the cards, the terminal is never taken over" with scenarios {
  with_tool(() => {
    app = start_command("courses.csv", has_piped_output: true, has_terminal: true)
    press(app, "s|Ann|+2.3|Bob|12.4|kings|", "That could be")
    type_keys(app, "heath|wh|{fourball}|quit|")
    expect app.wait_for_exit(1s) == 0
    expect app.stdout() == answer(singles + fourball).stdout
    expect not app.terminal_output().contains(escape)

    // It's asked once for each card and for quit, and again after the blank line.
    expect app.terminal_output().count("Match (") == 4
  })
}

test "Tab completes a player from an earlier match, with their latest index" with scenarios {
  with_tool(() => {
    app = start_at_terminal()
    press(app, "s|Ann Lee|+2.3|Ann Roe|9|heath|red|", "Red tee")
    press(app, "s|Ann Lee|+1.8|Bob|9|heath|white|", "White tee")

    // Once Ann Roe is in the match, "ann" can only be completed to the other.
    press(app, "s|roe\t|\t|ann\t|\t|heath|yellow|", "Yellow tee")
    expect screen(app).contains("Ann Roe    9.0       8        8  receives 8")
    expect screen(app).contains("Ann Lee   +1.8      +4       +4  gives back 4")
  })
}

// Types the keys and Enter at a question that's being asked for the second time, and returns the
// answer that they leave on its line.
fn second_answer(app: HostProcess, question: Str, keys: Str) -> Text {
  expect_asked(app, question, times: 2)
  type_keys(app, "{keys}|")
  expect becomes_true(1s, () => lines_from_second(app, question).size > 1)
  lines_from_second(app, question)[0].trim()
}

fn lines_from_second(app: HostProcess, question: Str) -> List<Text> {
  shown = screen(app)
  shown.split_text(question)[2..].join(question).trim_end().lines().map(line => copy line)
}

test "Tab doesn't replace an index with the player's earlier one" with scenarios {
  (name, keys, expected) = each(
    ("Ann", "4.0\t", "4.0"),
    ("Ann", "1\t", "14.0"),
    ("Ann", "\t", "14.0"),
    ("Bob", "2.3\t", "2.3"),
  )
  with_tool(() => {
    app = start_at_terminal()
    press(app, "s|Ann|14.0|Bob|+2.3|heath|white|s|{name}|", "White tee")
    expect second_answer(app, "Handicap index for {name}:", keys) == expected
  })
}

test "Tab only ever adds to the end of an index, wherever the cursor is" (seed: u64)
    with scenarios {
  var rng = random.new(seed), typed = ""
  earlier = tenths_text(draw(edit rng, -200, 540))

  // Most of what's typed is taken from the earlier index, in order.
  for char in "{earlier}5".chars {
    if rng.below(2) == 0 { typed.push_char(char) }
  }

  steps_back = if rng.below(2) == 0 { 0 } else { rng.below(typed.size + 1) }
  with_tool(() => {
    app = start_at_terminal()
    press(app, "s|Ann|{earlier}|Bob|9|heath|white|s|Ann|", "White tee")
    expect second_answer(app, "Handicap index for Ann:", "{typed}{left.repeat(steps_back)}\t")
      == if steps_back == 0 and earlier.starts_with(typed) { earlier } else { typed }
  })
}

test "Tab leaves each alone beside a tee named Beach, but still completes that" with scenarios {
  with_courses(beach_courses.replace("Red", "White").bytes, () => {
    app = start_at_course_question()
    press(app, "dunes|bea\t", "Tee at Dunes (or each): Beach")
    press(app, "|s|Ann|1|Bob|9|dunes|", "Beach tee")
    press(app, "each\t|", "Tee for Ann:")
  })
}

test "wherever each is offered, Tab doesn't change what the whole word means" with scenarios {
  tee = each("Beach", "Each Way")
  typed = each("each", " EACH ", "each{left}{left}", "Each{left.repeat(4)}")
  with_courses(beach_courses.replace("Beach", tee).bytes, () => {
    app = start_at_terminal()
    press(app, "s|Ann|1|Bob|9|cove|{typed}\t|", "Tee for Ann:")

    // It isn't offered for a player's own tee, so there it's part of a name.
    press(app, "each\t", "Tee for Ann: {tee}")
    press(app, "|red|{typed}\t|", "stroke indexes from each tee")
  })
}
