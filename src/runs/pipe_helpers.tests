// Helpers for the tests that pipe answers to the program and read the cards that it prints.
import server/scenarios { CommandResult, run_command }
import ../printed

// Answers are written with a | after each, in place of a line break.
pub fn piped(answers: Str) -> Text { answers.replace("|", "\n") }

pub fn answer(answers: Str) -> CommandResult { run_command("courses.csv", input: piped(answers)) }

// Expects that the run was stopped by a refused answer, with no card. Returns the reason it gave.
pub fn refusal(run: CommandResult) -> Text {
  expect (run.exit_code, run.stdout) == (1, "")
  [.., reason, last] = run.stderr.lines() else panic("the run gave no reason")
  expect run.stderr.ends_with("\n") and last == "strokes: stopped at an answer that can't be used"
  reason
}

pub fn expect_to_end_early(run: CommandResult) {
  expect (run.exit_code, run.stdout) == (1, "")
  expect run.stderr.ends_with("\nstrokes: the input ended in the middle of a match\n")
}

pub fn read_card(answers: Str) -> printed.Card {
  run = answer(answers)
  expect run.exit_code == 0
  printed.read_card(run.stdout)
}

// Lists the holes on which a player has this many strokes, or gives one back if it's -1.
pub fn holes_with(card: printed.Card, player: Int, strokes: Int) -> List<Int> {
  by_hole = card.front.rows[player].strokes + card.back.rows[player].strokes
  List.filled_by(18, at => at + 1).filter(hole => by_hole[hole - 1] == strokes)
}

// Returns each player's course handicap, strokes for par, playing handicap and strokes in all.
pub fn workings(card: printed.Card) -> List<(Int, Int, Int, Int)> {
  card.players.map(player => {
    tee = player.own_tee else panic("the card isn't for mixed tees")
    (player.course, tee.for_par, player.playing, player.total)
  })
}

pub fn playing_handicaps(card: printed.Card) -> List<Int> {
  card.players.map(player => player.playing)
}
