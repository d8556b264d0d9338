// The question between matches, which asks for the kind of the next one, or whether to quit.
import ./ask
import ./matches { Format }
import ./names
import ./pick

const question = "Match (singles, fourball or quit)"
const quit = "quit"

// The formats have the same positions as in Format.all.
const choices: List<Text> = Format.all.map(format => "{format.name}") + [quit]

// Returns none if the secretary quits, or the input ends.
pub fn ask_first() -> Format? {
  settle(ask.line(question, :names(choices))) catch ask.Stop(:input_ended) { none }
}

// Prints the card of the match before, and then is like `ask_first`.
pub fn print_card_and_ask(card: Str) -> Format? {
  settle(ask.line_after_card(card, question, :names(choices))) catch ask.Stop(:input_ended) { none }
}

// Returns the format that `typed` names, or none for quit. If it names neither, this asks again.
fn settle(take typed: Text) -> Format? {
  loop {
    if not typed.is_blank() and pick.resolve(typed, choices) is some(picked) {
      if choices[picked.at] != quit { return Format.all[picked.at] }

      // Quitting loses any matches that follow, so a stray letter from the word mustn't do it.
      if picked.is_from_menu or quit.starts_with(names.key(typed)) { return none }
      pick.refuse_as_unknown(choices)
    }

    typed = ask.line(question, :names(choices))
  }
}
