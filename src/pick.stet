// Has the secretary pick one of several choices, by part of its name or in a menu.
import screen_io
import terminal
import ./ask
import ./menu
import ./names
import ./search
import ./tab
import ./terminal_access { may_take_terminal }

// The choice that an answer meant, and whether it took a menu to find that out.
pub data Picked { at: Size, is_from_menu: Bool }

// The position of a choice, or the word that's offered beside the choices.
pub type Answer = choice(Size) | word

// Asks until the answer names one of the choices, and returns its position.
pub fn choice(question: Str, choices: [Text]) -> Size {
  // It leaves all the asking to one call of `choice_or_word`, whose claims therefore cover it.
  claim choice_or_word.calls.size <= 1
  claim never uses ask.line except [choice_or_word]
  claim if succeeds {
    last choice_or_word(question: question, choices: choices, word: none) returned :choice(at)
      and at == result
  }

  :choice(at) = choice_or_word(question, choices, none) else panic("no word was offered")
  at
}

// Asks until the answer names one of the choices, or is the whole of `word`. The word isn't one of
// the choices, so it never gets in the way of a search, Tab or a menu.
pub fn choice_or_word(question: Str, choices: [Text], word: Str?) -> Answer {
  claim if succeeds and result is :choice(at) {
    last resolve(choices: choices) returned some(picked) and picked.at == at
  }

  // It returns the word exactly when that was typed, unless it's the name of a choice.
  claim if succeeds {
    last ask.line(question: question) returned answer
      and (result is :word)
        == (word is some(offered)
          and names.are_same(answer, offered)
          and not choices.any(name => names.are_same(name, offered)))
  }

  // It goes by the line that was typed.
  claim before resolve(typed, _) {
    last ask.line(question: question) returned answer and answer == typed
  }

  // It doesn't ask again once an answer has named a choice.
  claim before ask.line(_, _) {
    every resolve(_, _) returned picked { picked is none }
  }

  offer: tab.Offer = if word is some(offered) {
    :names_or_word(choices, offered)
  } else {
    :names(choices)
  }

  loop {
    typed = ask.line(question, offer)
    if word is some(offered) and means_word(typed, offered, choices) { return :word }
    if resolve(typed, choices) is some(picked) { return :choice(picked.at) }
  }
}

fn means_word(typed: Str, word: Str, choices: [Text]) -> Bool {
  names.are_same(typed, word) and not choices.any(name => names.are_same(name, word))
}

// Returns none if the question has to be asked again.
pub fn resolve(typed: Str, choices: [Text]) -> Picked? {
  // It never guesses. The name was typed whole, is the only one that fits, or was chosen in a menu.
  claim if succeeds and result is some(Picked { at, is_from_menu }) {
    if is_from_menu {
      any menu.show(_, options) returned :chosen(row) { options.get(row) == choices.get(at) }
    } else {
      (choices.get(at) is some(name) and names.are_same(name, typed))
        or search.ranked(choices, typed) == [at]
    }
  }

  // Nor does it refuse an answer, or ask about one, that can mean only one thing.
  claim if search.candidates(choices, typed) is [only] {
    succeeds and result == Picked { at: only, is_from_menu: false } and menu.show never called
  }

  // A menu offers every name that the search found, and no other.
  claim before menu.show(_, options) {
    options == search.candidates(choices, typed).map(at => choices[at])
  }

  candidates = search.candidates(choices, typed)
  if candidates.is_empty() {
    refuse_as_unknown(choices)
    return none
  }

  if candidates is [only] { return Picked { at: only, is_from_menu: false } }
  row = try choose(candidates.map(at => choices[at]))
  Picked { at: candidates[row], is_from_menu: true }
}

// Offers a menu. Returns none after Esc, or if there can't be a menu and more has to be typed.
fn choose(options: [Text]) -> Size? {
  outcome = show_menu(options) else {
    ask.refuse("That could be any of: {options.join("; ")}")
    return none
  }

  match outcome {
    :chosen(at) => at
    :dismissed => none
    :input_ended => fail ask.Stop.input_ended
    :interrupted => fail ask.Stop.interrupted
  }
}

// Returns none if the terminal can't show one.
fn show_menu(options: [Text]) -> menu.Outcome? {
  if not may_take_terminal() { return none }
  terminal.prompt(screen => with screen_io.ScreenIo = screen {
    menu.show("Which one?", options)
  }) catch terminal.NoTerminal(_) {
    return none
  }
}

pub fn refuse_as_unknown(choices: [Text]) {
  ask.refuse("Nothing matches that. The choices are: {choices.join("; ")}")
}
