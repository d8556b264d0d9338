// Asks the secretary questions. They go to standard error, so that standard output has only cards.
//
// A terminal gets line editing, completion and menus, unless another program has the cards.
// Anything else gets plain lines.
import io
import screen_io
import system
import terminal
import extra/prompt
import extra/term_ui { Completions }
import ./menu
import ./names
import ./search
import ./tab

// Why no more answers can be had.
pub type Stop = input_ended | answer_refused | interrupted

// Returns the line that's typed. `offer` is for Tab, and `is_asked` is from `ask_before_card`.
pub fn line(question: Str, offer: tab.Offer, is_asked: Bool = false) -> Text {
  if is_asked or not may_take_terminal() { return plain_line(question, is_asked) }
  answer = terminal.prompt(screen => with screen_io.ScreenIo = screen {
    edit_line(question, offer)
  }) catch terminal.NoTerminal(_) {
    return plain_line(question)
  }

  match answer {
    :text(typed) => typed
    :eof => fail Stop.input_ended
    :interrupted => fail Stop.interrupted
  }
}

fn edit_line(question: Str, offer: tab.Offer) -> prompt.LineResult {
  var input = prompt.Input.new("{question}: ", [])
  with AfterCursor = AfterCursorCell {} {
    input.read(
      complete: before => {
        Completions { start: 0, candidates: tab.completions(offer, before, AfterCursor.text()) }
      },
      highlight: (_, after) => {
        AfterCursor.record(after)
        []
      },
    )
  }
}

// The editor only gives Tab the text before the cursor. It gives the rest to the function that
// highlights the line, which keeps it here, since two closures can't share a variable.
port AfterCursor {
  record(text: Str)
  text() -> Text
}

shared type AfterCursorCell { after: Text = "" }

AfterCursorCell is AfterCursor {
  fn record(edit self, text: Str) { @after = text }
  fn text(self) -> Text { @after }
}

fn plain_line(question: Str, is_asked: Bool = false) -> Text {
  if not is_asked { write_question(question) }
  loop {
    typed = io.read_stdin_line(system.no_limit) else {
      io.print_error("")
      fail Stop.input_ended
    }

    // Nothing echoes a pipe, and a refusal has to be seen beside its answer.
    if not is_typed_live() { io.print_error(typed.utf8_lossy()) }
    if typed.utf8() is some(text) { return text }
    refuse("That isn't UTF-8 text.")
    write_question(question)
  }
}

fn write_question(question: Str) { _ = Stderr.write("{question}: ".bytes) }

pub fn is_typed_live() -> Bool { Terminal.is_terminal(:input) }

// Whether the cards may go to another program, such as tee, which can put one on the questions'
// screen at any moment. If there's no telling where they go, it's safer to suppose so.
fn is_screen_shared() -> Bool {
  if Terminal.is_terminal(:output) or not Terminal.is_terminal(:error) { return false }
  output = io.stat("/dev/stdout") catch _ { return true }
  output?.kind is not some(:file | :char_device)
}

// Line editing and menus put the terminal in raw mode, where the lines that another program writes
// don't start at the left edge.
fn may_take_terminal() -> Bool { is_typed_live() and not is_screen_shared() }

// If another program has the cards, the question that follows one could land in the middle of it.
// So this asks it now, and returns whether it did.
pub fn ask_before_card(question: Str) -> Bool {
  if not (is_typed_live() and is_screen_shared()) { return false }
  write_question(question)
  true
}

// Says what's wrong with an answer, and returns if the question can be asked again. In a pipe it
// can't, since the next line was written for the next question.
pub fn refuse(reason: Str) {
  io.print_error(reason)
  if not is_typed_live() { fail Stop.answer_refused }
}

// Asks until the answer names one of the choices, and returns its position.
pub fn pick(question: Str, choices: [Text]) -> Size {
  claim if succeeds {
    last resolve(choices: choices) returned some(at) and at == result
  }

  // It goes by the line that was typed.
  claim before resolve(typed, _) {
    last line(question: question) returned answer and answer == typed
  }

  // It doesn't ask again once an answer has named a choice.
  claim before line(_, _, _) {
    every resolve(_, _) returned at { at is none }
  }

  loop {
    if resolve(line(question, :names(choices)), choices) is some(at) { return at }
  }
}

// Like `pick`, but returns none if the answer is the whole of `word`, and no choice has that name.
// The word isn't one of the choices, so it never gets in the way of a search, Tab or a menu.
pub fn pick_or_word(question: Str, choices: [Text], word: Str) -> Size? {
  claim if succeeds and result is some(picked) {
    last resolve(choices: choices) returned some(at) and at == picked
  }

  // It returns none exactly when the word was typed, unless that's the name of a choice.
  claim if succeeds {
    last line(question: question) returned answer
      and (result is none)
        == (names.are_same(answer, word) and not choices.any(name => names.are_same(name, word)))
  }

  // It goes by the line that was typed.
  claim before resolve(typed, _) {
    last line(question: question) returned answer and answer == typed
  }

  // It doesn't ask again once an answer has named a choice.
  claim before line(_, _, _) {
    every resolve(_, _) returned at { at is none }
  }

  loop {
    typed = line(question, :names_or_word(choices, word))
    if names.are_same(typed, word) and not choices.any(name => names.are_same(name, word)) {
      return none
    }

    if resolve(typed, choices) is some(at) { return at }
  }
}

// Returns the position of the choice that was meant, or none if the question has to be asked again.
pub fn resolve(typed: Str, choices: [Text]) -> Size? {
  // It never guesses. The name was typed whole, is the only one that fits, or was chosen in a menu.
  claim if succeeds and result is some(at) {
    (choices.get(at) is some(name) and names.are_same(name, typed))
      or search.ranked(choices, typed) == [at]
      or any menu.show(_, options) returned :chosen(row) { options.get(row) == choices.get(at) }
  }

  // Nor does it refuse an answer, or ask about one, that can mean only one thing.
  claim if search.candidates(choices, typed) is [only] {
    succeeds and result == only and menu.show never called
  }

  // A menu offers every name that the search found, and no other.
  claim before menu.show(_, options) {
    options == search.candidates(choices, typed).map(at => choices[at])
  }

  candidates = search.candidates(choices, typed)
  if candidates.is_empty() {
    refuse_as_unknown(choices)
    return none
  }

  if candidates is [only] { return only }
  candidates[try choose(candidates.map(at => choices[at]))]
}

// Offers a menu. Returns none after Esc, or if there can't be a menu and more has to be typed.
fn choose(options: [Text]) -> Size? {
  if not may_take_terminal() { return refuse_as_ambiguous(options) }
  outcome = terminal.prompt(screen => with screen_io.ScreenIo = screen {
    menu.show("Which one?", options)
  }) catch terminal.NoTerminal(_) {
    return refuse_as_ambiguous(options)
  }

  match outcome {
    :chosen(at) => at
    :dismissed => none
    :input_ended => fail Stop.input_ended
    :interrupted => fail Stop.interrupted
  }
}

pub fn refuse_as_unknown(choices: [Text]) {
  refuse("Nothing matches that. The choices are: {choices.join("; ")}")
}

fn refuse_as_ambiguous(options: [Text]) -> Size? {
  refuse("That could be any of: {options.join("; ")}")
  none
}
