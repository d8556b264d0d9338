// Asks the secretary questions. They go to standard error, so that standard output has only cards.
import io
import system
import ./search

// Why no more answers can be had.
pub type Stop = input_ended | answer_refused

pub fn line(question: Str) -> Text {
  loop {
    _ = Stderr.write("{question}: ".bytes)
    typed = io.read_stdin_line(system.no_limit) else {
      io.print_error("")
      fail Stop.input_ended
    }

    // Nothing echoes a pipe, and a refusal has to be seen beside its answer.
    if not is_typed_live() { io.print_error(typed.utf8_lossy()) }
    if typed.utf8() is some(text) { return text }
    refuse("That isn't UTF-8 text.")
  }
}

fn is_typed_live() -> Bool { Terminal.is_terminal(:input) }

// Says what's wrong with an answer, and returns if the question can be asked again. In a pipe it
// can't, since the next line was written for the next question.
pub fn refuse(reason: Str) {
  io.print_error(reason)
  if not is_typed_live() { fail Stop.answer_refused }
}

// Asks until the answer names one of the choices, and returns its position.
pub fn pick(question: Str, choices: [Text]) -> Size {
  loop {
    if resolve(line(question), choices) is some(at) { return at }
  }
}

// Returns the position of the choice that was meant, or none if the question has to be asked again.
pub fn resolve(typed: Str, choices: [Text]) -> Size? {
  match search.candidates(choices, typed) {
    [only] => return only
    [] => refuse("Nothing matches that. The choices are: {choices.join("; ")}")
    several => refuse("That could be any of: {several.map(at => choices[at]).join("; ")}")
  }

  none
}
