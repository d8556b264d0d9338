// Asks the secretary a question, and reads the line that answers it. Questions go to standard
// error, so that standard output has only cards.
import io
import screen_io
import system
import terminal
import extra/prompt
import extra/term_ui { Completions }
import ./tab
import ./terminal_access { is_screen_shared, is_typed_live, may_take_terminal }

// Why no more answers can be had.
pub type Stop = input_ended | answer_refused | interrupted

// Returns the line that's typed. `offer` is for Tab.
pub fn line(question: Str, offer: tab.Offer) -> Text {
  if not may_take_terminal() { return plain_line(question) }
  answer = terminal.prompt(screen => with screen_io.ScreenIo = screen {
    edit_line(question, offer)
  }) catch terminal.NoTerminal(_) {
    return plain_line(question)
  }

  match answer {
    :text(typed) => typed
    :eof => fail Stop.input_ended
    :interrupted => fail Stop.interrupted
  }
}

// Prints a card, and returns the answer to the question that follows it. If another program has the
// cards, that question could land in the middle of this one, so it's written first.
pub fn line_after_card(card: Str, question: Str, offer: tab.Offer) -> Text {
  if is_typed_live() and is_screen_shared() {
    write_question(question)
    io.write_stdout(card)
    return read_plain_answer(question)
  }

  io.write_stdout(card)
  line(question, offer)
}

fn edit_line(question: Str, offer: tab.Offer) -> prompt.LineResult {
  var input = prompt.Input.new("{question}: ", [])
  with AfterCursor = AfterCursorCell {} {
    input.read(
      complete: before => {
        Completions { start: 0, candidates: tab.completions(offer, before, AfterCursor.text()) }
      },
      highlight: (_, after) => {
        AfterCursor.record(after)
        []
      },
    )
  }
}

// The editor only gives Tab the text before the cursor. It gives the rest to the function that
// highlights the line, which keeps it here, since two closures can't share a variable.
port AfterCursor {
  record(text: Str)
  text() -> Text
}

shared type AfterCursorCell { after: Text = "" }

AfterCursorCell is AfterCursor {
  fn record(edit self, text: Str) { @after = text }
  fn text(self) -> Text { @after }
}

fn plain_line(question: Str) -> Text {
  write_question(question)
  read_plain_answer(question)
}

// The question has to have been written already.
fn read_plain_answer(question: Str) -> Text {
  loop {
    typed = io.read_stdin_line(system.no_limit) else {
      io.print_error("")
      fail Stop.input_ended
    }

    // Nothing echoes a pipe, and a refusal has to be seen beside its answer.
    if not is_typed_live() { io.print_error(typed.utf8_lossy()) }
    if typed.utf8() is some(text) { return text }
    refuse("That isn't UTF-8 text.")
    write_question(question)
  }
}

fn write_question(question: Str) { _ = Stderr.write("{question}: ".bytes) }

// Says what's wrong with an answer, and returns if the question can be asked again. In a pipe it
// can't, since the next line was written for the next question.
pub fn refuse(reason: Str) {
  io.print_error(reason)
  if not is_typed_live() { fail Stop.answer_refused }
}
