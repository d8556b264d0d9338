// Helpers for the tests that type at a simulated terminal and read its screen.
import extra/tui
import server/scenarios { HostProcess, becomes_true, start_command }
import ../printed

pub const down = "\u{1b}[B"
pub const left = "\u{1b}[D"
pub const escape = "\u{1b}"
pub const control_c = "\u{3}"
pub const control_d = "\u{4}"

pub fn screen(app: HostProcess) -> Text {
  var pane = tui.Pane.new(80, 60, 0)
  _ = pane.push(app.terminal_output().bytes)
  pane.frame(0).text()
}

// Keys are written with a | for Enter, so the same answers can be piped or typed.
pub fn type_keys(app: HostProcess, keys: Str) { app.type_text(keys.replace("|", "\r")) }

// Types the keys, and waits for the screen to show the text.
pub fn press(app: HostProcess, keys: Str, expected: Str) {
  type_keys(app, keys)
  expect becomes_true(1s, () => screen(app).contains(expected))
}

// Waits for the screen to show that the question has been asked this many times.
pub fn expect_asked(app: HostProcess, question: Str, times: Int) {
  expect becomes_true(1s, () => screen(app).count(question) == times)
}

pub fn start_at_terminal(variables: Str = "") -> HostProcess {
  start_command("{variables} courses.csv", has_terminal: true)
}

pub fn start_at_course_question(variables: Str = "") -> HostProcess {
  app = start_at_terminal(variables)
  press(app, "s|Ann|+2.3|Bob|12.4|", "Course:")
  app
}

pub fn open_menu(app: HostProcess, typed: Str) { press(app, "{typed}|", "Which one?") }

// Returns the names that the open menu shows, without the mark beside the one at the cursor.
pub fn menu_rows(app: HostProcess) -> List<Text> {
  shown = screen(app)
  (_, some(menu)) = shown.cut_text("Which one?") else panic("no menu is open")
  menu.trim_end().lines()[1..].map(line => copy line.trim_prefix(">").trim())
}

pub fn card_on_screen(app: HostProcess) -> printed.Card {
  shown = screen(app)
  (_, some(rest)) = shown.cut_text("\nSingles at") else panic("there's no card on the screen")
  printed.read_card("Singles at{rest.cut_text("\nMatch (").0}")
}
