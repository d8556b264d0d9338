// Decides what the terminal allows. It gets line editing, completion and menus, unless another
// program has the cards. Anything else gets plain lines.
import io

pub fn is_typed_live() -> Bool { Terminal.is_terminal(:input) }

// Whether the cards may go to another program, such as tee, which can put one on the questions'
// screen at any moment. If there's no telling where they go, it's safer to suppose so.
pub fn is_screen_shared() -> Bool {
  if Terminal.is_terminal(:output) or not Terminal.is_terminal(:error) { return false }
  output = io.stat("/dev/stdout") catch _ { return true }
  output?.kind is not some(:file | :char_device)
}

// Line editing and menus put the terminal in raw mode, where the lines that another program writes
// don't start at the left edge.
pub fn may_take_terminal() -> Bool { is_typed_live() and not is_screen_shared() }
