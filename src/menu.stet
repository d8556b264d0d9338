// A menu at the terminal, which says how it ended.
//
// extra/prompt's menu fails in the same way at Ctrl-C, at Ctrl-D and when the input closes. To tell
// them apart, this watches what the menu reads, which is nothing past the key that ends it.
import screen_io { ScreenIo }
import extra/prompt

const control_d: u8 = 4

// `dismissed` is after Esc.
pub type Outcome = chosen(Size) | dismissed | input_ended | interrupted

pub fn show(question: Str, options: [Text]) -> Outcome {
  var menu = prompt.Menu.new(question, options)
  with LastRead = LastReadCell {}, ScreenIo = WatchedScreen {} {
    choice = menu.select() catch _ {
      return if LastRead.was_end() { :input_ended } else { :interrupted }
    }

    if choice is some(at) { :chosen(at) } else { :dismissed }
  }
}

type WatchedScreen {}

WatchedScreen is ScreenIo {
  forward size, palette, is_full_screen, hold, release, draw, write, wait_for_resize, suspend

  fn read(self, max_bytes: Size) -> ScreenIo.read {
    answer = ScreenIo.read(max_bytes)
    LastRead.record(answer is :closed or (answer is :bytes(bytes) and bytes.last() == control_d))
    answer
  }
}

// The menu's tasks share the screen, and a provider that's shared can't wait. So what WatchedScreen
// has seen is kept behind a port of its own.
port LastRead {
  record(is_end: Bool)
  was_end() -> Bool
}

shared type LastReadCell { is_end: Bool = false }

LastReadCell is LastRead {
  fn record(edit self, is_end: Bool) { @is_end = is_end }
  fn was_end(self) -> Bool { @is_end }
}
