// Notices when the terminal stops taking output. term_ui's timers go on without it after 500 ms.
import screen_io { ScreenIo }

pub shared port Backlog = Frames { add, remove, is_empty }

// The frames that the terminal has been sent and hasn't yet taken.
pub data Frames { count: Size = 0 }

fn Frames.add(edit self) { @count += 1 }

fn Frames.remove(edit self) { @count -= 1 }

fn Frames.is_empty(self) -> Bool { @count == 0 }

// Passes everything on to the screen, and keeps the Backlog.
pub data WatchedScreen {}

pub WatchedScreen is ScreenIo {
  forward size, palette, is_full_screen, hold, release, write, read, wait_for_resize, suspend

  fn draw(self, text: Str) -> ScreenIo.draw {
    Backlog.add()
    outcome = ScreenIo.draw(text)
    Backlog.remove()
    outcome
  }
}
