// Helpers for the tests that call main on the fake terminal of main.fakes.
import tasks
import extra/tui
import ../main

with main

// Returns each screen that the terminal was sent, in order.
pub fn sent_screens() -> List<Text> {
  end_of_update = "\x1b[?2026l"
  var pane = tui.Pane.new(80, 24, 0)
  Stdout.out.utf8_lossy().split_text(end_of_update).map(update => {
    _ = pane.push(update + end_of_update)
    pane.frame(0).text()
  })
}

// A terminal that takes no frame from the start of each stall to its end. It does take what's
// written as the game leaves the screen, since that write can't wait in a test.
pub data Stalling { stalls: List<(MonotonicTime, MonotonicTime)> }

pub Stalling is Stdout {
  forward write, flush

  fn write_unbuffered(self, data: [u8], more_ms: Int) -> Stdout.write_unbuffered {
    for (start, end) in @stalls {
      now = Clock.monotonic()
      if start <= now < end and tasks.sleep(end - now) != :woke { return :canceled }
    }

    Stdout.write_unbuffered(data, more_ms)
  }
}
