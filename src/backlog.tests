// The clock while the terminal is stalled. test/stall.py tries it on a real one.
import ./main
import ./testing/fake_terminal { Stalling, sent_screens }
import ./testing/screens { time_on }

with main

// Some play, and then a stall, during which the player may go on pressing keys.
data Stall { after: u8, length: u8, has_keys: Bool }

test "the clock counts the time that the terminal took output, and little of any stall" (
  stalls: List<Stall>,
) {
  run_as_written()
  Fs.files["book.txt"] = copy "one two three".bytes
  Stdin.after(1s, " d")
  var terminal = Stalling { stalls: [] }, time = 1s, flowing = 0s, allowed = 0s
  for stall in stalls.first_items(3) {
    (gap, length) = (100ms + 4ms * Int(stall.after), 40ms * Int(stall.length))
    start = Clock.monotonic() + time + gap
    terminal.stalls.push((start, start + length))
    if stall.has_keys {
      for beat in 0..8 {
        Stdin.after(time + gap + length * beat / 8, ["wd"[beat % 2]])
      }
    }

    time += gap + length
    flowing += gap
    allowed += min(length, 2s)
  }

  Stdin.after(time + 1s, "\x03")
  with Stdout = terminal { expect main.main() == 130 }
  last =
    sent_screens().last_where(screen => screen.contains("Esc pause")) else panic("it was played")
  expect flowing + 800ms <= time_on(last) <= flowing + 1s + allowed
}
