// Reads the text of a screen, however a test came by it.

// A speck may be floating beside the line.
pub fn has_line(screen: Str, text: Str) -> Bool {
  screen.lines().any(line => line.replace("▓", " ").trim() == text)
}

// Returns the lines that aren't blank, with one space between words.
pub fn squeezed_lines(screen: Str) -> List<Text> {
  screen.lines().map(line => line.words().list().join(" ")).filter(line => not line.is_empty())
}

// Returns the time, which has to be under a minute, that comes just after some words. With none,
// it's the first time on the screen, which is the clock's.
pub fn time_on(screen: Str, after: Str = "") -> Duration {
  time = screen.cut_text("{after} 0:").1 else panic("there's no time after '{after}' in {screen}")
  100ms * (time.first_bytes(4).replace(".", "").to_int() else panic("{time} isn't a time"))
}
