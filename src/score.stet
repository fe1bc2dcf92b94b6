// Reading speeds.
import ./reading { Reading, tick_time }

pub data Score { words: Size = 0, ticks: Size = 0 }

pub fn Score.of(reading: Reading) -> Score {
  claim result.words == reading.words_read and result.ticks == reading.ticks

  Score { words: reading.words_read, ticks: reading.ticks }
}

pub fn Score.plus(self, other: Score) -> Score {
  Score { words: @words + other.words, ticks: @ticks + other.ticks }
}

pub fn Score.time(self) -> Duration {
  claim result == 40ms * @ticks

  tick_time * @ticks
}

// It's rounded down, and is none until the clock has started.
pub fn Score.words_per_minute(self) -> Int? {
  claim (result is none) == (@ticks == 0)

  // There are 1,500 ticks in a minute.
  claim if result is some(speed) { speed * @ticks <= @words * 1500 < (speed + 1) * @ticks }

  if @ticks == 0 { return none }
  @words * 1m.ms() / (@ticks * tick_time.ms())
}

expect Score { words: 60, ticks: 750 }.time() == 30s
expect Score { words: 60, ticks: 750 }.words_per_minute() == 120
expect Score { words: 60, ticks: 751 }.words_per_minute() == 119
