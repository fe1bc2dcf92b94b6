// Draws all that the player sees: a status line, the field or a card in its place, and the keys.
import extra/tui { Frame, Style }
import ./field
import ./game { Game }
import ./page_list { PageList }
import ./paint { Line }
import ./progress { Progress }
import ./reading { tick_time }
import ./record { Finish }
import ./score { Score }
import ./speck { Kind }

pub const columns = field.columns
pub const rows = field.rows + 2

pub fn draw(game: Game, progress: Progress) -> Frame {
  // The words are shown just while the clock runs, and as the rules have them.
  claim before paint.page(shown) { shown == game.reading }
  claim (paint.page called) == (game.phase == :playing)

  // The field never moves on the stage.
  claim before Frame.put_frame(_, column, row, _) { column == 0 and row == 1 }
  claim Frame.put_frame.calls.size == 1
  claim before Frame.put_frame(_, _, _, inner) {
    if game.phase == :playing { last paint.page returned drawn and identical(inner, drawn) }
  }

  specks = game.reading.specks
  middle = match game.phase {
    :ready => paint.card(specks, before_page(game, progress))
    :playing => paint.page(game.reading)
    :paused => paint.card(specks, [:title("Paused"), :blank, :prompt("Press Space to go on")])
    :scored => paint.card(specks, results(game, progress))
  }

  var frame = Frame.new((columns, rows))
  draw_status(edit frame, game)
  frame.put_frame(0, 1, middle)
  frame.put(1, rows - 1, key_help(game), Style { dim: true })
  frame
}

pub fn draw_list(list: PageList) -> Frame {
  claim never uses paint.page

  var frame = Frame.new((columns, rows))
  heading = "{list.record.bests.size} of {list.page_count} pages finished"
  frame.put(1, 0, heading, Style { bold: true })
  frame.put_frame(0, 1, paint.list(list))
  keys = "Up/Down move   Page Up/Down jump   Enter open   Esc or L back   Q quit"
  frame.put(1, rows - 1, keys, Style { dim: true })
  frame
}

fn draw_status(edit frame: Frame, game: Game) {
  // The speed and the clock are this page's.
  claim before Score.words_per_minute(shown) {
    shown.words == game.reading.words_read and shown.ticks == game.reading.ticks
  }

  claim before stopwatch(time) { time == 40ms * game.reading.ticks }

  score = Score.of(game.reading)
  frame.put(1, 0, "Page {game.page_number}", Style { bold: true })
  frame.append(
    "   {score.words} of {game.reading.page.words.size.with_noun("word", "words")}",
    Style {},
  )
  pace = if score.words_per_minute() is some(speed) { "{speed} wpm" } else { "" }
  frame.put(columns - 21, 0, pace.pad_start(10), Style {})
  frame.append(stopwatch(score.time()).pad_start(10), Style { bold: true })
}

fn key_help(game: Game) -> Str {
  match game.phase {
    :ready => "Space start   L list   Q quit"
    :playing => "Space next word   Arrows move   W A S D glance   Esc pause"
    :paused => "Space go on   R start this page again   Q quit"
    :scored if game.next_page is none => "R read this page again   L list   Q quit"
    :scored => "Enter next page   R read this page again   L list   Q quit"
  }
}

fn before_page(game: Game, progress: Progress) -> List<Line> {
  var lines = if game.page_number == game.first_page { instructions() } else { next_up(game) }
  if progress.best(game.page_number) is some(best) { lines.append([your_best(best), :blank]) }
  lines.append(damage_notice(progress))
  if progress.last_read == :unreadable {
    lines.append([:warning("The record can't be read, so bests may be missing."), :blank])
  }

  lines.push(:prompt("Press Space to start the clock"))
  lines
}

fn your_best(speed: Size) -> Line { :plain("Your best: {speed} a minute") }

fn damage_notice(progress: Progress) -> List<Line> {
  if progress.damage_warning == :absent { return [] }
  [:warning("The record was damaged, so this text starts afresh."), :blank]
}

fn instructions() -> List<Line> {
  [
    :title("The Speck in Your Eye"),
    :blank,
    :plain("Rest on each word until its bar fills, then press Space."),
    :plain("A floater follows your gaze, and hides what you need."),
    :blank,
    :plain("Glance at a margin with W, A, S or D to fling it away,"),
    :plain("and snap back with Space before it catches up."),
    :plain("The farther the margin, the harder the fling."),
    :blank,
  ]
}

table introduction(kind: Kind) -> Str {
  :blot   => "A blot drifts after your gaze."
  :thread => "A thread has come loose. It runs ahead of your eye."
  :comma  => "A comma has come loose. It's heavy, and sinks fast."
  :ring   => "A ring has come loose. It overshoots by a long way."
  :twins  => "Twins have come loose. They're slow, and trail behind."
  :cobweb => "A cobweb has come loose. It falls from above."
}

fn next_up(game: Game) -> List<Line> {
  news = if Kind.all.get(game.page_number - 1) is some(kind) {
    introduction(kind)
  } else {
    "Every speck is still with you."
  }

  [:title("Page {game.page_number}"), :blank, :plain(news), :blank]
}

table remark(words_per_minute: Int) -> Str {
  0..=59    => "Waiting is slow. A sharp glance clears the way."
  60..=89   => "Through a glass, darkly."
  90..=119  => "You're finding the rhythm."
  120..=149 => "Sharp eyes."
  else      => "You hardly blinked."
}

fn results(game: Game, progress: Progress) -> List<Line> {
  proved require game.phase == :scored

  score = Score.of(game.reading)
  speed = Finish.of(game).speed
  hidden_time = tick_time * game.reading.hidden_ticks
  var lines: List<Line> = [
    :title("{speed.with_noun("word", "words")} a minute"),
    :plain(remark(speed)),
    :blank,
    :plain("{score.words.with_noun("word", "words")} in {stopwatch(score.time())}"),
    :plain("{stopwatch(hidden_time)} spent behind a speck"),
    :blank,
  ]

  if progress.best_before is some(best) {
    lines.append([
      if speed > best { :plain("New best, up from {best}") } else { your_best(best) },
      :blank,
    ])
  }

  lines.append(damage_notice(progress))
  if progress.failure is not none { lines.append([:warning("Not saved"), :blank]) }
  if game.total() != score and summary(game.total()) is some(total) {
    lines.append([:plain("In all, {total}"), :blank])
  }

  lines.push(
    :prompt(if game.next_page is none { "The end" } else { "Press Enter to turn the page" })
  )
  lines
}

// Returns none if the clock hasn't run.
pub fn summary(score: Score) -> Text? {
  speed = try score.words_per_minute()
  "{score.words.with_noun("word", "words")} in {stopwatch(score.time())}, at {speed} a minute"
}

fn stopwatch(time: Duration) -> Text {
  tenths = time.ms() / 100
  "{tenths / 600}:{(tenths / 10 % 60).zero_pad(2)}.{tenths % 10}"
}

expect stopwatch(0s) == "0:00.0"
expect stopwatch(754_360ms) == "12:34.3"
expect stopwatch(2h) == "120:00.0"
