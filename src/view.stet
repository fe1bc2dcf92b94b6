// What the screen shows, and what each key does.
import extra/term_ui as ui
import extra/tui { Key, Style }
import ./eye { Move }
import ./game { Game, Phase }
import ./page_list { PageList }
import ./progress { Progress }
import ./reading { is_one_look, is_one_tick, tick_time }
import ./record { Finish }
import ./stage
import ./steady

table move_for(key: Key) -> Move? {
  :right or :char(' ') => :forward
  :left                => :back
  :up                  => :up
  :down                => :down
  :char('w')           => :glance(:top)
  :char('a')           => :glance(:left)
  :char('s')           => :glance(:bottom)
  :char('d')           => :glance(:right)
  else                 => none
}

// `origin` is the column and row of the stage's top left corner in the window. `is_cut_off` means
// that the stage doesn't fit there, and a notice is shown in its place. While there's a `list`,
// it's shown in place of the game.
pub type App {
  pub readonly game: Game,
  pub readonly progress: Progress,
  list: PageList? = none,
  origin: (Size, Size) = (0, 0),
  is_cut_off: Bool = false,
}
  // The list never hides a page that's being read.
  claim @list is none or @game.phase.is_between_pages()

pub fn App.new(take game: Game, take progress: Progress) -> App { App { game, progress } }

pub fn App.start_sitting(edit self) { @progress.start_sitting() }

// This runs again after every key, timer or resize. `is_stalled` means that the terminal has yet to
// take an earlier frame, so the player can't see what happens now.
pub fn show(edit app: App, is_stalled: Bool) {
  // The eye moves, and a page is opened or restarted, only for a key. The game is never replaced.
  claim never uses Game.move_eye except [press]
  claim never uses Game.turn_page except [press]
  claim never uses Game.restart_page except [press]
  claim never uses Game.open_page except [press]
  claim never uses Game.new

  // The clock moves only when its timer says so, and then by one tick.
  claim before Game.tick(_) { last ui.every(_, period) returned true and period == 40ms }
  claim Game.tick.calls.size <= 1

  // While the terminal is stalled, no time passes and no warning is seen.
  claim if is_stalled {
    Game.tick never called and Progress.mark_damage_seen never called
  }

  // The tick that finishes a page puts that try in the record, and nothing else adds to it.
  claim (Progress.add called) == (Game.tick called and app.game.phase == :scored)
  claim Progress.add.calls.size <= 1
  claim every Progress.add(_, finish) returned _ {
    app.game.phase == :scored and finish == Finish.of(app.game)
  }

  // Nothing else changes the page, and it stays where it is while it's being read.
  claim if press never called {
    if Game.tick called {
      is_one_tick((old app).game.reading, app.game.reading)
    } else {
      app.game.reading == (old app).game.reading
    }
  }

  claim if app.game.phase is :playing | :paused { app.origin == (old app).origin }
  claim before draw(shown) {
    if shown.game.phase == :playing { shown.origin == (old app).origin }
  }

  // A warning counts as seen only while its card is in the window.
  claim before Progress.mark_damage_seen(_) { last App.shows_unseen_warning returned true }

  // `draw` has the whole window to itself.
  claim never uses ui.View except [ui.intercept_keys, ui.every, ui.quit, ui.with_size, draw]
  claim ui.with_size.calls.size == 1
  claim before ui.with_size(width, height, _) { width == :fill and height == :fill }

  ui.intercept_keys(event => {
    claim press.calls.size <= 1

    take_key(edit app, event, is_stalled)
  })

  run_clock(edit app, is_stalled)
  ui.with_size((columns, rows) => {
    place_or_pause(edit app, columns, rows)
    draw(app)
  })

  time_warning(edit app, is_stalled)
}

// Returns false for anything but a plain key, which leaves Ctrl-C and the like to term_ui.
fn take_key(edit app: App, event: tui.Event, is_stalled: Bool) -> Bool {
  // A quick key can beat the timer in `time_warning`, and take the card away before that fires.
  see_warning(edit app, is_stalled)

  :key(key, :plain) = event else return false
  lower: Key = if key is :char(char) { :char(char.lower_ascii()) } else { key }
  if not app.is_cut_off or is_on_notice(lower, app.game.phase) { press(edit app, lower) }
  true
}

// The tick that finishes a page also saves that try.
fn run_clock(edit app: App, is_stalled: Bool) {
  if app.game.phase == :playing and ui.every("tick", tick_time) and not is_stalled {
    app.game.tick()
    if app.game.phase == :scored { app.progress.add(Finish.of(app.game)) }
  }
}

// Drawing a warning isn't yet showing it. But a timer waits for the frame that started it to be
// sent, so if the terminal isn't stalled when this one fires, it has taken the card.
fn time_warning(edit app: App, is_stalled: Bool) {
  if not app.shows_unseen_warning() { return }

  // It's as short as can be, so that a game that's killed just after its card doesn't warn again.
  // But each beat runs the whole view, so through a stall it looks only once a tick.
  period = if is_stalled { tick_time } else { 1ms }
  if ui.every("seen", period) { see_warning(edit app, is_stalled) }
}

// Takes a warning of damage as seen, if it's in front of the player.
fn see_warning(edit app: App, is_stalled: Bool) {
  if app.shows_unseen_warning() and not is_stalled { app.progress.mark_damage_seen() }
}

// A warning of damage is on the card before a page, and on its results.
fn App.shows_unseen_warning(self) -> Bool {
  is_at_card = @game.phase.is_between_pages() and @list is none and not @is_cut_off
  is_at_card and @progress.damage_warning == :unseen
}

// The stage is centered between pages. While a page is being read it stays where it is, whatever
// happens to the window, and the clock stops if it no longer fits.
fn place_or_pause(edit app: App, window_columns: Size, window_rows: Size) {
  claim app.game.reading == (old app).game.reading
  claim if (old app).game.phase != :playing { app.game.phase == (old app).game.phase }
  claim if (old app).game.phase is :playing | :paused { app.origin == (old app).origin }

  // All that it does to the game is to pause it when the stage is cut off.
  claim app.is_cut_off or app.game == (old app).game
  claim identical(app.list, (old app).list)

  // The clock never runs on while the stage is cut off.
  claim if app.game.phase == :playing {
    not app.is_cut_off
      and app.origin.0 + stage.columns <= window_columns
      and app.origin.1 + stage.rows <= window_rows
  }

  if app.game.phase.is_between_pages() {
    (across, down) = (window_columns - stage.columns, window_rows - stage.rows)
    app.origin = if across >= 0 and down >= 0 { (across / 2, down / 2) } else { (0, 0) }
  }

  (columns, rows) = app.window_needed()
  app.is_cut_off = window_columns < columns or window_rows < rows
  if app.is_cut_off { app.game.pause() }
}

// Returns the columns and rows of the smallest window that has all of the stage where it is now.
fn App.window_needed(self) -> (Size, Size) { (@origin.0 + stage.columns, @origin.1 + stage.rows) }

fn draw(app: App) {
  proved require not (app.is_cut_off and app.game.phase == :playing)

  claim if app.game.phase == :playing {
    last steady.show(column, row, _) returned _ and (column, row) == app.origin
  }

  // The stage is shown once, as it was drawn, and nothing else is there to push it aside.
  claim never uses ui.View except [steady.show, show_notice]
  claim steady.show.calls.size <= 1 and (steady.show never called or show_notice never called)
  claim before stage.draw(game, _) { game == app.game }
  claim before steady.show(_, _, frame) {
    if app.list is none {
      last stage.draw returned drawn and identical(frame, drawn)
    } else {
      last stage.draw_list returned drawn and identical(frame, drawn)
    }
  }

  if app.is_cut_off { return show_notice(app.window_needed(), app.game.phase) }
  steady.show(app.origin.0, app.origin.1, app.stage())
}

fn App.stage(self) -> tui.Frame {
  if @list is some(list) { stage.draw_list(list) } else { stage.draw(@game, @progress) }
}

fn show_notice(needed: (Size, Size), phase: Phase) {
  (columns, rows) = needed
  ui.label("Enlarge the window to {columns} by {rows}.", style: Style { bold: true })
  ui.label(if phase == :paused { "R restarts the page. Q quits." } else { "Q quits." })
}

// Any other key would start or turn a page that the player can't see.
fn is_on_notice(key: Key, phase: Phase) -> Bool {
  key == :char('q') or (key == :char('r') and phase == :paused)
}

fn press(edit app: App, key: Key) {
  // During play, a key is one eye movement or none, and can't lose the words that were read.
  claim if (old app).game.phase == :playing {
    if move_for(key) is some(move) {
      is_one_look(
        (old app).game.reading,
        app.game.reading,
        eye.target((old app).game.reading, move),
      )
    } else {
      app.game.reading == (old app).game.reading
    }
  }

  // At other times, only R and Enter change the page, and Enter only once it's finished, or from
  // the list.
  claim if (old app).game.phase != :playing and key != :char('r') {
    app.game.reading == (old app).game.reading
      or (key == :enter and ((old app).game.reading.is_finished() or (old app).list is not none))
  }

  wanted = if app.list is none {
    press_in_game(edit app, key)
  } else {
    press_in_list(edit app, key)
  }

  if wanted is some(screen) { bring_up(edit app, screen) }
}

// The screens that a key can bring up and that show the record.
type RecordScreen = card | list

// Each has what any game has saved by now.
fn bring_up(edit app: App, screen: RecordScreen) {
  proved require app.game.phase.is_between_pages()

  app.progress.catch_up_and_warn()
  app.list = match screen {
    :card => none
    :list => PageList.new(app.progress.record(), app.game.count_pages(), app.game.page_number)
  }
}

// Q is beside W and A, so during play it only pauses. And Space doesn't turn the page, or one press
// too many would sweep the score away unseen.
fn press_in_game(edit app: App, key: Key) -> RecordScreen? {
  proved require app.list is none

  match (app.game.phase, key) {
    (:playing, :escape | :char('p' | 'q')) => app.game.pause()
    (:playing, _) => if move_for(key) is some(move) { app.game.move_eye(move) }
    (_, :char('q')) => ui.quit()
    (:ready | :paused, :char(' ') | :enter) | (:paused, :escape | :char('p')) => {
      app.game.start()
      app.progress.dismiss_damage()
    }
    (:paused | :scored, :char('r')) => app.game.restart_page()
    (:scored, :enter) => app.game.turn_page()
    (_, :char('l')) if app.game.phase.is_between_pages() => return :list
    else => {}
  }

  // Any key at a card brings it up to date, even one that does nothing else.
  if app.game.phase == :ready { :card } else { none }
}

// Esc and L go back to the screen that the list covered, just as it was.
fn press_in_list(edit app: App, key: Key) -> RecordScreen? {
  edit list = app.list else return none
  match key {
    :up => list.move(:up)
    :down => list.move(:down)
    :page_up => list.move(:page_up)
    :page_down => list.move(:page_down)
    :enter => {
      // The page may be gone, if another version of the game set the text in more pages.
      app.game.open_page(list.selected_page()) catch _ { return none }
      return :card
    }
    :escape | :char('l') => app.list = none
    :char('q') => ui.quit()
    else => {}
  }

  none
}
