// speck [FILE] [--page N] [--verse]
//
// A reading game for the terminal, played against a floater in your eye.
import cli
import error
import io
import screen_io { ScreenIo }
import terminal
import extra/term_ui as ui
import ./backlog { Backlog, Frames, WatchedScreen }
import ./game { Game, PageNumber }
import ./page { Layout }
import ./progress { Progress }
import ./record_file { RecordFile }
import ./stage
import ./text_file
import ./view { App }

// Read a page against the clock while a floater drifts after your gaze.
data Options {
  file: cli.File?,    // any text file, in place of the essay that's built in
  page: PageNumber?,  // the page to begin at, in place of the bookmark's
  verse: Bool,        // keep a poem's lines, with a separate bookmark and bests
}

Options is cli.Cli { file as "FILE", page as "-p --page N" }

// Only the view plays the game, so its claims cover every tick and every eye movement.
claim never uses Game.tick except [view.show]
claim never uses Game.move_eye except [view.show]

// Only a save writes a record, and only one that's damaged is moved. No file is ever removed.
claim never uses files except [
  files.read,
  RecordFile.write,
  RecordFile.set_aside,
  RecordFile.mark_damage_seen,
  record_file.lock,
]

claim never uses RecordFile.write except [Progress.save]
claim never uses RecordFile.set_aside except [Progress.reread_and_set_aside_damage]
claim never uses Progress.add except [view.show]

// Any read that finds damage raises the warning.
claim never uses RecordFile.read except [Progress.read_and_warn]

// Damage counts as seen only once the view has shown it, or newer damage stands for it.
claim never uses RecordFile.mark_damage_seen except [
  Progress.mark_damage_seen,
  RecordFile.set_aside,
]

claim never uses Progress.mark_damage_seen except [view.show]

// Nothing but the view puts anything in the window.
claim never uses ui.View except [view.show, ui.run]

claim before view.draw(_) inside ui.with_size {
  view.place_or_pause returned _ and view.draw never called
}

// The view acts on a key only while it handles one from the terminal.
claim before view.press(_, _) inside ui.intercept_keys { true }

const sample: [u8] = embed "sample.txt"

// How long the program has to finish after a signal such as SIGTERM.
const time_to_stop = 5s

// Takes over the terminal, runs the view until it ends, and then puts the terminal back.
fn run_on_screen(edit app: App) -> ui.Ending {
  options = ui.Options { uses_mouse: false, uses_alt: false }
  (ending, received) = terminal.full_screen(time_to_stop, screen => with ScreenIo = screen.io() {
    app.start_sitting()
    with Backlog = Frames {}, ScreenIo = WatchedScreen {} {
      ui.run(edit app, options, (edit draft, edit provider) => with ui.View = edit provider {
        view.show(edit draft, is_stalled: not Backlog.is_empty())
      })
    }
  })

  // If a signal stopped the program, it exits by that signal once main has returned.
  if received is some(signal) { Signals.exit_with_signal(signal) }
  ending
}

fn open_game(bytes: [u8], page: PageNumber, layout: Layout) -> Game {
  text = text_file.decode(bytes) else fail error.other("that isn't a text file")
  Game.new(text, page, layout) catch short {
    if short.pages == 0 { fail error.other("there are no words to read") }
    fail error.other("the text ends on page {short.pages}")
  }
}

fn open(options: Options) -> App {
  // The option alone chooses the layout, for both the game and its record.
  claim if succeeds { (result.game.layout == :verse) == options.verse }
  claim before RecordFile.of(_, chosen) { (chosen == :verse) == options.verse }

  bytes = if options.file is some(file) { io.read(file.path()) } else { copy sample }
  layout: Layout = if options.verse { :verse } else { :prose }
  var progress = Progress.new(RecordFile.of(bytes, layout))
  if options.page is some(page) { return App.new(open_game(bytes, page, layout), progress) }

  // The bookmark may be past the end, if another version of the game set the text in more pages.
  game = open_game(bytes, progress.read_bookmark(), layout) catch _ { open_game(bytes, 1, layout) }
  App.new(game, progress)
}

fn say_goodbye(game: Game, take progress: Progress) {
  if stage.summary(game.total()) is some(summary) { Console.print("You read {summary}.") }
  if progress.has_saved {
    Console.print("Your bookmark is at page {progress.read_bookmark()} of {game.count_pages()}.")
  }

  if progress.failure is some(reason) { io.print_error("speck: the record wasn't saved: {reason}") }
}

fn main() -> u8 {
  options = cli.read<Options>("speck") catch e { return cli.report(e) }
  var app = open(options) catch e { return io.report(1, "speck: {e}") }
  ending = run_on_screen(edit app) catch e {
    return io.report(1, "speck: can't use the terminal: {e}")
  }

  say_goodbye(app.game, app.progress)
  match ending {
    :quit => 0
    :interrupted => 130  // as a shell reports Ctrl-C
  }
}
