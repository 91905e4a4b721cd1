// keeper
//
// The Keeper Remembers, a handball game for the terminal.
import cli
import io
import screen_io { ScreenIo }
import settings
import terminal
import extra/term_ui as ui
import ./app { App }
import ./progress { Progress }
import ./progress_file
import ./view

// Run, jump, feint and spin a handball past a goalkeeper who learns your habits.
data Options {
  record: cli.File?,  // keep your record in FILE, and not in ~/.keeper-remembers
}

Options is cli.Cli { record as "--record FILE" }

// How long the program has to finish after a signal such as SIGTERM.
const time_to_stop = 5s

// Returns none if no file was named and there's no home folder.
fn record_path(options: Options) -> Path? {
  options.record?.path() else settings.path("HOME/.keeper-remembers")
}

// This comes before every pass of the view, so a game starts from the latest record. A file that
// has become unreadable is passed over here, and the report tells of it when the next save fails.
fn catch_up_between_games(edit app: App, record: Path?) {
  if app.is_in_game() { return }
  saved = progress_file.load(record else return) catch _ { return }
  app.catch_up(saved else return)
}

// This follows every pass of the view, so a game is saved before any later key can quit.
fn save_if_due(edit app: App, record: Path?) {
  if app.saving is not :due { return }
  path = record else return app.note_save(has_worked: false)
  progress_file.save(path, app.progress) catch _ { return app.note_save(has_worked: false) }
  app.note_save(has_worked: true)
}

// Takes over the terminal, runs the view until it ends, and then puts the terminal back.
fn run_on_screen(edit app: App, record: Path?) -> ui.Ending {
  (ending, received) = terminal.full_screen(time_to_stop, screen => with ScreenIo = screen.io() {
    ui.run(edit app, ui.Options { uses_mouse: false }, (edit draft, edit provider) => {
      catch_up_between_games(edit draft, record)
      with ui.View = edit provider { view.show(edit draft) }
      save_if_due(edit draft, record)
    })
  })

  // If a signal stopped the program, it exits by that signal once main has returned.
  if received is some(signal) { Signals.exit_with_signal(signal) }
  ending
}

pub fn main() -> u8 {
  options = cli.read<Options>("keeper") catch e { return cli.report(e) }
  record = record_path(options)
  var saved: Progress? = none
  if record is some(path) {
    saved = progress_file.load(path) catch e {
      return io.report(1, "keeper: can't read {path.display()} as a record: {e}")
    }
  }

  if not Terminal.is_terminal(:input) {
    return io.report(1, "keeper: can't use the terminal: standard input is redirected")
  }

  var app = App.new(saved else Progress.new())
  ending = run_on_screen(edit app, record) catch e {
    return io.report(1, "keeper: can't use the terminal: {e}")
  }

  match ending {
    :quit => 0
    :interrupted => 130  // as a shell reports Ctrl-C
  }
}
