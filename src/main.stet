// keeper
//
// The Keeper Remembers, a handball game for the terminal.
import cli
import io
import screen_io { ScreenIo }
import settings
import terminal
import unix
import extra/term_ui as ui
import ./app { App }
import ./progress { Progress }
import ./progress_file
import ./saving
import ./signals
import ./view

// Run, jump, feint and spin a handball past a goalkeeper who learns your habits.
data Options {
  record_file: cli.File?,  // keep your record in FILE, and not in ~/.keeper-remembers
}

Options is cli.Cli { record_file as "--record FILE" }

// Returns none if no file was named and there's no home folder.
fn record_path(options: Options) -> Path? {
  options.record_file?.path() else settings.path("HOME/.keeper-remembers")
}

// Takes over the terminal, runs the view until it ends, and then puts the terminal back.
fn run_on_screen(edit app: App, path: Path?) -> (ui.Ending, unix.SignalKind?) {
  terminal.full_screen(signals.time_to_stop, screen => with ScreenIo = screen.io() {
    ui.run(edit app, ui.Options { uses_mouse: false }, (edit draft, edit provider) => {
      saving.catch_up_between_games(edit draft, path)
      with ui.View = edit provider { view.show(edit draft) }
      saving.save_if_due(edit draft, path)
    })
  })
}

// Runs the game until the player leaves it, and returns the exit code.
fn play(edit app: App, path: Path?) -> u8 {
  // However it ends, each finished game is in the record, or the player is told that it isn't.
  claim app.saving is :done or saving.save_at_exit(app) called

  (ending, received) = run_on_screen(edit app, path) catch e {
    _ = saving.save_at_exit(app, path)
    return io.report(1, "keeper: can't use the terminal: {e}")
  }

  code = saving.save_at_exit(app, path)

  // If a signal stopped the program, it exits by that signal once main has returned. This starts a
  // time limit, so it has to follow the save.
  if received is some(signal) { Signals.exit_with_signal(signal) }
  match ending {
    :quit => code
    :interrupted => 130  // as a shell reports Ctrl-C
  }
}

pub fn main() -> u8 {
  options = cli.read<Options>("keeper") catch e { return cli.report(e) }
  path = record_path(options)
  var saved: Progress? = none
  if path is some(file) {
    saved = progress_file.load(file) catch e {
      return io.report(1, "keeper: can't read {file.display()} as a record: {e}")
    }
  }

  if not Terminal.is_terminal(:input) {
    return io.report(1, "keeper: can't use the terminal: standard input is redirected")
  }

  var app = App.new(saved else Progress.new())
  play(edit app, path)
}
