// keeper
//
// The Keeper Remembers, a handball game for the terminal.
import cli
import io
import json
import screen_io { ScreenIo }
import settings
import sockets
import terminal
import unix
import extra/term_ui as ui
import ./app { App }
import ./progress { Progress }
import ./progress_file
import ./view

// Run, jump, feint and spin a handball past a goalkeeper who learns your habits.
data Options {
  record_file: cli.File?,  // keep your record in FILE, and not in ~/.keeper-remembers
}

Options is cli.Cli { record_file as "--record FILE" }

// How long the program has to leave its screen after a signal such as SIGTERM. A save that's under
// way goes on for up to 5 s, and may then be in the middle of a slow sync. There has to be a limit,
// or a terminal that takes no output would keep the program alive.
const time_to_stop = 10s

const stop_signals: List<unix.SignalKind> = [:term, :int, :hup, :quit]

// Returns none if no file was named and there's no home folder.
fn record_path(options: Options) -> Path? {
  options.record_file?.path() else settings.path("HOME/.keeper-remembers")
}

// This comes before every pass of the view, so a game starts from the latest record. A file that
// has become unreadable is passed over here, and the report tells of it when the next save fails.
fn catch_up_between_games(edit app: App, path: Path?) {
  if app.is_in_game() { return }
  saved = progress_file.load(path else return) catch _ { return }
  app.catch_up(saved else return)
}

// This follows every pass of the view, so a game is saved before any later key can quit.
fn save_if_due(edit app: App, path: Path?) {
  // A game counts as saved only once a save has worked.
  claim (app.saving is :done)
    == (old app.saving is :done or progress_file.save(_, old app.progress) returned _)

  if app.saving is not :due { return }
  began = Clock.monotonic()
  var has_worked = path is not none
  if path is some(file) {
    progress_file.save(file, app.progress) catch _ { has_worked = false }
  }

  app.note_save(has_worked, took: Clock.monotonic() - began)
}

// Tries again to save a finished game that's unsaved. Returns false, and says why, if that fails.
fn save_at_exit(app: App, path: Path?) -> Bool {
  claim result == (app.saving is :done or progress_file.save returned _)
  claim result == not io.report called
  claim if app.saving is not :done and path is not none { progress_file.save called }

  // It saves nothing but the record, which only a finished game changes.
  claim before progress_file.save(_, latest) { app.saving is not :done and latest == app.progress }

  if app.saving is :done { return true }
  file = path else {
    _ = io.report(1, "keeper: your record couldn't be saved: there's no home folder or --record")
    return false
  }

  sockets.ignore_signals(stop_signals, () => progress_file.save(file, app.progress)) catch e {
    reason: LogLine = match e {
      io.Error(problem) => "{problem.reason}"
      json.Error(problem) => "it holds something else: {problem}"
    }

    _ = io.report(1, "keeper: your record couldn't be saved to {file.display()}: {reason}")
    return false
  }

  true
}

// Takes over the terminal, runs the view until it ends, and then puts the terminal back.
fn run_on_screen(edit app: App, path: Path?) -> (ui.Ending, unix.SignalKind?) {
  terminal.full_screen(time_to_stop, screen => with ScreenIo = screen.io() {
    ui.run(edit app, ui.Options { uses_mouse: false }, (edit draft, edit provider) => {
      catch_up_between_games(edit draft, path)
      with ui.View = edit provider { view.show(edit draft) }
      save_if_due(edit draft, path)
    })
  })
}

// Runs the game until the player leaves it, and returns the exit code.
fn play(edit app: App, path: Path?) -> u8 {
  // However it ends, each finished game is in the record, or the player is told that it isn't.
  claim app.saving is :done or save_at_exit(app) called

  (ending, received) = run_on_screen(edit app, path) catch e {
    _ = save_at_exit(app, path)
    return io.report(1, "keeper: can't use the terminal: {e}")
  }

  is_saved = save_at_exit(app, path)

  // If a signal stopped the program, it exits by that signal once main has returned. This starts a
  // time limit, so it has to follow the save.
  if received is some(signal) { Signals.exit_with_signal(signal) }
  match ending {
    :quit => if is_saved { 0 } else { 1 }
    :interrupted => 130  // as a shell reports Ctrl-C
  }
}

pub fn main() -> u8 {
  options = cli.read<Options>("keeper") catch e { return cli.report(e) }
  path = record_path(options)
  var saved: Progress? = none
  if path is some(file) {
    saved = progress_file.load(file) catch e {
      return io.report(1, "keeper: can't read {file.display()} as a record: {e}")
    }
  }

  if not Terminal.is_terminal(:input) {
    return io.report(1, "keeper: can't use the terminal: standard input is redirected")
  }

  var app = App.new(saved else Progress.new())
  play(edit app, path)
}
