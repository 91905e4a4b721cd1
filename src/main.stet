// keeper
//
// The Keeper Remembers, a handball game for the terminal.
import cli
import io
import screen_io { ScreenIo }
import terminal
import extra/term_ui as ui
import ./app { App }
import ./progress { Progress }
import ./view

// Run, jump, feint and spin a handball past a goalkeeper who learns your habits.
data Options is cli.Cli {}

// How long the program has to finish after a signal such as SIGTERM.
const time_to_stop = 5s

// Takes over the terminal, runs the view until it ends, and then puts the terminal back.
fn run_on_screen(edit app: App) -> ui.Ending {
  (ending, received) = terminal.full_screen(time_to_stop, screen => with ScreenIo = screen.io() {
    ui.run(
      edit app,
      ui.Options { uses_mouse: false },
      (edit draft, edit provider) => with ui.View = edit provider { view.show(edit draft) },
    )
  })

  // If a signal stopped the program, it exits by that signal once main has returned.
  if received is some(signal) { Signals.exit_with_signal(signal) }
  ending
}

fn main() -> u8 {
  _ = cli.read<Options>("keeper") catch e { return cli.report(e) }
  if not Terminal.is_terminal(:input) {
    return io.report(1, "keeper: can't use the terminal: standard input is redirected")
  }

  var app = App.new(Progress.new())
  ending = run_on_screen(edit app) catch e {
    return io.report(1, "keeper: can't use the terminal: {e}")
  }

  match ending {
    :quit => 0
    :interrupted => 130  // as a shell reports Ctrl-C
  }
}
