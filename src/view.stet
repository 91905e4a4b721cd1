// The keys, and which screen to draw.
//
// Which keys go where:
// - Q quits, in `show`, whatever the screen and the window's size. No other key reaches a window
//   that's too small, apart from the library's own, such as Ctrl-C.
// - Until the report, `take_key` turns the arrows, Space, D, F, C and V into buttons for App.
// - On the report, `take_report_key` has ↑, ↓ and Enter. It leaves Home, End, Page Up and Page Down
//   to the scrolling widget, which knows how long a page and the report are.
import extra/term_ui as ui
import extra/tui
import ./app { App, Button }
import ./intro_screen
import ./key_joiner { KeyJoiner }
import ./ladder_screen
import ./play_screen
import ./report_screen

const frame_time = 25ms
const screen_columns = 80
const screen_rows = 24

// This runs again after every key or timer, so it changes the state only inside a handler.
pub fn show(edit state: App) {
  if ui.is_pressed(:char('q')) or ui.is_pressed(:char('Q')) { ui.quit() }

  // This is outside the test of the window's size, so that a jump comes down even if it's hidden.
  if state.is_in_game() and ui.every("frame", frame_time) { state.tick(ui.elapsed()) }

  ui.with_size((columns, rows) => {
    if columns < screen_columns or rows < screen_rows {
      return ui.text(
        "Make the window at least {screen_columns} by {screen_rows}, or press Q to quit."
      )
    }

    margins = ((columns - screen_columns) / 2, (rows - screen_rows) / 2)
    ui.column(height: :fill, padding: margins, () => show_screen(edit state, ui.elapsed()))
  })
}

fn show_screen(edit state: App, now: Duration) {
  // The way back to the ladder is only offered at full time, and can't skip the report.
  claim before App.back_at_ladder(_) {
    (old state.game.history).size == 20 and old state.screen is :report
  }

  is_on_report = state.screen is :report
  intercept_whole_keys(event => {
    if is_on_report { take_report_key(edit state, event) } else { take_key(edit state, event, now) }
  })

  match state.screen {
    :intro => ui.canvas((edit frame) => intro_screen.draw(edit frame))
    :ladder(chosen) =>
      ui.canvas((edit frame) => ladder_screen.draw(edit frame, state.progress, chosen))
    :playing | :replay(_) => ui.canvas((edit frame) => play_screen.draw(edit frame, state, now))
    :report => report_screen.show(state.game, state.opened, is_unsaved: state.saving is :failed)
  }
}

// Like `ui.intercept_keys`, but a key whose bytes arrived apart is put back together.
fn intercept_whole_keys(handler: fn(tui.Event) -> Bool) {
  ui.with_state(
    "keys",
    "",
    KeyJoiner.new(),
    key_joiner.decode,
    key_joiner.encode,
    (edit joiner) => {
      ui.intercept_keys(event => handler(joiner.join(event) else return true))
    },
  )
}

// Returns false, and leaves the event to others, if it isn't one of the game's keys.
fn take_key(edit state: App, event: tui.Event, now: Duration) -> Bool {
  claim if event is :key(key, mods) and listed_button(key, mods) is some(button) {
    result and state.follows_press(old state, button, now)
  } else {
    not result and state == old state
  }

  :key(key, mods) = event else return false
  state.press(button_for(key, mods) else return false, now)
  true
}

// Returns false, and leaves the event to others, unless it's ↑, ↓ or Enter.
fn take_report_key(edit state: App, event: tui.Event) -> Bool {
  :key(key, mods) = event else return false
  match button_for(key, mods) {
    some(:up) => report_screen.scroll_by(-1)
    some(:down) => report_screen.scroll_by(1)

    // This isn't Space, which a player who's hurrying through results would press once too often.
    none if key is :enter and mods is :plain => state = state.back_at_ladder()
    else => return false
  }

  true
}

fn button_for(key: tui.Key, mods: tui.Mods) -> Button? {
  if mods is not (:plain | :shift) { return none }
  match key {
    :left => :left
    :right => :right
    :up => :up
    :down => :down
    :char(' ') => :action
    :char('d' | 'D') => :fake(:left)
    :char('f' | 'F') => :fake(:right)
    :char('c' | 'C') => :spin(:left)
    :char('v' | 'V') => :spin(:right)
    else => none
  }
}

// The keys as README.md lists them, for which Shift never matters. This judges `button_for`, so
// keep the two apart.
spec fn listed_button(key: tui.Key, mods: tui.Mods) -> Button? {
  if mods.has_ctrl or mods.has_alt or mods.has_super { return none }
  match key {
    :char(letter) => match letter.lower_ascii() {
      ' ' => :action
      'd' => :fake(:left)
      'f' => :fake(:right)
      'c' => :spin(:left)
      'v' => :spin(:right)
      else => none
    }
    :left => :left
    :right => :right
    :up => :up
    :down => :down
    else => none
  }
}
