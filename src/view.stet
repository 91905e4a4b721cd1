// The keys, and which screen to draw.
import extra/term_ui as ui
import extra/tui
import ./app { App, Button }
import ./play_screen
import ./report_screen

const frame_time = 25ms

// This runs again after every key or timer, so it changes the state only inside a handler.
pub fn show(edit state: App) {
  if ui.is_pressed(:char('q')) or ui.is_pressed(:char('Q')) { ui.quit() }
  if state.screen is :report {
    report_screen.show(state.game)

    // This isn't Space, which a player who's hurrying through results would press once too often.
    if ui.is_pressed(:enter) { state = App.new() }
  } else {
    show_play(edit state, ui.elapsed())
  }
}

fn show_play(edit state: App, now: Duration) {
  if ui.every("frame", frame_time) { state.tick(now) }

  ui.intercept_keys(event => {
    :key(key, :plain) = event else return false
    state.press(button_for(key) else return false, now)
    true
  })

  ui.canvas((edit frame) => play_screen.draw(edit frame, state, now))
}

fn button_for(key: tui.Key) -> Button? {
  match key {
    :left => :left
    :right => :right
    :up => :up
    :down => :down
    :char(' ') => :action
    :char('d' | 'D') => :fake(:left)
    :char('f' | 'F') => :fake(:right)
    :char('c' | 'C') => :spin(:left)
    :char('v' | 'V') => :spin(:right)
    else => none
  }
}
