// Runs the view with no terminal, for the tests in this folder.
import extra/term_ui as ui
import ../app { App }
import ../progress { Bests, Progress }
import ../referee { Press }
import ../rival { Rival }
import ../screen_text { columns, without_layout }
import ../typing { down, four_steps, left, right, up }
import ../view

pub data Player { state: App, session: ui.Session }

pub const cat_open = Bests { rookie: 14 }
pub const all_open = Bests { rookie: 14, cat: 14 }

pub fn Player.at_intro(bests: Bests = Bests {}) -> Player {
  state = App.new(Progress { bests, notebook: [] })
  var player = Player { state, session: ui.Session.new((80, 24)) }
  expect player.screen().contains("Teach him a habit")
  player
}

// A player who has left the first screen.
pub fn Player.at_ladder(bests: Bests = Bests {}) -> Player {
  var player = Player.at_intro(bests)
  expect player.press(" ").contains("14 goals open the next keeper")
  player
}

// A player who has begun a game against the hardest keeper that these bests open.
pub fn Player.in_game(bests: Bests = Bests {}) -> Player {
  var player = Player.at_ladder(bests)
  expect player.press(" ").contains("Take your first step")
  player
}

// A player with all three open, who has begun a game against this one.
pub fn Player.against(opponent: Rival) -> Player {
  var player = Player.at_ladder(all_open)
  _ = player.press("{up.repeat(2 - Int(opponent))} ")
  player
}

// A player who's at the top of a report that's several rows too long for the window.
pub fn Player.at_long_report() -> Player {
  // Nearly every one of these is lost to a different habit. A v stands for ↓.
  attempts = "< d<v |^ d> |> f>v |< < |^  |^ d>v |> d> |^ v |< <v |> > |< f>v |< <v |^ d>v |^ f> "
    + "|> d>v |> <v |> d> |^ > |^ f>v |> f< "

  var player = Player.in_game()
  for keys in attempts.split('|') {
    typed = keys.replace("<", left).replace("^", up).replace(">", right).replace("v", down)
    _ = player.press(typed, wait: 1s)
    _ = player.press(" ")
  }

  player
}

// Types the keys, waits, and returns what's then on the screen.
pub fn Player.press(edit self, keys: Str, wait: Duration = 0s) -> Text {
  @session.send_keys(keys)
  _ = @screen()
  @session.advance(wait)
  @screen()
}

// Sends the pieces of a key `gap` apart, waits, and returns what's then on the screen.
pub fn Player.press_apart(
  edit self,
  pieces: [Text],
  gap: Duration = 100ms,
  wait: Duration = 0s,
) -> Text {
  for piece in pieces[..pieces.size - 1] { _ = @press(piece, wait: gap) }
  @press(pieces[pieces.size - 1], wait)
}

pub fn key_for(press: Press) -> Str {
  match press {
    :left => left
    :right => right
    :up => up
    :down => down
    :space => " "
    :d | :f | :c | :v => press.name
  }
}

// Keys on the ground, each with how long after the one before it's pressed.
pub type TimedKeys = List<(Text, Duration)>

pub const clean_run: TimedKeys = [(up, 0s), (up, 500ms), (up, 500ms), (" ", 500ms)]
pub const late_jump: TimedKeys = [(up, 0s), (up, 500ms), (up, 500ms), (" ", 750ms)]
pub const two_steps: TimedKeys = [(up, 0s), (up, 500ms), (" ", 500ms)]
pub const one_step: TimedKeys = [(up, 0s), (" ", 500ms)]

pub fn Player.run(edit self, keys: TimedKeys) {
  for (key, gap) in keys {
    _ = @press("", wait: gap)

    // No run is called ragged before its jump.
    if key == " " { expect not @sight().contains("Ragged run") }
    _ = @press(key)
  }
}

// Plays these attempts and goes on from each. Returns the two lines that gave each one's result.
pub fn Player.play(edit self, attempts: [Text]) -> List<Text> {
  var results = List<Text>()
  for keys in attempts {
    results.push(@press(keys, wait: 1s).lines()[21..23].map(line => line.trim()).join(" "))
    _ = @press(" ")
  }

  results
}

// Takes fouls until full time, and returns the report's words without their layout.
pub fn Player.give_up(edit self) -> Text {
  _ = @play(List.filled(20 - @state.game.history.size, four_steps))
  without_layout(@screen())
}

pub fn Player.screen(edit self) -> Text {
  @session.render((edit provider) => with ui.View = edit provider { view.show(edit @state) }).text()
}

// What's under HE SEES NOW.
pub fn Player.sight(edit self) -> Text {
  screen = @screen()
  panel = screen.lines()[13..20].map(line => columns(line, 58, 80))
  expect panel[0] == "HE SEES NOW"
  panel[1..].filter(line => not line.is_blank()).join(", ")
}

// The words beside the meter.
pub fn Player.marks(edit self) -> Text {
  screen = @screen()
  screen.lines()[20].words().list()[2..].join(" ")
}

pub const full_foot = "← ↑ → step   ↓ stutter   Space jump   Q quit"

pub fn Player.foot(edit self) -> Text {
  screen = @screen()
  screen.lines()[23].trim()
}
