// Which screen is showing, and what each button does there.
import ./attempt { Move }
import ./game { Game, Record }
import ./goal { Direction }

// How long a thrown ball takes to reach the goal line.
pub const flight_time = 600ms

// A result stays at least this long, so that a shot that was pressed too late doesn't dismiss it.
pub const shortest_replay = 900ms

pub type Button = left | right | up | down | action | fake(Direction) | spin(Direction)

// The end of an attempt. `before` is the game just before the move that ended it.
pub data Replay { before: Game, record: Record, started: Duration }

pub type Screen = intro | playing | replay(Replay) | report

pub type App { pub readonly game: Game = Game.new(), pub readonly screen: Screen = :intro }

pub fn App.new() -> App { App {} }

// A new game against a keeper who remembers nothing.
pub fn App.rematch() -> App { App { screen: :playing } }

pub fn App.press(edit self, button: Button, now: Duration) {
  match @screen {
    :intro => if button is :action { @screen = :playing }
    :playing => @play(move_for(button, is_in_air: @game.current.jump is not none), now)
    :replay(replay) => if button is :action and replay.can_be_dismissed(now) {
      @screen = if @game.is_over() { :report } else { :playing }
    }
    :report => {}
  }
}

// Lets time pass, so that the attacker lands even if nothing is pressed.
pub fn App.tick(edit self, now: Duration) {
  if @screen is :playing { @play(:wait, now) }
}

fn App.play(edit self, move: Move, now: Duration) {
  before = copy @game
  record = @game.play(move, now) else return
  @screen = :replay(Replay { before, record, started: now })
}

fn move_for(button: Button, is_in_air: Bool) -> Move {
  match button {
    :left => if is_in_air { :adjust(:shift(:left)) } else { :step(:left) }
    :right => if is_in_air { :adjust(:shift(:right)) } else { :step(:right) }
    :up => if is_in_air { :adjust(:raise) } else { :step(:middle) }
    :down => :adjust(:lower)
    :action => if is_in_air { :shoot } else { :jump }
    :fake(direction) => :fake(direction)
    :spin(direction) => :adjust(:spin(direction))
  }
}

// The game as the player knows it, which leaves out a ball that's still on its way.
pub fn App.known_game(self, now: Duration) -> Game {
  if @screen is :replay(replay) and not replay.is_decided(now) { replay.before } else { @game }
}

pub fn Replay.is_decided(self, now: Duration) -> Bool {
  @record.outcome is :cancelled(_) or now - @started >= flight_time
}

pub fn Replay.can_be_dismissed(self, now: Duration) -> Bool { now - @started >= shortest_replay }
