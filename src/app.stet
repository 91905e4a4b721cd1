// Which screen is showing, and what each button does there.
part app_spec, never_peeks

import ./attempt { Attempt, Move }
import ./game { Game, PastAttempt }
import ./goal { Direction, Side }
import ./progress { Progress }
import ./rival { Rival }

// How long a thrown ball takes to reach the goal line.
pub const flight_time = 600ms

// A result stays at least this long, so that a shot that was pressed too late doesn't dismiss it.
pub const shortest_replay = 900ms

pub type Button = left | right | up | down | action | fake(Direction) | spin(Direction)

pub type Freeze = Duration where it >= 0s

// The end of an attempt. `before` is the game just before the move that ended it.
pub data Replay {
  before: Game,
  attempt: PastAttempt,
  started: Duration,
  // How long a save kept keys from being read. There's no telling when in that time they were
  // pressed, so the result stays this much longer.
  frozen_for: Freeze = 0s,
}

pub type Screen = intro | ladder(chosen: Rival) | playing | replay(Replay) | report

// How the last finished game stands with the record's file.
pub type Saving = done | due | failed

pub type App {
  pub readonly progress: Progress,
  pub readonly saving: Saving = :done,
  // Before a keeper is chosen, this is a game that's never played.
  pub readonly game: Game = Game.new(:rookie),
  pub readonly screen: Screen = :intro,
  // The keeper that this game opened.
  pub readonly opened: Rival? = none,
}
  // Play stops at twenty attempts and not before, and a replay is of the latest one.
  claim match @screen {
    :intro | :ladder(_) => @game.history.is_empty()
    :playing => @game.history.size < 20
    :replay(replay) => @game.history == replay.before.history + [replay.attempt]
    :report => @game.history.size == 20
  }

  // A keeper who's locked can't be chosen or played.
  claim @progress.is_open(@game.keeper.rival)
  claim if @screen is :ladder(chosen) { @progress.is_open(chosen) }

  // The record changes as the twentieth attempt ends, and otherwise only by another window's game.
  claim every method except [catch_up] {
    if (old @game.history).size < 20 and @game.history.size == 20 {
      @progress.follows_game(old @progress, @game)
    } else {
      @progress == old @progress
    }
  }

  // A save falls due as a game is finished, and at no other time.
  claim every method except [note_save] {
    is_finished = (old @game.history).size < 20 and @game.history.size == 20
    @saving == if is_finished { :due } else { old @saving }
  }

  // The report only announces a keeper who's open.
  claim if @opened is some(next) { @progress.is_open(next) }

  // Nothing changes an attempt that's over, or ends two at once.
  claim every method {
    @game.history == old @game.history
      or (@screen is :replay(replay) and @game.history == old @game.history + [replay.attempt])
  }

pub fn App.new(progress: Progress) -> App {
  claim result.progress == progress and result.screen is :intro

  App { progress }
}

// Leaves the game behind, and keeps the record.
pub fn App.back_at_ladder(self) -> App {
  claim result.progress == @progress and result.screen == :ladder(@progress.hardest_open())
  claim result.saving == @saving

  App { progress: copy @progress, saving: @saving, screen: :ladder(@progress.hardest_open()) }
}

pub fn App.note_save(edit self, has_worked: Bool, took: Freeze) {
  claim @saving == if has_worked { :done } else { :failed }
  claim @screen == match old @screen {
    :replay(replay) => :replay(Replay { ..replay, frozen_for: took })
    else => old @screen
  }

  @saving = if has_worked { :done } else { :failed }
  if edit @screen is :replay(replay) { replay.frozen_for = took }
}

pub fn App.is_in_game(self) -> Bool { @screen is :playing | :replay(_) }

// Takes in the saved record, which has the games that other windows have finished.
pub fn App.catch_up(edit self, saved: Progress) {
  claim @progress.has_bests_of(old @progress, saved)
  claim @progress.notebook == if @saving is :done { saved.notebook } else { old @progress.notebook }
  claim @game == old @game and @screen == old @screen

  @progress.raise_bests(saved)
  if @saving is :done { @progress.notebook = saved.notebook }
}

pub fn App.press(edit self, button: Button, now: Duration) {
  claim @follows_press(old self, button, now)

  // A key that comes too soon never skips a result.
  claim if old @screen is :replay(replay) and now - replay.started < 900ms { self == old self }

  match @screen {
    :intro => if button is :action { @screen = :ladder(@progress.hardest_open()) }
    :ladder(chosen) => match button {
      :up => @screen = :ladder(@progress.easier_than(chosen))
      :down => @screen = :ladder(@progress.harder_than(chosen))
      :action => {
        @game = Game.new(chosen, @progress.notebook)
        @screen = :playing
      }
      :left | :right | :fake(_) | :spin(_) => {}
    }
    :playing => @play(move_for(button, is_in_air: @game.current.jump is not none), now)
    :replay(replay) => if button is :action and replay.can_be_dismissed(now) {
      @screen = if @game.is_over() { :report } else { :playing }
    }
    :report => {}
  }
}

// Lets time pass, so that the attacker lands even if nothing is pressed.
pub fn App.tick(edit self, now: Duration) {
  // The clock brings a jump down, and does nothing else.
  claim if old @screen is :playing and (old @game.current).has_landed(now) {
    @has_just_ended(old self, now) and @game.history.last()?.outcome == :cancelled(:landed)
  } else {
    self == old self
  }

  if @screen is :playing { @play(:wait, now) }
}

fn App.play(edit self, move: Move, now: Duration) {
  before = copy @game
  attempt = @game.play(move, now) else return
  @screen = :replay(Replay { before, attempt, started: now })
  if @game.is_over() {
    was = copy @progress
    @progress.add_game(@game)
    @opened = @progress.opened_since(was)
    @saving = :due
  }
}

fn move_for(button: Button, is_in_air: Bool) -> Move {
  match button {
    :left => if is_in_air { :adjust(:shift(:left)) } else { :step(:left) }
    :right => if is_in_air { :adjust(:shift(:right)) } else { :step(:right) }
    :up => if is_in_air { :adjust(:raise) } else { :step(:middle) }
    :down => if is_in_air { :adjust(:lower) } else { :stutter }
    :action => if is_in_air { :shoot } else { :jump }
    :fake(direction) => :fake(direction)
    :spin(direction) => :adjust(:spin(direction))
  }
}

// The game as the player knows it, which leaves out a ball that's still on its way.
pub fn App.known_game(self, now: Duration) -> Game {
  if @screen is :replay(replay) and not replay.is_decided(now) { replay.before } else { @game }
}

pub fn Replay.is_decided(self, now: Duration) -> Bool {
  @attempt.outcome is :cancelled(_) or now - @started >= flight_time
}

pub fn Replay.can_be_dismissed(self, now: Duration) -> Bool {
  now - @started >= @frozen_for + shortest_replay
}
