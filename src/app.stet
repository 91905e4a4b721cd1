// Which screen is showing, and what each button does there.
import ./attempt { Attempt, Move }
import ./game { Game, PastAttempt }
import ./goal { Direction, Side }
import ./progress { Progress }
import ./rival { Rival }

// How long a thrown ball takes to reach the goal line.
pub const flight_time = 600ms

// A result stays at least this long, so that a shot that was pressed too late doesn't dismiss it.
pub const shortest_replay = 900ms

pub type Button = left | right | up | down | action | fake(Direction) | spin(Direction)

pub type Freeze = Duration where it >= 0s

// The end of an attempt. `before` is the game just before the move that ended it.
pub data Replay {
  before: Game,
  attempt: PastAttempt,
  started: Duration,
  // How long a save kept keys from being read. There's no telling when in that time they were
  // pressed, so the result stays this much longer.
  frozen_for: Freeze = 0s,
}

pub type Screen = intro | ladder(chosen: Rival) | playing | replay(Replay) | report

// How the last finished game stands with the record's file.
pub type Saving = done | due | failed

pub type App {
  pub readonly progress: Progress,
  pub readonly saving: Saving = :done,
  // Before a keeper is chosen, this is a game that's never played.
  pub readonly game: Game = Game.new(:rookie),
  pub readonly screen: Screen = :intro,
  // The keeper that this game opened.
  pub readonly opened: Rival? = none,
}
  // Play stops at twenty attempts and not before, and a replay is of the latest one.
  claim match @screen {
    :intro | :ladder(_) => @game.history.is_empty()
    :playing => @game.history.size < 20
    :replay(replay) => @game.history == replay.before.history + [replay.attempt]
    :report => @game.history.size == 20
  }

  // A keeper who's locked can't be chosen or played.
  claim @progress.is_open(@game.keeper.rival)
  claim if @screen is :ladder(chosen) { @progress.is_open(chosen) }

  // The record changes as the twentieth attempt ends, and otherwise only by another window's game.
  claim every method except [catch_up] {
    if (old @game.history).size < 20 and @game.history.size == 20 {
      @progress.follows_game(old @progress, @game)
    } else {
      @progress == old @progress
    }
  }

  // A save falls due as a game is finished, and at no other time.
  claim every method except [note_save] {
    is_finished = (old @game.history).size < 20 and @game.history.size == 20
    @saving == if is_finished { :due } else { old @saving }
  }

  // The report only announces a keeper who's open.
  claim if @opened is some(next) { @progress.is_open(next) }

  // Nothing changes an attempt that's over, or ends two at once.
  claim every method {
    @game.history == old @game.history
      or (@screen is :replay(replay) and @game.history == old @game.history + [replay.attempt])
  }

pub fn App.new(progress: Progress) -> App {
  claim result.progress == progress and result.screen is :intro

  App { progress }
}

// Leaves the game behind, and keeps the record.
pub fn App.back_at_ladder(self) -> App {
  claim result.progress == @progress and result.screen == :ladder(@progress.hardest_open())
  claim result.saving == @saving

  App { progress: copy @progress, saving: @saving, screen: :ladder(@progress.hardest_open()) }
}

pub fn App.note_save(edit self, has_worked: Bool, took: Freeze) {
  claim @saving == if has_worked { :done } else { :failed }
  claim @screen == match old @screen {
    :replay(replay) => :replay(Replay { ..replay, frozen_for: took })
    else => old @screen
  }

  @saving = if has_worked { :done } else { :failed }
  if edit @screen is :replay(replay) { replay.frozen_for = took }
}

pub fn App.is_in_game(self) -> Bool { @screen is :playing | :replay(_) }

// Takes in the saved record, which has the games that other windows have finished.
pub fn App.catch_up(edit self, saved: Progress) {
  claim @progress.has_bests_of(old @progress, saved)
  claim @progress.notebook == if @saving is :done { saved.notebook } else { old @progress.notebook }
  claim @game == old @game and @screen == old @screen

  @progress.raise_bests(saved)
  if @saving is :done { @progress.notebook = saved.notebook }
}

pub fn App.press(edit self, button: Button, now: Duration) {
  claim @follows_press(old self, button, now)

  // A key that comes too soon never skips a result.
  claim if old @screen is :replay(replay) and now - replay.started < 900ms { self == old self }

  match @screen {
    :intro => if button is :action { @screen = :ladder(@progress.hardest_open()) }
    :ladder(chosen) => match button {
      :up => @screen = :ladder(@progress.easier_than(chosen))
      :down => @screen = :ladder(@progress.harder_than(chosen))
      :action => {
        @game = Game.new(chosen, @progress.notebook)
        @screen = :playing
      }
      :left | :right | :fake(_) | :spin(_) => {}
    }
    :playing => @play(move_for(button, is_in_air: @game.current.jump is not none), now)
    :replay(replay) => if button is :action and replay.can_be_dismissed(now) {
      @screen = if @game.is_over() { :report } else { :playing }
    }
    :report => {}
  }
}

// Lets time pass, so that the attacker lands even if nothing is pressed.
pub fn App.tick(edit self, now: Duration) {
  // The clock brings a jump down, and does nothing else.
  claim if old @screen is :playing and (old @game.current).has_landed(now) {
    @has_just_ended(old self, now) and @game.history.last()?.outcome == :cancelled(:landed)
  } else {
    self == old self
  }

  if @screen is :playing { @play(:wait, now) }
}

fn App.play(edit self, move: Move, now: Duration) {
  before = copy @game
  attempt = @game.play(move, now) else return
  @screen = :replay(Replay { before, attempt, started: now })
  if @game.is_over() {
    was = copy @progress
    @progress.add_game(@game)
    @opened = @progress.opened_since(was)
    @saving = :due
  }
}

fn move_for(button: Button, is_in_air: Bool) -> Move {
  match button {
    :left => if is_in_air { :adjust(:shift(:left)) } else { :step(:left) }
    :right => if is_in_air { :adjust(:shift(:right)) } else { :step(:right) }
    :up => if is_in_air { :adjust(:raise) } else { :step(:middle) }
    :down => if is_in_air { :adjust(:lower) } else { :stutter }
    :action => if is_in_air { :shoot } else { :jump }
    :fake(direction) => :fake(direction)
    :spin(direction) => :adjust(:spin(direction))
  }
}

// The game as the player knows it, which leaves out a ball that's still on its way.
pub fn App.known_game(self, now: Duration) -> Game {
  if @screen is :replay(replay) and not replay.is_decided(now) { replay.before } else { @game }
}

pub fn Replay.is_decided(self, now: Duration) -> Bool {
  @attempt.outcome is :cancelled(_) or now - @started >= flight_time
}

pub fn Replay.can_be_dismissed(self, now: Duration) -> Bool {
  now - @started >= @frozen_for + shortest_replay
}

// What a button has to do. This is in terms of buttons and not moves, so that it judges `move_for`.
pub spec fn App.follows_press(self, was: App, button: Button, now: Duration) -> Bool {
  match was.screen {
    :playing => @follows_press_in_play(was, button, now)
    :intro if button is :action =>
      @game == was.game and @screen == :ladder(was.progress.hardest_open())
    :ladder(chosen) if button is :action =>
      @game == Game.new(chosen, was.progress.notebook) and @screen is :playing
    :ladder(_) if button is :up | :down => @game == was.game and @screen is :ladder(_)
    :replay(replay) if button is :action and now - replay.started >= replay.frozen_for + 900ms =>
      @game == was.game and @screen is :playing | :report
    else => self == was
  }
}

pub spec fn App.follows_press_in_play(self, was: App, button: Button, now: Duration) -> Bool {
  before = was.game.current
  outcome = @game.history.last()?.outcome

  if before.has_landed(now) {
    @has_just_ended(was, now) and outcome == :cancelled(:landed)
  } else if before.jump is none
      and before.steps_taken() == 3
      and (step_of(button) is not none or stutters(button, before)) {
    @has_just_ended(was, now) and outcome == :cancelled(:fourth_step)
  } else if before.is_in_air(now) and button is :action {
    @has_just_ended(was, now)
      and outcome is some(:thrown(shot))
      and shot.aim == before.aim
      and shot.dive == was.game.keeper.choose_dive(before.approach, before.is_ragged())
  } else {
    @screen is :playing
      and @game.history == was.game.history
      and @game.keeper == was.game.keeper
      and carries_on(before, button, now, @game.current)
  }
}

// Exactly one attempt has ended since `was`. Its result is on show, and the next starts afresh.
pub spec fn App.has_just_ended(self, was: App, now: Duration) -> Bool {
  @screen is :replay(replay)
    and replay.started == now
    and replay.frozen_for == 0s
    and replay.before == was.game
    and replay.attempt.approach == was.game.current.approach
    and @game.history == was.game.history + [replay.attempt]
    and @game.current == Attempt.new()
}

// On the ground ↓ stutters if it may, each other arrow is a step, and Space jumps once there's been
// one. In the air only the first fake shows, and nothing puts off the landing.
pub spec fn carries_on(before: Attempt, button: Button, now: Duration, after: Attempt) -> Bool {
  if before.jump is none and button is :down {
    if before.can_stutter() { after.follows_stutter(before, now) } else { after == before }
  } else if before.jump is none {
    steps = before.approach.steps
    after.approach.steps == (if step_of(button) is some(side) { steps + [side] } else { steps })
      and after.has_stuttered() == before.has_stuttered()
      and after.approach.fake == before.approach.fake
      and (after.jump is not none) == (button is :action and steps.size > 0)
      and (if after.jump is some(jump) { jump.is_fair_from(now) } else { true })
  } else {
    fake: Direction? = if button is :fake(direction) { direction } else { none }
    after.approach.steps == before.approach.steps
      and after.approach.fake == (before.approach.fake else fake)
      and after.jump == before.jump
  }
}

pub spec fn step_of(button: Button) -> Side? {
  match button {
    :left => :left
    :up => :middle
    :right => :right
    :down | :action | :fake(_) | :spin(_) => none
  }
}

pub spec fn stutters(button: Button, current: Attempt) -> Bool {
  button is :down and current.can_stutter()
}

// Nothing calls this. It proves that the keeper can't tell two attackers apart by how they aim and
// spin: after a frame and a button each, they still look alike, or both have met the same dive. The
// buttons may differ if both only aim or spin, and the aims may differ to begin with.
pub fn never_peeks(
  edit one: App,
  edit other: App,
  buttons: (Button, Button),
  frame_at: Duration,
  pressed_at: Duration,
) -> ProofOnly<Bool> {
  proved require look_alike(one, other)
  proved require buttons.0 == buttons.1
    or (only_aims(buttons.0, one.game.current) and only_aims(buttons.1, one.game.current))
  claim result

  one.tick(frame_at)
  other.tick(frame_at)
  if one.screen is :playing and other.screen is :playing {
    one.press(buttons.0, pressed_at)
    other.press(buttons.1, pressed_at)
  }

  proof_only(look_alike(one, other) or met_the_same_end(one, other))
}

// Both are in play, against the same keeper, and their attempts differ at most in the aim.
pub spec fn look_alike(one: App, other: App) -> Bool {
  mine = one.game.current
  theirs = other.game.current
  one.screen is :playing
    and other.screen is :playing
    and one.game.keeper == other.game.keeper
    and mine.approach == theirs.approach
    and mine.timings == theirs.timings
    and mine.last_step_at == theirs.last_step_at
    and mine.jump == theirs.jump
}

pub spec fn only_aims(button: Button, current: Attempt) -> Bool {
  if stutters(button, current) { return false }
  button is :down | :spin(_) or (button is :left | :right | :up and current.jump is not none)
}

pub spec fn met_the_same_end(one: App, other: App) -> Bool {
  one.screen is :replay(mine)
    and other.screen is :replay(theirs)
    and match (mine.attempt.outcome, theirs.attempt.outcome) {
      (:thrown(my_shot), :thrown(their_shot)) => my_shot.dive == their_shot.dive
      (:cancelled(my_foul), :cancelled(their_foul)) => my_foul == their_foul
      else => false
    }
}
