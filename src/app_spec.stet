// The spec functions that App's claims use. They judge app.stet, so keep the two apart.
part of app

// What a button has to do. This is in terms of buttons and not moves, so that it judges `move_for`.
pub spec fn App.follows_press(self, was: App, button: Button, now: Duration) -> Bool {
  match was.screen {
    :playing => @follows_press_in_play(was, button, now)
    :intro if button is :action =>
      @game == was.game and @screen == :ladder(was.progress.hardest_open())
    :ladder(chosen) if button is :action =>
      @game == Game.new(chosen, was.progress.notebook) and @screen is :playing
    :ladder(_) if button is :up | :down => @game == was.game and @screen is :ladder(_)
    :replay(replay) if button is :action and now - replay.started >= replay.frozen_for + 900ms =>
      @game == was.game and @screen is :playing | :report
    else => self == was
  }
}

pub spec fn App.follows_press_in_play(self, was: App, button: Button, now: Duration) -> Bool {
  before = was.game.current
  outcome = @game.history.last()?.outcome

  if before.has_landed(now) {
    @has_just_ended(was, now) and outcome == :cancelled(:landed)
  } else if before.jump is none
      and before.steps_taken() == 3
      and (step_of(button) is not none or stutters(button, before)) {
    @has_just_ended(was, now) and outcome == :cancelled(:fourth_step)
  } else if before.is_in_air(now) and button is :action {
    @has_just_ended(was, now)
      and outcome is some(:thrown(shot))
      and shot.aim == before.aim
      and shot.dive == was.game.keeper.choose_dive(before.approach, before.is_ragged())
  } else {
    @screen is :playing
      and @game.history == was.game.history
      and @game.keeper == was.game.keeper
      and carries_on(before, button, now, @game.current)
  }
}

// Exactly one attempt has ended since `was`. Its result is on show, and the next starts afresh.
pub spec fn App.has_just_ended(self, was: App, now: Duration) -> Bool {
  @screen is :replay(replay)
    and replay.started == now
    and replay.frozen_for == 0s
    and replay.before == was.game
    and replay.attempt.approach == was.game.current.approach
    and @game.history == was.game.history + [replay.attempt]
    and @game.current == Attempt.new()
}

// On the ground ↓ stutters if it may, each other arrow is a step, and Space jumps once there's been
// one. In the air only the first fake shows, and nothing puts off the landing.
pub spec fn carries_on(before: Attempt, button: Button, now: Duration, after: Attempt) -> Bool {
  if before.jump is none and button is :down {
    if before.can_stutter() { after.follows_stutter(before, now) } else { after == before }
  } else if before.jump is none {
    steps = before.approach.steps
    after.approach.steps == (if step_of(button) is some(side) { steps + [side] } else { steps })
      and after.has_stuttered() == before.has_stuttered()
      and after.approach.fake == before.approach.fake
      and (after.jump is not none) == (button is :action and steps.size > 0)
      and (if after.jump is some(jump) { jump.is_fair_from(now) } else { true })
  } else {
    fake: Direction? = if button is :fake(direction) { direction } else { none }
    after.approach.steps == before.approach.steps
      and after.approach.fake == (before.approach.fake else fake)
      and after.jump == before.jump
  }
}

pub spec fn step_of(button: Button) -> Side? {
  match button {
    :left => :left
    :up => :middle
    :right => :right
    :down | :action | :fake(_) | :spin(_) => none
  }
}

pub spec fn stutters(button: Button, current: Attempt) -> Bool {
  button is :down and current.can_stutter()
}
