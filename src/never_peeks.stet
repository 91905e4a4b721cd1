// The proof of the first rule in NOTES.md, that no keeper ever peeks.
part of app

// Nothing calls this. It proves that the keeper can't tell two attackers apart by how they aim and
// spin: after a frame and a button each, they still look alike, or both have met the same dive. The
// buttons may differ if both only aim or spin, and the aims may differ to begin with.
pub fn never_peeks(
  edit one: App,
  edit other: App,
  buttons: (Button, Button),
  frame_at: Duration,
  pressed_at: Duration,
) -> ProofOnly<Bool> {
  proved require look_alike(one, other)
  proved require buttons.0 == buttons.1
    or (only_aims(buttons.0, one.game.current) and only_aims(buttons.1, one.game.current))
  claim result

  one.tick(frame_at)
  other.tick(frame_at)
  if one.screen is :playing and other.screen is :playing {
    one.press(buttons.0, pressed_at)
    other.press(buttons.1, pressed_at)
  }

  proof_only(look_alike(one, other) or met_the_same_end(one, other))
}

// Both are in play, against the same keeper, and their attempts differ at most in the aim.
pub spec fn look_alike(one: App, other: App) -> Bool {
  mine = one.game.current
  theirs = other.game.current
  one.screen is :playing
    and other.screen is :playing
    and one.game.keeper == other.game.keeper
    and mine.approach == theirs.approach
    and mine.timings == theirs.timings
    and mine.last_step_at == theirs.last_step_at
    and mine.jump == theirs.jump
}

pub spec fn only_aims(button: Button, current: Attempt) -> Bool {
  if stutters(button, current) { return false }
  button is :down | :spin(_) or (button is :left | :right | :up and current.jump is not none)
}

pub spec fn met_the_same_end(one: App, other: App) -> Bool {
  one.screen is :replay(mine)
    and other.screen is :replay(theirs)
    and match (mine.attempt.outcome, theirs.attempt.outcome) {
      (:thrown(my_shot), :thrown(their_shot)) => my_shot.dive == their_shot.dive
      (:cancelled(my_foul), :cancelled(their_foul)) => my_foul == their_foul
      else => false
    }
}
