// The spec functions that Game's claims use. They judge game.stet, so keep the two apart.
part of game

// These are the only ways for an attempt to end, and each always ends it.
spec fn ends_by_the_rules(before: Attempt, move: Move, now: Duration, ended: PastAttempt?) -> Bool {
  (ended?.outcome == :cancelled(:fourth_step)) == before.is_fourth_step(move)
    and (ended?.outcome == :cancelled(:landed)) == before.has_landed(now)
    and (ended?.outcome is some(:thrown(_))) == (move is :shoot and before.is_in_air(now))
}

// This is the attempt that was under way in `was`. The dive comes from the keeper, the approach and
// its timing, and aiming changes none of those.
spec fn PastAttempt.is_true_of(self, was: Game) -> Bool {
  made = was.current
  @approach == made.approach
    and if @outcome is :thrown(shot) {
      shot.aim == made.aim and shot.dive == was.keeper.choose_dive(made.approach, made.is_ragged())
    }
}

// Until an attempt ends, its approach holds the steps and the fake that were made, and nothing else
// gets into it. Nothing puts off the landing.
spec fn goes_on(before: Attempt, move: Move, now: Duration, after: Attempt) -> Bool {
  steps = match move {
    :step(side) if before.jump is none => before.approach.steps + [side]
    else => before.approach.steps
  }

  fake: Direction? = match move {
    :fake(direction) if before.can_fake(now) => direction
    else => before.approach.fake
  }

  after.approach.steps == steps
    and after.approach.fake == fake
    and (before.jump is none or after.jump == before.jump)
}

// The scouted shots, and then each ball that crossed the line, with its approach and where the one
// before it went.
pub spec fn shots_on_target(scouted: [Sighting], history: [PastAttempt]) -> [Sighting] {
  latest = history.last() else return scouted
  earlier = shots_on_target(scouted, history[..history.size - 1])
  :thrown(shot) = latest.outcome else return earlier
  ending = shot.aim.ending() else return earlier
  situation = Situation { approach: latest.approach, previous: earlier.last()?.ending }
  earlier + [Sighting { situation, ending }]
}
