// A game of twenty attempts against one keeper.
part game_spec

import ./aim { Aim }
import ./approach { Approach }
import ./attempt { Attempt, End, Foul, Move }
import ./goal { Direction }
import ./habit { Sighting, Situation }
import ./keeper { Dive, Keeper, Notebook }
import ./rival { Rival }

pub const attempts_per_game = 20

pub data Shot { aim: Aim, dive: Dive }

pub type Outcome = thrown(Shot) | cancelled(Foul)

// An attempt that's over.
pub data PastAttempt { approach: Approach, outcome: Outcome }

pub type Verdict = goal | saved | wide

pub type Game {
  pub readonly history: List<PastAttempt> = [],
  pub readonly keeper: Keeper,
  // What he remembered before the first attempt.
  pub readonly scouted: Notebook,
  pub readonly current: Attempt = Attempt.new(),
}
  claim @history.size <= attempts_per_game

  // What he counts is what really happened: the last eight shots on target, scouted or in this
  // game, and nothing else.
  claim @keeper.memory == shots_on_target(@scouted, @history).last_items(8)

pub fn Game.new(rival: Rival, last_notebook: Notebook = []) -> Game {
  claim result.history.is_empty() and result.current == Attempt.new()
  claim result.keeper.rival == rival
  claim if rival is :professor {
    result.scouted == last_notebook
  } else {
    result.scouted.is_empty()
  }

  opponent = Keeper.new(rival, last_notebook)
  Game { scouted: opponent.memory, keeper: opponent }
}

pub fn Game.is_over(self) -> Bool { @history.size == attempts_per_game }

pub fn Game.goals(self) -> Size { @history.count(attempt => attempt.is_goal()) }

// Returns the attempt, if this move ended it.
pub fn Game.play(edit self, move: Move, now: Duration) -> PastAttempt? {
  spec is_on = (old @history).size < 20

  // An attempt that ends is counted once, earlier ones never change, and the next starts afresh.
  claim @history == if result is some(attempt) { old @history + [attempt] } else { old @history }
  claim if result is some(attempt) { attempt.is_true_of(old self) and @current == Attempt.new() }

  claim if is_on { ends_by_the_rules(old @current, move, now, result) } else { result is none }
  claim if is_on and result is none { goes_on(old @current, move, now, @current) }
  claim if not is_on or (move is :wait and result is none) { self == old self }

  // He learns only from a ball that was thrown, so an aim that was never used stays secret.
  claim if result?.outcome is not some(:thrown(_)) { @keeper == old @keeper }
  claim @keeper.rival == old @keeper.rival and @scouted == old @scouted

  if @is_over() { return none }
  end = try @current.play(move, now)
  attempt = PastAttempt { approach: @current.approach, outcome: @outcome(end) }

  if end is :thrown and @current.aim.ending() is some(ending) {
    @keeper.remember(@current.approach, ending)
  }

  @history.push(attempt)
  @current = Attempt.new()
  attempt
}

fn Game.outcome(self, end: End) -> Outcome {
  match end {
    :thrown => {
      dive = @keeper.choose_dive(@current.approach, @current.is_ragged())
      :thrown(Shot { aim: @current.aim, dive })
    }
    :cancelled(foul) => :cancelled(foul)
  }
}

pub fn Shot.verdict(self) -> Verdict {
  // A ball on target scores unless it's in his zone, or one away and without the trick that beats
  // that. A ragged run spoils both tricks, and a stale fake is no fake.
  claim match @aim.ending() {
    none => result is :wide
    some(ending) => {
      across = (ending.side.offset - @dive.zone.side.offset).abs()
      is_level = ending.height == @dive.zone.height
      spin_works = @aim.flight is :bounce(some(_)) and not @dive.flaws.is_ragged
      fake_works = @dive.saw_fake and not @dive.flaws.is_ragged and not @dive.flaws.is_stale
      is_reached = ending == @dive.zone
        or (across == 0 and not spin_works)
        or (across == 1 and is_level and not fake_works)
      result == if is_reached { :saved } else { :goal }
    }
  }

  ending = @aim.ending() else return :wide
  if @dive.stops(ending, has_spin: @aim.spin() is not none) { :saved } else { :goal }
}

pub fn PastAttempt.is_goal(self) -> Bool {
  claim if @outcome is :cancelled(_) { not result }
  claim if @outcome is :thrown(shot) { result == (shot.verdict() is :goal) }

  @outcome is :thrown(shot) and shot.verdict() is :goal
}
