// Why each attempt that didn't score was lost.
import ./attempt { Foul }
import ./game { PastAttempt, Shot }
import ./habit { Habit }
import ./keeper { Dive }

pub type Cause =
  | habit(Habit)  // It sent the keeper to the side that the ball went to.
  | guess         // He had nothing to count, and picked the right side.
  | stretch       // He picked the wrong side, but no fake kept him from reaching across.
  | ragged_run    // He reached across despite a fake, because of the run.
  | stale_fake    // He reached across despite a fake, because he knew it too well.
  | wide
  | foul(Foul)

// `attempts` are positions in the game's history.
pub data Loss { cause: Cause, attempts: List<Size> }

// Returns none for a goal.
pub fn cause_of(attempt: PastAttempt) -> Cause? {
  claim (result is none) == attempt.is_goal()

  // A habit is only blamed for a save, and only if it's the one that the keeper acted on.
  claim if result is some(:habit(blamed)) {
    attempt.outcome is :thrown(shot)
      and shot.verdict() is :saved
      and shot.dive.evidence?.habit == blamed
  }

  // Each cause is given exactly when it's what happened.
  claim match attempt.outcome {
    :cancelled(foul) => result == :foul(foul)
    :thrown(shot) => match shot.aim.ending() {
      none => result == :wide
      some(_) if attempt.is_goal() => result is none
      some(ending) if ending.side != shot.dive.zone.side => match result {
        some(:stretch) => not shot.dive.saw_fake
        some(:ragged_run) => shot.dive.saw_fake and shot.dive.flaws.is_ragged
        some(:stale_fake) =>
          shot.dive.saw_fake and shot.dive.flaws.is_stale and not shot.dive.flaws.is_ragged
        else => false
      }
      some(_) => if shot.dive.evidence is none {
        result == :guess
      } else {
        result is some(:habit(_))
      }
    }
  }

  match attempt.outcome {
    :cancelled(foul) => :foul(foul)
    :thrown(shot) => match shot.verdict() {
      :goal => none
      :wide => :wide
      :saved => cause_of_save(shot)
    }
  }
}

fn cause_of_save(shot: Shot) -> Cause {
  if shot.aim.ending()?.side != shot.dive.zone.side { return cause_of_stretch(shot.dive) }
  if shot.dive.evidence is some(evidence) { :habit(evidence.habit) } else { :guess }
}

fn cause_of_stretch(dive: Dive) -> Cause {
  if not dive.saw_fake { return :stretch }
  if dive.flaws.is_ragged { :ragged_run } else { :stale_fake }
}

// Whether the shot is blamed on a habit, though it didn't end where that habit says.
pub fn has_star(attempt: PastAttempt) -> Bool {
  claim match (cause_of(attempt), attempt.outcome) {
    (some(:habit(blamed)), :thrown(shot)) => result == (shot.aim.ending() != blamed.ending)
    else => not result
  }

  // What the report says of a star is true: he had the side, and saved it at the other height.
  claim if result and attempt.outcome is :thrown(shot) {
    if shot.dive.zone == shot.dive.evidence?.habit.ending {
      shot.verdict() is :saved
        and shot.aim.ending() is some(ending)
        and ending.side == shot.dive.zone.side
        and ending.height != shot.dive.zone.height
    }
  }

  cause_of(attempt) is some(:habit(blamed))
    and attempt.outcome is :thrown(shot)
    and shot.aim.ending() != blamed.ending
}

// Groups the lost attempts by cause, with the costliest first.
pub fn losses(history: [PastAttempt]) -> List<Loss> {
  claim result.sum(loss => loss.attempts.size) + history.count(attempt => attempt.is_goal())
    == history.size
  claim every loss in result { loss.is_true_of(history) }
  claim every at, attempt in history {
    attempt.is_goal() or any loss in result { loss.attempts.has(at) }
  }

  var found = List<Loss>()
  for at, attempt in history {
    cause = cause_of(attempt) else continue
    match found.find_where(loss => loss.cause == cause) {
      some(known) => found[known].attempts.push(at)
      none => found.push(Loss { cause, attempts: [at] })
    }
  }

  found.sort_by(loss => -loss.attempts.size)
  found
}

spec fn Loss.is_true_of(self, history: [PastAttempt]) -> Bool {
  every at in @attempts { at < history.size and cause_of(history[at]) == @cause }
}
