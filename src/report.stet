// Why each attempt that didn't score was lost.
import ./attempt { Foul }
import ./game { Record, Shot }
import ./habit { Habit }
import ./keeper { Dive }

pub type Cause =
  | habit(Habit)  // It sent the keeper to the side that the ball went to.
  | guess         // He had nothing to count, and picked the right side.
  | stretch       // He picked the wrong side, but no fake kept him from reaching across.
  | ragged_run    // He reached across despite a fake, because of the run.
  | stale_fake    // He reached across despite a fake, because he knew it too well.
  | wide
  | foul(Foul)

// `attempts` are positions in the game's records.
pub data Loss { cause: Cause, attempts: List<Size> }

// Returns none for a goal.
pub fn cause_of(record: Record) -> Cause? {
  claim (result is none) == record.is_goal()

  // A habit is only blamed for a save, and only if it's the one that the keeper acted on.
  claim if result is some(:habit(blamed)) {
    record.outcome is :thrown(shot)
      and shot.verdict() is :saved
      and shot.dive.evidence?.habit == blamed
  }

  // Each cause is given exactly when it's what happened.
  claim match record.outcome {
    :cancelled(foul) => result == :foul(foul)
    :thrown(shot) => match shot.aim.ending() {
      none => result == :wide
      some(_) if record.is_goal() => result is none
      some(ending) if ending.side != shot.dive.zone.side => match result {
        some(:stretch) => not shot.dive.saw_fake
        some(:ragged_run) => shot.dive.saw_fake and shot.dive.flaws.is_ragged
        some(:stale_fake) =>
          shot.dive.saw_fake and shot.dive.flaws.is_stale and not shot.dive.flaws.is_ragged
        else => false
      }
      some(_) => if shot.dive.evidence is none {
        result == :guess
      } else {
        result is some(:habit(_))
      }
    }
  }

  match record.outcome {
    :cancelled(foul) => :foul(foul)
    :thrown(shot) => match shot.verdict() {
      :goal => none
      :wide => :wide
      :saved => cause_of_save(shot)
    }
  }
}

fn cause_of_save(shot: Shot) -> Cause {
  if shot.aim.ending()?.side != shot.dive.zone.side { return cause_of_stretch(shot.dive) }
  if shot.dive.evidence is some(evidence) { :habit(evidence.habit) } else { :guess }
}

fn cause_of_stretch(dive: Dive) -> Cause {
  if not dive.saw_fake { return :stretch }
  if dive.flaws.is_ragged { :ragged_run } else { :stale_fake }
}

// Whether the shot is blamed on a habit, though it didn't end where that habit says.
pub fn has_star(record: Record) -> Bool {
  claim match (cause_of(record), record.outcome) {
    (some(:habit(blamed)), :thrown(shot)) => result == (shot.aim.ending() != blamed.ending)
    else => not result
  }

  // What the report says of a star is true: he had the side, and saved it at the other height.
  claim if result and record.outcome is :thrown(shot) {
    if shot.dive.zone == shot.dive.evidence?.habit.ending {
      shot.verdict() is :saved
        and shot.aim.ending() is some(ending)
        and ending.side == shot.dive.zone.side
        and ending.height != shot.dive.zone.height
    }
  }

  cause_of(record) is some(:habit(blamed))
    and record.outcome is :thrown(shot)
    and shot.aim.ending() != blamed.ending
}

// Groups the lost attempts by cause, with the costliest first.
pub fn losses(records: [Record]) -> List<Loss> {
  claim result.sum(loss => loss.attempts.size) + records.count(record => record.is_goal())
    == records.size
  claim every loss in result { loss.is_true_of(records) }
  claim every at, record in records {
    record.is_goal() or any loss in result { loss.attempts.has(at) }
  }

  var found = List<Loss>()
  for at, record in records {
    cause = cause_of(record) else continue
    match found.find_where(loss => loss.cause == cause) {
      some(known) => found[known].attempts.push(at)
      none => found.push(Loss { cause, attempts: [at] })
    }
  }

  found.sort_by(loss => -loss.attempts.size)
  found
}

spec fn Loss.is_true_of(self, records: [Record]) -> Bool {
  every at in @attempts { at < records.size and cause_of(records[at]) == @cause }
}
