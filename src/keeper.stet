// The goalkeeper. He's never given an Aim, only an Approach, whether the run was ragged, and the
// endings of earlier shots.
import ./approach { Approach }
import ./goal { Zone }
import ./habit { Cue, Evidence, Habit, Sighting, Situation }
import ./rival { Rival }

pub const memory_size = 8

// A fake is stale if his memory already has this many to the same side.
pub const stale_count = 3

// His latest sightings, oldest first.
pub type Notebook = List<Sighting> where it.size <= memory_size

pub type Keeper { pub readonly rival: Rival, pub readonly memory: Notebook }

// What's wrong with an attempt, of the things that this keeper punishes.
pub data Flaws { is_ragged: Bool = false, is_stale: Bool = false }

// `evidence` is none if he had nothing to count, and guessed.
pub data Dive { zone: Zone, evidence: Evidence?, saw_fake: Bool, flaws: Flaws = Flaws {} }

// `last_notebook` is the one that the last finished game ended with.
pub fn Keeper.new(rival: Rival, last_notebook: Notebook = []) -> Keeper {
  claim result.rival == rival
  claim if rival is :professor { result.memory == last_notebook } else { result.memory.is_empty() }

  Keeper { rival, memory: if rival.scouts { last_notebook } else { [] } }
}

pub fn Keeper.situation(self, approach: Approach) -> Situation {
  Situation { approach, previous: @memory.last()?.ending }
}

pub fn Keeper.remember(edit self, approach: Approach, ending: Zone) {
  // He adds this shot, and forgets only what's older than the last eight.
  spec sighting = Sighting { situation: (old self).situation(approach), ending }
  claim @memory == (old @memory).last_items(7) + [sighting]

  latest = Sighting { situation: @situation(approach), ending }
  if @memory.size == memory_size { _ = @memory.remove(0) }
  @memory.push(latest)
}

pub fn Keeper.flaws(self, approach: Approach, is_ragged: Bool) -> Flaws {
  claim result.is_ragged == (is_ragged and @rival is not :rookie)
  spec is_worn = habit.times_seen(@memory, :fake(approach.fake)) >= 3
  claim result.is_stale == (@rival is :professor and approach.fake is not none and is_worn)

  alike = @memory.count(past => past.situation.approach.fake == approach.fake)
  Flaws {
    is_ragged: @rival.punishes_ragged and is_ragged,
    is_stale: @rival.punishes_stale and approach.fake is not none and alike >= stale_count,
  }
}

pub fn Keeper.choose_dive(self, approach: Approach, is_ragged: Bool) -> Dive {
  // He only guesses while he has nothing to count.
  claim (result.evidence is none) == @memory.is_empty()
  claim if result.evidence is some(evidence) {
    result.zone == evidence.habit.ending
      and @situation(approach).shows(evidence.habit.cue)
      and evidence.is_true_of(@memory)
      and evidence.is_latest_of_ties(@memory)
  }

  claim result.saw_fake == (approach.fake is not none)
  claim result.flaws == @flaws(approach, is_ragged)

  // His guess is high, toward the fake or else the last step.
  claim if result.evidence is none {
    result.zone.height is :high and match approach.fake {
      some(direction) => result.zone.side == direction.side
      none => approach.steps.is_empty() or result.zone.side == approach.steps.last()
    }
  }

  // He acts on the strongest cue that's on show, unless the best sure one points somewhere else.
  spec now = @situation(approach)
  claim if result.evidence is some(evidence) and @strongest_evidence(now) is some(strongest) {
    is_overruled = any sure: Habit {
      sure.is_best_sure_in(now, @memory) and sure.ending != strongest.habit.ending
    }

    if is_overruled { evidence.habit.is_best_sure_in(now, @memory) } else { evidence == strongest }
  }

  // A telltale never goes unnoticed: if all the sure cues agree on an ending, he dives for it.
  claim every sure: Habit {
    is_undisputed = every other: Habit {
      if other.is_sure_in(now, @memory) { other.ending == sure.ending }
    }

    if sure.is_sure_in(now, @memory) and is_undisputed { result.zone == sure.ending }
  }

  evidence = @deciding_evidence(@situation(approach))
  zone = evidence?.habit.ending else guess(approach)
  Dive { zone, evidence, saw_fake: approach.fake is not none, flaws: @flaws(approach, is_ragged) }
}

// All that a stutter can change of what he's given is whether the run is ragged, and that changes
// neither where he dives nor his read.
pub proof fn timing_never_moves_the_dive(opponent: Keeper, approach: Approach) {
  claim opponent.choose_dive(approach, true).zone == opponent.choose_dive(approach, false).zone
  claim opponent.choose_dive(approach, true).evidence
    == opponent.choose_dive(approach, false).evidence
}

fn Keeper.deciding_evidence(self, situation: Situation) -> Evidence? {
  strongest = try @strongest_evidence(situation)
  sure = @best_sure_evidence(situation) else return strongest
  if sure.habit.ending == strongest.habit.ending { strongest } else { sure }
}

// Of the sure cues, this is the one that he has seen most often. The plainer one wins a tie.
fn Keeper.best_sure_evidence(self, situation: Situation) -> Evidence? {
  claim if result is none {
    every other: Habit { not other.is_sure_in(situation, @memory) }
  }

  claim if result is some(found) {
    found.habit.is_best_sure_in(situation, @memory)
      and found.is_true_of(@memory)
      and found.is_latest_of_ties(@memory)
  }

  cues = situation.cues()
  var best: Evidence? = none
  for at, cue in cues {
    invariant if best is some(leader) {
      leader.habit.is_sure_in(situation, @memory)
        and leader.is_true_of(@memory)
        and leader.is_latest_of_ties(@memory)
    }

    invariant if best is some(leader) { at > 0 and leader.habit.cue.rank() <= cues[at - 1].rank() }
    invariant every other: Habit {
      if cues[..at].has(other.cue) and other.is_sure_in(situation, @memory) {
        best is some(leader) and leader.habit.cue.is_as_familiar_as(other.cue, @memory)
      }
    }

    evidence = habit.usual_ending(@memory, cue) else continue
    if not evidence.is_sure() { continue }
    if best is some(leader) and leader.seen >= evidence.seen { continue }
    best = evidence
  }

  best
}

fn Keeper.strongest_evidence(self, situation: Situation) -> Evidence? {
  claim (result is none) == @memory.is_empty()
  claim if result is some(found) {
    situation.shows(found.habit.cue)
      and found.is_true_of(@memory)
      and found.is_latest_of_ties(@memory)
  }

  claim if result is some(found) {
    every cue: Cue {
      if situation.shows(cue) { found.outweighs(cue, @memory) }
    }
  }

  cues = situation.cues()
  var best: Evidence? = none
  for at, cue in cues {
    invariant (best is none) == (at == 0 or @memory.is_empty())
    invariant if best is some(leader) {
      situation.shows(leader.habit.cue)
        and leader.is_true_of(@memory)
        and leader.is_latest_of_ties(@memory)
    }

    invariant if best is some(leader) { leader.habit.cue.rank() <= cues[at - 1].rank() }
    invariant if best is some(leader) {
      every earlier in cues[..at] { leader.outweighs(earlier, @memory) }
    }

    evidence = habit.usual_ending(@memory, cue) else continue
    if best is some(leader) and not evidence.is_stronger_than(leader) {
      proof habit.outweighs_every_ending(leader, evidence, @memory)
      continue
    }

    proof habit.outweighs_every_ending(evidence, evidence, @memory)
    if best is some(leader) {
      // A cue that beats the leader also beats all that the leader did.
      prove every earlier in cues[..at] { evidence.outweighs(earlier, @memory) } by {
        // The leader outweighs the earlier cue, and this one is stronger still.
        habit.stronger_outweighs_too(evidence, leader, earlier, @memory)
      }
    }

    best = evidence
  }

  best
}

// With nothing to count he buys the fake, or else follows the last step.
fn guess(approach: Approach) -> Zone {
  Zone { side: approach.fake?.side else approach.steps.last() else :middle, height: :high }
}

// He always stops a ball in the zone that he dives for. He also reaches the one above or below
// unless the ball is spinning, and those to each side unless a fake has him off balance. Neither
// trick works after a ragged run, and nor does a stale fake.
pub fn Dive.stops(self, ending: Zone, has_spin: Bool) -> Bool {
  // No trick beats a keeper who has read the shot, and he never covers both posts from one of them.
  claim if ending == @zone { result }
  claim if ending.side.offset * @zone.side.offset < 0 { not result }

  match (ending.side.offset - @zone.side.offset).abs() {
    0 => ending.height == @zone.height or not has_spin or @flaws.is_ragged
    1 => ending.height == @zone.height and not @is_off_balance()
    else => false
  }
}

fn Dive.is_off_balance(self) -> Bool { @saw_fake and not @flaws.is_ragged and not @flaws.is_stale }
