// What the keeper looks for, and how he counts it.
import ./approach { Approach, Steps }
import ./goal { Direction, Side, Zone }

// All that the keeper has to go on as a shot is thrown. `previous` is where the last shot on target
// went.
pub data Situation { approach: Approach, previous: Zone? }

// An earlier shot on target.
pub data Sighting { situation: Situation, ending: Zone }

// Something about a situation that may give its ending away.
pub type Cue =
  | anything
  | fake(Direction?)
  | last_step(Side)
  | run(Steps)
  | run_and_fake(Approach)
  | previous(Zone)

pub data Habit { cue: Cue, ending: Zone }

// The cue came up in `seen` sightings, and `hits` of those had the habit's ending.
pub data Evidence { habit: Habit, hits: Size, seen: Size }

pub fn Situation.shows(self, cue: Cue) -> Bool {
  match cue {
    :anything => true
    :fake(direction) => @approach.fake == direction
    :last_step(side) => @approach.steps.last() == side
    :run(steps) => @approach.steps == steps
    :run_and_fake(whole) => @approach == whole
    :previous(zone) => @previous == zone
  }
}

// Lists the cues that this situation shows. The plainer ones come first, and so win ties.
pub fn Situation.cues(self) -> List<Cue> {
  claim every cue in result { @shows(cue) }
  claim every cue: Cue {
    if @shows(cue) { result.has(cue) }
  }

  claim result.first() == :anything
  claim every at in 1..result.size { result[at - 1].rank() < result[at].rank() }

  var cues: List<Cue> = [:anything, :fake(@approach.fake)]
  if @approach.steps.last() is some(side) { cues.push(:last_step(side)) }
  cues.push(:run(@approach.steps))
  cues.push(:run_and_fake(@approach))
  if @previous is some(zone) { cues.push(:previous(zone)) }
  cues
}

// Returns the ending that has most often followed this cue, or none if the cue is new. Of endings
// that are tied, it's the latest.
pub fn usual_ending(sightings: [Sighting], cue: Cue) -> Evidence? {
  claim (result is none) == sightings.all(sighting => not sighting.situation.shows(cue))
  claim if result is some(evidence) { evidence.habit.cue == cue and evidence.is_true_of(sightings) }
  claim if result is some(evidence) { evidence.is_latest_of_ties(sightings) }

  var best: Evidence? = none
  spec var best_at = 0
  for at, sighting in sightings {
    invariant if best is some(leader) { leader.wins_ties_from(best_at, at, sightings) }

    // No ending that has been looked at is commoner than the leader's.
    invariant every earlier in sightings[..at] {
      if earlier.situation.shows(cue) {
        best is some(leader) and times_followed(sightings, cue, earlier.ending) <= leader.hits
      }
    }

    if not sighting.situation.shows(cue) { continue }
    evidence = count(sightings, Habit { cue: copy cue, ending: sighting.ending })
    if best is some(leader) and leader.hits > evidence.hits { continue }
    best = evidence
    spec best_at = at
  }

  best
}

fn count(sightings: [Sighting], habit: Habit) -> Evidence {
  Evidence {
    habit,
    hits: sightings.count(past => past.situation.shows(habit.cue) and past.ending == habit.ending),
    seen: sightings.count(past => past.situation.shows(habit.cue)),
  }
}

// Compares hits / (seen + 2). The 2 stands for doubt, so that three out of four beats one out of
// one.
pub fn Evidence.is_stronger_than(self, other: Evidence) -> Bool {
  @hits * (other.seen + 2) > other.hits * (@seen + 2)
}

// The cue has come up at least twice, and has had the same ending every time.
pub fn Evidence.is_sure(self) -> Bool { @seen >= 2 and @hits == @seen }

// The counts are right, and no other ending has followed the cue more often.
pub spec fn Evidence.is_true_of(self, sightings: [Sighting]) -> Bool {
  @seen == sightings.count(sighting => sighting.situation.shows(@habit.cue))
    and @hits == times_followed(sightings, @habit.cue, @habit.ending)
    and @hits >= 1
    and every other in sightings {
      if other.situation.shows(@habit.cue) {
        times_followed(sightings, @habit.cue, other.ending) <= @hits
      }
    }
}

// Any other ending that has followed the cue as often was last seen before this one.
pub spec fn Evidence.is_latest_of_ties(self, sightings: [Sighting]) -> Bool {
  any at in 0..sightings.size { @wins_ties_from(at, sightings.size, sightings) }
}

// The habit was seen at `at`, and each ending that followed the cue from then to `end` is rarer.
pub spec fn Evidence.wins_ties_from(self, at: Int, end: Int, sightings: [Sighting]) -> Bool {
  0 <= at < end <= sightings.size
    and sightings[at].situation.shows(@habit.cue)
    and sightings[at].ending == @habit.ending
    and every later in at + 1..end {
      if sightings[later].situation.shows(@habit.cue) {
        times_followed(sightings, @habit.cue, sightings[later].ending) < @hits
      }
    }
}

// No ending of this cue has a higher hits / (seen + 2), or as high a one if the cue is plainer.
pub spec fn Evidence.outweighs(self, cue: Cue, sightings: [Sighting]) -> Bool {
  seen = sightings.count(sighting => sighting.situation.shows(cue))
  every ending: Zone {
    lead = @hits * (seen + 2) - times_followed(sightings, cue, ending) * (@seen + 2)
    lead > 0 or (lead == 0 and @habit.cue.rank() <= cue.rank())
  }
}

// The cue is on show, it has come up at least twice, and it had this ending every time.
pub spec fn Habit.is_sure_in(self, situation: Situation, sightings: [Sighting]) -> Bool {
  situation.shows(@cue) and times_seen(sightings, @cue) >= 2 and every sighting in sightings {
    if sighting.situation.shows(@cue) { sighting.ending == @ending }
  }
}

// It's sure, and no other sure cue has come up more often, or as often if that one is plainer.
pub spec fn Habit.is_best_sure_in(self, situation: Situation, sightings: [Sighting]) -> Bool {
  @is_sure_in(situation, sightings) and every other: Habit {
    if other.is_sure_in(situation, sightings) { @cue.is_as_familiar_as(other.cue, sightings) }
  }
}

pub spec fn Cue.is_as_familiar_as(self, other: Cue, sightings: [Sighting]) -> Bool {
  lead = times_seen(sightings, self) - times_seen(sightings, other)
  lead > 0 or (lead == 0 and @rank() <= other.rank())
}

// The order in which cues win ties.
pub spec fn Cue.rank(self) -> Int {
  match self {
    :anything => 0
    :fake(_) => 1
    :last_step(_) => 2
    :run(_) => 3
    :run_and_fake(_) => 4
    :previous(_) => 5
  }
}

pub spec fn times_seen(sightings: [Sighting], cue: Cue) -> Int {
  sightings.count(sighting => sighting.situation.shows(cue))
}

pub spec fn times_followed(sightings: [Sighting], cue: Cue, ending: Zone) -> Int {
  sightings.count(sighting => sighting.situation.shows(cue) and sighting.ending == ending)
}

// Whatever a cue's usual ending doesn't beat, none of its other endings does.
pub proof fn outweighs_every_ending(leader: Evidence, usual: Evidence, sightings: [Sighting]) {
  require usual.is_true_of(sightings)
  require leader.hits * (usual.seen + 2) >= usual.hits * (leader.seen + 2)
  require leader.habit.cue.rank() <= usual.habit.cue.rank()
  claim leader.outweighs(usual.habit.cue, sightings)
}

pub proof fn stronger_outweighs_too(
  stronger: Evidence,
  weaker: Evidence,
  cue: Cue,
  sightings: [Sighting],
) {
  require stronger.hits * (weaker.seen + 2) > weaker.hits * (stronger.seen + 2)
  require weaker.outweighs(cue, sightings)
  claim stronger.outweighs(cue, sightings)
}
