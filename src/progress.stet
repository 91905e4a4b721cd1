// The player's record: the best score against each keeper, and which keepers that opens.
import json { Json }
import ./game { Game, attempts_per_game }
import ./keeper { Notebook }
import ./rival { Rival }

pub const goals_to_open = 14

pub type Goals = Int where 0 <= it <= attempts_per_game

// A best is none until a game against that keeper has been finished.
pub data Bests { rookie: Goals? = none, cat: Goals? = none, professor: Goals? = none }

// `notebook` is the one that the last finished game ended with. Neither field has a default, so
// that a file with other JSON in it isn't taken for a record.
pub data Progress { bests: Bests, notebook: Notebook }
pub Progress is Json { is_saved = true }

pub fn Progress.new() -> Progress { Progress { bests: Bests {}, notebook: [] } }

pub fn Progress.best(self, against: Rival) -> Goals? {
  match against {
    :rookie => @bests.rookie
    :cat => @bests.cat
    :professor => @bests.professor
  }
}

pub fn Progress.add_game(edit self, finished: Game) {
  proved require finished.history.size == 20
  claim @follows_game(old self, finished)

  @raise_best(finished.keeper.rival, finished.goals())
  @notebook = finished.keeper.memory
}

// Takes each of the other record's bests that beats this one's.
pub fn Progress.raise_bests(edit self, other: Progress) {
  claim @has_bests_of(old self, other) and @notebook == old @notebook

  for against in Rival.all {
    if other.best(against) is some(goals) { @raise_best(against, goals) }
  }
}

fn Progress.raise_best(edit self, against: Rival, goals: Goals) {
  best = max(@best(against) else goals, goals)
  match against {
    :rookie => @bests.rookie = best
    :cat => @bests.cat = best
    :professor => @bests.professor = best
  }
}

pub fn Progress.is_open(self, against: Rival) -> Bool {
  claim result == match against {
    :rookie => true
    :cat => @bests.rookie is some(best) and best >= 14
    :professor => @bests.cat is some(best) and best >= 14
  }

  easier = against.previous() else return true
  @best(easier) is some(best) and best >= goals_to_open
}

pub fn Progress.hardest_open(self) -> Rival {
  claim @is_open(result)
  claim every other: Rival {
    if @is_open(other) { Int(other) <= Int(result) }
  }

  Rival.all.last_where(other => @is_open(other)) else Rival.all[0]
}

pub fn Progress.opened_since(self, was: Progress) -> Rival? {
  Rival.all.first_where(other => @is_open(other) and not was.is_open(other))
}

// Returns the nearest open keeper who's easier than `chosen`, or `chosen` if there's none.
pub fn Progress.easier_than(self, chosen: Rival) -> Rival {
  Rival.all.last_where(other => Int(other) < Int(chosen) and @is_open(other)) else chosen
}

// Returns the nearest open keeper who's harder than `chosen`, or `chosen` if there's none.
pub fn Progress.harder_than(self, chosen: Rival) -> Rival {
  Rival.all.first_where(other => Int(other) > Int(chosen) and @is_open(other)) else chosen
}

// The game's score is the best against its keeper unless there was a better one, the other bests
// are as they were, and the notebook is the game's.
pub spec fn Progress.follows_game(self, was: Progress, finished: Game) -> Bool {
  goals = finished.history.count(attempt => attempt.is_goal())
  @notebook == finished.keeper.memory and every against: Rival {
    is_beaten = against == finished.keeper.rival and goals > (was.best(against) else -1)
    if is_beaten {
      @best(against) is some(best) and best == goals
    } else {
      @best(against) == was.best(against)
    }
  }
}

// Each best is the better of these two records', and is none only if both of those are.
pub spec fn Progress.has_bests_of(self, one: Progress, other: Progress) -> Bool {
  every against: Rival {
    (@best(against) else -1) == max(one.best(against) else -1, other.best(against) else -1)
  }
}
