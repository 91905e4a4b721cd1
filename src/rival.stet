// The keepers that there are to beat, from the easiest to the hardest, and how they differ. The
// order of these rows is the ladder's.

pub table Rival | title: Str      | punishes_ragged: Bool | punishes_stale: Bool | scouts: Bool {
  rookie        | "The Rookie"    | false                 | false                | false
  cat           | "The Cat"       | true                  | false                | false
  professor     | "The Professor" | true                  | true                 | true
}

// The keeper who has to be beaten to open this one.
pub fn Rival.previous(self) -> Rival? { Rival.all.get(Int(self) - 1) }
