// The keepers that there are to beat, from the easiest to the hardest, and how they differ.

pub table Rival | title: Str      | punishes_ragged: Bool | punishes_stale: Bool | scouts: Bool {
  rookie        | "The Rookie"    | false                 | false                | false
  cat           | "The Cat"       | true                  | false                | false
  professor     | "The Professor" | true                  | true                 | true
}

// The keeper who has to be beaten to open this one.
pub table Rival.previous(self) -> Rival? {
  :rookie    => none
  :cat       => :rookie
  :professor => :cat
}
