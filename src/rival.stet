// The keepers that there are to beat, from the easiest to the hardest, and how they differ.

pub table Rival | title: Str      | punishes_ragged: Bool | punishes_stale: Bool | scouts: Bool {
  rookie        | "The Rookie"    | false                 | false                | false
  cat           | "The Cat"       | true                  | false                | false
  professor     | "The Professor" | true                  | true                 | true
}
