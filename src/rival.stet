// The keepers that there are to beat, from the easiest to the hardest, and how they differ.

pub table Rival | title: Str   | punishes_ragged: Bool {
  rookie        | "The Rookie" | false
  cat           | "The Cat"    | true
}
