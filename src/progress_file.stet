// Keeps the player's record in a file, which other windows may save to as well.
import io
import json
import ./progress { Progress }

// A record takes under 2 KB, so a file that's larger than this is something else.
const max_bytes = 1 << 20

// How long a save waits for another window's to end, while the screen is frozen. This doesn't limit
// the writing and syncing that follow, which take as long as the disk does.
const longest_wait = 3s

// Returns none if the file is missing or empty.
pub fn load(path: Path) -> Progress? {
  parse(io.read(path, max_bytes) catch io.Error { reason: :missing, .. } { return none })
}

// Saves this record's notebook, and each of its bests that beats the file's. If the file holds
// something other than a record, this fails and leaves it alone.
pub fn save(path: Path, latest: Progress) {
  // The game is over, so a signal that's stopping the program mustn't cancel this. As a cleanup,
  // it may go on for 5 s after the signal.
  as_cleanup(() => io.update(path, max_bytes, longest_wait, had => updated(had else [], latest)))
}

fn updated(contents: [u8], latest: Progress) -> List<u8> {
  // Nothing is written over a file that isn't a record.
  claim if succeeds { parse(contents) succeeds }

  // What's written has the latest notebook, and no best that the file had is lower in it.
  claim if succeeds {
    any now: Progress {
      json.spells(result, now)
        and now.notebook == latest.notebook
        and now.has_bests_of(latest, parse(contents) else latest)
    }
  }

  var merged = copy latest
  if parse(contents) is some(saved) { merged.raise_bests(saved) }
  json.encode(merged).into_bytes()
}

fn parse(contents: [u8]) -> Progress? {
  claim (succeeds and result is none) == contents.is_empty()

  if contents.is_empty() { none } else { json.decode_saved<Progress>(contents) }
}
