// When the record is read and saved, and what happens if a save fails. Its `path` is none if no
// file was named and there's no home folder.
import io
import json
import ./app { App }
import ./progress { Progress }
import ./progress_file
import ./signals

// This comes before every pass of the view, so a game starts from the latest record. A file that
// has become unreadable is passed over here, and the report tells of it when the next save fails.
pub fn catch_up_between_games(edit app: App, path: Path?) {
  if app.is_in_game() { return }
  saved = progress_file.load(path else return) catch _ { return }
  app.catch_up(saved else return)
}

// This follows every pass of the view, so a game is saved before any later key can quit.
pub fn save_if_due(edit app: App, path: Path?) {
  // A game counts as saved only once a save has worked.
  claim (app.saving is :done)
    == (old app.saving is :done or progress_file.save(_, old app.progress) returned _)

  if app.saving is not :due { return }
  began = Clock.monotonic()
  problem = try_to_save(path, app.progress)
  app.note_save(has_worked: problem is none, took: Clock.monotonic() - began)
}

// Tries again to save a finished game that's unsaved, and says why if that fails. Returns the exit
// code for a player who has quit.
pub fn save_at_exit(app: App, path: Path?) -> u8 {
  claim result == if app.saving is :done or progress_file.save returned _ { 0 } else { 1 }
  claim (result == 0) == not io.report called
  claim if app.saving is not :done and path is not none { progress_file.save called }

  // It saves nothing but the record, which only a finished game changes.
  claim before progress_file.save(_, latest) { app.saving is not :done and latest == app.progress }

  if app.saving is :done { return 0 }
  problem = signals.ignored_during(() => try_to_save(path, app.progress)) else return 0
  io.report(1, "keeper: {problem}")
}

// Returns what to tell the player, or none if the save worked.
fn try_to_save(path: Path?, latest: Progress) -> LogLine? {
  file = path else return "your record couldn't be saved: there's no home folder or --record"
  progress_file.save(file, latest) catch e {
    reason: LogLine = match e {
      io.Error(problem) => "{problem.reason}"
      json.Error(problem) => "it holds something else: {problem}"
    }

    return "your record couldn't be saved to {file.display()}: {reason}"
  }

  none
}
