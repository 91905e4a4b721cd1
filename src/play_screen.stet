// The screen during a game: the score, the court, and below it what's happening and which keys
// work.
import extra/tui { Frame, Run, Style }
import ./app { App, Replay }
import ./approach
import ./attempt { Attempt }
import ./game { Game, PastAttempt, attempts_per_game }
import ./meter
import ./notebook
import ./scene
import ./styles
import ./words

const message_row = 21

pub fn draw(edit frame: Frame, state: App, now: Duration) {
  known = state.known_game(now)
  draw_score(edit frame, known)
  notebook.draw_memory(edit frame, known.keeper.memory)

  if state.screen is :replay(replay) {
    // This is from before the shot went into his notebook, so its own fake can't make it stale.
    notebook.draw_sight(edit frame, replay.before)
    scene.replayed(replay, now).draw(edit frame, 0, 1)
    meter.draw(edit frame, replay.before.current, replay.started)
    draw_result(edit frame, replay, now)
  } else {
    notebook.draw_sight(edit frame, state.game)
    scene.live(state.game.current, state.game.keeper.rival, now).draw(edit frame, 0, 1)
    meter.draw(edit frame, state.game.current, now)
    draw_prompt(edit frame, state.game.current)
  }
}

// This takes two rows, of which the second has only the keeper's name, beside the court.
pub fn draw_score(edit frame: Frame, played: Game) {
  frame.put(1, 0, "THE KEEPER REMEMBERS", styles.title)
  for at in 0..attempts_per_game {
    mark = played.history.get(at).map(attempt => score_mark(attempt))
    frame.put_row(27 + at + at / 5, 0, [mark else Run { text: "·", style: styles.muted }])
  }

  frame.put(58, 0, "Goals {played.goals()}", styles.good)
  frame.put(68, 0, "{attempts_per_game - played.history.size} to go", Style {})
  frame.put(58, 1, played.keeper.rival.title, styles.name_of(played.keeper.rival))
}

fn score_mark(attempt: PastAttempt) -> Run {
  match attempt.outcome {
    _ if attempt.is_goal() => Run { text: "●", style: styles.good }
    :thrown(shot) if shot.verdict() is :saved => Run { text: "x", style: styles.bad }
    else => Run { text: "-", style: styles.warning }
  }
}

fn draw_prompt(edit frame: Frame, current: Attempt) {
  if current.jump is not none {
    frame.put(1, message_row, "In the air! Shoot before you land.", styles.strong)
    return draw_keys(edit frame, [
      ("Arrows", "aim"),
      ("D F", "fake"),
      ("C V", "spin"),
      ("Space", "shoot"),
    ])
  }

  if current.steps_taken() == approach.max_steps {
    frame.put(1, message_row, "Now jump, on the green!", styles.strong)
    return draw_keys(edit frame, [("Space", "jump")])
  }

  prompt = if current.has_started() {
    "Step again as the marker crosses the green."
  } else {
    "Take your first step when you're ready."
  }

  frame.put(1, message_row, prompt, styles.strong)
  draw_keys(edit frame, [("← ↑ →", "step"), ("↓", "stutter"), ("Space", "jump")])
}

fn draw_result(edit frame: Frame, replay: Replay, now: Duration) {
  if replay.is_decided(now) {
    frame.put_row(1, message_row, [
      Run { text: words.headline(replay.attempt), style: score_mark(replay.attempt).style },
      Run { text: " {words.what_happened(replay.attempt)}" },
    ])
    frame.put(1, message_row + 1, words.why(replay.attempt), Style {})
  }

  if replay.can_be_dismissed(now) { draw_keys(edit frame, [("Space", "go on")]) }
}

// Lists these keys and what they do on the last row, and then the key that quits.
pub fn draw_keys(edit frame: Frame, keys: [(Str, Str)]) {
  var runs = List<Run>()
  for (key, purpose) in keys + [("Q", "quit")] {
    runs.push(Run { text: key, style: styles.title })
    runs.push(Run { text: " {purpose}   ", style: styles.muted })
  }

  frame.put_row(1, frame.rows - 1, runs)
}
