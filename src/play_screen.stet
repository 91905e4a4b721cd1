// The screen during a game: the score, the court, and below it what's happening and which keys
// work.
import extra/tui { Frame, Run, Style }
import ./app { App, Replay }
import ./approach
import ./attempt { Attempt }
import ./layout
import ./meter
import ./notebook
import ./scene
import ./score
import ./styles
import ./words

const message_row = 21

pub fn draw(edit frame: Frame, state: App, now: Duration) {
  known = state.known_game(now)
  score.draw(edit frame, known)
  notebook.draw_memory(edit frame, known.keeper.memory)

  if state.screen is :replay(replay) {
    // This is from before the shot went into his notebook, so its own fake can't make it stale.
    notebook.draw_sight(edit frame, replay.before)
    scene.replayed(replay, now).draw(edit frame, 0, 1)
    meter.draw(edit frame, replay.before.current, replay.started)
    draw_result(edit frame, replay, now)
  } else {
    notebook.draw_sight(edit frame, state.game)
    scene.live(state.game.current, state.game.keeper.rival, now).draw(edit frame, 0, 1)
    meter.draw(edit frame, state.game.current, now)
    draw_prompt(edit frame, state.game.current)
  }
}

fn draw_prompt(edit frame: Frame, current: Attempt) {
  if current.jump is not none {
    frame.put(1, message_row, "In the air! Shoot before you land.", styles.strong)
    return layout.draw_keys(edit frame, [
      ("Arrows", "aim"),
      ("D F", "fake"),
      ("C V", "spin"),
      ("Space", "shoot"),
    ])
  }

  if current.steps_taken() == approach.max_steps {
    frame.put(1, message_row, "Now jump, on the green!", styles.strong)
    return layout.draw_keys(edit frame, [("Space", "jump")])
  }

  prompt = if current.has_started() {
    "Step again as the marker crosses the green."
  } else {
    "Take your first step when you're ready."
  }

  frame.put(1, message_row, prompt, styles.strong)
  layout.draw_keys(edit frame, [("← ↑ →", "step"), ("↓", "stutter"), ("Space", "jump")])
}

fn draw_result(edit frame: Frame, replay: Replay, now: Duration) {
  if replay.is_decided(now) {
    frame.put_row(1, message_row, [
      Run { text: words.headline(replay.attempt), style: score.mark_for(replay.attempt).style },
      Run { text: " {words.what_happened(replay.attempt)}" },
    ])
    frame.put(1, message_row + 1, words.why(replay.attempt), Style {})
  }

  if replay.can_be_dismissed(now) { layout.draw_keys(edit frame, [("Space", "go on")]) }
}
