// The top of the screen in play and on the report: a mark for each attempt, and the goals.
import extra/tui { Frame, Run, Style }
import ./game { Game, PastAttempt, attempts_per_game }
import ./layout { panel_left }
import ./styles

// This takes two rows, of which the second has only the keeper's name, beside the court.
pub fn draw(edit frame: Frame, played: Game) {
  layout.draw_title(edit frame)
  for at in 0..attempts_per_game {
    mark = played.history.get(at).map(attempt => mark_for(attempt))
    frame.put_row(27 + at + at / 5, 0, [mark else Run { text: "·", style: styles.muted }])
  }

  frame.put(panel_left, 0, "Goals {played.goals()}", styles.good)
  frame.put(panel_left + 10, 0, "{attempts_per_game - played.history.size} to go", Style {})
  frame.put(panel_left, 1, played.keeper.rival.title, styles.name_of(played.keeper.rival))
}

pub fn mark_for(attempt: PastAttempt) -> Run {
  match attempt.outcome {
    _ if attempt.is_goal() => Run { text: "●", style: styles.good }
    :thrown(shot) if shot.verdict() is :saved => Run { text: "x", style: styles.bad }
    else => Run { text: "-", style: styles.warning }
  }
}
