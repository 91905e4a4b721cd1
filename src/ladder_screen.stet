// The three keepers, with the rules of each and the best score against him.
import extra/tui { Frame, Run, Style }
import ./keeper { stale_count }
import ./layout
import ./progress { Progress, goals_to_open }
import ./rival { Rival }
import ./styles

pub fn draw(edit frame: Frame, progress: Progress, chosen: Rival) {
  layout.draw_title(edit frame)
  frame.put(1, 2, "Choose a keeper. {goals_to_open} goals open the next keeper.", styles.strong)
  for at, rung in Rival.all {
    top = 4 + 4 * at
    is_open = progress.is_open(rung)
    if rung == chosen { frame.put(1, top, ">", styles.title) }
    frame.put(3, top, rung.title, if is_open { styles.name_of(rung) } else { styles.muted })
    frame.put_row(19, top, [standing(progress, rung)])
    for row, line in rules(rung) {
      frame.put(3, top + 1 + row, line, if is_open { Style {} } else { styles.muted })
    }
  }

  layout.draw_keys(edit frame, [("↑ ↓", "choose"), ("Space", "play")])
}

fn standing(progress: Progress, against: Rival) -> Run {
  if not progress.is_open(against) { return Run { text: "Locked", style: styles.muted } }
  best = progress.best(against) else return Run { text: "Not played" }
  Run { text: "Best {best}", style: styles.good }
}

fn rules(of: Rival) -> [Text; 2] {
  match of {
    :rookie => [
      "A fake stops him from stretching sideways, and spin gets under a high dive.",
      "He doesn't care how you run.",
    ]
    :cat => [
      "Neither fake nor spin fools him after a ragged run: one with fewer than",
      "three steps, or with a step or the jump early or late.",
    ]
    :professor => [
      "He punishes a ragged run too, and ignores a fake that's in his notebook",
      "{stale_count} times or more. He starts with the notebook from your last game.",
    ]
  }
}
