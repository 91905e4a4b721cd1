// The panel beside the court, which lists what the keeper remembers and what he can see now.
import extra/tui { Frame, Style }
import ./approach { Approach }
import ./game { Game }
import ./keeper { Notebook, memory_size }
import ./layout { panel_left }
import ./styles
import ./words

const top = 2

pub fn draw_memory(edit frame: Frame, memory: Notebook) {
  frame.put(panel_left, top, "HE REMEMBERS", styles.title)
  frame.put(panel_left, top + 1, "run   fake ending", styles.muted)
  for at in 0..memory_size {
    match memory.get(at) {
      some(past) => {
        text = line(past.situation.approach, words.zone(past.ending))
        frame.put(panel_left, top + 2 + at, text, Style {})
      }
      none => frame.put(panel_left, top + 2 + at, "·", styles.muted)
    }
  }
}

// Shows the attempt that's under way in this game.
pub fn draw_sight(edit frame: Frame, played: Game) {
  seen = played.current.approach
  frame.put(panel_left, top + memory_size + 3, "HE SEES NOW", styles.title)
  frame.put(panel_left, top + memory_size + 4, line(seen, "?"), styles.strong)

  flaws = played.keeper.flaws(seen, played.current.is_ragged())
  var warnings = List<Text>()
  if flaws.is_ragged { warnings.push("Ragged run") }
  if flaws.is_stale { warnings.push("Stale fake") }
  for at, warning in warnings {
    frame.put(panel_left, top + memory_size + 5 + at, warning, styles.warning)
  }
}

fn line(seen: Approach, ending: Str) -> Text {
  fake = if seen.fake is some(direction) { words.arrows([direction.side]) } else { "-" }
  "{words.arrows(seen.steps).pad_end(7)}{fake}   {ending}"
}
