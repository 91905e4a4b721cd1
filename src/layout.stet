// What the screens have in common: the title, the panel's column and the keys at the foot.
import extra/tui { Frame, Run }
import ./styles

// Where the panel beside the court begins, with the goals at its top and the notebook below.
pub const panel_left = 58

pub fn draw_title(edit frame: Frame) { frame.put(1, 0, "THE KEEPER REMEMBERS", styles.title) }

// Lists these keys and what they do on the last row, and then the key that quits.
pub fn draw_keys(edit frame: Frame, keys: [(Str, Str)]) {
  var runs = List<Run>()
  for (key, purpose) in keys + [("Q", "quit")] {
    runs.push(Run { text: key, style: styles.title })
    runs.push(Run { text: " {purpose}   ", style: styles.muted })
  }

  frame.put_row(1, frame.rows - 1, runs)
}
