// The bar below the court. It shows the beat during the run, and the time that's left in the air.
import extra/tui { Frame, Run, Style }
import ./attempt { Attempt, Jump }
import ./rhythm { Timing }
import ./styles

const row = 20
const bar_start = 6
const bar_cells = 50

const beat_cell = 16ms
const air_cell = 45ms  // The longest jump fills the bar.
const last_moment = 450ms

pub fn draw(edit frame: Frame, current: Attempt, now: Duration) {
  match current.jump {
    some(jump) => draw_air(edit frame, jump, now)
    none => draw_beat(edit frame, current, now)
  }

  marks = current.timings.map(timing => Run { text: " {timing.name}", style: timing_style(timing) })
  frame.put_row(bar_start + bar_cells, row, marks)
}

fn draw_beat(edit frame: Frame, current: Attempt, now: Duration) {
  frame.put(1, row, "Beat", styles.muted)
  for cell in 0..bar_cells {
    timing = rhythm.judge(beat_cell * cell + beat_cell / 2)
    style = if timing is :early | :late { styles.muted } else { timing_style(timing) }
    frame.put(bar_start + cell, row, track(timing), style)
  }

  passed = if current.has_started() { now - current.last_step_at } else { 0s }
  frame.put(bar_start + min(passed.ms() / beat_cell.ms(), bar_cells - 1), row, "█", styles.strong)
}

fn draw_air(edit frame: Frame, jump: Jump, now: Duration) {
  frame.put(1, row, "Air", styles.muted)
  left = max(jump.lands - now, 0s)
  style = if left <= last_moment { styles.bad } else { styles.title }
  frame.put(bar_start, row, "━".repeat(left.ms().ceil_div(air_cell.ms())), style)
}

table track(timing: Timing) -> Str {
  :early or :late or :stutter => "─"
  :good                       => "░"
  :perfect                    => "▒"
}

fn timing_style(timing: Timing) -> Style {
  match timing {
    :early | :late => styles.bad
    :good => styles.warning
    :perfect => styles.good
    :stutter => styles.strong
  }
}
