// The screen after the last attempt: the goals, and what gave the other shots away.
import extra/term_ui as ui
import extra/tui { Run }
import ./game { Game, PastAttempt, attempts_per_game }
import ./layout
import ./report { Loss }
import ./rival { Rival }
import ./score
import ./styles
import ./words

pub fn show(played: Game, opened: Rival? = none, is_unsaved: Bool = false) {
  ui.canvas(height: :fixed(2), (edit frame) => score.draw(edit frame, played))
  ui.column(height: :fill, gap: 1, padding: (1, 0), () => {
    ui.styled_text([
      Run {
        text: "FULL TIME. You scored {played.goals()} of {attempts_per_game}. ",
        style: styles.good,
      },
      Run { text: words.rating(played.goals()) },
    ])
    if opened is some(next) { ui.label("{next.title} is now open.", style: styles.good) }
    if is_unsaved {
      ui.label("Your record couldn't be saved.", style: styles.bad)
    }

    ui.scroll("losses", () => show_losses(played.history))
  })

  ui.canvas(height: :fixed(2), (edit frame) => {
    layout.draw_keys(edit frame, [("Enter", "choose a keeper"), ("↑ ↓", "scroll")])
  })
}

pub fn scroll_by(rows: Int) { ui.scroll_by("losses", rows) }

fn show_losses(history: [PastAttempt]) {
  losses = report.losses(history)
  habits = losses.filter(loss => loss.cause is :habit(_))
  others = losses.filter(loss => loss.cause is not :habit(_))
  ui.column(gap: 1, () => {
    if habits.is_empty() {
      ui.label("No habit gave a shot away.", style: styles.title)
    } else {
      show_section("The habits that gave you away", habits, history)
    }

    if history.any(attempt => report.has_star(attempt)) {
      ui.label(words.star_note, style: styles.muted)
    }

    if not others.is_empty() { show_section("Other lost shots", others, history) }
  })
}

fn show_section(title: Str, losses: [Loss], history: [PastAttempt]) {
  ui.column(() => {
    ui.label(title, style: styles.title)
    for loss in losses {
      ui.row(gap: 1, () => {
        ui.label("{loss.attempts.size}", style: styles.bad, align: :right, width: :fixed(3))
        ui.label(words.cause(loss.cause), width: :fixed(50))
        ui.text(words.shot_numbers(loss.attempts, history), style: styles.muted, width: :fill)
      })
    }
  })
}
