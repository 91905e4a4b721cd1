// What the screen shows, and what each key does.
import extra/term_ui as ui
import ./app { App }

pub fn show(edit _app: App) {
  ui.label("THE KEEPER REMEMBERS")
  if ui.is_pressed(:char('q')) { ui.quit() }
}
