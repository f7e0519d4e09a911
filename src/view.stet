// What the screen shows, and what each key does.
import extra/term_ui as ui

pub fn show() {
  ui.label("Drill Core Strip Log")
  if ui.is_pressed(:char('q')) { ui.quit() }
}
