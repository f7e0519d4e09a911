// What the screen shows, and what each key does.
import extra/term_ui as ui
import extra/tui { Style }
import ./app { App }
import ./units { meters }

// This runs again after every key.
pub fn show(edit app: App) {
  title_line(app)
  if ui.is_pressed(:char('q')) { ui.quit() }
}

fn title_line(app: App) {
  hole = app.hole()
  name = if hole.name.is_empty() { "Drill core" } else { hole.name }
  ui.label("{name}  {meters(hole.span.top)}–{meters(hole.span.bottom)} m", style: Style {
    bold: true,
  })
}
