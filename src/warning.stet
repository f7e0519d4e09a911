// The warning that q gives when there are unsaved picks.
import extra/term_ui as ui
import extra/tui { Style }

const message = "There are unsaved picks. Press q again to quit, or any other key to go back."

// It takes every key, and wraps on a narrow screen. Returns false once the user has dismissed it.
pub fn show() -> Bool {
  var is_open = true
  ui.text(message, style: Style { color: :red, bold: true })
  ui.intercept_keys(event => {
    match event {
      :key(:char('c'), :ctrl) => return false  // The event loop quits.
      :key(:char('q'), :plain) => ui.quit()
      else => is_open = false
    }

    true
  })

  is_open
}
