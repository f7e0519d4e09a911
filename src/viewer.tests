// Types into the view, with no terminal.
import extra/term_ui as ui
import extra/tui { Frame }
import ./app { App }
import ./holes { Hole }
import ./stretches { Criteria }
import ./view { Screen }

pub data Viewer { screen: Screen, session: ui.Session }

pub const default_criteria = Criteria { grade: 5000, min_length: 600, max_waste: 300 }

pub fn Viewer.new(take holes: List<Hole>, size: (Int, Int) = (80, 24)) -> Viewer {
  Viewer { screen: Screen.new(App.new(holes, default_criteria)), session: ui.Session.new(size) }
}

pub fn Viewer.press(edit self, keys: Str) -> Frame {
  @session.send_keys(keys, uses_alt: false)
  @session.render((edit provider) => with ui.View = edit provider { @screen.show() })
}

pub fn Viewer.text_after(edit self, keys: Str) -> Text { @press(keys).text() }

// Presses q, and Escape if that only warns.
pub fn Viewer.quits_at_once(edit self) -> Bool {
  screen = @text_after("q")
  if @session.has_quit() { return true }
  expect screen.contains("unsaved picks")
  expect not @text_after("\x1b").contains("unsaved picks")
  false
}

// Returns the keys that put the cursors at these depths.
pub fn between(a: Int, b: Int) -> Text { "a{a}\rb{b}\r" }
