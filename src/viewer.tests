// Types into the view, with no terminal. Every test of a screen goes through a Viewer.
import extra/term_ui as ui
import extra/tui { Frame }
import ./app { App }
import ./bags { BagLength }
import ./holes { Hole }
import ./picks { Picks }
import ./stretches { Criteria }
import ./units { KgPerMeter }
import ./view { Screen }

// What a terminal sends for the keys that aren't characters.
pub const up = "\x1b[A"
pub const down = "\x1b[B"
pub const right = "\x1b[C"
pub const left = "\x1b[D"
pub const home = "\x1b[H"
pub const end_key = "\x1b[F"
pub const page_up = "\x1b[5~"
pub const page_down = "\x1b[6~"
pub const escape = "\x1b"

// Returns the keys that put the cursors at these depths.
pub fn between(a: Int, b: Int) -> Text { "a{a}\rb{b}\r" }

pub type Viewer { pub readonly screen: Screen, session: ui.Session }

// Opens the holes with no picks. An option that's left out has the program's default.
pub fn Viewer.new(
  take holes: List<Hole>,
  size: (Int, Int) = (80, 24),
  criteria: Criteria = Criteria { grade: 5000, min_length: 600, max_waste: 300 },
  kg_per_m: KgPerMeter = units.half_hq_core,
  bag_length: BagLength? = none,
) -> Viewer {
  Viewer.of(Screen.new(App.new(holes, criteria, kg_per_m, Picks.new()), none, bag_length), size)
}

pub fn Viewer.of(take screen: Screen, size: (Int, Int)) -> Viewer {
  Viewer { screen, session: ui.Session.new(size) }
}

pub fn Viewer.press(edit self, keys: Str) -> Frame {
  @session.send_keys(keys, uses_alt: false)
  @session.render((edit provider) => with ui.View = edit provider { @screen.show() })
}

pub fn Viewer.text_after(edit self, keys: Str) -> Text { @press(keys).text() }

// Returns the screen's lines, with no arrows and one space between their parts.
pub fn Viewer.lines_after(edit self, keys: Str) -> List<Text> {
  @text_after(keys)
    .replace("↑", " ")
    .replace("↓", " ")
    .lines()
    .map(line => line.words().list().join(" "))
}

pub fn Viewer.resize(edit self, size: (Int, Int)) { @session.resize(size) }

pub fn Viewer.has_quit(self) -> Bool { @session.has_quit() }

// Presses q, and Escape if that only warns.
pub fn Viewer.quits_at_once(edit self) -> Bool {
  screen = @text_after("q")
  if @has_quit() { return true }
  expect screen.contains("unsaved picks")
  expect not @text_after(escape).contains("unsaved picks")
  false
}
