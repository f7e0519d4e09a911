// Types into the view, with no terminal.
import extra/term_ui as ui
import extra/tui { Frame }
import ./app { App }
import ./holes { Hole }
import ./sheets
import ./stretches { Criteria }
import ./view { Screen }

pub data Viewer { screen: Screen, session: ui.Session }

pub const default_criteria = Criteria { grade: 5000, min_length: 600, max_waste: 300 }

pub fn Viewer.new(take holes: List<Hole>, size: (Int, Int) = (80, 24)) -> Viewer {
  Viewer { screen: Screen.new(App.new(holes, default_criteria)), session: ui.Session.new(size) }
}

pub fn Viewer.press(edit self, keys: Str) -> Frame {
  @session.send_keys(keys, uses_alt: false)
  @session.render((edit provider) => with ui.View = edit provider { @screen.show() })
}

pub fn Viewer.text_after(edit self, keys: Str) -> Text { @press(keys).text() }

// Presses q, and Escape if that only warns.
pub fn Viewer.quits_at_once(edit self) -> Bool {
  screen = @text_after("q")
  if @session.has_quit() { return true }
  expect screen.contains("unsaved picks")
  expect not @text_after("\x1b").contains("unsaved picks")
  false
}

pub fn holes_from(rocks: Str, grades: Str, recovery: Str) -> List<Hole> {
  sheets.holes_of(
    sheets.read_rocks(rocks),
    sheets.read_grades(grades),
    sheets.read_recovery(recovery),
    ["rocks.csv", "grades.csv", "recovery.csv"],
  )
}

pub const sample_rocks: Str = embed "../sample/rocks.csv"
pub const sample_grades: Str = embed "../sample/grades.csv"
pub const sample_recovery: Str = embed "../sample/recovery.csv"

pub fn sample_holes() -> List<Hole> { holes_from(sample_rocks, sample_grades, sample_recovery) }

// A rich hole that lost most of its core, and then a poor one, Q, that lost none.
pub fn rich_and_poor_holes(rich_cell: Str) -> List<Hole> {
  holes_from(
    "hole,from,to,rock",
    "hole,from,to,cu\n{rich_cell},0,10,2\nQ,0,10,0.5",
    "hole,from,to,recovered\n{rich_cell},0,10,2\nQ,0,10,10",
  )
}

// One hole with no name, which has forty rock types of 10 m each.
pub fn banded_hole() -> List<Hole> {
  var rocks = "from,to,rock"
  for band in 0..40 { rocks += "\n{band * 10},{band * 10 + 10},Rock {band}" }
  holes_from(rocks, "from,to,cu\n0,400,2", "from,to,recovered\n0,400,400")
}

// Returns the keys that put the cursors at these depths.
pub fn between(a: Int, b: Int) -> Text { "a{a}\rb{b}\r" }

// What the first stretches of the sample's two holes make.
pub const two_picks = "Composite: 2 picks, 41.79 m sampled, 1.029% Cu, 175.5 kg"
