// Follows random tables from their files' text to the screen.
import random { Rng }
import extra/term_ui as ui
import extra/tui { Frame }
import ./app { App }
import ./exports { NamedTables, decimal, exports_of, random_holes }
import ./model { Model, random_criteria }
import ./pictures { Expected, scale_of }
import ./search { find_stretches }
import ./sheets
import ./stretches { Criteria }
import ./view { Screen }

type Viewer { screen: Screen, session: ui.Session }

// Returns the viewer, and the holes in the order that the rocks' file first names them.
fn open_random_holes(edit rng: Rng, criteria: Criteria) -> (Viewer, List<NamedTables>) {
  holes = random_holes(edit rng, 60 + rng.below(400))
  files = exports_of(edit rng, holes)
  texts = files.map(export => export.write(edit rng).0)
  loaded = sheets.holes_of(
    sheets.read_rocks(texts[0]),
    sheets.read_grades(texts[1]),
    sheets.read_recovery(texts[2]),
  )
  viewer = Viewer {
    screen: Screen.new(App.new(loaded, criteria)),
    session: ui.Session.new(random_size(edit rng)),
  }

  (viewer, holes.sorted_by(hole => files[0].rows.find_where(row => row.hole == hole.name) else 0))
}

fn random_size(edit rng: Rng) -> (Int, Int) {
  (80 + rng.below(2) * rng.below(100), 16 + rng.below(20))
}

fn Viewer.press(edit self, keys: Str) -> Frame {
  @session.send_keys(keys, uses_alt: false)
  @session.render((edit provider) => with ui.View = edit provider { @screen.show() })
}

// The stretches come from a fresh search, which the model has to agree with.
fn opened(hole: NamedTables, criteria: Criteria) -> Expected {
  model = Model.new(hole.tables)
  found = find_stretches(hole.tables.hole(), criteria)
  model.expect_best(found, criteria)
  Expected { model, criteria, stretches: found, a: model.top, b: model.bottom() }
}

fn random_depth(edit rng: Rng, model: Model) -> Int {
  model.top + rng.below(model.centimeters.size + 1)
}

test "at every scale, each row and the blend between the cursors are what the files say" (
  seed: u32,
) {
  var rng = random.new(seed)
  criteria = random_criteria(edit rng)
  var (viewer, holes) = open_random_holes(edit rng, criteria)
  var expected = opened(holes[0], criteria)
  expected.check(viewer.press(""))

  (expected.a, expected.b) =
    (random_depth(edit rng, expected.model), random_depth(edit rng, expected.model))
  var frame = viewer.press("a{decimal(expected.a, 2)}\rb{decimal(expected.b, 2)}\r")
  for _ in 0..6 {
    expected.check(frame)
    frame = viewer.press("+")
  }

  expect scale_of(frame) == 1
  for key in "\t-z-f".chars {
    expected.check(viewer.press("{key}"))
    viewer.session.resize(random_size(edit rng))
    expected.check(viewer.press(""))
  }
}
