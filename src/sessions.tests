// Follows random tables from their files' text to the screen.
import random { Rng }
import extra/tui { Frame }
import ./exports { NamedTables, exports_of, random_holes }
import ./fixtures { holes_from }
import ./model { Model, Picked, decimal, one_of, random_criteria }
import ./pictures { Expected, composite_line, scale_of }
import ./search { find_stretches }
import ./stretches { Criteria }
import ./units
import ./viewer { Viewer, down, end_key, escape, home, left, right, up }

// Returns the viewer, and the holes in the order that the rocks' file first names them.
fn open_random_holes(edit rng: Rng, criteria: Criteria) -> (Viewer, List<NamedTables>) {
  holes = random_holes(edit rng, 60 + rng.below(400))
  files = exports_of(edit rng, holes)
  texts = files.map(export => export.write(edit rng).0)
  loaded = holes_from(texts[0], texts[1], texts[2])
  viewer = Viewer.new(loaded, random_size(edit rng), criteria)
  (viewer, holes.sorted_by(hole => files[0].rows.find_where(row => row.hole == hole.name) else 0))
}

fn random_size(edit rng: Rng) -> (Int, Int) {
  (80 + rng.below(2) * rng.below(100), 16 + rng.below(20))
}

// The stretches come from a fresh search, which the model has to agree with.
fn opened(hole: NamedTables, criteria: Criteria) -> Expected {
  model = Model.new(hole.tables)
  found = find_stretches(hole.tables.hole(), criteria)
  model.expect_best(found, criteria)
  Expected { model, criteria, stretches: found, a: model.top, b: model.bottom() }
}

fn random_depth(edit rng: Rng, model: Model) -> Int {
  model.top + rng.below(model.centimeters.size + 1)
}

test "at every scale, each row and the blend between the cursors are what the files say" (
  seed: u32,
) {
  var rng = random.new(seed)
  criteria = random_criteria(edit rng)
  var (viewer, holes) = open_random_holes(edit rng, criteria)
  var expected = opened(holes[0], criteria)
  expected.check(viewer.press(""))

  (expected.a, expected.b) =
    (random_depth(edit rng, expected.model), random_depth(edit rng, expected.model))
  var frame = viewer.press("a{decimal(expected.a, 2)}\rb{decimal(expected.b, 2)}\r")
  for _ in 0..6 {
    expected.check(frame)
    frame = viewer.press("+")
  }

  expect scale_of(frame) == 1
  for key in "\t-z-f".chars {
    expected.check(viewer.press("{key}"))
    viewer.resize(random_size(edit rng))
    expected.check(viewer.press(""))
  }
}

// What a user who has read README.md expects of the keys.
type User {
  holes: List<NamedTables>,
  hole: Size = 0,
  expected: Expected,
  is_on_b: Bool = false,
  picked: Picked = Picked {},
}

type Action =
  | type_criterion
  | step_criterion
  | undo_steps
  | change_hole
  | select_stretch
  | type_cursor
  | switch_cursor
  | move_cursor
  | zoom
  | add_pick
  | remove_pick

fn User.depth(self) -> Int {
  if @is_on_b { @expected.b } else { @expected.a }
}

fn User.move_to(edit self, depth: Int) {
  inside = depth.clamp(@expected.model.top, @expected.model.bottom())
  if @is_on_b { @expected.b = inside } else { @expected.a = inside }
}

fn User.choose(edit self, criteria: Criteria) {
  @expected = Expected { ..opened(@holes[@hole], criteria), a: @expected.a, b: @expected.b }
}

fn User.select_stretch(edit self, is_next: Bool) {
  spans = @expected.stretches.map(stretch => (Int(stretch.span.top), Int(stretch.span.bottom)))
  if spans.is_empty() { return }
  selected = spans.find((min(@expected.a, @expected.b), max(@expected.a, @expected.b)))
  at = if selected is some(current) {
    (current + if is_next { 1 } else { -1 }).floor_mod(spans.size)
  } else if is_next {
    spans.find_where(span => span.1 > @depth()) else 0
  } else {
    spans.find_last_where(span => span.0 < @depth()) else spans.size - 1
  }

  (@expected.a, @expected.b) = spans[at]
  @is_on_b = false
}

// Returns the keys, which half of the time begin by moving both cursors.
fn User.change_picks(edit self, edit rng: Rng, is_added: Bool) -> Text {
  var keys = ""
  if rng.below(2) == 0 {
    @expected.a = random_depth(edit rng, @expected.model)
    @expected.b = random_depth(edit rng, @expected.model)
    @is_on_b = true
    keys = "a{decimal(@expected.a, 2)}\rb{decimal(@expected.b, 2)}\r"
  }

  @picked.set(@hole, min(@expected.a, @expected.b), max(@expected.a, @expected.b), is_added)
  keys + if is_added { "c" } else { "x" }
}

fn User.check(self, frame: Frame) {
  line = composite_line(@holes.map(hole => Model.new(hole.tables)), @picked)
  Expected { ..@expected, hole: @hole, picked: @picked, composite_line: line }.check(frame)
}

// Returns the keys for an action, and updates what they should show.
fn User.act(edit self, edit rng: Rng, scale: Int) -> Text {
  (was, wanted) = (@expected.criteria, random_criteria(edit rng))
  match one_of(edit rng, Action.all) {
    :type_criterion => {
      (keys, criteria) = one_of<(Text, Criteria)>(edit rng, [
        ("g{decimal(wanted.grade, 4)}\r", Criteria { ..was, grade: wanted.grade }),
        ("l{decimal(wanted.min_length, 2)}\r", Criteria { ..was, min_length: wanted.min_length }),
        ("w{decimal(wanted.max_waste, 2)}\r", Criteria { ..was, max_waste: wanted.max_waste }),
      ])
      @choose(criteria)
      keys
    }
    :step_criterion => {
      (arrow, sign) = one_of<(Text, Int)>(edit rng, [(up, 1), (down, -1)])
      (key, criteria) = one_of<(Text, Criteria)>(edit rng, [
        ("g", Criteria { ..was, grade: max(was.grade + 500 * sign, 0) }),
        ("l", Criteria { ..was, min_length: max(was.min_length + 100 * sign, 0) }),
        ("w", Criteria { ..was, max_waste: max(was.max_waste + 50 * sign, 0) }),
      ])
      @choose(criteria)
      "{key}{arrow}\r"
    }
    :undo_steps => {
      steps = one_of<Text>(edit rng, [up, down]).repeat(rng.below(3))
      "{one_of(edit rng, "abglw".char_list())}{steps}{escape}"
    }
    :change_hole => {
      (key, places) = one_of<(Text, Int)>(edit rng, [("]", 1), ("[", -1)])
      if @holes.size > 1 {
        @hole = (@hole + places).floor_mod(@holes.size)
        (@expected, @is_on_b) = (opened(@holes[@hole], was), false)
      }

      key
    }
    :select_stretch => {
      is_next = rng.below(2) == 0
      @select_stretch(is_next)
      if is_next { "n" } else { "p" }
    }
    :type_cursor => {
      @is_on_b = rng.below(2) == 0
      @move_to(random_depth(edit rng, @expected.model))
      "{if @is_on_b { "b" } else { "a" }}{decimal(@depth(), 2)}\r"
    }
    :switch_cursor => {
      @is_on_b = not @is_on_b
      "\t"
    }
    :move_cursor => {
      (depth, boundaries) = (@depth(), @holes[@hole].tables.boundaries())
      (key, goal) = one_of<(Text, Int)>(edit rng, [
        (up, (depth - 1).floor_div(scale) * scale),
        (down, (depth / scale + 1) * scale),
        (left, boundaries.last_where(each => each < depth) else depth),
        (right, boundaries.first_where(each => each > depth) else depth),
        (home, 0),
        (end_key, units.max_depth),
      ])
      @move_to(goal)
      key
    }
    :zoom => "{one_of(edit rng, "++-zf".char_list())}"
    :add_pick => @change_picks(edit rng, is_added: true)
    :remove_pick => @change_picks(edit rng, is_added: false)
  }
}

test "after any keys, the screen has the picks, and all that a fresh search finds" (seed: u32) {
  var rng = random.new(seed)
  criteria = random_criteria(edit rng)
  var (viewer, holes) = open_random_holes(edit rng, criteria)
  var user = User { holes, expected: opened(holes[0], criteria) }, frame = viewer.press("")
  for _ in 0..30 {
    frame = viewer.press(user.act(edit rng, scale_of(frame)))
    expect frame.text()
      .starts_with(if holes[0].name == "" { "Drill core" } else { holes[user.hole].name })
    user.check(frame)
  }
}
