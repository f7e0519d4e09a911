// What the user is looking at, and what they can do to it. This module draws nothing.
import ./composite { Composite }
import ./cursors { Cursors, Direction }
import ./fields { Field }
import ./holes { Hole, have_distinct_names }
import ./picks { Pick, Picks }
import ./search { find_stretches }
import ./spans { Span }
import ./stretches { Criteria, Stretch, are_apart }
import ./units { Grade, KgPerMeter }
import ./viewport { Viewport }

// The state is copied at every key, so whatever grows with the data is frozen.
pub type App {
  pub readonly hole_index: Size = 0,  // a position among the composite's holes
  rock_numbers: Frozen<Map<Text, Size>>,
  pub readonly criteria: Criteria,
  found: Frozen<List<Stretch>>,
  pub readonly viewport: Viewport,
  pub readonly cursors: Cursors,
  pub readonly full_bar: Grade,  // the grade that fills the copper strip
  pub readonly composite: Composite,
}
  claim @hole_index < @composite.holes.value.size

  // The outlines are all that a fresh search would find, and never left over from another hole or
  // from earlier criteria.
  claim @found.value == find_stretches(@composite.holes.value[@hole_index], @criteria)
  claim every stretch in @found.value {
    stretch.meets(@composite.holes.value[@hole_index], @criteria)
  }
  claim are_apart(@found.value)

  // The strips and the cursors are those of the hole that's open.
  claim @viewport.hole == @composite.holes.value[@hole_index].span
  claim @composite.holes.value[@hole_index].span.contains(@cursors.span())

pub fn App.new(
  take holes: List<Hole>,
  criteria: Criteria,
  kg_per_m: KgPerMeter,
  take picks: Picks,
) -> App {
  require holes.size > 0
  proved require have_distinct_names(holes)
  claim result.composite.holes.value == holes
    and result.hole_index == 0
    and result.criteria == criteria

  rock_numbers = Frozen.of(number_rocks(holes))
  App.open(Composite.new(Frozen.of(holes), kg_per_m, picks), 0, rock_numbers, criteria)
}

fn App.open(
  composite: Composite,
  hole_index: Size,
  rock_numbers: Frozen<Map<Text, Size>>,
  criteria: Criteria,
) -> App {
  hole = composite.holes.value[hole_index]
  App {
    hole_index,
    rock_numbers,
    criteria,
    found: Frozen.of(find_stretches(hole, criteria)),
    viewport: Viewport.new(hole.span),
    cursors: Cursors.around(hole.span),
    full_bar: full_bar_for(hole),
    composite,
  }
}

fn number_rocks(holes: [Hole]) -> Map<Text, Size> {
  var numbers = Map<Text, Size>()
  for hole in holes {
    for interval in hole.rocks.intervals {
      if interval.value is some(rock) and not numbers.has(rock) { numbers.put(rock, numbers.size) }
    }
  }

  numbers
}

// Returns a round grade that's at least three times the hole's mean. Going by its highest grade
// would let one rich vein flatten all the other bars.
fn full_bar_for(hole: Hole) -> Grade {
  mean = hole.blend(hole.span).grade() else 0
  round_grades: [Grade; 7] = [2000, 5000, 10_000, 20_000, 50_000, 100_000, 200_000]
  round_grades.first_where(grade => grade >= 3 * mean) else units.max_grade
}

pub fn App.hole(self) -> read Hole { @composite.holes.value[@hole_index] }

pub fn App.hole_count(self) -> Size { @composite.holes.value.size }

// Opens the hole that's this many places on, with the same criteria. After the last comes the
// first.
pub fn App.change_hole(edit self, places: Int) {
  claim @hole_index == (old @hole_index + places).floor_mod(@composite.holes.value.size)
  claim @criteria == old @criteria and @composite == old @composite

  index = (@hole_index + places).floor_mod(@hole_count())
  if index == @hole_index { return }
  self = App.open(@composite, index, @rock_numbers, @criteria)
}

pub fn App.stretches(self) -> [Stretch] { @found.value }

// Returns the position of the stretch that the cursors are exactly around.
pub fn App.selected_stretch(self) -> Size? {
  @stretches().find_where(stretch => stretch.span == @cursors.span())
}

// A rock type has the same number in every hole.
pub fn App.rock_number(self, rock: Str) -> Size {
  @rock_numbers.value.get(rock) else panic("every rock type was numbered")
}

// The hole, the criteria, the stretches, the picks and the cursors are the same, and so is their
// blend.
spec fn App.differs_only_in_view(self, other: App) -> Bool {
  @hole_index == other.hole_index
    and @criteria == other.criteria
    and @found == other.found
    and @cursors == other.cursors
    and @full_bar == other.full_bar
    and @composite == other.composite
}

// Call this after each key and each resize, to keep the active cursor on the screen.
pub fn App.follow_cursor(edit self, rows: Size) {
  claim @differs_only_in_view(old self)
  claim @viewport.rows == rows and 0 <= @viewport.row_of(@cursors.depth()) < rows

  @viewport.follow(@cursors.depth(), rows)
}

pub fn App.switch_cursor(edit self) { @cursors.switch() }

pub fn App.move_rows(edit self, direction: Direction, rows: Size) {
  require rows > 0

  @cursors.move_to(
    cursors.rows_from(@cursors.depth(), direction, rows, @viewport.scale(), @hole().span)
  )
}

pub fn App.move_to_boundary(edit self, direction: Direction) {
  @cursors.move_to(cursors.boundary_from(@cursors.depth(), direction, @hole()))
}

pub fn App.move_to_end(edit self, direction: Direction) {
  span = @hole().span
  @cursors.move_to(if direction is :up { span.top } else { span.bottom })
}

// Puts the cursors around the next stretch in that direction. After the last, it starts again.
pub fn App.select_stretch(edit self, direction: Direction) {
  count = @stretches().size
  if count == 0 { return }

  depth = @cursors.depth()
  next = match (@selected_stretch(), direction) {
    (some(selected), :up) => selected - 1
    (some(selected), :down) => selected + 1
    (none, :up) => @stretches().count(stretch => stretch.span.top < depth) - 1
    (none, :down) => @stretches().count(stretch => stretch.span.bottom <= depth)
  }

  @select(@stretches()[next.floor_mod(count)].span)
}

pub fn App.show_pick(edit self, pick: Pick) {
  @change_hole(pick.hole - @hole_index)
  @select(pick.span)
}

fn App.select(edit self, span: Span) {
  require @hole().span.contains(span)

  @cursors = Cursors.around(span)
  @viewport.center((span.top + span.bottom) / 2)
}

pub fn App.between_cursors(self) -> Pick { Pick { hole: @hole_index, span: @cursors.span() } }

pub fn App.add_pick(edit self, range: Pick) {
  claim @stretches() == (old self).stretches()

  @composite.add(range)
}

pub fn App.remove_pick(edit self, range: Pick) {
  claim @stretches() == (old self).stretches()

  @composite.remove(range)
}

pub fn App.zoom_in(edit self) {
  claim @differs_only_in_view(old self)

  @viewport.zoom_in(@cursors.depth())
}

pub fn App.zoom_out(edit self) {
  claim @differs_only_in_view(old self)

  @viewport.zoom_out(@cursors.depth())
}

pub fn App.fit_hole(edit self) {
  claim @differs_only_in_view(old self)

  @viewport.fit_hole()
}

pub fn App.fit_cursors(edit self) {
  claim @differs_only_in_view(old self)

  @viewport.fit_span(@cursors.span())
}

pub fn App.value_of(self, field: Field) -> Int {
  match field {
    :cursor_a => @cursors.a
    :cursor_b => @cursors.b
    :grade => @criteria.grade
    :min_length => @criteria.min_length
    :max_waste => @criteria.max_waste
  }
}

// Returns the lowest and the highest value that the field may have.
pub fn App.range_of(self, field: Field) -> (Int, Int) {
  match field {
    :cursor_a | :cursor_b => (@hole().span.top, @hole().span.bottom)
    :grade => (0, units.max_grade)
    :min_length | :max_waste => (0, units.max_depth)
  }
}

pub fn App.set(edit self, field: Field, value: Int) {
  require @range_of(field).0 <= value <= @range_of(field).1
  claim every other: Field {
    @value_of(other) == if other == field { value } else { (old self).value_of(other) }
  }

  claim @composite == old @composite

  match field {
    :cursor_a => @cursors = Cursors { ..@cursors, a: value, active: :a }
    :cursor_b => @cursors = Cursors { ..@cursors, b: value, active: :b }
    :grade => @set_criteria(Criteria { ..@criteria, grade: value })
    :min_length => @set_criteria(Criteria { ..@criteria, min_length: value })
    :max_waste => @set_criteria(Criteria { ..@criteria, max_waste: value })
  }
}

fn App.set_criteria(edit self, criteria: Criteria) {
  if criteria == @criteria { return }
  @found = Frozen.of(find_stretches(@hole(), criteria))
  @criteria = criteria
}

// Returns false, and changes nothing, unless the text is a value in the field's range.
pub fn App.set_from_text(edit self, field: Field, text: Str) -> Bool {
  value = field.parse(text) else return false
  (lowest, highest) = @range_of(field)
  if not lowest <= value <= highest { return false }
  @set(field, value)
  true
}

// Stepping stops at the ends of the field's range.
pub fn App.step(edit self, field: Field, steps: Int) {
  (lowest, highest) = @range_of(field)
  @set(field, (@value_of(field) + steps * field.step).clamp(lowest, highest))
}
