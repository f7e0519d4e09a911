// What the user is looking at, and what they can do to it. This module draws nothing.
import ./cursors { Cursors, Direction }
import ./holes { Hole }
import ./units { Grade }
import ./viewport { Viewport }

// The state is copied at every key, so whatever grows with the data is frozen.
pub type App {
  holes: Frozen<List<Hole>>,
  hole_index: Size = 0,
  rock_numbers: Frozen<Map<Text, Size>>,
  pub readonly viewport: Viewport,
  pub readonly cursors: Cursors,
  pub readonly full_bar: Grade,  // the grade that fills the copper strip
}

pub fn App.new(take holes: List<Hole>) -> App {
  require holes.size > 0

  App {
    rock_numbers: Frozen.of(number_rocks(holes)),
    viewport: Viewport.new(holes[0].span),
    cursors: Cursors.around(holes[0].span),
    full_bar: full_bar_for(holes[0]),
    holes: Frozen.of(holes),
  }
}

fn number_rocks(holes: [Hole]) -> Map<Text, Size> {
  var numbers = Map<Text, Size>()
  for hole in holes {
    for interval in hole.rocks.intervals {
      if interval.value is some(rock) and not numbers.has(rock) { numbers.put(rock, numbers.size) }
    }
  }

  numbers
}

// Returns a round grade that's at least three times the hole's mean. Going by its highest grade
// would let one rich vein flatten all the other bars.
fn full_bar_for(hole: Hole) -> Grade {
  mean = hole.blend(hole.span).grade() else 0
  round_grades: [Grade; 7] = [2000, 5000, 10_000, 20_000, 50_000, 100_000, 200_000]
  round_grades.first_where(grade => grade >= 3 * mean) else units.max_grade
}

pub fn App.hole(self) -> read Hole { @holes.value[@hole_index] }

// A rock type has the same number in every hole.
pub fn App.rock_number(self, rock: Str) -> Size {
  @rock_numbers.value.get(rock) else panic("every rock type was numbered")
}

// Call this after each key and each resize, to keep the active cursor on the screen.
pub fn App.follow_cursor(edit self, rows: Size) { @viewport.follow(@cursors.depth(), rows) }

pub fn App.switch_cursor(edit self) { @cursors.switch() }

pub fn App.move_rows(edit self, direction: Direction, rows: Size) {
  @cursors.move_to(
    cursors.rows_from(@cursors.depth(), direction, rows, @viewport.scale(), @hole().span)
  )
}

pub fn App.move_to_boundary(edit self, direction: Direction) {
  @cursors.move_to(cursors.boundary_from(@cursors.depth(), direction, @hole()))
}

pub fn App.move_to_end(edit self, direction: Direction) {
  span = @hole().span
  @cursors.move_to(if direction is :up { span.top } else { span.bottom })
}

pub fn App.zoom_in(edit self) { @viewport.zoom_in(@cursors.depth()) }

pub fn App.zoom_out(edit self) { @viewport.zoom_out(@cursors.depth()) }

pub fn App.fit_hole(edit self) { @viewport.fit_hole() }

pub fn App.fit_cursors(edit self) { @viewport.fit_span(@cursors.span()) }
