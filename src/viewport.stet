// Which depths each row of the screen stands for.
import ./spans { Span }
import ./units { Depth, max_depth }

// Centimeters to a row.
pub type Scale = Int where 1 <= it <= 5_000_000

// The last is large enough to put any hole in one row.
const scales: List<Scale> = [
  1, 2, 5, 10, 20, 50, 100, 200, 500, 1000, 2000, 5000, 10_000, 20_000, 50_000, 100_000, 200_000,
  500_000, 1_000_000, 5_000_000,
]

type RowCount = Size where it >= 1

// `zoom` is a position in `scales`, or none to fit the whole hole. `first_band` is the band in the
// top row.
pub type Viewport {
  pub readonly hole: Span,
  pub readonly rows: RowCount = 1,
  zoom: Size? = none,
  first_band: Int = 0,
}

// Bands are counted from the collar, so that they begin at round depths and scrolling never
// changes what's merged. The last one holds the hole's bottom, even if that leaves it empty.
fn band(hole: Span, scale: Scale, number: Int) -> Span? {
  if number < hole.top / scale or number > hole.bottom / scale { return none }
  Span { top: max(number * scale, hole.top), bottom: min((number + 1) * scale, hole.bottom) }
}

pub fn Viewport.new(hole: Span) -> Viewport { Viewport { hole } }

pub fn Viewport.scale(self) -> Scale { scales[@level()] }

// It's never coarser than fits the whole hole, even if the screen has grown since the last zoom.
fn Viewport.level(self) -> Size {
  fitting = @fitting_level()
  min(@zoom else fitting, fitting)
}

fn Viewport.fitting_level(self) -> Size {
  scales.find_where(scale => @hole.bottom / scale - @hole.top / scale < @rows)
    else panic("the last scale is more than {max_depth}")
}

// Returns none for a row below the end of the hole.
pub fn Viewport.span_of(self, row: Int) -> Span? { band(@hole, @scale(), @first_band + row) }

// The result is off the screen if the depth is.
pub fn Viewport.row_of(self, depth: Depth) -> Int { depth / @scale() - @first_band }

// However it's zoomed or scrolled, each centimeter of the hole is in its own row and no other.
pub proof fn rows_cover_the_hole(viewport: Viewport, depth: Depth, row: Int) {
  require viewport.hole.top <= depth < viewport.hole.bottom
  claim if viewport.row_of(depth) returns own_row and viewport.span_of(row) returns shown {
    (shown is some(span) and span.top <= depth < span.bottom) == (row == own_row)
  }
}

// Takes the screen's height, and scrolls as little as it can to show `depth`.
pub fn Viewport.follow(edit self, depth: Depth, rows: RowCount) {
  // The top row is in the hole, and all of the hole is on the screen unless the user zoomed in.
  claim @row_of(@hole.top) <= 0 <= @row_of(@hole.bottom)
  claim if @zoom is none { @row_of(@hole.top) == 0 and @row_of(@hole.bottom) < rows }

  @rows = rows
  scale = @scale()
  showing_depth = @first_band.clamp(depth / scale - rows + 1, depth / scale)
  @first_band = max(min(showing_depth, @hole.bottom / scale - rows + 1), @hole.top / scale)
}

pub fn Viewport.center(edit self, depth: Depth) { @put_in_row(depth, @rows / 2) }

// Zooming keeps `anchor` in its row, where the ends of the hole allow.
pub fn Viewport.zoom_in(edit self, anchor: Depth) {
  claim @scale() < old @scale() or @scale() == 1

  if @level() > 0 { @set_level(@level() - 1, anchor) }
}

pub fn Viewport.zoom_out(edit self, anchor: Depth) {
  // It never zooms in, and only stops once all of the hole is on the screen.
  claim @scale() >= old @scale()
  claim @scale() > old @scale() or @row_of(@hole.top) == 0 and @row_of(@hole.bottom) < @rows

  @set_level(@level() + 1, anchor)
}

pub fn Viewport.fit_hole(edit self) { @set_level(@fitting_level(), @hole.top) }

// Chooses the finest scale that shows all of `span`, with a row to spare at each end.
pub fn Viewport.fit_span(edit self, span: Span) {
  level = scales.find_where(scale => span.bottom / scale - span.top / scale + 2 < @rows)
  @set_level(level else @fitting_level(), span.top)
  @center((span.top + span.bottom) / 2)
}

fn Viewport.set_level(edit self, level: Size, anchor: Depth) {
  row = @row_of(anchor)
  @zoom = if level < @fitting_level() { level } else { none }
  @put_in_row(anchor, row)
}

fn Viewport.put_in_row(edit self, depth: Depth, row: Int) {
  @first_band = depth / @scale() - row
  @follow(depth, @rows)
}
