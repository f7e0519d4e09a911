// Draws the strips. Each row merges all that lies in its band of depths.
import extra/tui { Frame, Style }
import ./app { App }
import ./blends { Blend }
import ./cursors { Cursor }
import ./holes { RockLength }
import ./outlines { Outline, outline_of }
import ./picks { Pick }
import ./spans { Span }
import ./units { Depth, Grade, meters, percent }

const depth_width = 8
const swatch_width = 6
const lost_width = 6
const grade_width = 7
const label_width = 22

const muted = Style { dim: true }
const ore = Style { color: :yellow }
const poor = Style { color: :blue }
const outlined = Style { color: :yellow, bold: true }
const selected = Style { color: :green, bold: true }
const picked = Style { color: :cyan }

// The column where each part begins, and the widths that grow with the screen.
data Layout {
  depth: Int,
  swatch: Int,
  rock: Int,
  rock_width: Size,
  lost: Int,
  grade: Int,
  bar: Int,
  bar_width: Size,
}

// `columns` is at least 80.
fn Layout.new(columns: Size) -> Layout {
  depth = 2
  swatch = depth + depth_width + 1
  rock = swatch + swatch_width + 1
  rock_width = min(columns / 6, 28)
  lost = rock + rock_width + 1
  grade = lost + lost_width + 2
  bar = grade + grade_width + 1
  Layout {
    depth,
    swatch,
    rock,
    rock_width,
    lost,
    grade,
    bar,
    bar_width: columns - bar - label_width,
  }
}

// The frame has a row for the headings, and then the viewport's rows.
pub fn draw(edit frame: Frame, app: App) {
  layout = Layout.new(frame.columns)
  draw_headings(edit frame, layout, app.full_bar)
  draw_cursor(edit frame, 0, :a, app.cursors.a, app)
  draw_cursor(edit frame, 1, :b, app.cursors.b, app)

  var rock_above: MainRock? = none
  for band in 0..app.viewport.rows {
    row = band + 1
    span = app.viewport.span_of(band) else break
    is_selected = span.overlap(app.cursors.span()) > 0
    depth_style = if is_selected { selected } else { muted }
    frame.put(layout.depth, row, meters(span.top).pad_start(depth_width), depth_style)
    if span.length() == 0 {
      frame.put(layout.swatch, row, "end of hole", muted)
      break
    }

    if app.composite.picks.overlap(Pick { hole: app.hole_index, span }) {
      frame.put(layout.swatch - 1, row, "●", picked)
    }

    rocks = app.hole().rocks_in(span)
    draw_swatch(edit frame, layout.swatch, row, rocks, span, app)

    // A blank means the same rock as above. Different names can look alike once they're cut to fit.
    rock = main_rock(rocks, span)
    if band == 0 or rock != rock_above {
      frame.put(layout.rock, row, rock_name(rock, layout.rock_width), Style { dim: rock is none })
    }

    rock_above = rock

    blend = app.hole().blend(span)
    draw_loss(edit frame, layout.lost, row, blend)
    draw_grade(edit frame, layout, row, blend, app)
    if outline_of(app.stretches(), span, is_top_row: band == 0) is some(outline) {
      draw_outline(edit frame, layout, row, outline)
    }
  }
}

fn draw_headings(edit frame: Frame, layout: Layout, full_bar: Grade) {
  style = Style { underline: true }
  frame.put(layout.depth, 0, "Depth m".pad_start(depth_width), style)
  frame.put(layout.swatch, 0, "Rock".pad_end(swatch_width + 1 + layout.rock_width), style)
  frame.put(layout.lost, 0, "Lost".pad_end(lost_width), style)
  frame.put(layout.grade, 0, "Cu %".pad_start(grade_width), style)
  axis_end = percent(full_bar).without_trailing_zeros()
  frame.put(layout.bar, 0, "0" + "{axis_end}%".pad_start(layout.bar_width - 1), style)
  frame.put(layout.bar + layout.bar_width + 2, 0, "Stretch (sampled m)", style)
}

// A cursor that's off the screen leaves an arrow at that edge.
fn draw_cursor(edit frame: Frame, column: Int, cursor: Cursor, depth: Depth, app: App) {
  band = app.viewport.row_of(depth)
  if band < 0 {
    frame.put(column, 1, "↑", selected)
  } else if band >= app.viewport.rows {
    frame.put(column, app.viewport.rows, "↓", selected)
  } else {
    frame.put(column, band + 1, cursor.letter, Style {
      ..selected,
      reverse: cursor == app.cursors.active,
    })
  }
}

// There are 11 patterns and 12 colors, so the pairs don't repeat before 132 rock types.
const rock_patterns = [".", "~", "^", "v", "+", "/", "x", "o", "=", ":", "\\"]
const rock_colors: [u8; 12] = [180, 174, 146, 108, 218, 246, 137, 73, 153, 186, 140, 209]

// Divides the swatch among the rock types by their length. What wasn't logged stays blank.
fn draw_swatch(
  edit frame: Frame,
  column: Int,
  row: Int,
  rocks: [RockLength],
  span: Span,
  app: App,
) {
  var length = 0, filled = 0
  for entry in rocks {
    length += entry.length
    end = (length * swatch_width + span.length() / 2) / span.length()
    number = app.rock_number(entry.rock)
    pattern = rock_patterns[number % rock_patterns.size]
    style = Style { color: :black, background: :numbered(rock_colors[number % rock_colors.size]) }
    frame.put(column + filled, row, pattern.repeat(end - filled), style)
    filled = end
  }
}

// The rock type that has the most length in a row.
data MainRock { name: Text, fills_row: Bool }

fn main_rock(rocks: [RockLength], span: Span) -> MainRock? {
  longest = try rocks.first()
  MainRock { name: longest.rock, fills_row: longest.length == span.length() }
}

fn rock_name(rock: MainRock?, width: Size) -> Text {
  main = rock else return "not logged"
  if main.fills_row { return tui.truncate(main.name, width) }
  tui.truncate(main.name, width - 2) + " +"
}

// The bar is rounded up, so that no loss disappears at a coarse scale.
fn draw_loss(edit frame: Frame, column: Int, row: Int, blend: Blend) {
  unlogged_cells = (blend.unlogged * lost_width).ceil_div(blend.length())
  eighths = (blend.lost * lost_width * 8).ceil_div(blend.length())

  // When a row has both, each keeps at least a cell.
  marks = min(unlogged_cells, if eighths > 0 { lost_width - 1 } else { lost_width })
  frame.put(column, row, bar(eighths), Style { color: :red })
  frame.put(column + lost_width - marks, row, "?".repeat(marks), Style { color: :magenta })
}

fn draw_grade(edit frame: Frame, layout: Layout, row: Int, blend: Blend, app: App) {
  grade = blend.grade() else {
    frame.put(layout.grade, row, "–".pad_start(grade_width) + " " + why_no_grade(blend), muted)
    return
  }

  style = if grade >= app.criteria.grade { ore } else { poor }
  mark = if blend.unassayed > 0 { "*" } else { "" }
  frame.put(layout.grade, row, percent(grade).pad_start(grade_width) + mark, Style {})
  eighths = (grade * layout.bar_width * 8).ceil_div(app.full_bar)
  drawn = if grade > app.full_bar { "█".repeat(layout.bar_width - 1) + "»" } else { bar(eighths) }
  frame.put(layout.bar, row, drawn, style)
}

fn draw_outline(edit frame: Frame, layout: Layout, row: Int, outline: Outline) {
  frame.put(layout.grade - 1, row, outline.left, outlined)
  labeled_side = tui.truncate("{outline.right} {outline.label}", label_width)
  frame.put(layout.bar + layout.bar_width, row, labeled_side, outlined)
}

fn why_no_grade(blend: Blend) -> Str {
  if blend.unassayed > 0 { "no assay" } else if blend.unlogged > 0 { "unlogged" } else { "no core" }
}

const partial_blocks = ["", "▏", "▎", "▍", "▌", "▋", "▊", "▉"]

fn bar(eighths: Size) -> Text { "█".repeat(eighths / 8) + partial_blocks[eighths % 8] }
