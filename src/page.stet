// The page that lists the picks, and below them the composite's rock types.
import extra/term_ui as ui
import extra/tui { Frame, Run, Style }
import ./app { App }
import ./composite { Composite }
import ./figures
import ./holes { have_hole_column }
import ./units { meters }
import ./wording

pub const key_hints = "↑↓ choose or scroll  Enter show  x remove  s save  Esc close  ? help  q quit"

// The composite's line, its missing core and the headings.
const heading_rows = 3

// These fit the narrowest screen. A longer name goes on to more lines, so that none is cut off.
const max_hole_width = 28
const rock_width = 64
const length_width = 13

const name_column = 2

// `pick` is a position among the picks, or their count in the lines below them. A pick's `text` is
// a part of its hole's name, and its figures are only worked out when they're drawn.
data Line { pick: Size, text: Text, has_figures: Bool = false }

// `top` is the first of the `rows` lines that are on the screen.
pub type Page {
  lines: Frozen<List<Line>>,
  count: Size,
  hole_width: Size,
  chosen: Size = 0,
  top: Size = 0,
  rows: Size = 1,
}

pub fn Page.new(composite: Composite) -> Page {
  count = composite.picks.list.size
  names = composite.holes.value.map(hole => wrapped(hole.name, max_hole_width))
  var lines = List<Line>(), hole_width = "Hole".size
  for at, pick in composite.picks.list {
    for part, text in names[pick.hole] {
      lines.push(Line { pick: at, text, has_figures: part == 0 })
      hole_width = max(hole_width, tui.display_width(text))
    }
  }

  for text in closing_lines(composite) { lines.push(Line { pick: count, text }) }
  Page { lines: Frozen.of(lines), count, hole_width }
}

fn closing_lines(composite: Composite) -> List<Text> {
  if composite.is_empty() {
    return ["Nothing is picked. In the strips, c adds what's between the cursors."]
  }

  rocks = wording.with_unlogged_rock(composite.rocks(), composite.blend.length())
  var lines: List<Text> = ["", "Rock types, by drilled length"]
  for entry in rocks { lines += rock_lines(entry.rock, entry.length) }
  lines
}

fn rock_lines(rock: Str, length: Int) -> List<Text> {
  var lines = List<Text>()
  for part, text in wrapped(rock, rock_width) {
    figure = if part == 0 { "{meters(length)} m" } else { "" }
    lines.push("{figure.pad_start(length_width)} {text}")
  }

  lines
}

// Returns at least one line, even for an empty name.
fn wrapped(name: Str, width: Size) -> List<Text> {
  if name.is_empty() { return [""] }
  tui.wrap([Run { text: name }], width)
    .map(runs => Text(runs.map(run => run.text).join("").trim_end()))
}

// It takes up `rows` of the screen.
pub fn Page.show(edit self, composite: Composite, rows: Size) {
  if @rows != rows - heading_rows {
    @rows = rows - heading_rows
    @choose(@chosen)
  }

  blend = composite.blend
  ui.label(wording.headline(composite), style: Style { bold: true })
  ui.label(
    "{meters(blend.lost)} m lost, {meters(blend.unassayed)} m not assayed, "
      + "{meters(blend.unlogged)} m unlogged"
  )
  ui.canvas((edit frame) => @draw(edit frame, composite))
}

fn Page.draw(self, edit frame: Frame, composite: Composite) {
  hole_heading = if have_hole_column(composite.holes.value) { "Hole" } else { "" }
  headings =
    hole_heading.pad_end(@hole_width) + in_columns(["From m", "To m", "Sampled m", "Cu %", "kg"])
  frame.put(name_column, 0, headings, Style { underline: true })

  for at, line in @lines.value[@top..].first_items(@rows) {
    row = at + 1
    is_chosen = line.pick == @chosen and line.pick < @count
    style = if is_chosen { Style { color: :green, bold: true } } else { Style {} }
    if is_chosen { frame.put(0, row, ">", style) }
    frame.put(name_column, row, line.text, style)
    if line.has_figures {
      cells = figures.of_range(composite, composite.picks.list[line.pick], wording.no_grade)
      frame.put(name_column + @hole_width, row, in_columns(cells), style)
    }
  }

  if @top > 0 { frame.put(1, 1, "↑", Style { dim: true }) }
  if @top + @rows < @lines.value.size { frame.put(1, @rows, "↓", Style { dim: true }) }
}

fn in_columns(cells: [Text]) -> Text { cells.map(cell => cell.pad_start(10)).join("") }

// Returns false once the user has closed it.
pub fn Page.handle_keys(edit self, edit app: App) -> Bool {
  if ui.is_pressed(:up) or ui.is_pressed(:char('k')) { @step_up() }
  if ui.is_pressed(:down) or ui.is_pressed(:char('j')) { @step_down() }
  if ui.is_pressed(:page_up) { @jump(-@rows) }
  if ui.is_pressed(:page_down) { @jump(@rows) }
  if ui.is_pressed(:home) { @jump(-@lines.value.size) }
  if ui.is_pressed(:end) { @jump(@lines.value.size) }
  if ui.is_pressed(:escape) { return false }

  // A pick that the user can't see is never acted on.
  if @chosen >= @count or @first_line(@chosen + 1) <= @top { return true }

  pick = app.composite.picks.list[@chosen]
  if ui.is_pressed(:char('x')) {
    app.remove_pick(pick)
    chosen = @chosen
    self = Page { ..Page.new(app.composite), top: @top, rows: @rows }
    @choose(min(chosen, @last_pick()))
  } else if ui.is_pressed(:enter) {
    app.show_pick(pick)
    return false
  }

  true
}

fn Page.last_pick(self) -> Size { max(@count - 1, 0) }

fn Page.first_line(self, pick: Size) -> Size {
  @lines.value.partition_point(line => line.pick < pick)
}

fn Page.scroll_to(edit self, top: Int) { @top = top.clamp(0, max(@lines.value.size - @rows, 0)) }

// Scrolls as little as it can to show the pick, or to fill the screen with it if it's taller.
fn Page.choose(edit self, pick: Size) {
  @chosen = pick
  (at_top, at_bottom) = (@first_line(pick), @first_line(pick + 1) - @rows)
  @scroll_to(@top.clamp(min(at_top, at_bottom), max(at_top, at_bottom)))
}

fn Page.step_up(edit self) {
  if @chosen > 0 and @first_line(@chosen) >= @top {
    @choose(@chosen - 1)
  } else {
    @scroll_to(@top - 1)
  }
}

// After the last pick, this goes on through the rock types.
fn Page.step_down(edit self) {
  if @chosen < @last_pick() and @first_line(@chosen + 1) <= @top + @rows {
    @choose(@chosen + 1)
  } else {
    @scroll_to(@top + 1)
  }
}

// Scrolls by this many lines, and takes the choice along.
fn Page.jump(edit self, lines: Int) {
  @scroll_to(@top + lines)
  shown = @lines.value[@top..].first_items(@rows)
  @chosen = min((@chosen + lines).clamp(shown[0].pick, shown[shown.size - 1].pick), @last_pick())
}
