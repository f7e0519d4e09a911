// What the screen shows, and what each key does.
import extra/term_ui as ui
import extra/tui { Run, Style }
import ./app { App }
import ./bags { BagLength }
import ./fields { Field }
import ./help
import ./page { Page }
import ./prompt { NamePrompt, Prompt }
import ./saving { ListFile, Saver }
import ./strips
import ./summary
import ./units { meters, percent }
import ./warning
import ./wording

const min_columns = 80
const min_rows = 16

// The rows that aren't bands or the summary: the title, the criteria, the headings and the bottom
// line.
const other_rows = 4

const key_hints = "↑↓ move  Tab A/B  +- zoom  n stretch  g l w criteria  [ ] hole  ? help  q quit"

// Something that's open over the strips.
type Layer = picks(Page) | field(Prompt) | file_name(NamePrompt) | help | warning

// `layers` says who has the keys. They're in the order that they were opened, and the last has the
// keys and the bottom line until it closes. With none, the strips have them. A notice takes the
// place of the key hints, until the next key.
pub type Screen { app: App, saver: Saver, layers: List<Layer> = [], notice: Run? = none }

// `loaded` is the file that the app's picks were loaded from.
pub fn Screen.new(take app: App, take loaded: ListFile?, bag_length: BagLength?) -> Screen {
  var saver = Saver.new(bag_length)
  if take loaded is some(file) { saver.remember(file, app.composite) }
  Screen { app, saver }
}

// This runs again after every key.
pub fn Screen.show(edit self) {
  ui.with_size((columns, rows) => {
    has_room = columns >= min_columns and rows >= min_rows
    if has_room { @show_body(rows) }

    // Without room, the other layers wait as they are, but the user can still quit.
    if has_room or @layers.last() is some(:warning) { @run_top_layer() } else { ask_for_room() }
  })

  if ui.is_pressed(:char('q')) { @quit_or_warn() }
}

fn ask_for_room() {
  ui.text(
    "The strip log needs {min_columns} columns and {min_rows} rows. Enlarge the terminal, or press q."
  )
}

// Draws all but the bottom line. While the page of picks is open, it takes the place of the strips.
fn Screen.show_body(edit self, rows: Size) {
  @app.follow_cursor(rows - other_rows - summary.rows(@app))
  if edit @layers.first() is some(:picks(open)) {
    open.show(@app.composite, rows - 1)
  } else {
    show_strips(@app)
  }
}

// Gives the keys and the bottom line to the last layer, or else to the strips.
fn Screen.run_top_layer(edit self) {
  edit top = @layers.last() else return @browse_strips()
  match edit top {
    :picks(open) => {
      if not open.handle_keys(edit @app) { @close() }
      @browse(page.key_hints)
    }
    :field(open) => if not open.show(edit @app) { @close() }
    :file_name(open) => match open.show() {
      :still_open => {}
      :canceled => @close()
      :named(name) => {
        @close()
        @save_as(name)
      }
    }
    :help => if not help.show() { @close() }
    :warning => if not warning.show() { @close() }
  }
}

fn Screen.close(edit self) { _ = @layers.pop() }

fn Screen.browse_strips(edit self) {
  @browse(key_hints)
  handle_keys(edit @app)
  if ui.is_pressed(:char('v')) { @layers.push(:picks(Page.new(@app.composite))) }
  for field in Field.all {
    if ui.is_pressed(:char(field.key)) { @layers.push(:field(Prompt.new(field, @app))) }
  }
}

// The bottom line and the keys that the strips and the page have in common.
fn Screen.browse(edit self, hints: Str) {
  if @notice is some(notice) {
    ui.label(notice.text, style: notice.style)
    ui.intercept_keys(_ => {
      @notice = none
      false
    })
  } else {
    ui.label(hints, style: Style { dim: true })
  }

  if ui.is_pressed(:char('s')) { @layers.push(:file_name(NamePrompt.new(@saver.last_name))) }
  if ui.is_pressed(:char('?')) { @layers.push(:help) }
}

fn Screen.quit_or_warn(edit self) {
  if @saver.is_up_to_date(@app.composite) { ui.quit() } else { @layers.push(:warning) }
}

fn Screen.save_as(edit self, name: Str) {
  counts = @saver.save(name, @app.composite) catch error {
    @notice = Run { text: wording.not_saved(error, name), style: Style { color: :red } }
    return
  }

  @notice = Run { text: wording.saved(counts, name), style: Style { color: :green } }
}

fn show_strips(app: App) {
  title_line(app)
  criteria_line(app)
  ui.canvas((edit frame) => strips.draw(edit frame, app))
  summary.show(app)
}

fn title_line(app: App) {
  hole = app.hole()
  name = if hole.has_name() { hole.name } else { "Drill core" }
  place = if app.hole_count() > 1 { " ({app.hole_index + 1} of {app.hole_count()})" } else { "" }
  depths = "{meters(hole.span.top)}–{meters(hole.span.bottom)} m"
  ui.label("{name}{place}  {depths}  1 row = {meters(app.viewport.scale())} m", style: Style {
    bold: true,
  })
}

fn criteria_line(app: App) {
  count = app.stretches().size.with_noun("stretch", "stretches")
  grade = "grade ≥ {percent(app.criteria.grade)}%"
  length = "length ≥ {meters(app.criteria.min_length)} m"
  waste = "waste run ≤ {meters(app.criteria.max_waste)} m"
  ui.label("{count} with {grade}, {length}, {waste}", style: Style { color: :yellow })
}

fn handle_keys(edit app: App) {
  if ui.is_pressed(:up) or ui.is_pressed(:char('k')) { app.move_rows(:up, 1) }
  if ui.is_pressed(:down) or ui.is_pressed(:char('j')) { app.move_rows(:down, 1) }
  if ui.is_pressed(:page_up) { app.move_rows(:up, app.viewport.rows) }
  if ui.is_pressed(:page_down) { app.move_rows(:down, app.viewport.rows) }
  if ui.is_pressed(:left) { app.move_to_boundary(:up) }
  if ui.is_pressed(:right) { app.move_to_boundary(:down) }
  if ui.is_pressed(:home) { app.move_to_end(:up) }
  if ui.is_pressed(:end) { app.move_to_end(:down) }
  if ui.is_pressed(:tab) or ui.is_pressed(:char(' ')) { app.switch_cursor() }
  if ui.is_pressed(:char('n')) { app.select_stretch(:down) }
  if ui.is_pressed(:char('p')) { app.select_stretch(:up) }
  if ui.is_pressed(:char(']')) { app.change_hole(1) }
  if ui.is_pressed(:char('[')) { app.change_hole(-1) }
  if ui.is_pressed(:char('c')) { app.add_pick(app.between_cursors()) }
  if ui.is_pressed(:char('x')) { app.remove_pick(app.between_cursors()) }

  if ui.is_pressed(:char('+')) or ui.is_pressed(:char('=')) { app.zoom_in() }
  if ui.is_pressed(:char('-')) { app.zoom_out() }
  if ui.is_pressed(:char('f')) { app.fit_hole() }
  if ui.is_pressed(:char('z')) { app.fit_cursors() }
}
