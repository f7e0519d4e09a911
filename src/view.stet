// What the screen shows, and what each key does.
import extra/term_ui as ui
import extra/tui { Run, Style }
import ./app { App }
import ./bags { BagLength }
import ./fields { Field }
import ./help
import ./page { Page }
import ./prompt { Prompt }
import ./saving { ListFile, Saver }
import ./strips
import ./summary
import ./units { meters, percent }

const min_columns = 80
const min_rows = 16

// The rows that aren't bands or the summary: the title, the criteria, the headings and the bottom
// line.
const other_rows = 4

const key_hints = "↑↓ move  Tab A/B  +- zoom  n stretch  g l w criteria  [ ] hole  ? help  q quit"

const unsaved_warning =
  "There are unsaved picks. Press q again to quit, or any other key to go back."

const warning_style = Style { color: :red, bold: true }

// What has the keys.
type Mode = browsing | prompting(Prompt) | naming_file(Text) | reading_help

// While the page of picks is open, it takes the place of the strips. A notice takes that of the key
// hints, until the next key.
pub type Screen {
  app: App,
  saver: Saver,
  page: Page? = none,
  mode: Mode = :browsing,
  notice: Run? = none,
  is_warning: Bool = false,  // whether the last key was a q that found unsaved picks
}

// `loaded` is the file that the app's picks were loaded from.
pub fn Screen.new(
  take app: App,
  take loaded: ListFile? = none,
  bag_length: BagLength? = none,
) -> Screen {
  var saver = Saver.new(bag_length)
  if take loaded is some(file) { saver.remember(file, app.composite) }
  Screen { app, saver }
}

// This runs again after every key.
pub fn Screen.show(edit self) {
  ui.with_size((columns, rows) => {
    if columns < min_columns or rows < min_rows {
      if @is_warning { return ui.text(unsaved_warning, style: warning_style) }
      return ui.text(
        "The strip log needs {min_columns} columns and {min_rows} rows. Enlarge the terminal, or press q."
      )
    }

    @app.follow_cursor(rows - other_rows - summary.rows(@app))
    if edit @page is some(open) { open.show(@app.composite, rows - 1) } else { show_strips(@app) }
    if @is_warning { return ui.label(unsaved_warning, style: warning_style) }
    match edit @mode {
      :browsing => @browse()
      :prompting(open) => if not open.show(edit @app) { @mode = :browsing }
      :naming_file(typed) => {
        if prompt.ask_for_name(edit typed, @saver.last_name) is some(name) {
          @mode = :browsing
          @save_as(name)
        }

        if ui.is_pressed(:escape) { @mode = :browsing }
      }
      :reading_help => {
        ui.label("")
        if not help.show() { @mode = :browsing }
      }
    }
  })

  if @is_warning {
    @answer_warning()
  } else if ui.is_pressed(:char('q')) {
    if @saver.is_up_to_date(@app.composite) { ui.quit() } else { @is_warning = true }
  }
}

fn Screen.answer_warning(edit self) {
  ui.intercept_keys(event => {
    match event {
      :key(:char('c'), :ctrl) => return false  // The event loop quits.
      :key(:char('q'), :plain) => ui.quit()
      else => @is_warning = false
    }

    true
  })
}

fn Screen.browse(edit self) {
  if @notice is some(notice) {
    ui.label(notice.text, style: notice.style)
    ui.intercept_keys(_ => {
      @notice = none
      false
    })
  } else {
    ui.label(if @page is none { key_hints } else { page.key_hints }, style: Style { dim: true })
  }

  if ui.is_pressed(:char('s')) { @mode = :naming_file("") }
  if ui.is_pressed(:char('?')) { @mode = :reading_help }
  if edit @page is some(open) {
    if not open.handle_keys(edit @app) { @page = none }
    return
  }

  handle_keys(edit @app)
  if ui.is_pressed(:char('v')) { @page = Page.new(@app.composite) }
  for field in Field.all {
    if ui.is_pressed(:char(field.key)) { @mode = :prompting(Prompt.new(field, @app)) }
  }
}

fn Screen.save_as(edit self, name: Str) {
  @saver.save(name, @app.composite) catch problem {
    // The reason comes first, since a long name is cut off.
    @notice = Run { text: "Not saved: {problem.message} ({name})", style: Style { color: :red } }
    return
  }

  counts = @saver.describe(@app.composite)
  @notice = Run { text: "Saved {counts} to {name}", style: Style { color: :green } }
}

fn show_strips(app: App) {
  title_line(app)
  criteria_line(app)
  ui.canvas((edit frame) => strips.draw(edit frame, app))
  summary.show(app)
}

fn title_line(app: App) {
  hole = app.hole()
  name = if hole.has_name() { hole.name } else { "Drill core" }
  place = if app.hole_count() > 1 { " ({app.hole_index + 1} of {app.hole_count()})" } else { "" }
  depths = "{meters(hole.span.top)}–{meters(hole.span.bottom)} m"
  ui.label("{name}{place}  {depths}  1 row = {meters(app.viewport.scale())} m", style: Style {
    bold: true,
  })
}

fn criteria_line(app: App) {
  count = app.stretches().size.with_noun("stretch", "stretches")
  grade = "grade ≥ {percent(app.criteria.grade)}%"
  length = "length ≥ {meters(app.criteria.min_length)} m"
  waste = "waste run ≤ {meters(app.criteria.max_waste)} m"
  ui.label("{count} with {grade}, {length}, {waste}", style: Style { color: :yellow })
}

fn handle_keys(edit app: App) {
  if ui.is_pressed(:up) or ui.is_pressed(:char('k')) { app.move_rows(:up, 1) }
  if ui.is_pressed(:down) or ui.is_pressed(:char('j')) { app.move_rows(:down, 1) }
  if ui.is_pressed(:page_up) { app.move_rows(:up, app.viewport.rows) }
  if ui.is_pressed(:page_down) { app.move_rows(:down, app.viewport.rows) }
  if ui.is_pressed(:left) { app.move_to_boundary(:up) }
  if ui.is_pressed(:right) { app.move_to_boundary(:down) }
  if ui.is_pressed(:home) { app.move_to_end(:up) }
  if ui.is_pressed(:end) { app.move_to_end(:down) }
  if ui.is_pressed(:tab) or ui.is_pressed(:char(' ')) { app.switch_cursor() }
  if ui.is_pressed(:char('n')) { app.select_stretch(:down) }
  if ui.is_pressed(:char('p')) { app.select_stretch(:up) }
  if ui.is_pressed(:char(']')) { app.change_hole(1) }
  if ui.is_pressed(:char('[')) { app.change_hole(-1) }
  if ui.is_pressed(:char('c')) { app.add_pick(app.between_cursors()) }
  if ui.is_pressed(:char('x')) { app.remove_pick(app.between_cursors()) }

  if ui.is_pressed(:char('+')) or ui.is_pressed(:char('=')) { app.zoom_in() }
  if ui.is_pressed(:char('-')) { app.zoom_out() }
  if ui.is_pressed(:char('f')) { app.fit_hole() }
  if ui.is_pressed(:char('z')) { app.fit_cursors() }
}
