// The bottom line while a field is being changed, or a file is being named.
import extra/term_ui as ui
import extra/tui { Style }
import ./app { App }
import ./cursors { Cursor }
import ./fields { Field }

// Escape puts back the `original` value, and the cursor that was `active`.
pub type Prompt {
  field: Field,
  original: Int,
  active: Cursor,
  typed: Text = "",
  was_refused: Bool = false,
}

pub fn Prompt.new(field: Field, app: App) -> Prompt {
  Prompt { field, original: app.value_of(field), active: app.cursors.active }
}

// Returns false once the user has closed it.
pub fn Prompt.show(edit self, edit app: App) -> Bool {
  var is_open = true
  ui.row(gap: 1, () => {
    ui.label("{@field.title} {@field.format(app.value_of(@field))} →", style: Style { bold: true })
    if ui.text_input("value", edit @typed, width: :fixed(9)) {
      @was_refused = not @typed.is_blank() and not app.set_from_text(@field, @typed)
      is_open = @was_refused
    }

    @show_hint(app)
  })

  for (key, steps) in [(tui.Key.up, 1), (tui.Key.down, -1)] {
    if ui.is_pressed(key) {
      // A cursor moves the way that the arrow points, and up the hole is a smaller depth.
      app.step(@field, if @field is :cursor_a | :cursor_b { -steps } else { steps })
      (@typed, @was_refused) = ("", false)
    }
  }

  if ui.is_pressed(:escape) {
    app.set(@field, @original)
    if app.cursors.active != @active { app.switch_cursor() }
    is_open = false
  }

  is_open
}

fn Prompt.show_hint(self, app: App) {
  if not @was_refused {
    return ui.label("type or ↑↓, Enter keeps, Esc undoes", style: Style { dim: true })
  }

  (lowest, highest) = app.range_of(@field)
  ui.label("enter {@field.format(lowest)} to {@field.format(highest)}", style: Style {
    color: :red,
  })
}

// `offered` is the name that Enter takes if nothing is typed.
pub type NamePrompt { offered: Text, typed: Text = "" }

pub type NameAnswer = still_open | canceled | named(Text)

pub fn NamePrompt.new(offered: Str) -> NamePrompt { NamePrompt { offered } }

pub fn NamePrompt.show(edit self) -> NameAnswer {
  var answer: NameAnswer = :still_open
  ui.row(gap: 1, () => {
    ui.label("Save the list as", style: Style { bold: true })
    if ui.text_input("name", edit @typed, placeholder: @offered) {
      answer = :named(if @typed.is_blank() { @offered } else { @typed.trim() })
    }

    ui.label("Enter saves, Esc cancels", style: Style { dim: true })
  })

  if ui.is_pressed(:escape) { :canceled } else { answer }
}
