// The lines below the strips, which give the blend between the cursors and that of the composite.
import extra/term_ui as ui
import extra/tui { Run, Style }
import ./app { App }
import ./spans { Span }
import ./units { meters }
import ./wording

pub fn rows(app: App) -> Size {
  if app.composite.is_empty() { 4 } else { 5 }
}

pub fn show(app: App) {
  span = app.cursors.span()
  blend = app.hole().blend(span)

  ui.separator()
  ui.styled_text(
    runs: [
      Run { text: "A {meters(app.cursors.a)}", style: Style { reverse: app.cursors.active is :a } },
      Run { text: " to " },
      Run { text: "B {meters(app.cursors.b)}", style: Style { reverse: app.cursors.active is :b } },
      Run { text: "  {meters(span.length())} m blends to " },
      Run { text: wording.grade_of(blend), style: Style { bold: true } },
      Run { text: stretch_note(app), style: Style { color: :yellow } },
    ],
    wraps: false,
  )
  ui.label(length_list([
    ("sampled", blend.sampled),
    ("lost", blend.lost),
    ("not assayed", blend.unassayed),
    ("unlogged", blend.unlogged),
  ]))
  ui.label(rock_list(app, span))
  if not app.composite.is_empty() {
    ui.label(wording.headline(app.composite), style: Style { color: :cyan })
  }
}

fn stretch_note(app: App) -> Text {
  selected = app.selected_stretch() else return ""
  "  #{selected + 1}, waste run {meters(app.stretches()[selected].longest_waste)} m"
}

fn rock_list(app: App, span: Span) -> Text {
  rocks = wording.with_unlogged_rock(app.hole().rocks_in(span), span.length())
  length_list(rocks.map(entry => (entry.rock[..], entry.length)))
}

// Leaves out the lengths that are zero.
fn length_list(lengths: [(Str, Int)]) -> Text {
  lengths
    .filter(((_, length)) => length > 0)
    .map(((name, length)) => "{meters(length)} m {name}")
    .join(", ")
}
