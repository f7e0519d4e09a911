// The page that explains the keys and the marks.
import extra/term_ui as ui
import extra/tui { Style }

const keys = [
  ("↑ ↓  k j", "move the cursor a row (also Page Up, Page Down, Home, End)"),
  ("← →", "move it to the boundary above or below, in any table"),
  ("Tab  Space", "switch between cursors A and B"),
  ("a  b", "type a cursor's depth"),
  ("n  p", "put the cursors around the next or previous stretch"),
  ("+  -", "zoom in or out"),
  ("z  f", "fit the cursors, or the whole hole"),
  ("g  l  w", "change the grade, minimum length or waste limit"),
  ("[  ]", "open the previous or next hole"),
  ("c  x", "add what's between the cursors to the composite, or remove it"),
  ("v", "list the picks: ↑ ↓ choose, x removes, Enter shows, Esc closes"),
  ("s", "save the list of picks"),
]

const marks = [
  ("Depth ●", "some of the row is picked for the composite"),
  ("Rock +", "the longest rock type in the row, but it doesn't fill the row"),
  ("Lost █▌", "the share that was lost, spread evenly over each drill run"),
  ("Lost ??", "the share that the recovery table doesn't cover"),
  ("Cu *", "some of the row's core wasn't assayed"),
  ("Cu »", "the grade is beyond the end of the strip"),
  ("┌ └  ├", "a stretch, or several that share a row"),
  ("#1 6.00 m", "a stretch's number, its sampled length and its grade"),
]

// Returns false once the user has closed it.
pub fn show() -> Bool {
  var is_open = true
  ui.label("")  // The bottom line is kept, so that what's behind the dialog doesn't move.
  ui.dialog("help", "Keys and marks (Esc closes)", width: :fixed(78), () => {
    show_entries(keys)
    ui.separator()
    show_entries(marks)
    if ui.is_pressed(:escape) or ui.is_pressed(:char('?')) or ui.is_pressed(:char('q')) {
      is_open = false
    }
  })

  is_open
}

fn show_entries(entries: [(Str, Str)]) {
  for (name, meaning) in entries {
    ui.row(() => {
      ui.label(name, style: Style { bold: true }, width: :fixed(12))
      ui.label(meaning)
    })
  }
}
