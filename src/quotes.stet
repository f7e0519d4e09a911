// Two ditto marks are valid CSV, for one cell that holds all the rows between them. This finds such
// cells. Look for them before the rows are read, since they can cause other mistakes in those.
import csv
import ./csv_rows { Header }
import ./problems { Problem }

// Gives `handle` the line and the text of each cell that reaches a later line which looks like a
// row. It has a reader of its own, since such a cell may be in the header, or leave its row with
// too many cells.
pub fn each_suspect_cell(text: Str, header: Header, handle: fn(Size, Str) fails Problem) {
  // Most files have no cell that spans lines, and needn't be read twice.
  if not text.has('"') or text.split('\n').all(line => line.count("\"") % 2 == 0) { return }

  lines = text.lines()
  var reader = csv.reader(text, header.separator)

  // Text that isn't CSV is refused when the rows are read.
  while reader.next() catch _ { false } {
    var line = reader.line
    for cell in reader.row {
      // Lines are numbered from 1, so `lines[line]` is the one after the cell begins.
      last_line = line + cell.count("\n")
      if lines[line..last_line].any(later => has_depths(later, header)) {
        handle(line, cell.trim())
      }

      line = last_line
    }
  }
}

// Any number counts, even one that would be refused as a depth.
fn has_depths(line: Str, header: Header) -> Bool {
  [header.from, header.to].all(
    at => line.split(header.separator).get(at)?.trim().to_float() is not none
  )
}

pub fn swallowed_row(line: Size) -> Problem {
  Problem { message: "line {line}: a quote here seems to swallow a row" }
}
