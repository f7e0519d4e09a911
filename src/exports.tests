// Writes tables as CSV, in the many ways that a spreadsheet or a laboratory might.
import random { Rng }
import ./model { Tables, decimal, one_of }
import ./units { Depth }

pub data NamedTables { name: Text, tables: Tables }

// One hole may have no name, and its files then have no hole column.
pub fn random_holes(edit rng: Rng, length: Int) -> List<NamedTables> {
  names: List<List<Text>> = [[""], ["DH 1"], ["DH-2", "dh2"], ["7", "07", "North, old"]]
  one_of(edit rng, names).map(name => NamedTables { name, tables: Tables.random(edit rng, length) })
}

// A row as it's typed. `extra` has any cells beyond the header's.
pub data Cells { hole: Text, from: Text, to: Text, value: Text, extra: List<Text> = [] }

// A file's rows, in any order. `column` is the heading of their values.
pub data Export { column: Text, has_holes: Bool, rows: List<Cells> }

fn spelling(edit rng: Rng, units: Int, places: Int) -> Text {
  plain = decimal(units, places)
  one_of(edit rng, [plain, plain.without_trailing_zeros(), "{plain}00", "0{plain}"])
}

// A grade of 0 may be written as below any detection limit.
fn grade_spelling(edit rng: Rng, grade: Int) -> Text {
  if grade > 0 or rng.below(2) == 0 { return spelling(edit rng, grade, 4) }
  limit = one_of(edit rng, [1, 100, 5000, 1_000_000])
  "<" + " ".repeat(rng.below(3)) + spelling(edit rng, limit, 4)
}

// A run that lost nothing may be written with a stub of up to a tenth of its length.
fn core_spelling(edit rng: Rng, core: Int, drilled: Int) -> Text {
  stub = if core == drilled { rng.below(drilled / 10 + 1) } else { 0 }
  spelling(edit rng, core + stub, 2)
}

fn cells_of(edit rng: Rng, hole: Str, top: Depth, bottom: Depth, value: Text?) -> Cells {
  Cells {
    hole,
    from: spelling(edit rng, top, 2),
    to: spelling(edit rng, bottom, 2),
    value: value else "",
  }
}

// Returns the rocks, the grades and the recovery.
pub fn exports_of(edit rng: Rng, holes: [NamedTables]) -> List<Export> {
  var rocks = List<Cells>(), grades = List<Cells>(), recovery = List<Cells>()
  for hole in holes {
    for (top, bottom, rock) in hole.tables.rocks {
      rocks.push(cells_of(edit rng, hole.name, top, bottom, rock))
    }

    for (top, bottom, grade) in hole.tables.assays {
      value = grade.map(units => grade_spelling(edit rng, units))
      grades.push(cells_of(edit rng, hole.name, top, bottom, value))
    }

    for (top, bottom, core) in hole.tables.runs {
      value = core.map(units => core_spelling(edit rng, units, bottom - top))
      recovery.push(cells_of(edit rng, hole.name, top, bottom, value))
    }
  }

  has_holes = holes[0].name != ""
  var exports: List<Export> = [
    Export { column: "rock", has_holes, rows: rocks },
    Export { column: "cu", has_holes, rows: grades },
    Export { column: "recovered", has_holes, rows: recovery },
  ]
  for edit export in exports { rng.shuffle(edit export.rows) }
  exports
}

// The columns that aren't read may have any headings, and the same one twice. One that's headed by
// a list has a list in each row, so a file can have more of another separator than of its own.
const lists: List<Text> = [",", ";", "\t", "|"].map(separator => "x{separator}".repeat(9) + "x")
const other_headings: List<Text> = ["note", "Note ", "note; by, on", ""] + lists
const notes: List<Text> = ["", "", "", "12", "1,5", "soft; wet; red", "a|b", "a\tb", "two\nlines"]

// A file's hole column is the first of these that it has, so later ones may be other columns.
const hole_headings: List<Text> = ["hole", "hole_id", "holeid", "bhid", "dhid"]

pub fn in_any_case(edit rng: Rng, heading: Str) -> Text {
  one_of(edit rng, [
    Text(heading),
    heading.upper_ascii(),
    heading[..1].upper_ascii() + heading[1..],
  ])
}

fn typed(edit rng: Rng, cell: Str, separator: Str, adds_quotes: Bool) -> Text {
  padded = if rng.below(6) == 0 { " {cell} " } else { Text(cell) }
  needs_quotes = cell.contains(separator) or cell.contains("\"") or cell.contains("\n")
  if needs_quotes or adds_quotes and rng.below(6) == 0 {
    "\"" + padded.replace("\"", "\"\"") + "\""
  } else {
    padded
  }
}

// In `order`, the columns from and to are 0 and 1.
fn looks_like_a_row(line: Str, separator: Str, order: [Int]) -> Bool {
  var numbers = 0
  for at, cell in line.split_text(separator).list().first_items(order.size) {
    if order[at] <= 1 and cell.trim().to_float() is not none { numbers += 1 }
  }

  numbers == 2
}

// Returns the file's text, and the line where each row begins.
pub fn Export.write(self, edit rng: Rng) -> (Text, List<Int>) {
  separator = one_of<Text>(edit rng, [",", ",", ";", "\t", "|"])
  line_end = one_of<Text>(edit rng, ["\n", "\r\n"])
  adds_quotes = rng.below(2) == 0
  rank = rng.below(hole_headings.size)
  var headings: List<Text> = [
    "from",
    "To",
    @column.upper_ascii(),
    in_any_case(edit rng, hole_headings[rank]),
  ]
  var order: List<Int> = [0, 1, 2], ignored = copy other_headings
  if @has_holes {
    order.push(3)
    for later in hole_headings[rank + 1..] { ignored.push(in_any_case(edit rng, later)) }
  }

  for _ in 0..rng.below(4) {
    order.push(headings.size)
    headings.push(one_of(edit rng, ignored))
  }

  rng.shuffle(edit order)

  var text = one_of<Text>(edit rng, ["", "\u{feff}"]), lines = List<Int>()
  text += order.map(at => typed(edit rng, headings[at], separator, adds_quotes)).join(separator)
  for row in @rows {
    text += line_end
    if rng.below(10) == 0 {
      text += separator.repeat(rng.below(2) * (order.size - 1)) + line_end
    }

    lines.push(text.count("\n") + 1)
    var cells: List<Text> = [row.from, row.to, row.value, row.hole]
    for heading in headings[cells.size..] {
      cells.push(if lists.has(heading) { heading } else { one_of(edit rng, notes) })
    }

    typed_cells = order.map(at => typed(edit rng, cells[at], separator, adds_quotes))
    typed_row = (typed_cells + row.extra).join(separator)

    // A file is refused if a note's later line looks like a row, so such a note goes on one line.
    is_refused = typed_row.lines()[1..].any(line => looks_like_a_row(line, separator, order))
    text += if is_refused { typed_row.replace("\n", " ") } else { typed_row }
  }

  if rng.below(2) == 0 { text += line_end }
  (text, lines)
}
