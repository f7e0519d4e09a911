// Reads the three CSV files, each of which may cover several holes.
import csv
import unicode
import ./holes { Hole, have_distinct_names }
import ./spans { Span }
import ./tables { Interval, Table }
import ./units { Depth, Grade, Length, meters }

// Why a file was refused.
pub data Problem { message: Text }

// A file's table for each hole. A file with no hole column has one hole, whose name is empty.
pub type Sheet<T> { by_hole: Map<Text, HoleRows<T>> }

data HoleRows<T> { first_line: Size, table: Table<T> }

data Row<T> { line: Size, interval: Interval<T> }

// A file's headings, and the positions of those that say where a row is.
pub data Header {
  separator: csv.Separator,
  headings: List<Text>,
  hole: Size?,
  from: Size,
  to: Size,
}

// A file's hole column is the first of these that it has, wherever that is in its header.
const hole_headings: [Str; 5] = ["hole", "hole_id", "holeid", "bhid", "dhid"]

const max_recovery_percent = 110

pub fn text_of(contents: [u8]) -> Str {
  if contents.utf8() is some(text) { return text }
  at = contents.split('\n').list().find_where(line => line.utf8() is none)
    else panic("a line break is never inside a character")
  fail Problem { message: "line {at + 1}: it isn't UTF-8, so save the file as CSV UTF-8" }
}

pub fn read_rocks(text: Str) -> Sheet<Text> { read_sheet(text, "rock", (cell, _) => Text(cell)) }

pub fn read_grades(text: Str) -> Sheet<Grade> {
  read_sheet(text, "cu", (cell, _) => read_grade(cell))
}

// Core that's below the laboratory's detection limit, as in <0.01, was assayed, and counts at 0%.
fn read_grade(cell: Str) -> Grade {
  if cell.strip_prefix("<") is some(limit) {
    if units.parse_percent(limit.trim()) is some(grade) and grade > 0 { return 0 }
    fail misfit("cu", cell, "< and a detection limit above 0, which is {units.percent_format}")
  }

  units.parse_percent(cell) else fail misfit("cu", cell, "blank, or {units.percent_format}")
}

pub fn read_recovery(text: Str) -> Sheet<Length> {
  read_sheet(text, "recovered", (cell, span) => core_of(read_meters("recovered", cell), span))
}

// A run often picks up a stub that the one before left behind. That's not credited to either.
fn core_of(recovered: Length, run: Span) -> Length {
  claim fails == (10 * recovered > 11 * run.length())
  claim if succeeds {
    result <= run.length() and (result == recovered or result == run.length())
  }

  claim if recovered <= run.length() { succeeds and result == recovered }

  if 100 * recovered > max_recovery_percent * run.length() {
    fail Problem {
      message: "{meters(recovered)} m was recovered from a run of only {meters(run.length())} m, "
        + "which is over {max_recovery_percent}%",
    }
  }

  min(recovered, run.length())
}

// Returns every hole that any file names, in the order that they first appear. `files` has the
// names of the three files, for a message.
pub fn holes_of(
  rocks: Sheet<Text>,
  grades: Sheet<Grade>,
  recovery: Sheet<Length>,
  files: [Str; 3],
) -> List<Hole> {
  // Each hole has its own three tables, and none is left out or listed twice.
  claim if succeeds {
    every hole in result {
      hole.rocks == rocks.table_for(hole.name)
        and hole.assays == grades.table_for(hole.name)
        and hole.runs == recovery.table_for(hole.name)
    }
  }

  claim if succeeds {
    every name: Text {
      is_named = rocks.by_hole.has(name) or grades.by_hole.has(name) or recovery.by_hole.has(name)
      is_named == any hole in result { hole.name == name }
    }
  }

  claim if succeeds {
    every i in 0..result.size {
      every j in 0..i { result[i].name != result[j].name }
    }
  }

  claim if succeeds { have_distinct_names(result) }

  names = Set.of(rocks.by_hole.keys() + grades.by_hole.keys() + recovery.by_hole.keys()).keys()
  if names.is_empty() {
    fail Problem { message: "none of the three files has any rows" }
  }

  if names.size > 1 and names.has("") {
    fail Problem { message: "either all three files need a hole column, or none may have one" }
  }

  // A row under the wrong spelling would be missing from its hole, and poor rock could be outlined.
  if same_but_for_case(names) is some(pair) {
    spellings = [pair.0, pair.1].map(name => {
      lines = [rocks.first_line(name), grades.first_line(name), recovery.first_line(name)]
      "\"{name}\" ({first_place(files, lines)})"
    })

    fail Problem { message: "the hole names {spellings.join(" and ")} differ only in letter case" }
  }

  names.map(
    name => Hole.new(name, rocks.table_for(name), grades.table_for(name), recovery.table_for(name))
  )
}

// Returns the first two names that are the same once letter case is ignored.
fn same_but_for_case(names: [Text]) -> (Text, Text)? {
  claim (result is none) == every i in 0..names.size {
    every j in 0..i { unicode.fold_full(names[i]) != unicode.fold_full(names[j]) }
  }

  var by_folded = Map<Text, Text>()
  for at, name in names {
    invariant every key: Text {
      by_folded.has(key) == any j in 0..at { unicode.fold_full(names[j]) == key }
    }

    folded = unicode.fold_full(name)
    if by_folded.get(folded) is some(earlier) { return (earlier, name) }
    by_folded[folded] = name
  }

  none
}

// `lines` has a line for each of the files that names the hole.
fn first_place(files: [Str; 3], lines: [Size?; 3]) -> Text {
  for at, found in lines {
    if found is some(line) { return "{files[at]}, line {line}" }
  }

  panic("every hole is named by a file")
}

fn Sheet.first_line<T>(self, hole: Str) -> Size? { @by_hole.get(hole)?.first_line }

fn Sheet.table_for<T: Copy>(self, hole: Str) -> Table<T> {
  @by_hole.get(hole)?.table else Table.new<T>()
}

// `read_value` is given each cell of `column` that isn't blank, and its row's span.
fn read_sheet<T: Owned + Copy>(
  text: Str,
  column: Str,
  read_value: fn(Str, Span) -> T fails Problem,
) -> Sheet<T> {
  header = read_header(text, ["from", "to", column])
  value_at = header.position(column) else panic("the header has every column that's needed")
  var rows = Map<Text, List<Row<T>>>()
  each_row(text, header, Set(), (line, hole, span, cells) => {
    cell = cells[value_at].trim()
    value: T? = if cell.is_empty() { none } else { read_value(cell, span) }
    rows.get_or_insert(hole, []).push(Row { line, interval: Interval { span, value } })
  })

  var by_hole = Map<Text, HoleRows<T>>()
  for hole, hole_rows in rows {
    by_hole[hole] = HoleRows { first_line: hole_rows[0].line, table: table_of(hole_rows) }
  }

  Sheet { by_hole }
}

// Gives `handle` each row's line, hole, span and cells, and adds the line to any problem.
// `known_holes` has the names that other files have already given.
pub fn each_row(
  text: Str,
  header: Header,
  known_holes: Set<Text>,
  handle: fn(Size, Str, Span, [Text]) fails Problem,
) {
  // A named reader would refuse a repeated heading, even in the columns that are ignored.
  var reader = csv.reader(text, header.separator)
  _ = next_row(edit reader)
  reader.max_cells = header.headings.size
  check_quotes(text, header, known_holes)

  while next_row(edit reader) {
    {
      if reader.row.size < header.headings.size {
        fail Problem { message: "a row has fewer cells than the header" }
      }

      // A spreadsheet saves an empty row as its separators.
      if reader.row.all(cell => cell.is_blank()) { continue }
      handle(reader.line, read_hole(reader.row, header), read_span(reader.row, header), reader.row)
    } catch problem {
      fail Problem { message: "line {reader.line}: {problem.message}" }
    }
  }
}

fn next_row(edit reader: csv.Reader) -> Bool {
  reader.next() catch e {
    fail Problem { message: "line {e.line}: {e.kind.message()}" }
  }
}

// Two ditto marks are valid CSV, for one cell that holds all the rows between them. So this refuses
// a cell that reaches a later line which looks like a row. It has a reader of its own, since such a
// cell may be in the header, or leave its row with too many cells.
fn check_quotes(text: Str, header: Header, known_holes: Set<Text>) {
  // Most files have no cell that spans lines, and needn't be read twice.
  if not text.has('"') or text.split('\n').all(line => line.count("\"") % 2 == 0) { return }

  lines = text.lines()
  var reader = csv.reader(text, header.separator)

  // Text that isn't CSV is refused when the rows are read.
  while reader.next() catch _ { false } {
    var line = reader.line
    for cell in reader.row {
      // Lines are numbered from 1, so `lines[line]` is the one after the cell begins.
      last_line = line + cell.count("\n")
      reaches_a_row = lines[line..last_line].any(later => has_depths(later, header))

      // A hole's name may span lines, and in a saved list its last one goes on with the depths.
      if reaches_a_row and not known_holes.has(cell.trim()) {
        fail Problem { message: "line {line}: a quote here seems to swallow a row" }
      }

      line = last_line
    }
  }
}

// Any number counts, even one that would be refused as a depth.
fn has_depths(line: Str, header: Header) -> Bool {
  [header.from, header.to].all(
    at => line.split(header.separator).get(at)?.trim().to_float() is not none
  )
}

// Returns the separator that finds the most of the needed columns in the header, so that neither
// the other columns nor the rows can mislead it. One that can't parse the header comes last.
fn separator_of(text: Str, needed: [Str]) -> csv.Separator {
  separators: List<csv.Separator> = [',', ';', '\t', '|']
  separators.max_by(separator => {
    headings = read_headings(text, separator) catch _ { return -1 }
    needed.count(name => headings.any(heading => heading.equals_no_case_ascii(name)))
  }) else panic("there are separators to choose from")
}

fn read_headings(text: Str, separator: csv.Separator) -> List<Text> {
  var reader = csv.reader(text, separator)
  if next_row(edit reader) { reader.row.map(cell => Text(cell.trim())) } else { [] }
}

// `needed` begins with from and to. An `optional` column may be missing, but can't be there twice.
pub fn read_header(text: Str, needed: [Str], optional: [Str] = []) -> Header {
  separator = separator_of(text, needed)
  headings = read_headings(text, separator)
  names = headings.map(heading => heading.lower_ascii())
  hole = hole_headings.first_where(name => names.has(name)) else "hole"
  for name in [hole] + needed + optional {
    if names.count(each => each == name) > 1 {
      fail Problem { message: "the header has more than one {name} column" }
    }
  }

  var positions = List<Size>()
  for name in needed {
    positions.push(names.find(name) else fail missing(name, needed))
  }

  Header { separator, headings, hole: names.find(hole), from: positions[0], to: positions[1] }
}

fn Header.position(self, name: Str) -> Size? {
  @headings.find_where(heading => heading.equals_no_case_ascii(name))
}

fn missing(name: Str, needed: [Str]) -> Problem {
  listed = "{needed[..needed.size - 1].join(", ")} and {needed[needed.size - 1]}"
  Problem { message: "the header has no {name} column (it needs {listed})" }
}

fn read_hole(cells: [Text], header: Header) -> Str {
  name = cells[header.hole else return ""].trim()
  if name.is_blank() { fail Problem { message: "the hole has no name" } }
  name
}

fn read_span(cells: [Text], header: Header) -> Span {
  top = read_meters("from", cells[header.from].trim())
  bottom = read_meters("to", cells[header.to].trim())
  if bottom <= top {
    fail Problem { message: "to ({meters(bottom)}) isn't deeper than from ({meters(top)})" }
  }

  Span { top, bottom }
}

fn read_meters(column: Str, cell: Str) -> Depth {
  units.parse_meters(cell) else fail misfit(column, cell, units.meters_format)
}

fn misfit(column: Str, cell: Str, expected: Str) -> Problem {
  Problem { message: "{column} is \"{cell}\", but has to be {expected}" }
}

fn table_of<T: Owned + Copy>(rows: [Row<T>]) -> Table<T> {
  // No row is dropped, repeated or changed.
  claim if succeeds {
    is_permutation(result.intervals, rows.map(row => row.interval))
  }

  sorted = rows.sorted_by(row => row.interval.span.top)
  var built = Table.new<T>()
  for at, row in sorted {
    invariant built.intervals == sorted[..at].map(each => each.interval)

    if not built.add(row.interval) {
      fail Problem {
        message: "line {row.line}: its depths overlap those on line {sorted[at - 1].line}",
      }
    }
  }

  built
}
