// Reads the CSV that tables and lists have in common: a header, and rows that each give two depths
// and perhaps a hole.
import csv
import ./problems { Problem }
import ./spans { Span }
import ./units { Depth, meters }

// A column that one kind of file has, besides those that say where a row is. Its name is in lower
// case. It can't be there twice, even if it isn't needed.
pub data Column { name: Str, is_needed: Bool }

// A file's headings, and the positions of those that say where a row is.
pub data Header {
  separator: csv.Separator,
  headings: List<Text>,
  hole: Size?,
  from: Size,
  to: Size,
}

pub const depth_headings: [Str; 2] = ["from", "to"]

// A file's hole column is the first of these that it has, wherever that is in its header.
const hole_headings: [Str; 5] = ["hole", "hole_id", "holeid", "bhid", "dhid"]

pub fn text_of(contents: [u8]) -> Str {
  if contents.utf8() is some(text) { return text }
  at = contents.split('\n').list().find_where(line => line.utf8() is none)
    else panic("a line break is never inside a character")
  fail Problem { message: "line {at + 1}: it isn't UTF-8, so save the file as CSV UTF-8" }
}

// Gives `handle` each row's line, hole, span and cells, and adds the line to any problem.
pub fn each_row(text: Str, header: Header, handle: fn(Size, Str, Span, [Text]) fails Problem) {
  // A named reader would refuse a repeated heading, even in the columns that are ignored.
  var reader = csv.reader(text, header.separator)
  _ = next_row(edit reader)
  reader.max_cells = header.headings.size

  while next_row(edit reader) {
    {
      if reader.row.size < header.headings.size {
        fail Problem { message: "a row has fewer cells than the header" }
      }

      // A spreadsheet saves an empty row as its separators.
      if reader.row.all(cell => cell.is_blank()) { continue }
      handle(reader.line, read_hole(reader.row, header), read_span(reader.row, header), reader.row)
    } catch problem {
      fail Problem { message: "line {reader.line}: {problem.message}" }
    }
  }
}

fn next_row(edit reader: csv.Reader) -> Bool {
  reader.next() catch e {
    fail Problem { message: "line {e.line}: {e.kind.message()}" }
  }
}

// Returns the separator that finds the most of the needed columns in the header, so that neither
// the other columns nor the rows can mislead it. One that can't parse the header comes last.
fn separator_of(text: Str, needed: [Str]) -> csv.Separator {
  separators: List<csv.Separator> = [',', ';', '\t', '|']
  separators.max_by(separator => {
    headings = read_headings(text, separator) catch _ { return -1 }
    needed.count(name => headings.any(heading => heading.equals_no_case_ascii(name)))
  }) else panic("there are separators to choose from")
}

fn read_headings(text: Str, separator: csv.Separator) -> List<Text> {
  var reader = csv.reader(text, separator)
  if next_row(edit reader) { reader.row.map(cell => Text(cell.trim())) } else { [] }
}

// Every file needs from and to, and may have a hole column. `columns` are those of its own kind.
pub fn read_header(text: Str, columns: [Column]) -> Header {
  needed =
    depth_headings[..] + columns.filter(column => column.is_needed).map(column => column.name)
  separator = separator_of(text, needed)
  headings = read_headings(text, separator)
  names = headings.map(heading => heading.lower_ascii())
  hole = hole_headings.first_where(name => names.has(name)) else "hole"
  for name in [hole] + depth_headings[..] + columns.map(column => column.name) {
    if names.count(each => each == name) > 1 {
      fail Problem { message: "the header has more than one {name} column" }
    }
  }

  from = names.find("from") else fail missing("from", needed)
  to = names.find("to") else fail missing("to", needed)
  if needed.first_where(name => not names.has(name)) is some(name) { fail missing(name, needed) }
  Header { separator, headings, hole: names.find(hole), from, to }
}

pub fn Header.position(self, name: Str) -> Size? {
  @headings.find_where(heading => heading.equals_no_case_ascii(name))
}

fn missing(name: Str, needed: [Str]) -> Problem {
  listed = "{needed[..needed.size - 1].join(", ")} and {needed[needed.size - 1]}"
  Problem { message: "the header has no {name} column (it needs {listed})" }
}

fn read_hole(cells: [Text], header: Header) -> Str {
  name = cells[header.hole else return ""].trim()
  if name.is_blank() { fail Problem { message: "the hole has no name" } }
  name
}

fn read_span(cells: [Text], header: Header) -> Span {
  top = read_meters("from", cells[header.from].trim())
  bottom = read_meters("to", cells[header.to].trim())
  if bottom <= top {
    fail Problem { message: "to ({meters(bottom)}) isn't deeper than from ({meters(top)})" }
  }

  Span { top, bottom }
}

pub fn read_meters(column: Str, cell: Str) -> Depth {
  units.parse_meters(cell) else fail misfit(column, cell, units.meters_format)
}

pub fn misfit(column: Str, cell: Str, expected: Str) -> Problem {
  Problem { message: "{column} is \"{cell}\", but has to be {expected}" }
}
