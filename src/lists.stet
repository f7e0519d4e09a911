// The list of picks for the core shed, as CSV.
import csv
import ./bags { BagLength }
import ./composite { Composite }
import ./csv_rows { Column, Header, depth_headings }
import ./figures
import ./holes { Hole, have_hole_column }
import ./picks { Pick, Picks }
import ./problems { Problem }
import ./quotes
import ./units { meters }

// These are never read, since the figures come from today's tables.
const figure_headings: [Str; 3] = ["sampled_m", "cu_pct", "kg"]

data Row { line: Size, range: Pick }

// What a list holds. `bags` is none if its picks weren't cut into bags.
pub data Counts { picks: Size, bags: Size? }

// Returns the list's text and its counts. With a bag length, each bag has a row in place of its
// pick's. A pick's bags touch, so they read back as that pick.
pub fn write(composite: Composite, bag_length: BagLength?) -> (Text, Counts) {
  whole = composite.picks.list
  bagged = bag_length.map(limit => in_bags(whole, limit))
  (write_rows(composite, bagged else whole), Counts { picks: whole.size, bags: bagged?.size })
}

fn in_bags(whole: [Pick], limit: BagLength) -> List<Pick> {
  var bagged = List<Pick>()
  for pick in whole {
    for span in bags.cut(pick.span, limit) { bagged.push(Pick { ..pick, span }) }
  }

  bagged
}

fn write_rows(composite: Composite, ranges: [Pick]) -> Text {
  holes = composite.holes.value
  has_hole_column = have_hole_column(holes)

  // Names are written exactly, with no mark to protect them in a spreadsheet, so that they read
  // back.
  var writer = csv.Writer.for_programs(',', line_ending: :lf)
  if has_hole_column { writer.write_cell("hole") }
  for heading in depth_headings[..] + figure_headings { writer.write_cell(heading) }
  writer.end_row()

  for range in ranges {
    if has_hole_column { writer.write_cell(holes[range.hole].name) }
    for cell in figures.of_range(composite, range, no_grade: "") { writer.write_cell(cell) }
    writer.end_row()
  }

  writer.take_text()
}

pub fn read(text: Str, holes: [Hole]) -> Picks {
  header = read_header(text)
  check_hole_column(header, holes)

  var positions = Map<Text, Size>()
  for at, hole in holes { positions[hole.name] = at }

  // A hole's name may span lines, and in a saved list its last one goes on with the depths.
  quotes.each_suspect_cell(text, header, (line, cell) => {
    if not positions.has(cell) { fail quotes.swallowed_row(line) }
  })

  var rows = List<Row>()
  csv_rows.each_row(text, header, (line, name, span, _) => {
    hole = positions.get(name) else fail Problem { message: "the tables have no hole \"{name}\"" }
    whole = holes[hole].span
    if not whole.contains(span) {
      fail Problem {
        message: "its depths are outside the hole, which goes from {meters(whole.top)} to {meters(whole.bottom)}",
      }
    }

    rows.push(Row { line, range: Pick { hole, span } })
  })

  picks_of(rows)
}

// A file with any other column may be a table or somebody's notes, which a save would destroy.
fn read_header(text: Str) -> Header {
  columns = figure_headings.map(name => Column { name, is_needed: false })
  header = csv_rows.read_header(text, columns)
  var others = List<Text>()
  for at, heading in header.headings {
    name = heading.lower_ascii()
    if header.hole != at and not depth_headings.has(name) and not figure_headings.has(name) {
      others.push("\"{heading}\"")
    }
  }

  if not others.is_empty() {
    fail Problem { message: "a list of picks can't have a column headed {others.join(" or ")}" }
  }

  header
}

fn check_hole_column(header: Header, holes: [Hole]) {
  message = match (header.hole is not none, have_hole_column(holes)) {
    (false, true) => "the header has no hole column, but the tables have one"
    (true, false) => "the header has a hole column, but the tables have none"
    else => return
  }

  fail Problem { message }
}

fn picks_of(rows: [Row]) -> Picks {
  sorted = rows.sorted_by(row => (row.range.hole, row.range.span.top))
  var joined = Picks.new()
  for at, row in sorted {
    if joined.overlap(row.range) {
      (earlier, later) = (min(row.line, sorted[at - 1].line), max(row.line, sorted[at - 1].line))
      fail Problem { message: "line {later}: its depths overlap those on line {earlier}" }
    }

    joined.add(row.range)
  }

  joined
}
