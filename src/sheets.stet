// Reads the values in a table of rocks, grades or recovery, which may cover several holes.
import ./csv_rows { Column, each_row, misfit, read_header, read_meters }
import ./problems { Problem }
import ./quotes
import ./spans { Span }
import ./tables { Interval, Table }
import ./units { Grade, Length, meters }

// A file's table for each hole. A file with no hole column has one hole, whose name is empty.
pub type Sheet<T> { file_name: Text, by_hole: Map<Text, HoleRows<T>> }

data HoleRows<T> { first_line: Size, table: Table<T> }

data Row<T> { line: Size, interval: Interval<T> }

const max_recovery_percent = 110

pub fn read_rocks(file_name: Str, text: Str) -> Sheet<Text> {
  read_sheet(file_name, text, "rock", (cell, _) => Text(cell))
}

pub fn read_grades(file_name: Str, text: Str) -> Sheet<Grade> {
  read_sheet(file_name, text, "cu", (cell, _) => read_grade(cell))
}

// Core that's below the laboratory's detection limit, as in <0.01, was assayed, and counts at 0%.
fn read_grade(cell: Str) -> Grade {
  if cell.strip_prefix("<") is some(limit) {
    if units.parse_percent(limit.trim()) is some(grade) and grade > 0 { return 0 }
    fail misfit("cu", cell, "< and a detection limit above 0, which is {units.percent_format}")
  }

  units.parse_percent(cell) else fail misfit("cu", cell, "blank, or {units.percent_format}")
}

pub fn read_recovery(file_name: Str, text: Str) -> Sheet<Length> {
  read_sheet(
    file_name,
    text,
    "recovered",
    (cell, span) => core_of(read_meters("recovered", cell), span),
  )
}

// A run often picks up a stub that the one before left behind. That's not credited to either.
fn core_of(recovered: Length, run: Span) -> Length {
  claim fails == (10 * recovered > 11 * run.length())
  claim if succeeds {
    result <= run.length() and (result == recovered or result == run.length())
  }

  claim if recovered <= run.length() { succeeds and result == recovered }

  if 100 * recovered > max_recovery_percent * run.length() {
    fail Problem {
      message: "{meters(recovered)} m was recovered from a run of only {meters(run.length())} m, "
        + "which is over {max_recovery_percent}%",
    }
  }

  min(recovered, run.length())
}

pub spec fn Sheet.has_hole<T>(self, hole: Str) -> Bool { @by_hole.has(hole) }

// They're in the order that the file first names them.
pub fn Sheet.hole_names<T>(self) -> List<Text> {
  claim every name: Text { result.has(name) == @has_hole(name) }

  @by_hole.keys()
}

// Says where the file first names the hole, as in "rocks.csv, line 2", or none if it never does.
pub fn Sheet.place_of<T>(self, hole: Str) -> Text? {
  "{@file_name}, line {(try @by_hole.get(hole)).first_line}"
}

pub fn Sheet.table_for<T: Copy>(self, hole: Str) -> Table<T> {
  @by_hole.get(hole)?.table else Table.new<T>()
}

// `read_value` is given each cell of `column` that isn't blank, and its row's span.
fn read_sheet<T: Owned + Copy>(
  file_name: Str,
  text: Str,
  column: Str,
  read_value: fn(Str, Span) -> T fails Problem,
) -> Sheet<T> {
  header = read_header(text, [Column { name: column, is_needed: true }])
  value_at = header.position(column) else panic("the header has every column that's needed")
  quotes.each_suspect_cell(text, header, (line, _) => fail quotes.swallowed_row(line))

  var rows = Map<Text, List<Row<T>>>()
  each_row(text, header, (line, hole, span, cells) => {
    cell = cells[value_at].trim()
    value: T? = if cell.is_empty() { none } else { read_value(cell, span) }
    rows.get_or_insert(hole, []).push(Row { line, interval: Interval { span, value } })
  })

  var by_hole = Map<Text, HoleRows<T>>()
  for hole, hole_rows in rows {
    by_hole[hole] = HoleRows { first_line: hole_rows[0].line, table: table_of(hole_rows) }
  }

  Sheet { file_name, by_hole }
}

fn table_of<T: Owned + Copy>(rows: [Row<T>]) -> Table<T> {
  // No row is dropped, repeated or changed.
  claim if succeeds {
    is_permutation(result.intervals, rows.map(row => row.interval))
  }

  sorted = rows.sorted_by(row => row.interval.span.top)
  var built = Table.new<T>()
  for at, row in sorted {
    invariant built.intervals == sorted[..at].map(each => each.interval)

    if not built.add(row.interval) {
      fail Problem {
        message: "line {row.line}: its depths overlap those on line {sorted[at - 1].line}",
      }
    }
  }

  built
}
