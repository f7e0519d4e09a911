// Reads a screen as a user would, by its headings, and checks all of it against the model.
import extra/tui { Frame, Style }
import ./blends { Blend }
import ./model { Model, Picked, decimal, grade_text, mass_text, plain_number }
import ./stretches { Criteria, Stretch }

// What the screen should be showing. The scale isn't here, since it may change nothing else.
pub data Expected {
  model: Model,
  criteria: Criteria,
  stretches: List<Stretch>,
  a: Int,
  b: Int,
  hole: Size = 0,
  picked: Picked = Picked {},
  composite_line: Text? = none,
}

data Line { cells: List<(Char, Style)> }

fn lines_of(frame: Frame) -> List<Line> {
  frame.runs().map(runs => {
    var cells = runs.flat_map(run => run.text.char_list().map(char => (char, run.style)))
    cells.grow_to(frame.columns, (' ', Style {}))
    Line { cells }
  })
}

// Leaves out the spaces at both ends.
fn Line.text(self, from: Int = 0, to: Int? = none) -> Text {
  var text = ""
  for (char, _) in @cells[from..to else @cells.size] { text.push_char(char) }
  text.trim()
}

// The column where each strip begins, and the grade that fills the copper strip.
data Columns { rock: Int, lost: Int, grade: Int, bar: Int, outline: Int, full_bar: Int }

fn columns_of(headings: Line) -> Columns {
  (bar, outline) = (column_of(headings, "Cu %") + 5, column_of(headings, "Stretch") - 2)
  Columns {
    rock: column_of(headings, "Rock"),
    lost: column_of(headings, "Lost"),
    grade: bar - 8,
    bar,
    outline,
    full_bar: number(headings.text(bar + 1, outline).trim_suffix("%"), 4),
  }
}

fn column_of(headings: Line, title: Str) -> Int {
  all = headings.cells.map(cell => "{cell.0}").join("")
  all.find_bytes(title) else panic("there's no {title} in {all}")
}

fn number(text: Str, places: Int) -> Int {
  plain_number(text, places, 5_000_000) else panic("{text} isn't a number")
}

// Returns the centimeters to a row, as the title gives them.
pub fn scale_of(frame: Frame) -> Int {
  number(lines_of(frame)[0].text().cut_last('=').1?.trim().trim_suffix(" m") else "", 2)
}

fn grade_in_words(blend: Blend) -> Text {
  grade_text(blend).map(grade => "{grade}% Cu") else "no grade"
}

// Returns the line for the picks of these holes, at 4.2 kg to the meter, or none if there are none.
pub fn composite_line(models: [Model], picked: Picked) -> Text? {
  var blend = Blend {}
  for (hole, depth) in picked.centimeters {
    centimeter = models[hole].blend(depth, depth + 1)
    blend.sampled += centimeter.sampled
    blend.copper += centimeter.copper
  }

  count = picked.ranges().size
  if count == 0 { return none }
  "Composite: {count.with_noun("pick")}, {decimal(blend.sampled, 2)} m sampled, "
    + "{grade_in_words(blend)}, {mass_text(blend)} kg"
}

fn eighths_in(bar: Str) -> Int {
  bar.char_list().sum(char => 1 + ("▏▎▍▌▋▊▉█".char_list().find(char) else -1))
}

pub fn Expected.check(self, frame: Frame) {
  var lines = lines_of(frame)
  if @composite_line is some(expected) { expect lines.remove(lines.size - 2).text() == expected }
  (scale, bottom) = (scale_of(frame), @model.bottom())
  expect lines[0].text().contains("  {decimal(@model.top, 2)}–{decimal(bottom, 2)} m  ")
  expect lines[1].text()
    == "{@stretches.size.with_noun("stretch", "stretches")} with "
      + "grade ≥ {decimal(@criteria.grade / 10, 3)}%, length ≥ {decimal(@criteria.min_length, 2)} m, "
      + "waste run ≤ {decimal(@criteria.max_waste, 2)} m"
  @check_summary(lines[lines.size - 4..lines.size - 1])

  // Only the top row's depth is taken from the screen, and it has to be a round one.
  (columns, rows) = (columns_of(lines[2]), lines[3..lines.size - 5])
  first = number(rows[0].text(2, columns.rock - 1), 2)
  expect @model.top <= first <= bottom and (first == @model.top or first % scale == 0)
  var rock_above: MainRock? = none
  for at, row in rows {
    band = first / scale + at
    (top, end) = (max(band * scale, first), min((band + 1) * scale, bottom))
    for column, (letter, depth) in [("A", @a), ("B", @b)] {
      is_above = at == 0 and depth / scale < band
      is_below = at == rows.size - 1 and depth / scale > band
      mark = if depth / scale == band {
        letter
      } else if is_above {
        "↑"
      } else if is_below {
        "↓"
      } else {
        ""
      }

      expect row.text(column, column + 1) == mark
    }

    if top >= bottom {
      expect row.text(2) == if top == bottom { "{decimal(top, 2)} end of hole" } else { "" }
      continue
    }

    pick_mark = if @picked.has_any(@hole, top, end) { "●" } else { "" }
    expect row.text(2, columns.rock) == decimal(top, 2) + pick_mark
    check_rocks(row, columns, @model.rocks(top, end), end - top, edit rock_above)
    check_loss(row.text(columns.lost, columns.lost + 6), @model.blend(top, end), end - top)
    @check_grade(row, columns, @model.blend(top, end))
    @check_outline(row, columns, top, end, is_top_row: at == 0)
  }
}

// A row's longest rock type, and whether it shares the row.
type MainRock = not_logged | logged(Text, Bool)

fn check_rocks(
  row: Line,
  columns: Columns,
  rocks: [(Text, Int)],
  length: Int,
  edit above: MainRock?,
) {
  var main: MainRock = :not_logged, name = "not logged"
  if rocks.first() is some((rock, longest)) {
    mark = if longest < length { " +" } else { "" }
    main = :logged(rock, longest < length)
    name = tui.truncate(rock, columns.lost - columns.rock - 8 - mark.size) + mark
  }

  // A blank says that the rock is the same as above, so it has to be, whatever their names look
  // like on the screen.
  expect row.text(columns.rock + 6, columns.lost) == if main == above { "" } else { name }
  above = main

  // Each rock type has a pattern of its own, which ends at the cell that's nearest to its share.
  var widths = List<Int>(), logged = 0
  for (_, part) in rocks {
    logged += part
    widths.push((12 * logged + length) / (2 * length) - widths.sum())
  }

  patterns = row.text(columns.rock, columns.rock + 6)
    .char_list()
    .chunks_by(char => char)
    .map(same => Int(same.size))
  expect patterns == widths.filter(width => width > 0)
}

// Both shares are rounded up. The marks may cover the bar's last cell, but never its only one.
fn check_loss(strip: Str, blend: Blend, length: Int) {
  marks = min((6 * blend.unlogged).ceil_div(length), if blend.lost > 0 { 5 } else { 6 })
  expect strip.count("?") == marks
  expect eighths_in(strip) == min((48 * blend.lost).ceil_div(length), 8 * (6 - marks))
}

fn Expected.check_grade(self, row: Line, columns: Columns, blend: Blend) {
  figure = grade_text(blend) else {
    why = if blend.unassayed > 0 {
      "no assay"
    } else if blend.unlogged > 0 {
      "unlogged"
    } else {
      "no core"
    }

    expect row.text(columns.grade, columns.outline) == "– {why}"
    return
  }

  expect row.text(columns.grade, columns.bar) == figure + if blend.unassayed > 0 { "*" } else { "" }
  grade = blend.copper / blend.sampled
  (bar, width) = (row.text(columns.bar, columns.outline), columns.outline - columns.bar)
  if grade > columns.full_bar {
    expect bar == "█".repeat(width - 1) + "»"
  } else {
    expect eighths_in(bar) == (8 * width * grade).ceil_div(columns.full_bar)
  }

  is_ore = blend.copper >= @criteria.grade * blend.sampled
  if grade > 0 {
    expect row.cells[columns.bar].1.color == if is_ore { :yellow } else { :blue }
  }
}

fn Expected.check_outline(
  self,
  row: Line,
  columns: Columns,
  top: Int,
  bottom: Int,
  is_top_row: Bool,
) {
  var sides = ("", ""), labels = List<(Int, Text)>()
  for at, stretch in @stretches {
    (from, to) = (stretch.span.top, stretch.span.bottom)
    if to <= top or from >= bottom { continue }
    sides = match (sides.0 != "", from >= top, to <= bottom) {
      (true, _, _) => ("├", "┤")
      (_, true, true) => ("[", "]")
      (_, true, false) => ("┌", "┐")
      (_, false, true) => ("└", "┘")
      (_, false, false) => ("│", "│")
    }

    if from >= top or is_top_row {
      // A label's length is that of the core that its grade is a blend of.
      blend = @model.blend(from, to)
      grade = grade_text(blend) else panic("a stretch has a sample")
      labels.push((at + 1, "{decimal(blend.sampled, 2)} m {grade}%"))
    }
  }

  label = match labels {
    [] => ""
    [(only, text)] => " #{only} {text}"
    else => " #{labels[0].0} to #{labels[labels.size - 1].0}"
  }

  expect row.text(columns.grade - 1, columns.grade) == sides.0
  expect row.text(columns.outline) == sides.1 + label
}

fn Expected.check_summary(self, lines: [Line]) {
  (top, bottom) = (min(@a, @b), max(@a, @b))
  blend = @model.blend(top, bottom)
  var headline = "A {decimal(@a, 2)} to B {decimal(@b, 2)}  {decimal(bottom - top, 2)} m blends to "
  headline += grade_in_words(blend)
  for at, stretch in @stretches {
    if stretch.span.top == top and stretch.span.bottom == bottom {
      headline += "  #{at + 1}, waste run {decimal(stretch.longest_waste, 2)} m"
    }
  }

  rocks = @model.rocks(top, bottom)
  expect lines[0].text() == headline
  expect lines[1].text() == length_list([
    ("sampled", blend.sampled),
    ("lost", blend.lost),
    ("not assayed", blend.unassayed),
    ("unlogged", blend.unlogged),
  ])
  listed = length_list(rocks + [("rock not logged", bottom - top - rocks.sum(rock => rock.1))])
  expect lines[2].text() == tui.truncate(listed, lines[2].cells.size)
}

fn length_list(lengths: [(Text, Int)]) -> Text {
  lengths.filter(entry => entry.1 > 0).map(entry => "{decimal(entry.1, 2)} m {entry.0}").join(", ")
}
