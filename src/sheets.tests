// Whole tables are read here, so these test csv_rows.stet and quotes.stet too.
import random
import ./exports { Cells, exports_of, random_holes }
import ./fixtures { grades_from, holes_from, recovery_from, rocks_from }
import ./model { decimal, one_of, plain_number }
import ./units { Depth }

// Returns why the table whose values are in `column` is refused, or nothing if it's accepted.
fn table_problem(column: Str, text: Str) -> Text {
  {
    match column {
      "rock" => _ = rocks_from(text)
      "cu" => _ = grades_from(text)
      else => _ = recovery_from(text)
    }
  } catch problem {
    return problem.message
  }

  ""
}

fn grades_problem(text: Str) -> Text { table_problem("cu", text) }

test "three tables with different intervals make one hole" {
  holes = holes_from(
    "from,to,rock\n0,2.5,Tuff\n2.5,6,\"Skarn, garnet\"\n",
    "from,to,cu\n0,2,1\n2,4,\n4,6,4\n",
    "from,to,recovered\n0,3,3\n3,6,0.75\n",
  )
  expect holes.size == 1 and holes[0].span == Span.between(0, 600)
  expect holes[0].blend(holes[0].span).grade() == 16_000
  expect holes[0].rocks_in(holes[0].span)[0].rock == "Skarn, garnet"
}

test "a spreadsheet's export is read, in any order and with other columns" {
  separator = each(",", ";", "\t")
  text = "\u{feff}Sample, Cu ,TO,From\r\nb, 0.5 ,4,2\r\n,,,\r\na,1,2,0\r\n".replace(",", separator)
  intervals = grades_from(text).table_for("").intervals
  expect intervals.map(interval => (interval.span.top, interval.value))
    == [(0, 10_000), (200, 5000)]
}

test "other columns may share a name" {
  others = each("method,au,method", "Co,note,CO")
  expect rows_of(grades_from("from,to,cu,{others}\n0,2,1.5,1,2,3"), "") == [(0, 200, 15_000)]
}

test "other columns may be full of another separator" {
  text =
    "from\tto\trock\tcolor, texture, grain, veins, notes\n0\t2\tSkarn\tred, hard, fine, few, wet"
  expect rows_of(rocks_from(text), "") == [(0, 200, "Skarn")]
}

test "a column that's read can't be there twice" {
  name = each("hole", "from", "to", "cu")
  expect grades_problem("hole,from,to,cu, {name.upper_ascii()}\nA,0,2,1,1")
    == "the header has more than one {name} column"
}

test "the hole column can't be there twice, under any of its headings" {
  name = each("hole_id", "holeid", "bhid", "dhid")
  expect grades_problem("{name},from,to,cu,{name.upper_ascii()}\nA,0,2,1,B")
    == "the header has more than one {name} column"
}

test "a blank is not a zero" {
  expect grades_from("from,to,cu\n0,1,\n1,2,0").table_for("").intervals.map(row => row.value)
    == [none, 0]
  expect recovery_from("from,to,recovered\n0,1, ").table_for("").intervals[0].value is none
}

test "a detection limit has to be a grade above 0" {
  cell = each("<", "<0", "<-0", "<-1", "<0.00001", "<100.0001", "<<1", "<=1", "1<", ">10", "-99")
  expect grades_problem("from,to,cu\n0,6,1\n6,12,{cell}").starts_with("line 3: cu is \"{cell}\"")
}

test "rock types may differ only in case" {
  holes = holes_from("from,to,rock\n0,2,Tuff\n2,3,tuff", "from,to,cu", "from,to,recovered")
  expect holes[0].rocks_in(holes[0].span).map(entry => entry.rock) == ["Tuff", "tuff"]
}

test "a bad row is refused with its line" {
  expect grades_problem("from,to,cu\n0,1,1\n\n1,2,-99")
    == "line 4: cu is \"-99\", but has to be blank, or a percentage from 0 to 100, with at most 4 decimals"
  expect grades_problem("from,to,cu\n0,3.048,1")
    == "line 2: to is \"3.048\", but has to be meters from 0 to 20000, with at most 2 decimals"
  expect grades_problem("from,to,cu\n2,2,1") == "line 2: to (2.00) isn't deeper than from (2.00)"
  expect grades_problem("hole,from,to,cu\n,1,2,1") == "line 2: the hole has no name"
  expect grades_problem("from,to,cu\n0,1,1\n1,2,0,5").starts_with("line 3")
  expect grades_problem("from,to,cu,note\n0,1,1") == "line 2: a row has fewer cells than the header"
}

test "rows with another separator than the header's are refused with their line" {
  expect grades_problem("from,to,cu\n0;4;0.1\n4;12;1.5").starts_with("line 2: ")
}

test "a bad row isn't blamed on a header that has other separators in it" {
  text = "a; b, c|\"from\"|to|cu|a; b, c\n1,5|0|1|1|x\n1,5|1|2|1|x|5"
  expect grades_problem(text) == "line 3: a row has too many cells"
}

test "intervals that overlap are refused with both lines" {
  expect grades_problem("from,to,cu\n1.99,3,1\n5,6,1\n0,2,1")
    == "line 2: its depths overlap those on line 4"
}

fn swallowed_at(line: Int) -> Text { "line {line}: a quote here seems to swallow a row" }

test "two ditto marks are refused, where the first one is" {
  text = "from,to,cu,notes\n0,3,1,vein\n3,6,1,\"\n6,9,0.1,\"\n9,12,1,x"
  expect grades_problem(text) == swallowed_at(3)
}

test "a swallowed row is blamed on the line where its cell begins, and not its row" {
  text = "\u{feff}\nfrom,to,cu,a,b\n\n0,3,1,\"two\nlines\",\"\n\n3,6,1,x,\""
  expect grades_problem(text) == swallowed_at(5)
}

test "a note is taken for a row just when a later line has numbers under both from and to" {
  for line in ["6,9,x", "3.048, -1 ,x", "9,6\nx"] {
    expect grades_problem("from,to,cu,note\n0,3,1,\"x\n{line}\"") == swallowed_at(2)
  }

  for line in ["6", "6,", "6,x,9,x", "x,6,9,x", "6;9;x", "6,9"] {
    expect grades_problem("from,to,cu,note\n0,3,1,\"x\n{line}\"") == ""
  }

  // The rest of the note's last line counts too, even though it's the note's own row.
  expect grades_problem("note,from,to,cu\n\"two\nlines\",0,3,1") == swallowed_at(2)
}

test "a note may still span lines" {
  holes = holes_from(
    "from,to,rock\n0,12,Skarn",
    "from,to,cu,notes\n0,3,1,vein\n3,6,1,\"broken,\nsee photo 2\"\n6,9,0.1,\n9,12,1,x",
    "from,to,recovered\n0,12,12",
  )
  expect holes[0].blend(Span.between(0, 1200)).grade() == 7750
}

test "a file with the wrong header, or none, is refused" {
  expect grades_problem("from,to,rock\n0,1,Tuff")
    == "the header has no cu column (it needs from, to and cu)"
  expect not grades_problem("").is_empty()

  // The message names a column that's really missing, whatever the separator and the quotes are.
  separator = each(",", ";", "\t", "|")
  for (header, name) in [("from,to,cu_pct", "cu"), ("\"top\",\"base\",\"cu_pct\"", "from")] {
    expect grades_problem(header.replace(",", separator)).starts_with("the header has no {name} ")
  }
}

test "a run can't give more than 110% of its length" {
  expect recovery_from("from,to,recovered\n0,3,2.7\n3,6,3.31") fails Problem {
    message: "line 3: 3.31 m was recovered from a run of only 3.00 m, which is over 110%",
  }
}

test "no text makes the reader panic" (rows: Text) { _ = grades_problem("from,to,cu\n{rows}") }

fn rows_of<T: Copy>(sheet: Sheet<T>, hole: Str) -> List<(Depth, Depth, T?)> {
  sheet.table_for(hole).intervals.map(row => (row.span.top, row.span.bottom, row.value))
}

test "tables are read back exactly, however they were written" (seed: u32) {
  var rng = random.new(seed)
  for _ in 0..4 {
    holes = random_holes(edit rng, 60 + rng.below(300))
    texts = exports_of(edit rng, holes).map(export => export.write(edit rng).0)
    (rocks, grades, runs) = (rocks_from(texts[0]), grades_from(texts[1]), recovery_from(texts[2]))
    expect holes_from(texts[0], texts[1], texts[2]).size == holes.size
    for hole in holes {
      expect rows_of(rocks, hole.name) == hole.tables.rocks
      expect rows_of(grades, hole.name) == hole.tables.assays
      expect rows_of(runs, hole.name) == hole.tables.runs
    }
  }
}

type Mistake =
  | bad_top
  | bad_bottom
  | no_length
  | upside_down
  | bad_value
  | no_hole
  | extra_cell
  | stray_quote

const bad_numbers: List<Text> = [
  "-0.01", "-99", "<0", ">10", "NS", "1,5", "1 000", "0.00001", "1.2.3", "20000.01", ".",
]

test "a mistake in any row is refused with that row's line" (seed: u32) {
  mistake = each(Mistake.all)
  var rng = random.new(seed)
  holes = random_holes(edit rng, 120)
  var export = one_of(edit rng, exports_of(edit rng, holes)[Int(mistake is :bad_value)..])
  at = rng.below(export.rows.size)
  if mistake is :no_hole and not export.has_holes {
    export.has_holes = true
    for edit each in export.rows { each.hole = "A" }
  }

  edit row = export.rows[at]
  match mistake {
    :bad_top => row.from = one_of(edit rng, bad_numbers + ["", "0.005", "<0.01"])
    :bad_bottom => row.to = one_of(edit rng, bad_numbers + ["", "0.005", "<0.01"])
    :no_length => row.to = row.from
    :upside_down => swap(edit row.from, edit row.to)
    :bad_value => {
      wrong_here: Text = if export.column == "cu" { "<100.0001" } else { "<0.01" }
      row.value = one_of(edit rng, bad_numbers + ["100.0001", wrong_here])
    }
    :no_hole => row.hole = ""
    :extra_cell => row.extra.push("5")
    :stray_quote => row.extra.push("2\"")
  }

  (text, lines) = export.write(edit rng)
  expect table_problem(export.column, text).starts_with("line {lines[at]}: ")
}

test "one centimeter in two rows is refused with both of their lines" (seed: u32) {
  var rng = random.new(seed)
  holes = random_holes(edit rng, 120)
  var export = one_of(edit rng, exports_of(edit rng, holes))
  first = rng.below(export.rows.size)
  row = export.rows[first]
  (top, bottom) = (read_meters("from", row.from), read_meters("to", row.to))
  depth = one_of<Int>(edit rng, [top, bottom - 1])
  export.rows.push(Cells { ..row, from: decimal(depth, 2), to: decimal(depth + 1, 2), value: "" })

  (text, lines) = export.write(edit rng)
  expect table_problem(export.column, text)
    == "line {lines[lines.size - 1]}: its depths overlap those on line {lines[first]}"
}

type PlainReading = rows(List<(Int, Int, Int?)>) | bad_line(Int) | overlap

// Reads the rows of a recovery table that has no quotes, without the code's help.
fn plain_reading(body: Str) -> PlainReading {
  var rows = List<(Int, Int, Int?)>()
  for at, line in body.lines() {
    cells = line.split(',').map(cell => Text(cell.trim()))
    if line.is_empty() or cells == ["", "", ""] { continue }
    numbers = cells.map(cell => plain_number(cell, 2, 2_000_000))
    [some(top), some(bottom), core] = numbers else return :bad_line(at + 2)
    is_unreadable = core is none and cells[2] != ""
    drilled = bottom - top
    is_too_long = (core else 0) > drilled + drilled / 10
    if is_unreadable or drilled <= 0 or is_too_long { return :bad_line(at + 2) }
    rows.push((top, bottom, core.map(length => min(length, drilled))))
  }

  rows.sort_by(row => row.0)
  for at in 1..rows.size {
    if rows[at].0 < rows[at - 1].1 { return :overlap }
  }

  :rows(rows)
}

test "a table with typing errors is read as it now stands, or refused with its line" {
  var rng = random.new(1), accepted = 0
  for _ in 0..5000 {
    var typed = copy "0,3.05,2.9\n10,12.5,\n3.05,6,0\n120,130.25,10\n".bytes
    for _ in 0..=rng.below(3) {
      if rng.below(3) > 0 { _ = typed.remove(rng.below(typed.size)) }
      if rng.below(3) > 0 {
        typed.insert(rng.below(typed.size + 1), one_of(edit rng, "01259.,- \n<;".bytes))
      }
    }

    body = typed.utf8() else panic("it's all ASCII")
    text = "from,to,recovered\n{body}"
    match plain_reading(body) {
      :rows(rows) => {
        expect rows_of(recovery_from(text), "")
            .map(row => (Int(row.0), Int(row.1), row.2.map(core => Int(core))))
          == rows
        accepted += 1
      }
      :bad_line(line) => expect table_problem("recovered", text).starts_with("line {line}: ")
      :overlap =>
        expect table_problem("recovered", text).contains(": its depths overlap those on line ")
    }
  }

  expect 500 < accepted < 4500
}

test "no row is lost between two ditto marks, whichever lines and columns they're in" {
  var rng = random.new(1)
  for _ in 0..2000 {
    column = one_of<Text>(edit rng, ["rock", "cu", "recovered"])
    var headings: List<Text> = ["from", "to", column, "note", "note", "note"]
    rng.shuffle(edit headings)
    var lines: List<List<Text>> = [headings]
    for top in 0..5 {
      lines.push(headings.map(heading => match heading {
        "from" => one_of(edit rng, ["{top}", " {top}.00 "])
        "to" => "{top + 1}"
        "note" => one_of<Text>(edit rng, ["", "vein", "12"])
        else => "1"
      }))
    }

    // The first may be in the header, so long as it comes after the columns that are needed.
    notes = [0, 1, 2, 3, 4, 5].filter(at => headings[at] == "note")
    opening = one_of(edit rng, notes)
    highest = if headings[opening..].all(heading => heading == "note") { 0 } else { 1 }
    first = highest + rng.below(lines.size - 1 - highest)
    second = first + 1 + rng.below(lines.size - 1 - first)
    lines[first][opening] = "\""
    lines[second][one_of(edit rng, notes)] = "\""

    separator = one_of<Text>(edit rng, [",", ";", "\t", "|"])
    line_end = one_of<Text>(edit rng, ["\n", "\r\n"])
    text = lines.map(cells => cells.join(separator)).join(line_end)
    expect table_problem(column, text) == swallowed_at(first + 1)
  }
}
