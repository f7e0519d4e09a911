fn grades_problem(text: Str) -> Text {
  _ = read_grades(text) catch problem { return problem.message }
  ""
}

fn holes_from(rocks: Str, grades: Str, recovery: Str) -> List<Hole> {
  holes_of(read_rocks(rocks), read_grades(grades), read_recovery(recovery))
}

test "three tables with different intervals make one hole" {
  holes = holes_from(
    "from,to,rock\n0,2.5,Tuff\n2.5,6,\"Skarn, garnet\"\n",
    "from,to,cu\n0,2,1\n2,4,\n4,6,4\n",
    "from,to,recovered\n0,3,3\n3,6,0.75\n",
  )
  expect holes.size == 1 and holes[0].span == Span.between(0, 600)
  expect holes[0].blend(holes[0].span).grade() == 16_000
  expect holes[0].rocks_in(holes[0].span)[0].rock == "Skarn, garnet"
}

test "a spreadsheet's export is read, in any order and with other columns" {
  separator = each(",", ";", "\t")
  text = "\u{feff}Sample, Cu ,TO,From\r\nb, 0.5 ,4,2\r\n,,,\r\na,1,2,0\r\n".replace(",", separator)
  intervals = read_grades(text).table_for("").intervals
  expect intervals.map(interval => (interval.span.top, interval.value))
    == [(0, 10_000), (200, 5000)]
}

test "a blank is not a zero" {
  expect read_grades("from,to,cu\n0,1,\n1,2,0").table_for("").intervals.map(row => row.value)
    == [none, 0]
  expect read_recovery("from,to,recovered\n0,1, ").table_for("").intervals[0].value is none
}

test "holes are kept apart, and one may be missing from a file" {
  holes = holes_from(
    "hole,from,to,rock\nB,0,1,Tuff\n",
    "hole,from,to,cu\nA,0,1,1\nB,0,1,2\n",
    "hole,from,to,recovered\nA,0,1,1\nB,0,1,1\nC,5,6,1\n",
  )
  grades = holes.map(hole => (hole.name, hole.blend(hole.span).grade()))
  expect grades == [("B", 20_000), ("A", 10_000), ("C", none)]
}

test "files that can't be matched up, or have no rows, are refused" {
  expect holes_from(
    "hole,from,to,rock\nA,0,1,Tuff",
    "from,to,cu\n0,1,1",
    "from,to,recovered",
  ) fails Problem { .. }
  expect holes_from("from,to,rock", "from,to,cu", "from,to,recovered") fails Problem { .. }
}

test "a bad row is refused with its line" {
  expect grades_problem("from,to,cu\n0,1,1\n\n1,2,-99")
    == "line 4: cu is \"-99\", but has to be blank, or a percentage from 0 to 100, with at most 4 decimals"
  expect grades_problem("from,to,cu\n0,3.048,1")
    == "line 2: to is \"3.048\", but has to be meters from 0 to 20000, with at most 2 decimals"
  expect grades_problem("from,to,cu\n2,2,1") == "line 2: to (2.00) isn't deeper than from (2.00)"
  expect grades_problem("hole,from,to,cu\n,1,2,1") == "line 2: the hole has no name"
  expect grades_problem("from,to,cu\n0,1,1\n1,2,0,5").starts_with("line 3")
}

test "intervals that overlap are refused with both lines" {
  expect grades_problem("from,to,cu\n1.99,3,1\n5,6,1\n0,2,1")
    == "line 2: its depths overlap those on line 4"
}

test "a file with the wrong header, or none, is refused" {
  expect grades_problem("from,to,rock\n0,1,Tuff")
    == "the header has no cu column (it needs from, to and cu)"
  expect not grades_problem("").is_empty()
}

test "a run can't give more core than its length" {
  expect read_recovery("from,to,recovered\n0,3,3.01") fails Problem {
    message: "line 2: 3.01 m was recovered from a run of only 3.00 m",
  }
}

test "no text makes the reader panic" (rows: Text) { _ = grades_problem("from,to,cu\n{rows}") }
