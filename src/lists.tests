import ./spans { Span }
import ./viewer { banded_hole, sample_holes }

fn problem_with(text: Str, take holes: List<Hole> = sample_holes()) -> Text {
  _ = read(text, holes) catch problem { return problem.message }
  ""
}

fn ranges_in(text: Str) -> List<(Int, Int, Int)> {
  read(text, sample_holes()).list
    .map(pick => (Int(pick.hole), Int(pick.span.top), Int(pick.span.bottom)))
}

test "rows that touch join, and their figures are ignored" {
  expect ranges_in("BHID,from,to,kg\nDH-01,40,48,999\nDH-01,26,40,") == [(0, 2600, 4800)]
  expect ranges_in("hole,from,to,sampled_m,cu_pct\nDH-02,0,120,lots,-1\nDH-01,0,240,,")
    == [(0, 0, 24_000), (1, 0, 12_000)]
}

test "a list is read by the tables' rules" {
  text = "\u{feff}KG, To ,Hole_ID,FROM\r\n,,,\r\n1,4.8e1, DH-02 ,\"26.00\"\r\n"
  expect ranges_in(text.replace(",", each(",", ";", "\t", "|"))) == [(1, 2600, 4800)]
}

test "a header alone is an empty composite" {
  expect ranges_in(each("hole,from,to", "hole,from,to,sampled_m,cu_pct,kg\n")).is_empty()
}

test "a bad row is refused with its line" {
  (row, reason) = each(
    ("DH-01,26,41,", "its depths overlap those on line 2"),
    ("DH-01,47.99,50,", "its depths overlap those on line 2"),
    ("DH-01,40,48,", "its depths overlap those on line 2"),
    ("DH-09,26,40,", "the tables have no hole \"DH-09\""),
    ("dh-01,26,40,", "the tables have no hole \"dh-01\""),
    ("DH-01,230,240.01,", "its depths are outside the hole, which goes from 0.00 to 240.00"),
    ("DH-02,110,130,", "its depths are outside the hole, which goes from 0.00 to 120.00"),
    (",26,40,", "the hole has no name"),
    ("DH-01,26,26,", "to (26.00) isn't deeper than from (26.00)"),
    ("DH-01,26,40", "a row has fewer cells than the header"),
    ("DH-01,0,1,\"\nDH-01,2,3,\"", "a quote here seems to swallow a row"),
  )
  expect problem_with("BHID,from,to,kg\nDH-01,40,48,999\n{row}") == "line 3: {reason}"
}

test "any other column is refused by name" {
  (headings, named) =
    each(("cu", `"cu"`), ("Sample,kg,cu", `"Sample" or "cu"`), ("bhid", `"bhid"`), ("", `""`))
  expect problem_with("hole,from,to,{headings}")
    == "a list of picks can't have a column headed {named}"
}

test "a list needs its depths, and a hole column just when the tables have one" {
  expect problem_with("") == "the header has no from column (it needs from and to)"
  expect problem_with("from,to") == "the header has no hole column, but the tables have one"
  expect problem_with("hole,from,to", banded_hole())
    == "the header has a hole column, but the tables have none"
  expect read("from,to\n0,1", banded_hole()).list == [Pick { hole: 0, span: Span.between(0, 100) }]
}
