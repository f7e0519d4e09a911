import random
import ./exports { in_any_case }
import ./fixtures { banded_hole, holes_named, rich_and_poor_holes, sample_holes }
import ./model { Model, Picked, Tables, decimal, grade_text, mass_text, one_of }
import ./spans { Span }
import ./wording

// Returns why the list is refused, or nothing if it's accepted.
fn list_problem(text: Str, take holes: List<Hole> = sample_holes()) -> Text {
  _ = read(text, holes) catch problem { return problem.message }
  ""
}

fn ranges_in(text: Str) -> List<(Int, Int, Int)> {
  read(text, sample_holes()).list
    .map(pick => (Int(pick.hole), Int(pick.span.top), Int(pick.span.bottom)))
}

test "rows that touch join, and their figures are ignored" {
  expect ranges_in("BHID,from,to,kg\nDH-01,40,48,999\nDH-01,26,40,") == [(0, 2600, 4800)]
  expect ranges_in("hole,from,to,sampled_m,cu_pct\nDH-02,0,120,lots,-1\nDH-01,0,240,,")
    == [(0, 0, 24_000), (1, 0, 12_000)]
}

test "a list is read by the tables' rules" {
  text = "\u{feff}KG, To ,Hole_ID,FROM\r\n,,,\r\n1,4.8e1, DH-02 ,\"26.00\"\r\n"
  expect ranges_in(text.replace(",", each(",", ";", "\t", "|"))) == [(1, 2600, 4800)]
}

test "a header alone is an empty composite" {
  expect ranges_in(each("hole,from,to", "hole,from,to,sampled_m,cu_pct,kg\n")).is_empty()
}

test "a bad row is refused with its line" {
  (row, reason) = each(
    ("DH-01,26,41,", "its depths overlap those on line 2"),
    ("DH-01,47.99,50,", "its depths overlap those on line 2"),
    ("DH-01,40,48,", "its depths overlap those on line 2"),
    ("DH-09,26,40,", "the tables have no hole \"DH-09\""),
    ("dh-01,26,40,", "the tables have no hole \"dh-01\""),
    ("DH-01,230,240.01,", "its depths are outside the hole, which goes from 0.00 to 240.00"),
    ("DH-02,110,130,", "its depths are outside the hole, which goes from 0.00 to 120.00"),
    (",26,40,", "the hole has no name"),
    ("DH-01,26,26,", "to (26.00) isn't deeper than from (26.00)"),
    ("DH-01,26,40", "a row has fewer cells than the header"),
    ("DH-01,0,1,\"\nDH-01,2,3,\"", "a quote here seems to swallow a row"),
  )
  expect list_problem("BHID,from,to,kg\nDH-01,40,48,999\n{row}") == "line 3: {reason}"
}

test "any other column is refused by name" {
  (headings, named) =
    each(("cu", `"cu"`), ("Sample,kg,cu", `"Sample" or "cu"`), ("bhid", `"bhid"`), ("", `""`))
  expect list_problem("hole,from,to,{headings}")
    == "a list of picks can't have a column headed {named}"
}

test "a list's headings may be in any order and any case, but none may be there twice" (seed: u32) {
  var rng = random.new(seed)
  var names: List<Text> = [one_of<Text>(edit rng, ["hole", "hole_id", "bhid"]), "from", "to"]
  for figure in ["sampled_m", "cu_pct", "kg"] {
    if rng.below(3) > 0 { names.push(figure) }
  }

  repeated = one_of(edit rng, names)
  is_repeated = each(false, true)
  if is_repeated { names.push(repeated) }
  rng.shuffle(edit names)

  separator = one_of<Text>(edit rng, [",", ";", "\t", "|"])
  header = names.map(name => in_any_case(edit rng, name)).join(separator)
  expect list_problem(header)
    == if is_repeated { "the header has more than one {repeated} column" } else { "" }
}

test "a repeated figure is named even if there are other columns too" {
  expect list_problem("hole,from,to,note,kg,KG") == "the header has more than one kg column"
}

test "a repeated figure is named before a depth that's missing" {
  expect list_problem("hole,from,kg,KG") == "the header has more than one kg column"
}

test "a list needs its depths, and a hole column just when the tables have one" {
  expect list_problem("") == "the header has no from column (it needs from and to)"
  expect list_problem("from,to") == "the header has no hole column, but the tables have one"
  expect list_problem("hole,from,to", banded_hole())
    == "the header has a hole column, but the tables have none"
  expect read("from,to\n0,1", banded_hole()).list == [Pick { hole: 0, span: Span.between(0, 100) }]
}

fn composite_of(take holes: List<Hole>, ranges: [(Int, Int, Int)]) -> Composite {
  var built = Composite.new(Frozen.of(holes), units.half_hq_core, Picks.new())
  for (hole, top, bottom) in ranges { built.add(Pick { hole, span: Span { top, bottom } }) }
  built
}

test "a list has the page's numbers, and a blank for no grade" {
  saved = composite_of(sample_holes(), [(1, 4000, 6400), (0, 2600, 4800), (0, 0, 1000)])
  expect write(saved, none).0 == """
    hole,from,to,sampled_m,cu_pct,kg
    DH-01,0.00,10.00,0.00,,0.0
    DH-01,26.00,48.00,19.67,1.228,82.6
    DH-02,40.00,64.00,22.12,0.852,92.9

    """
}

test "tables without a hole column give a list without one" {
  text = "from,to\n" + List.filled_by(200, at => "{2 * at},{2 * at + 1}").join("\n")
  loaded = Composite.new(Frozen.of(banded_hole()), units.half_hq_core, read(text, banded_hole()))
  expect wording.headline(loaded) == "Composite: 200 picks, 200.00 m sampled, 2.000% Cu, 840.0 kg"
  expect write(loaded, none).0
    .starts_with("from,to,sampled_m,cu_pct,kg\n0.00,1.00,1.00,2.000,4.2\n")
  expect read(write(loaded, none).0, banded_hole()) == loaded.picks.value
}

test "a name with a comma and quotes reads back" {
  saved = composite_of(rich_and_poor_holes(`"P, ""north"""`), [(0, 0, 1000), (1, 0, 1000)])
  expect saved.holes.value[0].name == `P, "north"` and saved.picks.list.size == 2
  expect read(write(saved, none).0, saved.holes.value) == saved.picks.value
}

test "a name of two lines reads back" {
  saved = composite_of(holes_named(["DH-1\nwedge"]), [(0, 0, 100)])
  expect read(write(saved, none).0, saved.holes.value) == saved.picks.value
}

test "any list reads back as the same picks, whatever the holes are called" (seed: u32) {
  var rng = random.new(seed), names = Set<Text>(), ranges = List<(Int, Int, Int)>()
  parts: List<Text> = [
    "a",
    "é",
    "7",
    "=",
    "-",
    "'",
    "\"",
    ",",
    ";",
    "|",
    "\t",
    " ",
    "\n",
    "\r",
    "\u{feff}",
    "from",
  ]
  for _ in 0..4 {
    name = List.filled_by(1 + rng.below(4), _ => one_of(edit rng, parts)).join("")
    if not name.is_blank() { _ = names.add(name.trim()) }
  }

  holes = holes_named(names.keys() + ["plain"])
  for _ in 0..rng.below(12) {
    top = rng.below(100)
    ranges.push((rng.below(holes.size), top, min(top + rng.below(30), 100)))
  }

  saved = composite_of(holes, ranges)
  expect read(write(saved, none).0, saved.holes.value) == saved.picks.value

  bag_length = units.Meters.units(10 + rng.below(20))
  expect read(write(saved, bag_length).0, saved.holes.value) == saved.picks.value
}

test "a bag with no sample is listed, with a blank grade" {
  expect write(composite_of(sample_holes(), [(0, 0, 2000)]), bag_length: 10).0 == """
    hole,from,to,sampled_m,cu_pct,kg
    DH-01,0.00,10.00,0.00,,0.0
    DH-01,10.00,20.00,6.90,0.034,28.9

    """
}

test "each bag's row has what the tables say of its centimeters" (seed: u32) {
  var rng = random.new(seed), picked = Picked {}
  tables = Tables.random(edit rng, 300)
  slow = Model.new(tables)
  for _ in 0..3 {
    top = slow.top + rng.below(slow.centimeters.size)
    picked.set(0, top, min(top + 1 + rng.below(120), slow.bottom()), true)
  }

  limit = 10 + rng.below(40)
  var rows: List<Text> = ["from,to,sampled_m,cu_pct,kg"]
  for (_, top, bottom) in picked.ranges() {
    for (from, to) in model.bags_between(top, bottom, limit) {
      blend = slow.blend(from, to)
      (grade, mass) = (grade_text(blend) else "", mass_text(blend))
      rows.push("{decimal(from, 2)},{decimal(to, 2)},{decimal(blend.sampled, 2)},{grade},{mass}")
    }
  }

  saved = composite_of([tables.hole()], picked.ranges())
  expect write(saved, units.Meters.units(limit)).0 == rows.join("\n") + "\n"
}
