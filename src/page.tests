import random
import ./exports { random_holes }
import ./fixtures { banded_hole, holes_from, sample_holes, table_of, two_picks }
import ./holes { Hole }
import ./model { Model, Picked, decimal, grade_text, mass_text }
import ./pictures { composite_line }
import ./viewer { Viewer, between, down, end_key, escape, home, page_down, up }

// Returns each line that's seen, from now until the key changes nothing, with no mark of a choice.
fn Viewer.read_on(edit self, key: Str) -> List<Text> {
  var seen = Set<Text>(), lines = @lines_after("")
  loop {
    seen.extend(lines.map(line => Text(line.trim_prefix(">").trim())))
    next = @lines_after(key)
    if next == lines { return seen.keys() }
    lines = next
  }
}

test "the page has the picks in order, the missing core and the rock types" {
  var viewer = Viewer.new(sample_holes())
  expect viewer.lines_after(each("nc]nc", "]nc[nc") + "v")[..11] == [
    two_picks,
    "4.21 m lost, 0.00 m not assayed, 0.00 m unlogged",
    "Hole From m To m Sampled m Cu % kg",
    "> DH-01 26.00 48.00 19.67 1.228 82.6",
    "DH-02 40.00 64.00 22.12 0.852 92.9",
    "",
    "Rock types, by drilled length",
    "36.70 m Breccia",
    "5.55 m Porphyry",
    "2.60 m Andesite",
    "1.15 m Leached cap",
  ]
}

test "core that wasn't assayed is listed, and has no grade or mass" {
  var viewer = Viewer.new(sample_holes())
  expect viewer.text_after("{between(26, 70)}cv").contains("2.54 m lost, 4.00 m not assayed")
  expect viewer.lines_after("{escape}{between(0, 10)}cv")
    .has("> DH-01 0.00 10.00 0.00 no grade 0.0")
}

test "Enter shows the chosen pick in the strips" {
  var viewer = Viewer.new(sample_holes())
  first = viewer.text_after("nc]ncv\r")
  expect first.starts_with("DH-01") and first.contains("A 26.00 to B 48.00")
  second = viewer.text_after("v{down}{down}{up}{down}\r")
  expect second.starts_with("DH-02") and second.contains("A 40.00 to B 64.00")
  zoomed = viewer.text_after("{end_key}++++v{down}\r")
  expect zoomed.contains("A 40.00 to B 64.00") and zoomed.contains("40.00●")
}

test "x removes the chosen pick, until there are none" {
  var viewer = Viewer.new(sample_holes())
  lines = viewer.lines_after("nc]ncv{down}x")
  expect lines[0].contains("1 pick, 19.67 m") and lines[3].starts_with("> DH-01 26.00")
  expect viewer.text_after("xx\r{down}{up}{page_down}").contains("Nothing is picked")
  expect not viewer.text_after(escape).contains("Composite")
}

test "Escape closes the page, whose keys never reach the strips" {
  var viewer = Viewer.new(sample_holes())
  strips = viewer.text_after("nc")
  expect viewer.text_after("v{down}n]c+g{escape}") == strips
}

test "all of a long page can be reached on the smallest screen" {
  var viewer = Viewer.new(banded_hole(), (80, 16))
  for at in 0..200 { _ = viewer.press("{between(2 * at, 2 * at + 1)}c") }
  expect viewer.text_after("v").contains("200 picks, 200.00 m sampled, 2.000% Cu, 840.0 kg")
  seen = viewer.read_on(each(down, page_down))
  for at in 0..200 {
    expect seen.has("{2 * at}.00 {2 * at + 1}.00 1.00 2.000 4.2")
  }

  for band in 0..40 { expect seen.has("5.00 m Rock {band}") }

  // The last pick is still chosen, but it has scrolled away.
  expect viewer.text_after("x\r").starts_with("Composite: 200 picks")
  expect viewer.lines_after(home)[3].starts_with("> 0.00 1.00")
}

test "a name of any length can be read" {
  words = List.filled_by(400, number => "w{number}")
  (hole, rock) = (words[..200].join(" "), words[200..].join(" "))
  holes = holes_from(
    "hole,from,to,rock\n{hole},0,10,{rock}",
    "hole,from,to,cu\n{hole},0,10,2\nB,0,10,1",
    "hole,from,to,recovered\n{hole},0,10,10",
  )
  var viewer = Viewer.new(holes, (80, 16))
  _ = viewer.press("c]cv")
  for key in [down, up] {
    seen = viewer.read_on(key).join(" ") + " "
    expect words.all(word => seen.contains("{word} ")) and seen.contains("10.00 2.000 42.0")
  }
}

test "the page has what the tables say of the centimeters that were picked" (seed: u32) {
  var rng = random.new(seed), picked = Picked {}
  named = random_holes(edit rng, 300)
  models = named.map(hole => Model.new(hole.tables))
  holes = named.map(
    hole => Hole.new(
      hole.name,
      table_of(hole.tables.rocks),
      table_of(hole.tables.assays),
      table_of(hole.tables.runs),
    )
  )
  var viewer = Viewer.new(holes, (80, 60))
  for turn in 0..12 {
    hole = turn % holes.size
    top = models[hole].top + rng.below(models[hole].centimeters.size)
    bottom = min(top + 1 + rng.below(60), models[hole].bottom())
    is_added = turn == 11 or rng.below(3) > 0
    _ = viewer.press(
      "a{decimal(top, 2)}\rb{decimal(bottom, 2)}\r{if is_added { "c" } else { "x" }}]"
    )
    picked.set(hole, top, bottom, is_added)
  }

  var rows = List<Text>(), rocks = Map<Text, Int>(), lost = 0, unassayed = 0, unlogged = 0
  for (hole, top, bottom) in picked.ranges() {
    blend = models[hole].blend(top, bottom)
    grade = grade_text(blend) else "no grade"
    depths = "{named[hole].name} {decimal(top, 2)} {decimal(bottom, 2)}"
    rows.push("{depths.trim()} {decimal(blend.sampled, 2)} {grade} {mass_text(blend)}")
    (lost, unassayed, unlogged) =
      (lost + blend.lost, unassayed + blend.unassayed, unlogged + blend.unlogged)
    for (rock, length) in models[hole].rocks(top, bottom) { rocks.get_or_insert(rock, 0) += length }
  }

  rows[0] = "> {rows[0]}"
  rows += ["", "Rock types, by drilled length"]
  for entry in rocks.entry_list().sorted_by(each => -each.value) {
    rows.push("{decimal(entry.value, 2)} m {entry.key}")
  }

  unknown = picked.centimeters.size - rocks.values().sum()
  if unknown > 0 { rows.push("{decimal(unknown, 2)} m rock not logged") }

  lines = viewer.lines_after("v")
  expect lines[0] == composite_line(models, picked)
  expect lines[1]
    == "{decimal(lost, 2)} m lost, {decimal(unassayed, 2)} m not assayed, {decimal(unlogged, 2)} m unlogged"
  expect lines[3..].first_items(rows.size + 1) == rows + [""]
}
