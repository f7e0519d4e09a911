import random
import ./exports { NamedTables, exports_of }
import ./fixtures { holes_from, holes_named }
import ./model { Tables, one_of }

test "holes are kept apart, and one may be missing from a file" {
  holes = holes_from(
    "hole,from,to,rock\nB,0,1,Tuff\n",
    "hole,from,to,cu\nA,0,1,1\nB,0,1,2\n",
    "hole,from,to,recovered\nA,0,1,1\nB,0,1,1\nC,5,6,1\n",
  )
  grades = holes.map(hole => (hole.name, hole.blend(hole.span).grade()))
  expect grades == [("B", 20_000), ("A", 10_000), ("C", none)]
}

test "files that can't be matched up, or have no rows, are refused" {
  expect holes_from(
    "hole,from,to,rock\nA,0,1,Tuff",
    "from,to,cu\n0,1,1",
    "from,to,recovered",
  ) fails Problem { .. }
  expect holes_from("from,to,rock", "from,to,cu", "from,to,recovered") fails Problem { .. }
}

test "letter case counts in any alphabet" {
  (one, other) = each(("PEÑA-1", "Peña-1"), ("СКВ-7", "скв-7"), ("ΟΡΟΣ", "ορος"), ("GROSS", "Groß"))
  expect holes_named([one, other]) fails Problem {
    message: "the hole names \"{one}\" (grades.csv, line 2) and \"{other}\" (grades.csv, line 3) differ only in letter case",
  }
}

test "names that differ in more than case are separate holes" {
  other = each("peña1", "peña 1", "Pena-1", "Pen\u{303}a-1", "Peña-01")
  expect holes_named(["Peña-1", other]).map(hole => hole.name) == ["Peña-1", other]
}

test "a hole's name in another case, in any row, is refused with the first place of each" (
  seed: u32,
) {
  var rng = random.new(seed)
  names: List<Text> = ["DH-1a", "Peña", "North, old"]
  holes = names.map(name => NamedTables { name, tables: Tables.random(edit rng, 120) })
  var exports = exports_of(edit rng, holes)
  edit rows = exports[rng.below(3)].rows
  edit row = rows[rng.below(rows.size)]
  right = copy row.hole
  wrong = one_of(edit rng, [unicode.upper(right), unicode.lower(right)])
  row.hole = wrong

  files = ["rocks.csv", "grades.csv", "recovery.csv"]
  var texts = List<Text>(), places = Map<Text, Text>()
  for at, export in exports {
    (text, lines) = export.write(edit rng)
    texts.push(text)
    for index, cells in export.rows {
      if (cells.hole == right or cells.hole == wrong) and not places.has(cells.hole) {
        places[cells.hole] = "\"{cells.hole}\" ({files[at]}, line {lines[index]})"
      }
    }
  }

  expect holes_from(texts[0], texts[1], texts[2]) fails Problem {
    message: "the hole names {places.values().join(" and ")} differ only in letter case",
  }
}
