// Matches up the holes of the three tables by their names.
import unicode
import ./holes { Hole, have_distinct_names }
import ./problems { Problem }
import ./sheets { Sheet }
import ./units { Grade, Length }

// Returns every hole that any file names, in the order that they first appear.
pub fn holes_of(rocks: Sheet<Text>, grades: Sheet<Grade>, recovery: Sheet<Length>) -> List<Hole> {
  // Each hole has its own three tables, and none is left out or listed twice.
  claim if succeeds {
    every hole in result {
      hole.rocks == rocks.table_for(hole.name)
        and hole.assays == grades.table_for(hole.name)
        and hole.runs == recovery.table_for(hole.name)
    }
  }

  claim if succeeds {
    every name: Text {
      is_named = rocks.has_hole(name) or grades.has_hole(name) or recovery.has_hole(name)
      is_named == any hole in result { hole.name == name }
    }
  }

  claim if succeeds { have_distinct_names(result) }

  names = Set.of(rocks.hole_names() + grades.hole_names() + recovery.hole_names()).keys()
  prove every name: Text {
    names.has(name) == (rocks.has_hole(name) or grades.has_hole(name) or recovery.has_hole(name))
  }

  if names.is_empty() {
    fail Problem { message: "none of the three files has any rows" }
  }

  if names.size > 1 and names.has("") {
    fail Problem { message: "either all three files need a hole column, or none may have one" }
  }

  // A row under the wrong spelling would be missing from its hole, and poor rock could be outlined.
  if same_but_for_case(names) is some(pair) {
    spellings = [pair.0, pair.1].map(name => {
      place = rocks.place_of(name)
        else grades.place_of(name)
        else recovery.place_of(name)
        else panic("every hole is named by a file")
      "\"{name}\" ({place})"
    })

    fail Problem { message: "the hole names {spellings.join(" and ")} differ only in letter case" }
  }

  names.map(
    name => Hole.new(name, rocks.table_for(name), grades.table_for(name), recovery.table_for(name))
  )
}

// Returns the first two names that are the same once letter case is ignored.
fn same_but_for_case(names: [Text]) -> (Text, Text)? {
  claim (result is none) == every i in 0..names.size {
    every j in 0..i { unicode.fold_full(names[i]) != unicode.fold_full(names[j]) }
  }

  var by_folded = Map<Text, Text>()
  for at, name in names {
    invariant every key: Text {
      by_folded.has(key) == any j in 0..at { unicode.fold_full(names[j]) == key }
    }

    folded = unicode.fold_full(name)
    if by_folded.get(folded) is some(earlier) { return (earlier, name) }
    by_folded[folded] = name
  }

  none
}
