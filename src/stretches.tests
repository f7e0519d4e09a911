import random { Rng }
import ./fixtures { hole_of_meters }
import ./model { Tables, one_of, random_criteria }

fn is_stretch(
  samples: [(Grade?, Length?)],
  grade: Grade = 50,
  min_length: Length = 0,
  max_waste: Length = 100,
) -> Bool {
  criteria = Criteria { grade, min_length, max_waste }
  Stretch.of(hole_of_meters(samples), 0, samples.size, criteria) is not none
}

test "a stretch may sit exactly on all three limits, and not beyond any" {
  samples: List<(Grade?, Length?)> = [(70, 100), (10, 100), (70, 100)]
  expect is_stretch(samples, grade: 50, min_length: 300, max_waste: 100)
  expect not is_stretch(samples, grade: 51)
  expect not is_stretch(samples, min_length: 301)
  expect not is_stretch(samples, max_waste: 99)
}

test "the waste limit is on each run, and not on their total" {
  expect is_stretch([(900, 100), (0, 100), (900, 100), (0, 100), (900, 100)])
  expect not is_stretch([(900, 100), (0, 100), (0, 100), (900, 100)])
}

test "missing core doesn't dilute a stretch, lengthen it or bridge it" {
  missing = each<(Grade?, Length?)>((none, 100), (900, 0), (900, none), (0, 0))
  samples: List<(Grade?, Length?)> = [(50, 100), missing, (50, 100)]
  expect is_stretch(samples, min_length: 200)
  expect not is_stretch(samples, min_length: 201)
  expect not is_stretch(samples, max_waste: 99)
}

test "a chip of rich core doesn't hide the loss around it" {
  expect not is_stretch([(900, 100), (0, 100), (900, 1), (900, 100)], max_waste: 198)
  expect not is_stretch([(900, 100), (900, 1), (0, 100), (900, 100)], max_waste: 198)
  expect is_stretch([(900, 100), (0, 100), (900, 1), (900, 100)], max_waste: 199)
}

test "a stretch begins and ends in ore" {
  expect not is_stretch([(0, 100), (900, 100)]) and not is_stretch([(900, 100), (900, 0)])
}

test "missing core isn't ore even when the chosen grade is zero" {
  expect not is_stretch([(none, 100)], grade: 0) and is_stretch([(0, 100)], grade: 0)
}

fn with_finer_assays(edit rng: Rng, tables: Tables) -> Tables {
  var finer = Tables { ..tables, assays: [] }
  for (top, bottom, grade) in tables.assays {
    var depth = top
    while depth < bottom {
      end = min(depth + one_of(edit rng, [1, 2, 7, 40]), bottom)
      finer.assays.push((depth, end, grade))
      depth = end
    }
  }

  finer
}

fn waste_run(hole: Hole, span: Span, criteria: Criteria) -> Int? {
  first = try hole.pieces.find_where(piece => piece.span.top == span.top)
  last = try hole.pieces.find_where(piece => piece.span.bottom == span.bottom)
  Stretch.of(hole, first, last + 1, criteria)?.longest_waste
}

test "cutting the assays never changes the waste run between the same two ends" {
  var rng = random.new(4), compared = 0
  for _ in 0..300 {
    tables = Tables.random(edit rng, 200)
    (coarse, fine) = (tables.hole(), with_finer_assays(edit rng, tables).hole())
    criteria = Criteria { ..random_criteria(edit rng), min_length: 0, max_waste: 200 }
    for first, top in coarse.pieces {
      for bottom in coarse.pieces[first..] {
        // A cut can leave a sliver with no core at one end, and a stretch has to end in ore.
        span = Span { top: top.span.top, bottom: bottom.span.bottom }
        found = waste_run(fine, span, criteria) else continue
        expect waste_run(coarse, span, criteria) == found
        compared += 1
      }
    }
  }

  expect compared > 3000
}
