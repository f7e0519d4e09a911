import random
import ./fixtures { hole_of_meters }
import ./model { Model, Tables, random_criteria }
import ./units { Grade, Length }

type Sample = (Grade?, Length?)

// Returns the top and bottom of each stretch, in meters, for fully recovered one-meter samples.
fn outlined(
  grades: [Grade],
  grade: Grade,
  min_length: Length,
  max_waste: Length,
) -> List<(Int, Int)> {
  var samples = List<Sample>()
  for each in grades { samples.push((each, 100)) }
  found = find_stretches(hole_of_meters(samples), Criteria { grade, min_length, max_waste })
  found.map(stretch => (stretch.span.top / 100, stretch.span.bottom / 100))
}

test "a short run of poor rock is bridged, and a long one isn't" {
  expect outlined([0, 9, 9, 1, 9, 1, 1, 9, 9, 0], 5, 200, 100) == [(1, 5), (7, 9)]
}

test "a run that would spoil the grade isn't bridged, though it's within the limit" {
  expect outlined([5, 5, 0, 5, 5], 5, 200, 100) == [(0, 2), (3, 5)]
}

test "rich rock further down can carry a poor run that the rock above it can't" {
  expect outlined([5, 0, 5, 20], 5, 200, 100) == [(0, 4)]
}

test "rich rock goes to the side where it brings in more ore" {
  expect outlined([5, 0, 10, 0, 5, 5], 5, 300, 100) == [(2, 6)]
}

test "a tie in ore goes to the side with less drilled length" {
  // The rich meter can carry the poor rock on one side only. One side also lost half a meter.
  (rich, expected) = each((200, (0, 300)), (250, (250, 550)))
  rows: List<(Length, Length, Grade)> = [
    (0, 100, 5),
    (100, rich, 0),
    (rich, rich + 100, 10),
    (rich + 100, 450, 0),
    (450, 550, 5),
  ]
  var tables = Tables {}
  for (top, bottom, grade) in rows {
    tables.assays.push((top, bottom, grade))
    tables.runs.push((top, bottom, 100))
  }

  found = find_stretches(tables.hole(), Criteria { grade: 5, min_length: 300, max_waste: 150 })
  expect found.map(stretch => (stretch.span.top, stretch.span.bottom)) == [expected]
}

test "poor rock isn't added to make up the length" {
  expect outlined([4, 90, 4], 5, 200, 100) == []
}

// The model is written from the rules in README.md, and tries every set of stretches. A score is
// the ore, and then the number of stretches and their drilled length, both negated.
fn model_ore(sample: Sample, criteria: Criteria) -> Int {
  if sample is (some(grade), some(core)) and grade >= criteria.grade { core } else { 0 }
}

fn model_accepts(samples: [Sample], criteria: Criteria) -> Bool {
  ores = samples.map(sample => model_ore(sample, criteria))
  if ores[0] == 0 or ores[ores.size - 1] == 0 { return false }

  var sampled = 0, copper = 0
  for sample in samples {
    if sample is (some(grade), some(core)) {
      (sampled, copper) = (sampled + core, copper + grade * core)
    }
  }

  for top in 0..ores.size {
    for bottom in top..ores.size {
      is_run = (top + 1 >= bottom) or ores[top + 1..bottom].all(length => length == 0)
      if is_run and ores[top..bottom + 1].sum(length => 100 - length) > criteria.max_waste {
        return false
      }
    }
  }

  sampled >= criteria.min_length and copper >= criteria.grade * sampled
}

fn model_best(samples: [Sample], criteria: Criteria) -> (Int, Int, Int) {
  if samples.is_empty() { return (0, 0, 0) }
  var best = model_best(samples[1..], criteria)
  for end in 1..=samples.size {
    if not model_accepts(samples[..end], criteria) { continue }
    rest = model_best(samples[end..], criteria)
    taken = samples[..end].sum(sample => model_ore(sample, criteria))
    best = max(best, (rest.0 + taken, rest.1 - 1, rest.2 - 100 * end))
  }

  best
}

fn random_sample(edit rng: random.Rng) -> Sample {
  grades: List<Grade?> = [none, 0, 0, 2, 4, 5, 5, 6, 8, 14]
  cores: List<Length?> = [none, 0, 1, 50, 90, 100, 100, 100, 100, 100, 100, 100]
  (grades[rng.below(grades.size)], cores[rng.below(cores.size)])
}

test "the search does as well as trying every set of stretches" {
  var rng = random.new(1), holes_with_several = 0
  for _ in 0..3000 {
    var samples = List<Sample>()
    for _ in 0..=rng.below(13) { samples.push(random_sample(edit rng)) }
    criteria = Criteria {
      grade: rng.below(7),
      min_length: 50 * rng.below(8),
      max_waste: 50 * rng.below(7),
    }

    found = find_stretches(hole_of_meters(samples), criteria)
    var score = (0, 0, 0)
    for stretch in found {
      inside = samples[stretch.span.top / 100..stretch.span.bottom / 100]
      expect model_accepts(inside, criteria)
      taken = inside.sum(sample => model_ore(sample, criteria))
      score = (score.0 + taken, score.1 - 1, score.2 - stretch.span.length())
    }

    expect score == model_best(samples, criteria)
    if found.size > 1 { holes_with_several += 1 }
  }

  expect holes_with_several > 300
}

// Returns how many stretches were found in random tables.
fn check_random_hole(edit rng: random.Rng, length: Length) -> Size {
  tables = Tables.random(edit rng, length)
  criteria = random_criteria(edit rng)
  found = find_stretches(tables.hole(), criteria)
  expected = Model.new(tables)
  expected.expect_best(found, criteria)
  for stretch in found {
    barren = expected.longest_without_ore(stretch.span.top, stretch.span.bottom, criteria.grade)
    expect barren <= stretch.longest_waste <= criteria.max_waste
  }

  found.size
}

test "the search finds the best set when the tables don't line up, and have gaps" {
  var rng = random.new(3), holes_with_several = 0
  for _ in 0..2000 {
    if check_random_hole(edit rng, 60 + rng.below(200)) > 1 { holes_with_several += 1 }
  }

  expect holes_with_several > 400
}

test "the search finds the best set in holes of up to 150 pieces" (seed: u32) {
  var rng = random.new(seed)
  _ = check_random_hole(edit rng, 60 + rng.below(1400))
}

test "the search ends without a panic on a long, patchy hole" {
  var rng = random.new(2), samples = List<Sample>()
  for _ in 0..20_000 { samples.push(random_sample(edit rng)) }
  criteria = Criteria {
    grade: each(0, 5, 8),
    min_length: each(0, 300),
    max_waste: each(100, 2_000_000),
  }

  expect not find_stretches(hole_of_meters(samples), criteria).is_empty()
}
