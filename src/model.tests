// Random tables, and a slow model of what they mean. The model is written from README.md, looks at
// one centimeter at a time, and calls none of the code that it checks.
import random { Rng }
import ./blends { Blend }
import ./fixtures { table_of }
import ./holes { Hole }
import ./stretches { Criteria, Stretch }
import ./units { Depth, Grade, Length, max_depth }

// Each row is a top, a bottom and a value, and the rows go down the hole.
pub data Tables {
  rocks: List<(Depth, Depth, Text?)> = [],
  assays: List<(Depth, Depth, Grade?)> = [],
  runs: List<(Depth, Depth, Length?)> = [],
}

// Some names look alike once they're cut to fit, and some look like the strip's own words.
const rock_names: List<Text?> = [
  none,
  "Tuff",
  "Tuff",
  "Skarn",
  "Skarn",
  "Vein, 2\"",
  "Pórfido",
  "Tuff +",
  "not logged",
  "Quartz monzonite porphyry",
  "Quartz monzonite breccia",
]

// With few grades, ties and blends that sit exactly on a limit are common.
const grades: List<Grade?> = [none, 0, 0, 2000, 4999, 5000, 5000, 6000, 8000, 14_003, 90_000]

pub fn one_of<T: Copy>(edit rng: Rng, choices: [T]) -> T { choices[rng.below(choices.size)] }

// Returns intervals that fit in `length` below `top`, and sometimes leave a gap.
fn random_intervals(edit rng: Rng, top: Depth, length: Length) -> List<(Depth, Depth)> {
  var intervals = List<(Depth, Depth)>(), depth = top
  loop {
    if rng.below(8) == 0 { depth += 1 + rng.below(15) }
    end = depth + if rng.below(3) == 0 { 10 * (1 + rng.below(3)) } else { 1 + rng.below(40) }
    if end > top + length { return intervals }
    intervals.push((depth, end))
    depth = end
  }
}

fn random_core(edit rng: Rng, drilled: Length) -> Length? {
  match rng.below(12) {
    0 => none
    1 => 0
    2 | 3 => rng.below(drilled + 1)
    4 | 5 => drilled - rng.below(min(drilled, 4))
    else => drilled
  }
}

// Returns tables whose intervals don't line up, and have gaps and blanks. `length` is at least 60,
// so that each table has a row.
pub fn Tables.random(edit rng: Rng, length: Length) -> Tables {
  top = one_of(edit rng, [0, 0, 37, 12_345, max_depth - length])
  var tables = Tables {}
  for (from, to) in random_intervals(edit rng, top, length) {
    tables.rocks.push((from, to, one_of(edit rng, rock_names)))
  }

  for (from, to) in random_intervals(edit rng, top, length) {
    tables.assays.push((from, to, one_of(edit rng, grades)))
  }

  for (from, to) in random_intervals(edit rng, top, length) {
    tables.runs.push((from, to, random_core(edit rng, to - from)))
  }

  tables
}

pub fn random_criteria(edit rng: Rng) -> Criteria {
  Criteria {
    grade: one_of(edit rng, [0, 2000, 5000, 5000, 5000, 6000, 7000]),
    min_length: one_of(edit rng, [0, 1, 10, 20, rng.below(80)]),
    max_waste: one_of(edit rng, [0, 1, 10, 30, rng.below(60), 1000]),
  }
}

// Gives the tables to the real code.
pub fn Tables.hole(self) -> Hole {
  Hole.new("", table_of(@rocks), table_of(@assays), table_of(@runs))
}

// Returns every depth where a row begins or ends, in order.
pub fn Tables.boundaries(self) -> List<Int> {
  var depths = List<Int>()
  for (top, bottom, _) in @rocks { depths += [top, bottom] }
  for (top, bottom, _) in @assays { depths += [top, bottom] }
  for (top, bottom, _) in @runs { depths += [top, bottom] }
  Set.of(depths).keys().sorted()
}

// `assay` and `run` are positions in their tables. `is_recovered` is none if it wasn't logged.
data Centimeter {
  rock: Text? = none,
  assay: Size? = none,
  run: Size? = none,
  grade: Grade? = none,
  is_recovered: Bool? = none,
}

// `losses` has the whole loss of each drill run.
pub data Model { top: Int, centimeters: List<Centimeter>, losses: List<Int> }

pub fn Model.new(tables: Tables) -> Model {
  depths = tables.boundaries()
  top = depths[0]
  var centimeters = List.filled(depths[depths.size - 1] - top, Centimeter {})
  for (from, to, rock) in tables.rocks {
    for edit each in centimeters[from - top..to - top] { each.rock = rock }
  }

  for assay, (from, to, grade) in tables.assays {
    for edit each in centimeters[from - top..to - top] { (each.assay, each.grade) = (assay, grade) }
  }

  for run, (from, to, core) in tables.runs {
    // Each centimeter earns its share of the core, and is recovered once that makes a whole one.
    var earned = 0
    for edit each in centimeters[from - top..to - top] {
      each.run = run
      earned += core else continue
      each.is_recovered = earned >= to - from
      earned %= to - from
    }
  }

  losses = tables.runs.map(((from, to, core)) => Int(to - from - (core else to - from)))
  Model { top, centimeters, losses }
}

pub fn Model.bottom(self) -> Int { @top + @centimeters.size }

pub fn Model.blend(self, top: Int, bottom: Int) -> Blend {
  var total = Blend {}
  for each in @centimeters[top - @top..bottom - @top] {
    match (each.is_recovered, each.grade) {
      (none, _) => total.unlogged += 1
      (some(false), _) => total.lost += 1
      (some(true), none) => total.unassayed += 1
      (some(true), some(grade)) => {
        total.sampled += 1
        total.copper += grade
      }
    }
  }

  total
}

// Returns each rock type's length, the longest first, and then the highest in the hole.
pub fn Model.rocks(self, top: Int, bottom: Int) -> List<(Text, Int)> {
  var lengths = Map<Text, Int>()
  for each in @centimeters[top - @top..bottom - @top] { lengths.increment(each.rock else continue) }
  lengths.map((rock, length) => (Text(rock), length)).sorted_by(entry => -entry.1)
}

// Depths that lie in the same assay and the same drill run.
data Sample { top: Int, bottom: Int, grade: Int, sampled: Int, not_lost: Int, run: Size? }

fn Model.samples(self) -> List<Sample> {
  var samples = List<Sample>(), top = @top
  for alike in @centimeters.chunks_by(each => (each.assay, each.run)) {
    samples.push(Sample {
      top,
      bottom: top + alike.size,
      grade: alike[0].grade else 0,
      sampled: alike.count(each => each.grade is not none and each.is_recovered == true),
      not_lost: alike.count(each => each.is_recovered != false),
      run: alike[0].run,
    })

    top += alike.size
  }

  samples
}

fn Sample.ore(self, criteria: Criteria) -> Int {
  if @grade >= criteria.grade { @sampled } else { 0 }
}

// A run goes from one sample of ore to the next. It has all that's between them and wasn't lost,
// and the whole loss of each drill run that it touches. `samples` begins and ends in ore.
fn Model.longest_run(self, samples: [Sample], criteria: Criteria) -> Int {
  var longest = @loss_touched(samples[..1]), upper = 0
  for lower in 1..samples.size {
    if samples[lower].ore(criteria) == 0 { continue }
    between = samples[upper + 1..lower].sum(sample => sample.not_lost)
    longest = max(longest, between + @loss_touched(samples[upper..lower + 1]))
    upper = lower
  }

  longest
}

fn Model.loss_touched(self, samples: [Sample]) -> Int {
  Set.of(samples.filter_map(sample => sample.run)).keys().sum(run => @losses[run])
}

fn Model.is_stretch(self, samples: [Sample], criteria: Criteria) -> Bool {
  if samples[0].ore(criteria) == 0 or samples[samples.size - 1].ore(criteria) == 0 { return false }
  sampled = samples.sum(sample => sample.sampled)
  sampled >= criteria.min_length
    and samples.sum(sample => sample.grade * sample.sampled) >= criteria.grade * sampled
    and @longest_run(samples, criteria) <= criteria.max_waste
}

// The ore, and then the number of stretches and their drilled length, both negated.
type Score = (Int, Int, Int)

fn with_stretch(score: Score, samples: [Sample], criteria: Criteria) -> Score {
  ore = samples.sum(sample => sample.ore(criteria))
  (score.0 + ore, score.1 - 1, score.2 - samples.sum(sample => sample.bottom - sample.top))
}

// Tries every stretch that begins at each sample, followed by the best set below it.
fn Model.best_score(self, samples: [Sample], criteria: Criteria) -> Score {
  var best_below = List<Score>.filled(samples.size + 1, (0, 0, 0))
  for first in reverse 0..samples.size {
    best_below[first] = best_below[first + 1]
    for end in first + 1..=samples.size {
      if not @is_stretch(samples[first..end], criteria) { continue }
      score = with_stretch(best_below[end], samples[first..end], criteria)
      best_below[first] = max(best_below[first], score)
    }
  }

  best_below[0]
}

// Several sets may tie, so this accepts any that's as good as the best.
pub fn Model.expect_best(self, found: [Stretch], criteria: Criteria) {
  samples = @samples()
  var score: Score = (0, 0, 0), depth = @top
  for stretch in found {
    (top, bottom) = (stretch.span.top, stretch.span.bottom)
    inside = samples.filter(sample => top <= sample.top and sample.bottom <= bottom)
    expect top >= depth and inside.sum(sample => sample.bottom - sample.top) == bottom - top
    expect @is_stretch(inside, criteria)
    expect stretch.longest_waste == @longest_run(inside, criteria)
    (score, depth) = (with_stretch(score, inside, criteria), bottom)
  }

  expect score == @best_score(samples, criteria)
}

// Returns the most centimeters in a row, between two depths, that aren't ore in hand. Unlike a run
// of waste, this takes a loss to be spread evenly.
pub fn Model.longest_without_ore(self, top: Int, bottom: Int, chosen: Grade) -> Int {
  var longest = 0, length = 0
  for each in @centimeters[top - @top..bottom - @top] {
    is_ore = each.is_recovered == true and each.grade is some(grade) and grade >= chosen
    length = if is_ore { 0 } else { length + 1 }
    longest = max(longest, length)
  }

  longest
}

// Writes `units` with a point before its last `places` digits.
pub fn decimal(units: Int, places: Int) -> Text {
  "{units / 10.pow(places)}.{(units % 10.pow(places)).zero_pad(places)}"
}

// Returns the blend's percent of copper, rounded down to 3 decimals, or none if it has no sample.
pub fn grade_text(blend: Blend) -> Text? {
  if blend.sampled == 0 { none } else { decimal(blend.copper / blend.sampled / 10, 3) }
}

// Returns its kilograms at 4.2 to the meter, rounded down to 1 decimal.
pub fn mass_text(blend: Blend) -> Text { decimal(blend.sampled * 42 / 100, 1) }

// Returns the number in units of its last place, or none unless that's a whole number up to `most`.
// It only knows what a few characters can spell.
pub fn plain_number(text: Str, places: Int, most: Int) -> Int? {
  (number, exponent) = text.cut('e')
  unsigned = number.strip_prefix("-") else number.strip_prefix("+") else number
  (whole, after_point) = unsigned.cut('.')
  fraction = after_point else ""
  var units = Int(try "{whole}{fraction}".parse_digits(10))
  shift = places - fraction.size + try (exponent else "0").to_int()
  for _ in 0..shift.abs() {
    if units > most and shift > 0 or units % 10 != 0 and shift < 0 { return none }
    units = if shift > 0 { units * 10 } else { units / 10 }
  }

  if units > most or units > 0 and number.starts_with("-") { none } else { units }
}

// The composite, as the hole and the depth of each of its centimeters.
pub data Picked { centimeters: Set<(Int, Int)> = Set() }

pub fn Picked.set(edit self, hole: Int, top: Int, bottom: Int, is_picked: Bool) {
  for depth in top..bottom {
    if is_picked {
      _ = @centimeters.add((hole, depth))
    } else {
      _ = @centimeters.swap_remove((hole, depth))
    }
  }
}

pub fn Picked.has_any(self, hole: Int, top: Int, bottom: Int) -> Bool {
  @centimeters.any(each => each.0 == hole and top <= each.1 < bottom)
}

// Returns the hole, the top and the bottom of each unbroken range, in order.
pub fn Picked.ranges(self) -> List<(Int, Int, Int)> {
  var ranges = List<(Int, Int, Int)>()
  for (hole, depth) in @centimeters.keys().sorted() {
    if not @centimeters.has((hole, depth - 1)) { ranges.push((hole, depth, depth)) }
    ranges[ranges.size - 1].2 += 1
  }

  ranges
}

// Returns each bag's top and bottom. It tries one more bag until they fit, and gives each
// centimeter to the equal share in which it ends.
pub fn bags_between(top: Int, bottom: Int, limit: Int) -> List<(Int, Int)> {
  length = bottom - top
  var count = 1, bags = List<(Int, Int)>()
  while count * limit < length { count += 1 }
  for depth in top..bottom {
    if (depth + 1 - top) * count > bags.size * length { bags.push((depth, depth)) }
    bags[bags.size - 1].1 += 1
  }

  bags
}
