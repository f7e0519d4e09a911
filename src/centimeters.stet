// What the tables say about each centimeter of a hole. Only claims use this module. It knows
// nothing of pieces, so a claim in these terms holds however the hole was cut.
import ./tables { Interval, Table }
import ./units { Grade, Length }

pub type Kind = sampled | unassayed | lost | unlogged

// Returns the row that holds the centimeter just below `depth`.
pub spec fn row_at<T: Copy>(rows: Table<T>, depth: Int) -> Interval<T>? {
  rows.intervals.first_where(row => row.span.top <= depth < row.span.bottom)
}

// Returns none for a gap or a blank.
pub spec fn value_at<T: Copy>(rows: Table<T>, depth: Int) -> T? { row_at(rows, depth)?.value }

// No other row can hold a depth that this one does.
pub proof fn row_is_found<T: Copy>(rows: Table<T>, at: Int, depth: Int) {
  require 0 <= at < rows.intervals.size
  require rows.intervals[at].span.top <= depth < rows.intervals[at].span.bottom
  claim identical(row_at(rows, depth), some(rows.intervals[at]))
}

// Returns how much of a run's core is above a depth in it, if it's spread evenly.
pub spec fn spread(run: Interval<Length>, depth: Int) -> Int {
  drilled = run.span.bottom - run.span.top
  if drilled == 0 { 0 } else { (run.value else 0) * (depth - run.span.top) / drilled }
}

pub proof fn spread_rises_by_at_most_one(run: Interval<Length>, depth: Int) {
  require (run.value else 0) <= run.span.length() and run.span.top <= depth < run.span.bottom
  claim 0 <= spread(run, depth + 1) - spread(run, depth) <= 1
}

pub spec fn kind_at(assays: Table<Grade>, runs: Table<Length>, depth: Int) -> Kind {
  run = row_at(runs, depth) else return :unlogged
  if run.value is none { return :unlogged }
  if spread(run, depth + 1) == spread(run, depth) { return :lost }
  if value_at(assays, depth) is none { :unassayed } else { :sampled }
}

pub spec fn is_ore_at(
  assays: Table<Grade>,
  runs: Table<Length>,
  chosen: Grade,
  depth: Int,
) -> Bool {
  kind_at(assays, runs, depth) is :sampled
    and value_at(assays, depth) is some(grade)
    and grade >= chosen
}

pub spec fn length_of(
  kind: Kind,
  assays: Table<Grade>,
  runs: Table<Length>,
  top: Int,
  bottom: Int,
) -> Int {
  range_list(top, bottom).count(depth => kind_at(assays, runs, depth) == kind)
}

// Adds up the grades of the centimeters that were sampled.
pub spec fn copper_of(assays: Table<Grade>, runs: Table<Length>, top: Int, bottom: Int) -> Int {
  range_list(top, bottom).sum(depth => if kind_at(assays, runs, depth) is :sampled {
    value_at(assays, depth) else 0
  } else {
    0
  })
}

// A run whose recovery is blank is unlogged, and isn't known to have lost anything.
pub spec fn whole_loss(run: Interval<Length>) -> Int {
  if run.value is some(core) { run.span.bottom - run.span.top - core } else { 0 }
}

pub spec fn loss_if_touched(run: Interval<Length>, top: Int, bottom: Int) -> Int {
  if run.span.top < bottom and top < run.span.bottom { whole_loss(run) } else { 0 }
}

// Adds up the whole loss of each drill run that has a centimeter between those depths.
pub spec fn loss_touched(runs: Table<Length>, top: Int, bottom: Int) -> Int {
  runs.intervals.sum(run => loss_if_touched(run, top, bottom))
}

// Counts the centimeters that are neither ore nor lost: poor core, unassayed core and unlogged
// depths.
pub spec fn barren_length(
  assays: Table<Grade>,
  runs: Table<Length>,
  chosen: Grade,
  top: Int,
  bottom: Int,
) -> Int {
  range_list(top, bottom).count(
    depth => kind_at(assays, runs, depth) is not :lost
      and not is_ore_at(assays, runs, chosen, depth)
  )
}

// Whatever the assays are, a run loses just what it didn't recover, and any part of it loses its
// share to within a centimeter.
pub proof fn loss_is_in_proportion(
  assays: Table<Grade>,
  runs: Table<Length>,
  at: Int,
  top: Int,
  bottom: Int,
) {
  require 0 <= at < runs.intervals.size

  spec run = runs.intervals[at]
  spec drilled = run.span.length()

  require run.value is some(core) and core <= drilled
  require run.span.top <= top <= bottom <= run.span.bottom

  spec missing = drilled - (run.value else 0)
  spec lost = length_of(:lost, assays, runs, top, bottom)
  claim if bottom - top == drilled { lost == missing }
  claim (lost * drilled - missing * (bottom - top)).abs() < drilled

  loss_follows_spread(assays, runs, at, top, bottom)
}

proof fn loss_follows_spread(
  assays: Table<Grade>,
  runs: Table<Length>,
  at: Int,
  top: Int,
  bottom: Int,
) {
  require 0 <= at < runs.intervals.size

  spec run = runs.intervals[at]

  require run.value is some(core) and core <= run.span.length()
  require run.span.top <= top <= bottom <= run.span.bottom
  decreases bottom - top

  claim length_of(:lost, assays, runs, top, bottom)
    == bottom - top - (spread(run, bottom) - spread(run, top))

  if top < bottom {
    loss_follows_spread(assays, runs, at, top, bottom - 1)
    row_is_found(runs, at, bottom - 1)
    spread_rises_by_at_most_one(run, bottom - 1)
  }
}
