// The inductions behind the claims about blends.
part of blends

proof fn copper_is_within(
  assays: Table<Grade>,
  runs: Table<Length>,
  top: Int,
  bottom: Int,
  lowest: Grade,
  highest: Grade,
) {
  require top <= bottom
  require every depth in top..bottom {
    if kind_at(assays, runs, depth) is :sampled {
      value_at(assays, depth) is some(grade) and lowest <= grade <= highest
    }
  }

  decreases bottom - top

  spec sampled = length_of(:sampled, assays, runs, top, bottom)
  claim lowest * sampled <= copper_of(assays, runs, top, bottom) <= highest * sampled

  if top < bottom {
    copper_is_within(assays, runs, top, bottom - 1, lowest, highest)
  }
}

// A piece that was cut from the tables blends to just what they say of its centimeters.
pub proof fn piece_is_its_centimeters(piece: Piece, assays: Table<Grade>, runs: Table<Length>) {
  require runs.intervals.all(is_possible) and is_cut_from(piece, assays, runs)
  claim Blend.of(piece).is_of(assays, runs, piece.span.top, piece.span.bottom)

  (top, bottom) = (piece.span.top, piece.span.bottom)
  if runs.intervals.find_where(run => run.span.overlap(piece.span) > 0) is some(at)
      and piece.core is not none {
    run = runs.intervals[at]
    part_of_run(assays, runs, at, piece.grade, top, bottom)
    prove piece.core == spread(run, bottom) - spread(run, top)
  } else {
    prove every depth in top..bottom { kind_at(assays, runs, depth) is :unlogged }
  }
}

proof fn part_of_run(
  assays: Table<Grade>,
  runs: Table<Length>,
  at: Int,
  grade: Grade?,
  top: Int,
  bottom: Int,
) {
  require 0 <= at < runs.intervals.size

  spec run = runs.intervals[at]

  require run.value is not none
    and is_possible(run)
    and run.span.top <= top <= bottom <= run.span.bottom
  require every depth in top..bottom { value_at(assays, depth) == grade }
  decreases bottom - top

  spec core = spread(run, bottom) - spread(run, top)
  claim length_of(:sampled, assays, runs, top, bottom) == if grade is none { 0 } else { core }
  claim length_of(:unassayed, assays, runs, top, bottom) == if grade is none { core } else { 0 }
  claim length_of(:lost, assays, runs, top, bottom) == bottom - top - core
  claim length_of(:unlogged, assays, runs, top, bottom) == 0
  claim copper_of(assays, runs, top, bottom) == (grade else 0) * core

  if top < bottom {
    part_of_run(assays, runs, at, grade, top, bottom - 1)
    row_is_found(runs, at, bottom - 1)
    spread_rises_by_at_most_one(run, bottom - 1)
  }
}
