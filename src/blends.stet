// What the core between two depths would be if it were mixed together.
import ./centimeters {
  Kind, copper_of, kind_at, length_of, row_is_found, spread, spread_rises_by_at_most_one, value_at,
}
import ./pieces { Piece, is_cut_from, is_possible }
import ./tables { Table }
import ./units { Grade, Length }

part proofs/blends

// Each centimeter of a span is in exactly one of the first four fields.
pub data Blend {
  sampled: Int = 0,    // recovered and assayed
  unassayed: Int = 0,  // recovered, but not assayed
  lost: Int = 0,       // drilled, but not recovered
  unlogged: Int = 0,   // not in the recovery table
  copper: Int = 0,     // each sampled length times its grade, added up
}

// Each field is just what the tables say of the centimeters between those depths.
pub spec fn Blend.is_of(
  self,
  assays: Table<Grade>,
  runs: Table<Length>,
  top: Int,
  bottom: Int,
) -> Bool {
  @sampled == length_of(:sampled, assays, runs, top, bottom)
    and @unassayed == length_of(:unassayed, assays, runs, top, bottom)
    and @lost == length_of(:lost, assays, runs, top, bottom)
    and @unlogged == length_of(:unlogged, assays, runs, top, bottom)
    and @copper == copper_of(assays, runs, top, bottom)
}

pub fn Blend.length(self) -> Int { @sampled + @unassayed + @lost + @unlogged }

// Returns the grade, rounded down, or none if nothing was sampled.
pub fn Blend.grade(self) -> Grade? {
  claim (result is none) == (@sampled <= 0)
  claim if result is some(grade) { grade * @sampled <= @copper < (grade + 1) * @sampled }

  if @sampled <= 0 { return none }
  Grade.of(@copper.floor_div(@sampled)) else panic("a mean of grades is a grade")
}

pub fn Blend.of(piece: Piece) -> Blend {
  drilled = piece.span.length()
  core = piece.core else return Blend { unlogged: drilled }
  grade = piece.grade else return Blend { unassayed: core, lost: drilled - core }
  Blend { sampled: core, lost: drilled - core, copper: grade * core }
}

pub fn Blend.plus(self, other: Blend) -> Blend {
  Blend {
    sampled: @sampled + other.sampled,
    unassayed: @unassayed + other.unassayed,
    lost: @lost + other.lost,
    unlogged: @unlogged + other.unlogged,
    copper: @copper + other.copper,
  }
}

// Missing core can't pull a blend toward zero or lift it toward ore. Whatever is missing, the grade
// is between the lowest and the highest grade of the core that was sampled.
pub proof fn grade_is_within_samples(
  blend: Blend,
  assays: Table<Grade>,
  runs: Table<Length>,
  top: Int,
  bottom: Int,
  lowest: Grade,
  highest: Grade,
) {
  require top <= bottom and blend.is_of(assays, runs, top, bottom)
  require every depth in top..bottom {
    if kind_at(assays, runs, depth) is :sampled {
      value_at(assays, depth) is some(grade) and lowest <= grade <= highest
    }
  }

  claim if blend.grade() is some(grade) { lowest <= grade <= highest }

  copper_is_within(assays, runs, top, bottom, lowest, highest)
}

// The blends above and below any depth add up to the blend across it.
pub proof fn blends_add_up(
  assays: Table<Grade>,
  runs: Table<Length>,
  top: Int,
  middle: Int,
  bottom: Int,
) {
  require top <= middle <= bottom
  claim every kind: Kind {
    length_of(kind, assays, runs, top, middle) + length_of(kind, assays, runs, middle, bottom)
      == length_of(kind, assays, runs, top, bottom)
  }

  claim copper_of(assays, runs, top, middle) + copper_of(assays, runs, middle, bottom)
    == copper_of(assays, runs, top, bottom)
}
