// Lines up the assays with the drill runs, by cutting the hole wherever either table has a
// boundary.
import ./centimeters { whole_loss }
import ./spans { Span }
import ./tables { Interval, Table }
import ./units { Depth, Grade, Length }

// A part of the hole that lies in at most one assay and one drill run. `core` is its share of what
// the run recovered. Each is none where its table says nothing.
pub data Piece {
  span: Span,
  grade: Grade?,
  core: Length? = none,
  run_loss: Length = 0,      // all that its drill run lost, and not just this piece's share
  begins_run: Bool = false,  // whether it's at the top of its drill run
} where (core else 0) <= span.length()

// Returns the length of core that was both recovered and assayed.
pub fn Piece.sampled(self) -> Length {
  if @grade is none { 0 } else { @core else 0 }
}

pub fn is_possible(run: Interval<Length>) -> Bool { (run.value else 0) <= run.span.length() }

// The pieces cover the span from top to bottom, with no gap and no overlap.
pub spec fn covers(pieces: [Piece], span: Span) -> Bool {
  if pieces.size == 0 { return span.top == span.bottom }
  pieces[0].span.top == span.top
    and pieces[pieces.size - 1].span.bottom == span.bottom
    and every i in 1..pieces.size { pieces[i - 1].span.bottom == pieces[i].span.top }
}

pub spec fn in_order(pieces: [Piece]) -> Bool {
  every i in 0..pieces.size {
    every j in i + 1..pieces.size { pieces[i].span.bottom <= pieces[j].span.top }
  }
}

// The piece has the grade of any assay that it touches, and no grade otherwise.
spec fn has_its_grade(piece: Piece, assays: [Interval<Grade>]) -> Bool {
  (piece.grade is none or any assay in assays { assay.span.overlap(piece.span) > 0 })
    and every assay in assays {
      if assay.span.overlap(piece.span) > 0 {
        assay.span.contains(piece.span) and piece.grade == assay.value
      }
    }
}

// The piece has its share of any run that it touches and knows that run's loss. Otherwise it has
// neither.
spec fn has_its_core(piece: Piece, runs: [Interval<Length>]) -> Bool {
  (piece.core is none and piece.run_loss == 0
      or any run in runs { run.span.overlap(piece.span) > 0 })
    and every run in runs {
      if run.span.overlap(piece.span) > 0 {
        run.span.contains(piece.span)
          and piece.core == share_of(run, piece.span)
          and piece.run_loss == whole_loss(run)
          and piece.begins_run == (piece.span.top == run.span.top)
      }
    }
}

pub spec fn is_cut_from(piece: Piece, assays: Table<Grade>, runs: Table<Length>) -> Bool {
  piece.span.length() > 0
    and has_its_grade(piece, assays.intervals)
    and has_its_core(piece, runs.intervals)
}

fn share_of(run: Interval<Length>, part: Span) -> Length? {
  require is_possible(run)

  run.span.core_in(try run.value, part)
}

// `span` lies in one run, or in none.
fn piece_of(span: Span, grade: Grade?, runs: Table<Length>) -> Piece {
  run = runs.at(span.top) else return Piece { span, grade }
  Piece {
    span,
    grade,
    core: share_of(run, span),
    run_loss: if run.value is some(core) { run.span.length() - core } else { 0 },
    begins_run: span.top == run.span.top,
  }
}

spec fn recovered_above(run: Interval<Length>, depth: Depth) -> Int {
  run.span.core_above(run.value else 0, depth)
}

// A piece's core is all that the runs recovered between its top and its bottom.
proof fn piece_has_all_its_core(piece: Piece, runs: Table<Length>) {
  require runs.intervals.all(is_possible) and has_its_core(piece, runs.intervals)
  claim runs.intervals.sum(run => recovered_above(run, piece.span.bottom))
    == runs.intervals.sum(run => recovered_above(run, piece.span.top)) + (piece.core else 0)

  (top, bottom) = (piece.span.top, piece.span.bottom)
  if runs.intervals.find_where(run => run.span.overlap(piece.span) > 0) is some(at) {
    sum_differs_at(
      runs.intervals,
      at,
      run => recovered_above(run, bottom),
      run => recovered_above(run, top),
    )
  } else {
    sum_same(runs.intervals, run => recovered_above(run, bottom), run => recovered_above(run, top))
  }
}

// Returns the piece at the top of `rest`.
fn first_piece(rest: Span, assays: Table<Grade>, runs: Table<Length>) -> Piece {
  proved require rest.length() > 0 and runs.intervals.all(is_possible)
  claim result.span.top == rest.top and rest.top < result.span.bottom <= rest.bottom
  claim is_cut_from(result, assays, runs)

  top = rest.top
  next_assay = assays.boundary_below(top) else rest.bottom
  next_run = runs.boundary_below(top) else rest.bottom
  span = Span { top, bottom: min(min(next_assay, next_run), rest.bottom) }
  piece_of(span, assays.at(top)?.value, runs)
}

// Returns the part of this piece that's in the span. Its core is a share of the run's, and not of
// this piece's, since rounding twice would let an assay's boundary move the lost core.
pub fn Piece.part_in(self, span: Span, runs: Table<Length>) -> Piece {
  if span.contains(@span) { return self }
  part = Span { top: max(@span.top, span.top), bottom: min(@span.bottom, span.bottom) }
  piece_of(part, @grade, runs)
}

pub proof fn part_is_cut_too(piece: Piece, span: Span, assays: Table<Grade>, runs: Table<Length>) {
  require runs.intervals.all(is_possible)
    and is_cut_from(piece, assays, runs)
    and piece.span.overlap(span) > 0
  claim is_cut_from(piece.part_in(span, runs), assays, runs)
}

pub fn align(span: Span, assays: Table<Grade>, runs: Table<Length>) -> List<Piece> {
  require runs.intervals.all(run => is_possible(run) and span.contains(run.span))

  // Splitting keeps the drilled length and the recovered length, to the centimeter.
  claim covers(result, span) and result.sum(piece => piece.span.length()) == span.length()
  claim result.sum(piece => piece.core else 0) == runs.intervals.sum(run => run.value else 0)
  claim in_order(result)
  claim every piece in result { is_cut_from(piece, assays, runs) }

  var pieces = List<Piece>(), top = span.top
  while top < span.bottom {
    // The pieces so far cover the hole down to `top`, and have all the core above it.
    invariant span.top <= top <= span.bottom and covers(pieces, Span { top: span.top, bottom: top })
    invariant pieces.sum(piece => piece.core else 0)
      == runs.intervals.sum(run => recovered_above(run, top))

    piece = first_piece(Span { top, bottom: span.bottom }, assays, runs)
    proof piece_has_all_its_core(piece, runs)
    top = piece.span.bottom
    pieces.push(piece)
  }

  pieces
}
