// What the core between two depths would be if it were mixed together.
import ./pieces { Piece, in_order }
import ./spans { Span }
import ./units { Grade }

// Each centimeter of a span is in exactly one of the first four fields.
pub data Blend {
  sampled: Int = 0,    // recovered and assayed
  unassayed: Int = 0,  // recovered, but not assayed
  lost: Int = 0,       // drilled, but not recovered
  unlogged: Int = 0,   // not in the recovery table
  copper: Int = 0,     // each sampled length times its grade, added up
}

pub fn Blend.length(self) -> Int { @sampled + @unassayed + @lost + @unlogged }

// Returns the grade, rounded down, or none if nothing was sampled.
pub fn Blend.grade(self) -> Grade? {
  claim (result is none) == (@sampled <= 0)
  claim if result is some(grade) { grade * @sampled <= @copper < (grade + 1) * @sampled }

  if @sampled <= 0 { return none }
  Grade.of(@copper.floor_div(@sampled)) else panic("a mean of grades is a grade")
}

pub spec fn sampled_in(piece: Piece, span: Span) -> Int {
  if piece.grade is not none and piece.core is some(core) {
    piece.span.core_in(core, span)
  } else {
    0
  }
}

pub spec fn copper_in(piece: Piece, span: Span) -> Int {
  if piece.grade is some(grade) { grade * sampled_in(piece, span) } else { 0 }
}

fn Blend.add(edit self, piece: Piece, span: Span) {
  claim @sampled == old @sampled + sampled_in(piece, span)
  claim @copper == old @copper + copper_in(piece, span)
  claim @sampled + @unassayed + @lost + @unlogged
    == old (@sampled + @unassayed + @lost + @unlogged) + piece.span.overlap(span)

  drilled = piece.span.overlap(span)
  whole_core = piece.core else {
    @unlogged += drilled
    return
  }

  core = piece.span.core_in(whole_core, span)
  @lost += drilled - core
  if piece.grade is some(grade) {
    @sampled += core
    @copper += grade * core
  } else {
    @unassayed += core
  }
}

// Its time depends on the pieces in the span, and not on the whole hole.
pub fn blend(pieces: [Piece], span: Span) -> Blend {
  proved require in_order(pieces)
  claim result.sampled == pieces.sum(piece => sampled_in(piece, span))
  claim result.copper == pieces.sum(piece => copper_in(piece, span))
  claim result.sampled + result.unassayed + result.lost + result.unlogged
    == pieces.sum(piece => piece.span.overlap(span))

  first = pieces.partition_point(piece => piece.span.bottom <= span.top)
  end = max(first, pieces.partition_point(piece => piece.span.top < span.bottom))
  prove every piece in pieces[..first] { piece.span.overlap(span) == 0 }
  prove every piece in pieces[end..] { piece.span.overlap(span) == 0 }
  prove pieces == pieces[..first] + pieces[first..end] + pieces[end..]

  var total = Blend {}
  for piece in pieces[first..end] { total.add(piece, span) }
  total
}

// Missing core can't pull a blend toward zero or lift it toward ore. Whatever is missing, the grade
// is between the lowest and the highest grade of the core that was sampled.
pub proof fn grade_is_within_samples(pieces: [Piece], span: Span, lowest: Grade, highest: Grade) {
  require in_order(pieces)
  require every piece in pieces {
    if sampled_in(piece, span) > 0 { piece.grade is some(grade) and lowest <= grade <= highest }
  }

  claim if blend(pieces, span).grade() is some(grade) { lowest <= grade <= highest }

  sum_scaled(
    pieces,
    lowest,
    piece => sampled_in(piece, span),
    piece => lowest * sampled_in(piece, span),
  )
  sum_scaled(
    pieces,
    highest,
    piece => sampled_in(piece, span),
    piece => highest * sampled_in(piece, span),
  )
  sum_le(pieces, piece => lowest * sampled_in(piece, span), piece => copper_in(piece, span))
  sum_le(pieces, piece => copper_in(piece, span), piece => highest * sampled_in(piece, span))
}

// The blends above and below any depth add up to the blend across it.
pub proof fn blends_add_up(pieces: [Piece], upper: Span, lower: Span, both: Span) {
  require in_order(pieces)
  require both.top == upper.top and upper.bottom == lower.top and lower.bottom == both.bottom
  claim blend(pieces, upper).sampled + blend(pieces, lower).sampled == blend(pieces, both).sampled
  claim blend(pieces, upper).copper + blend(pieces, lower).copper == blend(pieces, both).copper

  sums_add_up(pieces, upper, lower, both)
}

proof fn sums_add_up(pieces: [Piece], upper: Span, lower: Span, both: Span) {
  require both.top == upper.top and upper.bottom == lower.top and lower.bottom == both.bottom
  claim pieces.sum(piece => sampled_in(piece, upper))
      + pieces.sum(piece => sampled_in(piece, lower))
    == pieces.sum(piece => sampled_in(piece, both))
  claim pieces.sum(piece => copper_in(piece, upper)) + pieces.sum(piece => copper_in(piece, lower))
    == pieces.sum(piece => copper_in(piece, both))

  if pieces.last() is some(last) {
    prove sampled_in(last, upper) + sampled_in(last, lower) == sampled_in(last, both)
    sums_add_up(pieces[..pieces.size - 1], upper, lower, both)
  }
}
