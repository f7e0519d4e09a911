// What a stretch has to meet to be worth testing. src/search.stet finds them.
import ./blends { Blend }
import ./holes { Hole }
import ./pieces { Piece }
import ./spans { Span }
import ./units { Grade, Length }

pub data Criteria { grade: Grade, min_length: Length, max_waste: Length }

// The hole's pieces from `first` up to `end`. Only `Stretch.of` makes one.
pub type Stretch {
  first: Size,
  end: Size,
  pub readonly span: Span,
  pub readonly blend: Blend,
  pub readonly longest_waste: Int,
}

// Ore is core that's in hand, and was assayed at the chosen grade or above.
pub fn ore(piece: Piece, chosen: Grade) -> Length {
  if piece.grade is some(grade) and grade >= chosen { piece.sampled() } else { 0 }
}

// All the rest of a piece counts toward the waste limit, whether it's poor or missing.
pub fn waste(piece: Piece, chosen: Grade) -> Length { piece.span.length() - ore(piece, chosen) }

spec fn not_known_to_be_ore(piece: Piece, chosen: Grade) -> Int {
  drilled = piece.span.bottom - piece.span.top
  if piece.grade is some(grade) and grade >= chosen and piece.core is some(core) {
    drilled - core
  } else {
    drilled
  }
}

spec fn has_no_ore(piece: Piece, chosen: Grade) -> Bool {
  not_known_to_be_ore(piece, chosen) == piece.span.bottom - piece.span.top
}

// A run of waste is any series of pieces that has no ore between its first and its last. Those two
// may have ore, and still add their lost core, since it could have been lost at either end.
spec fn waste_is_within(pieces: [Piece], chosen: Grade, limit: Int) -> Bool {
  every first in 0..pieces.size {
    every last in first..pieces.size {
      if every between in first + 1..last { has_no_ore(pieces[between], chosen) } {
        pieces[first..last + 1].sum(piece => not_known_to_be_ore(piece, chosen)) <= limit
      }
    }
  }
}

fn longest_waste(pieces: [Piece], chosen: Grade) -> Int {
  claim waste_is_within(pieces, chosen, result)

  var longest = 0, run = 0
  for at, piece in pieces {
    invariant run >= 0 and waste_is_within(pieces[..at], chosen, longest)
    invariant every first in 0..at {
      if every between in first + 1..at { has_no_ore(pieces[between], chosen) } {
        pieces[first..at].sum(each => not_known_to_be_ore(each, chosen)) <= run
      }
    }

    run += waste(piece, chosen)
    longest = max(longest, run)
    if ore(piece, chosen) > 0 { run = waste(piece, chosen) }
  }

  longest
}

pub spec fn Stretch.meets(self, hole: Hole, criteria: Criteria) -> Bool {
  if not @first < @end <= hole.pieces.size { return false }
  (top, bottom) = (hole.pieces[@first], hole.pieces[@end - 1])

  @span.top == top.span.top
    and @span.bottom == bottom.span.bottom
    and @blend.is_of(hole.assays, hole.runs, @span.top, @span.bottom)
    and @blend.copper >= criteria.grade * @blend.sampled
    and @blend.sampled >= criteria.min_length
    and @longest_waste <= criteria.max_waste
    and waste_is_within(hole.pieces[@first..@end], criteria.grade, @longest_waste)
    and not has_no_ore(top, criteria.grade)
    and not has_no_ore(bottom, criteria.grade)
}

// Returns those pieces as a stretch, or none if they miss a criterion or don't begin and end in
// ore.
pub fn Stretch.of(hole: Hole, first: Size, end: Size, criteria: Criteria) -> Stretch? {
  require first < end <= hole.pieces.size
  claim if result is some(stretch) { stretch.meets(hole, criteria) }

  (top, bottom) = (hole.pieces[first], hole.pieces[end - 1])
  if ore(top, criteria.grade) == 0 or ore(bottom, criteria.grade) == 0 { return none }

  span = Span { top: top.span.top, bottom: bottom.span.bottom }
  blend = hole.blend(span)
  if blend.sampled < criteria.min_length { return none }
  if blend.copper < criteria.grade * blend.sampled { return none }

  longest = longest_waste(hole.pieces[first..end], criteria.grade)
  if longest > criteria.max_waste { return none }
  Stretch { first, end, span, blend, longest_waste: longest }
}
