// What a stretch has to meet to be worth testing. src/search.stet finds them.
import ./blends { Blend }
import ./centimeters { copper_of, is_ore_at, kind_at, length_of, value_at }
import ./holes { Hole }
import ./pieces { Piece }
import ./spans { Span }
import ./units { Grade, Length }

part proofs/stretches

pub data Criteria { grade: Grade, min_length: Length, max_waste: Length }

// The hole's pieces from `first` up to `end`. Only `Stretch.of` makes one.
pub type Stretch {
  first: Size,
  end: Size,
  pub readonly span: Span,
  pub readonly blend: Blend,
  pub readonly longest_waste: Int,
}

// Ore is core that's in hand, and was assayed at the chosen grade or above.
pub fn ore(piece: Piece, chosen: Grade) -> Length {
  if piece.grade is some(grade) and grade >= chosen { piece.sampled() } else { 0 }
}

// All the rest of a piece counts toward the waste limit, whether it's poor or missing.
pub fn waste(piece: Piece, chosen: Grade) -> Length { piece.span.length() - ore(piece, chosen) }

spec fn not_known_to_be_ore(piece: Piece, chosen: Grade) -> Int {
  drilled = piece.span.bottom - piece.span.top
  if piece.grade is some(grade) and grade >= chosen and piece.core is some(core) {
    drilled - core
  } else {
    drilled
  }
}

spec fn has_no_ore(piece: Piece, chosen: Grade) -> Bool {
  not_known_to_be_ore(piece, chosen) == piece.span.bottom - piece.span.top
}

// A run of waste is any series of pieces that has no ore between its first and its last. Those two
// may have ore, and still add their lost core, since it could have been lost at either end.
spec fn is_run(pieces: [Piece], chosen: Grade, first: Int, last: Int) -> Bool {
  0 <= first <= last < pieces.size
    and every between in first + 1..last { has_no_ore(pieces[between], chosen) }
}

spec fn waste_is_within(pieces: [Piece], chosen: Grade, limit: Int) -> Bool {
  every first in 0..pieces.size {
    every last in first..pieces.size {
      if is_run(pieces, chosen, first, last) {
        pieces[first..last + 1].sum(piece => not_known_to_be_ore(piece, chosen)) <= limit
      }
    }
  }
}

spec fn has_run_of(pieces: [Piece], chosen: Grade, length: Int) -> Bool {
  any first in 0..pieces.size {
    any last in first..pieces.size {
      is_run(pieces, chosen, first, last)
        and pieces[first..last + 1].sum(piece => not_known_to_be_ore(piece, chosen)) == length
    }
  }
}

fn longest_waste(pieces: [Piece], chosen: Grade) -> Int {
  require pieces.size > 0
  claim waste_is_within(pieces, chosen, result) and has_run_of(pieces, chosen, result)

  var longest = 0, run = 0
  spec var run_first = 0, longest_first = 0, longest_last = 0
  for at, piece in pieces {
    // No run so far is longer than `longest`, and none that's still open is longer than `run`.
    invariant run >= 0 and waste_is_within(pieces[..at], chosen, longest)
    invariant every first in 0..at {
      if every between in first + 1..at { has_no_ore(pieces[between], chosen) } {
        pieces[first..at].sum(each => not_known_to_be_ore(each, chosen)) <= run
      }
    }

    // Each of the two is the length of a real run.
    invariant 0 <= run_first <= at
      and every between in run_first + 1..at { has_no_ore(pieces[between], chosen) }
    invariant run == pieces[run_first..at].sum(each => not_known_to_be_ore(each, chosen))
    invariant if at == 0 {
      longest == 0
    } else {
      is_run(pieces, chosen, longest_first, longest_last)
        and longest
          == pieces[longest_first..longest_last + 1].sum(each => not_known_to_be_ore(each, chosen))
    }

    run += waste(piece, chosen)
    if run >= longest {
      longest = run
      spec longest_first = run_first
      spec longest_last = at
    }

    if ore(piece, chosen) > 0 {
      run = waste(piece, chosen)
      spec run_first = at
    }
  }

  longest
}

// The pieces from `first` up to `end` begin and end in ore, and meet all three criteria.
spec fn qualifies(hole: Hole, first: Int, end: Int, criteria: Criteria) -> Bool {
  if not 0 <= first < end <= hole.pieces.size { return false }
  (top, bottom) = (hole.pieces[first], hole.pieces[end - 1])
  sampled = length_of(:sampled, hole.assays, hole.runs, top.span.top, bottom.span.bottom)
  copper = copper_of(hole.assays, hole.runs, top.span.top, bottom.span.bottom)

  copper >= criteria.grade * sampled
    and sampled >= criteria.min_length
    and waste_is_within(hole.pieces[first..end], criteria.grade, criteria.max_waste)
    and not has_no_ore(top, criteria.grade)
    and not has_no_ore(bottom, criteria.grade)
}

// The stretch qualifies, and its depths, its blend and its longest run of waste are exact.
pub spec fn Stretch.meets(self, hole: Hole, criteria: Criteria) -> Bool {
  qualifies(hole, @first, @end, criteria)
    and @span.top == hole.pieces[@first].span.top
    and @span.bottom == hole.pieces[@end - 1].span.bottom
    and @blend.is_of(hole.assays, hole.runs, @span.top, @span.bottom)
    and @longest_waste <= criteria.max_waste
    and waste_is_within(hole.pieces[@first..@end], criteria.grade, @longest_waste)
    and has_run_of(hole.pieces[@first..@end], criteria.grade, @longest_waste)
}

// They go down the hole, and no depth is in two of them.
pub spec fn are_apart(stretches: [Stretch]) -> Bool {
  every i in 0..stretches.size {
    stretches[i].span.top < stretches[i].span.bottom
      and every j in i + 1..stretches.size { stretches[i].span.bottom <= stretches[j].span.top }
  }
}

// Returns those pieces as a stretch, or none if they miss a criterion or don't begin and end in
// ore.
pub fn Stretch.of(hole: Hole, first: Size, end: Size, criteria: Criteria) -> Stretch? {
  require first < end <= hole.pieces.size
  claim (result is not none) == qualifies(hole, first, end, criteria)
  claim if result is some(stretch) {
    stretch.first == first and stretch.end == end and stretch.meets(hole, criteria)
  }

  (top, bottom) = (hole.pieces[first], hole.pieces[end - 1])
  if ore(top, criteria.grade) == 0 or ore(bottom, criteria.grade) == 0 { return none }

  span = Span { top: top.span.top, bottom: bottom.span.bottom }
  blend = hole.blend(span)
  if blend.sampled < criteria.min_length { return none }
  if blend.copper < criteria.grade * blend.sampled { return none }

  longest = longest_waste(hole.pieces[first..end], criteria.grade)
  if longest > criteria.max_waste { return none }
  Stretch { first, end, span, blend, longest_waste: longest }
}

// Whoever takes a stretch from the core shed never goes further than the limit without finding ore.
// This is said of the tables' centimeters, so it doesn't rest on how a run of waste is defined.
pub proof fn ore_is_never_far(stretch: Stretch, hole: Hole, criteria: Criteria, gap: Span) {
  require stretch.meets(hole, criteria) and stretch.span.contains(gap)
  require has_no_ore_between(hole, criteria.grade, gap.top, gap.bottom)
  claim gap.length() <= stretch.longest_waste <= criteria.max_waste

  if gap.length() > 0 {
    first = piece_at(hole, gap.top)
    last = piece_at(hole, gap.bottom - 1)
    gap_is_waste(hole, criteria.grade, first, last, gap.top, gap.bottom)
    inside = hole.pieces[stretch.first..stretch.end]
    prove is_run(inside, criteria.grade, first - stretch.first, last - stretch.first)
  }
}

// However the same grades are cut into assays, a stretch between the same two depths has the same
// longest run of waste.
pub proof fn cutting_assays_keeps_the_waste_run(
  stretch: Stretch,
  hole: Hole,
  other: Stretch,
  recut: Hole,
  criteria: Criteria,
) {
  require stretch.meets(hole, criteria) and other.meets(recut, criteria)
  require stretch.span == other.span and hole.runs == recut.runs
  require every depth: Int {
    value_at(hole.assays, depth) == value_at(recut.assays, depth)
  }

  claim stretch.longest_waste == other.longest_waste
}

spec fn has_no_ore_between(hole: Hole, chosen: Grade, top: Int, bottom: Int) -> Bool {
  every depth in top..bottom { not is_ore_at(hole.assays, hole.runs, chosen, depth) }
}
