// What a stretch has to meet to be worth testing. src/search.stet finds them.
import ./blends { Blend }
import ./centimeters {
  barren_length, copper_of, is_ore_at, kind_at, length_of, loss_if_touched, loss_touched, value_at,
  whole_loss,
}
import ./holes { Hole }
import ./pieces { Piece }
import ./spans { Span }
import ./units { Grade, Length }

part proofs/stretches, proofs/gaps

pub data Criteria { grade: Grade, min_length: Length, max_waste: Length }

// The hole's pieces from `first` up to `end`. Only `Stretch.of` makes one.
pub type Stretch {
  first: Size,
  end: Size,
  pub readonly span: Span,
  pub readonly blend: Blend,
  pub readonly longest_waste: Int,
}

// Ore is core that's in hand, and was assayed at the chosen grade or above.
pub fn ore(piece: Piece, chosen: Grade) -> Length {
  if piece.grade is some(grade) and grade >= chosen { piece.sampled() } else { 0 }
}

// Returns what a piece adds to a run of waste that reaches it from above. Nobody knows where in a
// drill run its core was lost, so all of that loss is added at the drill run's first piece.
pub fn added_waste(piece: Piece, chosen: Grade) -> Int {
  barren = if ore(piece, chosen) > 0 { 0 } else { piece.core else piece.span.length() }
  if piece.begins_run { barren + piece.run_loss } else { barren }
}

spec fn has_ore(piece: Piece, chosen: Grade) -> Bool {
  piece.grade is some(grade) and grade >= chosen and piece.core is some(core) and core > 0
}

// A run of waste goes from one piece of ore to the next. One piece of ore is a run by itself too.
spec fn is_run(pieces: [Piece], chosen: Grade, upper: Int, lower: Int) -> Bool {
  0 <= upper <= lower < pieces.size
    and has_ore(pieces[upper], chosen)
    and has_ore(pieces[lower], chosen)
    and every between in upper + 1..lower { not has_ore(pieces[between], chosen) }
}

spec fn waste_between(hole: Hole, chosen: Grade, top: Int, bottom: Int) -> Int {
  barren_length(hole.assays, hole.runs, chosen, top, bottom) + loss_touched(hole.runs, top, bottom)
}

spec fn run_length(hole: Hole, chosen: Grade, upper: Int, lower: Int) -> Int {
  if not 0 <= upper <= lower < hole.pieces.size { return 0 }
  waste_between(hole, chosen, hole.pieces[upper].span.top, hole.pieces[lower].span.bottom)
}

spec fn waste_is_within(hole: Hole, first: Int, end: Int, chosen: Grade, limit: Int) -> Bool {
  every upper in first..end {
    every lower in upper..end {
      if is_run(hole.pieces, chosen, upper, lower) {
        run_length(hole, chosen, upper, lower) <= limit
      }
    }
  }
}

spec fn has_run_of(hole: Hole, first: Int, end: Int, chosen: Grade, length: Int) -> Bool {
  any upper in first..end {
    any lower in upper..end {
      is_run(hole.pieces, chosen, upper, lower) and run_length(hole, chosen, upper, lower) == length
    }
  }
}

fn longest_waste(hole: Hole, first: Size, end: Size, chosen: Grade) -> Int {
  require first < end <= hole.pieces.size and ore(hole.pieces[first], chosen) > 0
  claim waste_is_within(hole, first, end, chosen, result)
  claim has_run_of(hole, first, end, chosen, result)

  var run: Int = hole.pieces[first].run_loss
  var longest = run
  spec var upper: Int = first, longest_upper: Int = first, longest_lower: Int = first
  proof run_opens(hole, chosen, first)
  for at in first + 1..end {
    // `run` is the waste since the last piece of ore, which is `upper`.
    invariant first <= upper < at and has_ore(hole.pieces[upper], chosen)
    invariant every between in upper + 1..at { not has_ore(hole.pieces[between], chosen) }
    invariant run == run_length(hole, chosen, upper, at - 1)

    // `longest` is the length of a real run, and none so far is longer.
    invariant first <= longest_upper <= longest_lower < at
    invariant is_run(hole.pieces, chosen, longest_upper, longest_lower)
    invariant longest == run_length(hole, chosen, longest_upper, longest_lower)
    invariant waste_is_within(hole, first, at, chosen, longest)

    piece = hole.pieces[at]
    proof run_grows(hole, chosen, upper, at)
    run += added_waste(piece, chosen)
    if ore(piece, chosen) > 0 {
      proof run_opens(hole, chosen, at)
      proof waste_grows_with_its_depths(hole, chosen, piece.span, Span {
        top: hole.pieces[upper].span.top,
        bottom: piece.span.bottom,
      })

      if run > longest {
        longest = run
        spec longest_upper = upper
        spec longest_lower = at
      }

      run = piece.run_loss
      spec upper = at
    }
  }

  longest
}

// The pieces from `first` up to `end` begin and end in ore, and meet all three criteria.
spec fn qualifies(hole: Hole, first: Int, end: Int, criteria: Criteria) -> Bool {
  if not 0 <= first < end <= hole.pieces.size { return false }
  (top, bottom) = (hole.pieces[first], hole.pieces[end - 1])
  sampled = length_of(:sampled, hole.assays, hole.runs, top.span.top, bottom.span.bottom)
  copper = copper_of(hole.assays, hole.runs, top.span.top, bottom.span.bottom)

  copper >= criteria.grade * sampled
    and sampled >= criteria.min_length
    and waste_is_within(hole, first, end, criteria.grade, criteria.max_waste)
    and has_ore(top, criteria.grade)
    and has_ore(bottom, criteria.grade)
}

// The stretch qualifies, and its depths, its blend and its longest run of waste are exact.
pub spec fn Stretch.meets(self, hole: Hole, criteria: Criteria) -> Bool {
  qualifies(hole, @first, @end, criteria)
    and @span.top == hole.pieces[@first].span.top
    and @span.bottom == hole.pieces[@end - 1].span.bottom
    and @blend.is_of(hole.assays, hole.runs, @span.top, @span.bottom)
    and @longest_waste <= criteria.max_waste
    and waste_is_within(hole, @first, @end, criteria.grade, @longest_waste)
    and has_run_of(hole, @first, @end, criteria.grade, @longest_waste)
}

// They go down the hole, and no depth is in two of them.
pub spec fn are_apart(stretches: [Stretch]) -> Bool {
  every i in 0..stretches.size {
    stretches[i].span.top < stretches[i].span.bottom
      and every j in i + 1..stretches.size { stretches[i].span.bottom <= stretches[j].span.top }
  }
}

// Returns those pieces as a stretch, or none if they miss a criterion or don't begin and end in
// ore.
pub fn Stretch.of(hole: Hole, first: Size, end: Size, criteria: Criteria) -> Stretch? {
  require first < end <= hole.pieces.size
  claim (result is not none) == qualifies(hole, first, end, criteria)
  claim if result is some(stretch) {
    stretch.first == first and stretch.end == end and stretch.meets(hole, criteria)
  }

  (top, bottom) = (hole.pieces[first], hole.pieces[end - 1])
  if ore(top, criteria.grade) == 0 or ore(bottom, criteria.grade) == 0 { return none }

  span = Span { top: top.span.top, bottom: bottom.span.bottom }
  blend = hole.blend(span)
  if blend.sampled < criteria.min_length { return none }
  if blend.copper < criteria.grade * blend.sampled { return none }

  longest = longest_waste(hole, first, end, criteria.grade)
  if longest > criteria.max_waste { return none }
  Stretch { first, end, span, blend, longest_waste: longest }
}

// Whoever takes a stretch from the core shed never goes further than the limit without finding ore.
// This is said of the tables' centimeters, so it doesn't rest on how a run of waste is defined.
pub proof fn ore_is_never_far(stretch: Stretch, hole: Hole, criteria: Criteria, gap: Span) {
  require stretch.meets(hole, criteria) and stretch.span.contains(gap)
  require has_no_ore_between(hole, criteria.grade, gap.top, gap.bottom)
  claim gap.length() <= stretch.longest_waste <= criteria.max_waste

  if gap.length() > 0 {
    no_ore_is_all_waste(hole, criteria.grade, gap.top, gap.bottom)
    spread_loss_is_touched(hole, gap.top, gap.bottom)
    gap_is_within_limit(stretch, hole, criteria, gap)
  } else {
    run_opens(hole, criteria.grade, stretch.first)
  }
}

// However the same grades are cut into assays, a stretch between the same two depths has the same
// longest run of waste.
pub proof fn cutting_assays_keeps_the_waste_run(
  stretch: Stretch,
  hole: Hole,
  other: Stretch,
  recut: Hole,
  criteria: Criteria,
) {
  require stretch.meets(hole, criteria) and other.meets(recut, criteria)
  require stretch.span == other.span and has_same_core(hole, recut)
  claim stretch.longest_waste == other.longest_waste

  recut_run_is_no_shorter(stretch, hole, other, recut, criteria)
  recut_run_is_no_shorter(other, recut, stretch, hole, criteria)
}

// The holes have the same drill runs, and the same grade at every depth.
spec fn has_same_core(hole: Hole, recut: Hole) -> Bool {
  hole.runs == recut.runs and every depth: Int {
    value_at(hole.assays, depth) == value_at(recut.assays, depth)
  }
}

spec fn has_no_ore_between(hole: Hole, chosen: Grade, top: Int, bottom: Int) -> Bool {
  every depth in top..bottom { not is_ore_at(hole.assays, hole.runs, chosen, depth) }
}
