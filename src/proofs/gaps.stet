// Shows that a stretch's waste run follows from where its ore lies, and not from where its pieces
// end. A gap here is any depths with no ore between their first centimeter and their last.
part of stretches

// Returns the position of the piece that holds the centimeter just below `depth`.
spec fn piece_at(hole: Hole, depth: Int) -> Int {
  claim if hole.span.top <= depth < hole.span.bottom {
    0 <= result < hole.pieces.size
      and hole.pieces[result].span.top <= depth < hole.pieces[result].span.bottom
  }

  hole.pieces.find_where(piece => piece.span.bottom > depth) else 0
}

spec fn is_gap(hole: Hole, chosen: Grade, gap: Span) -> Bool {
  gap.top < gap.bottom and has_no_ore_between(hole, chosen, gap.top + 1, gap.bottom - 1)
}

// Each gap in a stretch lies inside one of its runs of waste.
proof fn gap_is_within_limit(stretch: Stretch, hole: Hole, criteria: Criteria, gap: Span) {
  require stretch.meets(hole, criteria) and stretch.span.contains(gap)
  require is_gap(hole, criteria.grade, gap)
  claim waste_between(hole, criteria.grade, gap.top, gap.bottom) <= stretch.longest_waste

  (first, last) = (piece_at(hole, gap.top), piece_at(hole, gap.bottom - 1))
  prove every at in first + 1..last { not has_ore(hole.pieces[at], criteria.grade) } by {
    piece_is_ore_or_barren(hole, criteria.grade, at)
  }

  widen_to_ore(stretch, hole, criteria, first, last)
  waste_grows_with_its_depths(hole, criteria.grade, gap, span_of(hole, first, last))
}

spec fn span_of(hole: Hole, first: Int, last: Int) -> Span {
  Span.between(hole.pieces[first].span.top, hole.pieces[last].span.bottom)
}

proof fn widen_to_ore(stretch: Stretch, hole: Hole, criteria: Criteria, first: Int, last: Int) {
  require stretch.meets(hole, criteria) and stretch.first <= first <= last < stretch.end
  require every at in first + 1..last { not has_ore(hole.pieces[at], criteria.grade) }
  decreases first + stretch.end - last
  claim run_length(hole, criteria.grade, first, last) <= stretch.longest_waste

  inner = span_of(hole, first, last)
  if not has_ore(hole.pieces[first], criteria.grade) {
    widen_to_ore(stretch, hole, criteria, first - 1, last)
    waste_grows_with_its_depths(hole, criteria.grade, inner, span_of(hole, first - 1, last))
  } else if not has_ore(hole.pieces[last], criteria.grade) {
    widen_to_ore(stretch, hole, criteria, first, last + 1)
    waste_grows_with_its_depths(hole, criteria.grade, inner, span_of(hole, first, last + 1))
  }
}

// Depths with no ore are all either barren or lost.
proof fn no_ore_is_all_waste(hole: Hole, chosen: Grade, top: Int, bottom: Int) {
  require top <= bottom and has_no_ore_between(hole, chosen, top, bottom)
  decreases bottom - top
  claim barren_length(hole.assays, hole.runs, chosen, top, bottom)
      + length_of(:lost, hole.assays, hole.runs, top, bottom)
    == bottom - top

  if top < bottom { no_ore_is_all_waste(hole, chosen, top, bottom - 1) }
}

// Spreading puts no more loss between two depths than the drill runs there have in all.
proof fn spread_loss_is_touched(hole: Hole, top: Int, bottom: Int) {
  require top <= bottom
  decreases bottom - top
  claim length_of(:lost, hole.assays, hole.runs, top, bottom)
    <= loss_touched(hole.runs, top, bottom)

  rows = hole.runs.intervals
  sum_le(rows, _ => 0, run => loss_if_touched(run, top, bottom))
  if top == bottom { return }

  if rows.find_where(run => run.span.top <= top < run.span.bottom and run.value is not none)
      is some(own) {
    span = rows[own].span
    middle = min(span.bottom, bottom)
    centimeters.loss_is_in_proportion(hole.assays, hole.runs, own, span.top, span.bottom)
    blends.blends_add_up(hole.assays, hole.runs, span.top, middle, span.bottom)
    prove length_of(:lost, hole.assays, hole.runs, top, middle) <= whole_loss(rows[own])
    if middle < bottom {
      spread_loss_is_touched(hole, middle, bottom)
      sum_differs_at(
        rows,
        own,
        run => loss_if_touched(run, top, bottom),
        run => loss_if_touched(run, middle, bottom),
      )
    } else {
      // The range ends in this run, whose whole loss is in the sum.
      sum_differs_at(rows, own, run => loss_if_touched(run, top, bottom), _ => 0)
    }
  } else {
    // No measured run has this centimeter, so it can't have been lost.
    prove kind_at(hole.assays, hole.runs, top) is :unlogged
    prove length_of(:lost, hole.assays, hole.runs, top, top + 1) == 0
    blends.blends_add_up(hole.assays, hole.runs, top, top + 1, bottom)
    spread_loss_is_touched(hole, top + 1, bottom)
  }
}

// Returns a run of waste with just a centimeter of the ore at each end.
spec fn gap_of(hole: Hole, upper: Int, lower: Int) -> Span {
  below = hole.pieces[lower].span.top
  Span.between(if upper == lower { below } else { hole.pieces[upper].span.bottom - 1 }, below + 1)
}

proof fn run_is_its_gap(hole: Hole, chosen: Grade, upper: Int, lower: Int) {
  require is_run(hole.pieces, chosen, upper, lower)

  spec gap = gap_of(hole, upper, lower)
  claim span_of(hole, upper, lower).contains(gap) and is_gap(hole, chosen, gap)
  claim waste_between(hole, chosen, gap.top, gap.bottom) == run_length(hole, chosen, upper, lower)

  (above, below) = (hole.pieces[upper].span, hole.pieces[lower].span)
  prove every depth in gap.top + 1..gap.bottom - 1 {
    not is_ore_at(hole.assays, hole.runs, chosen, depth)
  } by {
    piece_is_ore_or_barren(hole, chosen, piece_at(hole, depth))
  }

  piece_is_ore_or_barren(hole, chosen, upper)
  piece_is_ore_or_barren(hole, chosen, lower)
  barren_adds_up(hole, chosen, above.top, gap.top, above.bottom)
  barren_adds_up(hole, chosen, below.top, gap.bottom, below.bottom)
  barren_adds_up(hole, chosen, above.top, gap.top, gap.bottom)
  barren_adds_up(hole, chosen, above.top, gap.bottom, below.bottom)
  sum_same(
    hole.runs.intervals,
    run => loss_if_touched(run, gap.top, gap.bottom),
    run => loss_if_touched(run, above.top, below.bottom),
  )
}

proof fn same_grades_have_the_same_waste(hole: Hole, recut: Hole, chosen: Grade, gap: Span) {
  require has_same_core(hole, recut) and is_gap(hole, chosen, gap)
  claim is_gap(recut, chosen, gap)
  claim waste_between(hole, chosen, gap.top, gap.bottom)
    == waste_between(recut, chosen, gap.top, gap.bottom)
}

proof fn recut_run_is_no_shorter(
  stretch: Stretch,
  hole: Hole,
  other: Stretch,
  recut: Hole,
  criteria: Criteria,
) {
  require stretch.meets(hole, criteria) and other.meets(recut, criteria)
  require stretch.span == other.span and has_same_core(hole, recut)
  claim stretch.longest_waste <= other.longest_waste

  prove every upper in stretch.first..stretch.end {
    every lower in upper..stretch.end {
      if is_run(hole.pieces, criteria.grade, upper, lower) {
        run_length(hole, criteria.grade, upper, lower) <= other.longest_waste
      }
    }
  } by {
    run_is_its_gap(hole, criteria.grade, upper, lower)
    same_grades_have_the_same_waste(hole, recut, criteria.grade, gap_of(hole, upper, lower))
    gap_is_within_limit(other, recut, criteria, gap_of(hole, upper, lower))
  }
}
