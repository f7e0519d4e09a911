// Ties a run of waste, which the code adds up by pieces, to the centimeters in the tables.
part of stretches

// A piece is either ore and loss, or has no ore at all.
proof fn piece_is_ore_or_barren(hole: Hole, chosen: Grade, at: Int) {
  require 0 <= at < hole.pieces.size

  spec piece = hole.pieces[at]
  spec top = piece.span.top
  spec bottom = piece.span.bottom
  claim has_ore(piece, chosen) == not has_no_ore_between(hole, chosen, top, bottom)
  claim barren_length(hole.assays, hole.runs, chosen, top, bottom)
    == if has_ore(piece, chosen) { 0 } else { piece.core else bottom - top }

  blends.piece_is_its_centimeters(piece, hole.assays, hole.runs)
  barren_at_one_grade(hole, chosen, piece.grade, top, bottom)
}

proof fn barren_at_one_grade(hole: Hole, chosen: Grade, grade: Grade?, top: Int, bottom: Int) {
  require top <= bottom
  require every depth in top..bottom { value_at(hole.assays, depth) == grade }
  decreases bottom - top

  spec is_rich = grade is some(known) and known >= chosen
  spec ore_length = if is_rich {
    length_of(:sampled, hole.assays, hole.runs, top, bottom)
  } else {
    0
  }

  claim (ore_length == 0) == has_no_ore_between(hole, chosen, top, bottom)
  claim barren_length(hole.assays, hole.runs, chosen, top, bottom)
    == bottom - top - ore_length - length_of(:lost, hole.assays, hole.runs, top, bottom)

  if top < bottom { barren_at_one_grade(hole, chosen, grade, top, bottom - 1) }
}

proof fn barren_adds_up(hole: Hole, chosen: Grade, top: Int, middle: Int, bottom: Int) {
  require top <= middle <= bottom
  claim barren_length(hole.assays, hole.runs, chosen, top, middle)
      + barren_length(hole.assays, hole.runs, chosen, middle, bottom)
    == barren_length(hole.assays, hole.runs, chosen, top, bottom)
}

// Reaching from above through a piece touches one more drill run just if the piece begins it.
proof fn piece_adds_its_run(hole: Hole, at: Int, top: Int) {
  require 0 <= at < hole.pieces.size

  spec piece = hole.pieces[at]

  require top < piece.span.top

  claim loss_touched(hole.runs, top, piece.span.bottom)
    == loss_touched(hole.runs, top, piece.span.top)
      + if piece.begins_run { piece.run_loss } else { 0 }

  rows = hole.runs.intervals
  if rows.find_where(run => run.span.overlap(piece.span) > 0) is none {
    sum_same(
      rows,
      run => loss_if_touched(run, top, piece.span.bottom),
      run => loss_if_touched(run, top, piece.span.top),
    )
  }
}

proof fn run_opens(hole: Hole, chosen: Grade, at: Int) {
  require 0 <= at < hole.pieces.size and has_ore(hole.pieces[at], chosen)
  claim run_length(hole, chosen, at, at) == hole.pieces[at].run_loss

  piece_is_ore_or_barren(hole, chosen, at)
}

proof fn run_grows(hole: Hole, chosen: Grade, upper: Int, at: Int) {
  require 0 <= upper < at < hole.pieces.size
  claim run_length(hole, chosen, upper, at)
    == run_length(hole, chosen, upper, at - 1) + added_waste(hole.pieces[at], chosen)

  piece_is_ore_or_barren(hole, chosen, at)
  piece_adds_its_run(hole, at, hole.pieces[upper].span.top)
}

proof fn waste_grows_with_its_depths(hole: Hole, chosen: Grade, inner: Span, outer: Span) {
  require outer.contains(inner)
  claim waste_between(hole, chosen, inner.top, inner.bottom)
    <= waste_between(hole, chosen, outer.top, outer.bottom)

  sum_le(
    hole.runs.intervals,
    run => loss_if_touched(run, inner.top, inner.bottom),
    run => loss_if_touched(run, outer.top, outer.bottom),
  )
}
