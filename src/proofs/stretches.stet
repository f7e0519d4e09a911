// Ties a run of waste, which is made of pieces, to the centimeters in the tables.
part of stretches

// Returns the position of the piece that holds the centimeter just below `depth`.
spec fn piece_at(hole: Hole, depth: Int) -> Int {
  claim if hole.span.top <= depth < hole.span.bottom {
    0 <= result < hole.pieces.size
      and hole.pieces[result].span.top <= depth < hole.pieces[result].span.bottom
  }

  hole.pieces.find_where(piece => piece.span.bottom > depth) else 0
}

// Depths with no ore, from inside the piece `first` to inside the piece `last`, are a run of waste.
proof fn gap_is_waste(hole: Hole, chosen: Grade, first: Int, last: Int, top: Int, bottom: Int) {
  require 0 <= first <= last < hole.pieces.size
  require hole.pieces[first].span.top <= top < hole.pieces[first].span.bottom
  require hole.pieces[last].span.top < bottom <= hole.pieces[last].span.bottom
  require top < bottom and has_no_ore_between(hole, chosen, top, bottom)
  decreases last - first
  claim bottom - top
    <= hole.pieces[first..last + 1].sum(piece => not_known_to_be_ore(piece, chosen))
  claim is_run(hole.pieces, chosen, first, last)

  from = max(top, hole.pieces[last].span.top)
  part_is_waste(hole, chosen, last, from, bottom)
  if first < last {
    gap_is_waste(hole, chosen, first, last - 1, top, from)
    if first < last - 1 {
      part_is_waste(hole, chosen, last - 1, hole.pieces[last - 1].span.top, from)
    }
  }
}

proof fn part_is_waste(hole: Hole, chosen: Grade, at: Int, top: Int, bottom: Int) {
  require 0 <= at < hole.pieces.size

  spec piece = hole.pieces[at]

  require piece.span.top <= top <= bottom <= piece.span.bottom
  require has_no_ore_between(hole, chosen, top, bottom)

  claim bottom - top <= not_known_to_be_ore(piece, chosen)

  if piece.grade is some(grade) and grade >= chosen and piece.core is not none {
    blends.piece_is_its_centimeters(piece, hole.assays, hole.runs)
    prove every depth in top..bottom { kind_at(hole.assays, hole.runs, depth) is not :sampled }
    prove length_of(:sampled, hole.assays, hole.runs, top, bottom) == 0

    // So all of the piece's ore has to fit above and below those depths.
    blends.blends_add_up(hole.assays, hole.runs, piece.span.top, top, bottom)
    blends.blends_add_up(hole.assays, hole.runs, piece.span.top, bottom, piece.span.bottom)
  }
}
