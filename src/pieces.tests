import ./fixtures { table_of }

fn aligned(
  bottom: Depth,
  assays: [(Depth, Depth, Grade?)],
  runs: [(Depth, Depth, Length?)],
) -> List<(Depth, Grade?, Length?)> {
  pieces = align(Span { top: 0, bottom }, table_of(assays), table_of(runs))
  pieces.map(piece => (piece.span.bottom, piece.grade, piece.core))
}

test "an assay that crosses two runs takes its share of each" {
  pieces =
    aligned(600, [(0, 200, 10), (200, 400, 20), (400, 600, 30)], [(0, 300, 300), (300, 600, 100)])
  expect pieces == [(200, 10, 200), (300, 20, 100), (400, 20, 33), (600, 30, 67)]
}

test "a gap or a blank in either table stays unknown" {
  pieces = aligned(500, [(100, 200, none), (200, 400, 20)], [(0, 300, 150), (300, 400, none)])
  expect pieces
    == [(100, none, 50), (200, none, 50), (300, 20, 50), (400, 20, none), (500, none, none)]
}

test "a hole with neither table is one unknown piece" {
  expect aligned(500, [], []) == [(500, none, none)]
}
