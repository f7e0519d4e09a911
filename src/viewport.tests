fn viewport_of(top: Depth, bottom: Depth, rows: RowCount) -> Viewport {
  var viewport = Viewport.new(Span { top, bottom })
  viewport.follow(top, rows)
  viewport
}

test "it starts at the finest scale that shows the whole hole" {
  viewport = viewport_of(150, 1230, 12)
  expect viewport.scale() == 100
  expect viewport.span_of(0) == Span.between(150, 200)
  expect viewport.span_of(11) == Span.between(1200, 1230) and viewport.span_of(12) is none
  expect viewport_of(150, 1230, 11).scale() == 200
}

test "zooming keeps the anchor in its row, and stops at a centimeter and at the whole hole" {
  var viewport = viewport_of(0, 24_000, 16)
  row = viewport.row_of(12_345)
  for _ in 0..30 {
    viewport.zoom_in(12_345)
    expect viewport.row_of(12_345) == row
  }

  expect viewport.scale() == 1
  for _ in 0..30 { viewport.zoom_out(12_345) }
  expect viewport.scale() == 2000 and viewport.row_of(0) == 0
}

test "a span that's fitted is all on the screen" (one: Depth, other: Depth, spare_rows: u8) {
  var viewport = viewport_of(0, max_depth, 1 + Int(spare_rows))
  viewport.fit_span(Span.between(one, other))
  expect 0 <= viewport.row_of(one) < viewport.rows and 0 <= viewport.row_of(other) < viewport.rows
}

test "a depth that's followed is on the screen" (depths: List<Depth>, spare_rows: u8) {
  var viewport = viewport_of(0, max_depth, 20)
  for depth in depths {
    viewport.zoom_in(depth)
    viewport.follow(depth, 1 + Int(spare_rows))
    span = viewport.span_of(viewport.row_of(depth)) else panic("it's in the hole")
    expect 0 <= viewport.row_of(depth) < viewport.rows and span.top <= depth <= span.bottom
  }
}
