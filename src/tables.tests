fn interval(top: Depth, bottom: Depth) -> Interval<Int> {
  Interval { span: Span { top, bottom }, value: top }
}

fn table_with_gap() -> Table<Int> {
  var built = Table.new<Int>()
  expect built.add(interval(100, 200)) and built.add(interval(200, 250))
  expect built.add(interval(400, 500))
  built
}

test "an interval that's empty, overlaps or is out of order is refused" {
  var built = table_with_gap()
  expect not built.add(each(interval(600, 600), interval(499, 600), interval(0, 100)))
  expect built.intervals.size == 3
}

test "a boundary belongs to the interval below it" {
  values = [0, 100, 199, 200, 250, 499, 500].map(depth => table_with_gap().at(depth)?.value)
  expect values == [none, 100, 100, 200, none, 400, none]
}

test "both ends of a gap are boundaries" {
  boundaries = [0, 100, 200, 250, 400, 500].map(depth => table_with_gap().boundary_below(depth))
  expect boundaries == [100, 200, 250, 400, 500, none]
}
