import ./fixtures { table_of }
import ./units { Grade, Length }

test "a step goes to a round depth, and stops at the ends of the hole" {
  hole = Span.between(30, 970)
  expect [30, 250, 300, 970].map(depth => rows_from(depth, :up, 1, 100, hole))
    == [30, 200, 200, 900]
  expect [30, 250, 900, 970].map(depth => rows_from(depth, :down, 1, 100, hole))
    == [100, 300, 970, 970]
}

test "boundaries come from all three tables, in both directions" {
  hole = Hole.new(
    "",
    table_of<Text>([(10, 130, "Tuff"), (170, 500, "Skarn")]),
    table_of<Grade>([(100, 200, 5)]),
    table_of<Length>([(10, 305, 200)]),
  )
  boundaries = [10, 100, 130, 170, 200, 305, 500]
  for at, depth in boundaries {
    expect boundary_from(depth, :up, hole) == boundaries[max(at - 1, 0)]
    expect boundary_from(depth, :down, hole) == boundaries[min(at + 1, 6)]
  }

  expect boundary_from(171, :up, hole) == 170 and boundary_from(169, :down, hole) == 170
}
