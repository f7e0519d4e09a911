test "spans that only touch don't overlap" {
  expect Span.between(0, 100).overlap(Span.between(100, 200)) == 0
  expect Span.between(0, 100).overlap(Span.between(200, 99)) == 1
}

test "thirds of a run add up, though each is rounded" {
  run = Span.between(0, 300)
  shares = [0, 100, 200].map(top => run.core_in(200, Span.between(top, top + 100)))
  expect shares == [66, 67, 67]
}

test "a part outside the run has none of its core" {
  run = Span.between(100, 200)
  expect run.core_in(80, Span.between(0, 100)) == 0
  expect run.core_in(80, Span.between(150, 900)) == 40
}
