fn lengths_of(length: Depth, limit: BagLength) -> List<Int> {
  cut(Span.between(0, length), limit).map(bag => Int(bag.length()))
}

test "bags are equal, and none is a small leftover" {
  expect lengths_of(2200, 5) == [440, 440, 440, 440, 440]
  expect lengths_of(2200, 21.99) == [1100, 1100]
}

test "a pick that fits is one bag" {
  expect lengths_of(2200, 22) == [2200] and lengths_of(1, 100) == [1]
}

test "centimeters that don't divide are spread among the bags" {
  expect lengths_of(1000, 4) == [333, 333, 334]
  expect lengths_of(1002, 3) == [250, 251, 250, 251]
  expect lengths_of(29, 0.1) == [9, 10, 10]
}

fn expect_good_bags(span: Span, limit: BagLength) {
  var depth = span.top, lengths = List<Int>()
  for bag in cut(span, limit) {
    expect bag.top == depth and 0 < bag.length() <= limit.units
    lengths.push(bag.length())
    depth = bag.bottom
  }

  expect depth == span.bottom and (lengths.size - 1) * limit.units < span.length()
  expect (lengths.max() else 0) - (lengths.min() else 0) <= 1
}

test "the fewest bags that fit hold the whole pick" (one: Depth, other: Depth, limit: BagLength) {
  expect_good_bags(Span.between(one, other), limit)
}

test "the deepest picks are cut like any others" {
  for length in 0..200 {
    expect_good_bags(Span.between(units.max_depth - length, units.max_depth), 0.1)
  }

  expect_good_bags(Span.between(0, units.max_depth), 0.11)
}
