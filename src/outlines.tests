import ./fixtures { hole_of_meters }
import ./search { find_stretches }
import ./stretches { Criteria }
import ./units { Depth }

// The stretches are from 1 to 4 m, 5 to 6 m and 7 to 8 m.
fn marks(top: Depth, bottom: Depth, is_top_row: Bool = false) -> Text {
  hole = hole_of_meters([0, 1, 1, 1, 0, 2, 0, 3].map(grade => (grade * 10_000, 100)))
  found = find_stretches(hole, Criteria { grade: 5000, min_length: 0, max_waste: 0 })
  outline = outline_of(found, Span { top, bottom }, is_top_row) else return ""
  outline.left + outline.right + outline.label
}

test "an outline covers its stretch's rows and no others" {
  rows = [0, 100, 200, 300, 400, 500].map(top => marks(top, top + 100))
  expect rows == ["", "┌┐#1 3.00 m 1.000%", "││", "└┘", "", "[]#2 1.00 m 2.000%"]
}

test "stretches that share a row aren't drawn as one" {
  expect marks(300, 600) == "├┤#2 1.00 m 2.000%" and marks(0, 800) == "├┤#1 to #3"
}

test "a stretch that began above the screen is still labeled" {
  expect marks(200, 300, is_top_row: true) == "││#1 3.00 m 1.000%"
}
