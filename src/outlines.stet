// How the stretches are marked in one row of the strips.
import ./spans { Span }
import ./stretches { Stretch, are_apart }
import ./units { meters, percent }

// The sides of the outline, and what's written beside it.
pub data Outline { left: Text, right: Text, label: Text }

table sides(is_shared: Bool, comes_from_above: Bool, goes_below: Bool) -> (Str, Str) {
  true | _     | _     => ("├", "┤")
  _    | false | false => ("[", "]")
  _    | false | true  => ("┌", "┐")
  _    | true  | true  => ("│", "│")
  _    | true  | false => ("└", "┘")
}

// Returns none if no stretch is in the band. A stretch is labeled where it begins, or in the top
// row if it began above the screen.
pub fn outline_of(stretches: [Stretch], band: Span, is_top_row: Bool) -> Outline? {
  proved require are_apart(stretches) and band.length() > 0
  claim (result is not none) == any stretch in stretches { stretch.span.overlap(band) > 0 }

  first = stretches.partition_point(stretch => stretch.span.bottom <= band.top)
  end = stretches.partition_point(stretch => stretch.span.top < band.bottom)
  if first >= end { return none }

  comes_from_above = stretches[first].span.top < band.top
  goes_below = stretches[end - 1].span.bottom > band.bottom
  (left, right) = sides(end - first > 1, comes_from_above, goes_below)
  first_labeled = if comes_from_above and not is_top_row { first + 1 } else { first }
  label = match end - first_labeled {
    0 => ""
    1 => "#{end} {describe(stretches[end - 1])}"
    else => "#{first_labeled + 1} to #{end}"
  }

  Outline { left, right, label }
}

fn describe(stretch: Stretch) -> Text {
  grade = stretch.blend.grade() else panic("a stretch begins in ore")
  "{meters(stretch.blend.sampled)} m {percent(grade)}%"
}
