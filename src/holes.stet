// A drill hole, with its three tables lined up.
import ./blends { Blend }
import ./pieces { Piece, align, covers, in_order }
import ./spans { Span }
import ./tables { Table }
import ./units { Grade, Length }

// The rock types don't cut the pieces, so how finely they were logged can't change a grade.
pub type Hole {
  pub readonly name: Text,
  pub readonly span: Span,
  pub readonly rocks: Table<Text>,
  pub readonly pieces: List<Piece>,
}
  claim covers(@pieces, @span) and in_order(@pieces)

pub data RockLength { rock: Text, length: Int }

// The hole reaches from the top of the highest interval to the bottom of the lowest.
pub fn Hole.new(
  name: Str,
  take rocks: Table<Text>,
  assays: Table<Grade>,
  runs: Table<Length>,
) -> Hole {
  extents = [rocks.extent(), assays.extent(), runs.extent()].filter_map(extent => extent)
  top = extents.map(extent => extent.top).min() else panic("a hole has at least one interval")
  bottom = extents.map(extent => extent.bottom).max() else panic("a hole has at least one interval")
  span = Span { top, bottom }
  Hole { name, span, rocks, pieces: align(span, assays, runs) }
}

pub fn Hole.blend(self, span: Span) -> Blend { blends.blend(@pieces, span) }

// Returns the drilled length of each rock type in the span, the longest first. A tie goes to the
// one that's higher in the hole.
pub fn Hole.rocks_in(self, span: Span) -> List<RockLength> {
  var lengths = Map<Text, Int>()
  for interval in @rocks.intervals[@rocks.first_below(span.top)..] {
    length = interval.span.overlap(span)
    if length == 0 { break }
    if interval.value is some(rock) { lengths.get_or_insert(rock, 0) += length }
  }

  lengths.map((rock, length) => RockLength { rock, length }).sorted_by(entry => -entry.length)
}
