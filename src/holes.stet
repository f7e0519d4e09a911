// A drill hole, with its three tables lined up.
import unicode
import ./blends { Blend }
import ./pieces { Piece, align, covers, in_order, is_cut_from, is_possible }
import ./spans { Span }
import ./tables { Interval, Table }
import ./units { Grade, Length }

// The rock types don't cut the pieces, so how finely they were logged can't change a grade.
pub type Hole {
  pub readonly name: Text,
  pub readonly span: Span,
  pub readonly rocks: Table<Text>,
  pub readonly assays: ProofOnly<Table<Grade>>,
  pub readonly runs: Table<Length>,
  pub readonly pieces: List<Piece>,
}
  claim covers(@pieces, @span) and in_order(@pieces)

  // No row is left outside the hole, and each piece has what the tables say at its depths.
  claim @rocks.lies_in(@span) and @assays.lies_in(@span) and @runs.lies_in(@span)
  claim @runs.intervals.all(is_possible)
  claim every piece in @pieces { is_cut_from(piece, @assays, @runs) }

  // The pieces have all the drilled length and all the recovered length, to the centimeter.
  claim @pieces.sum(piece => piece.span.length()) == @span.length()
  claim @pieces.sum(piece => piece.core else 0) == @runs.intervals.sum(run => run.value else 0)

pub data RockLength { rock: Text, length: Int }

// The hole reaches from the top of the highest interval to the bottom of the lowest.
pub fn Hole.new(
  name: Str,
  take rocks: Table<Text>,
  assays: Table<Grade>,
  take runs: Table<Length>,
) -> Hole {
  claim result.name == name
    and result.rocks == rocks
    and result.assays == assays
    and result.runs == runs

  extents = [rocks.extent(), assays.extent(), runs.extent()].filter_map(extent => extent)
  top = extents.map(extent => extent.top).min() else panic("a hole has at least one interval")
  bottom = extents.map(extent => extent.bottom).max() else panic("a hole has at least one interval")
  span = Span { top, bottom }
  aligned = align(span, assays, runs)
  Hole { name, span, rocks, assays: proof_only(assays), runs, pieces: aligned }
}

// Tables with no hole column make one hole, which has no name.
pub fn Hole.has_name(self) -> Bool { not @name.is_empty() }

// Whether the tables that these holes came from have a hole column. The first hole can answer for
// all, since `matching.holes_of` refuses tables that mix named holes with one that has no name.
pub fn have_hole_column(holes: [Hole]) -> Bool { holes[0].has_name() }

// No two of the holes have the same name, or names that differ only in letter case.
pub spec fn have_distinct_names(holes: [Hole]) -> Bool {
  every i in 0..holes.size {
    every j in 0..i {
      unicode.fold_full(holes[i].name) != unicode.fold_full(holes[j].name)
    }
  }
}

// Its time depends on the pieces in the span, and not on the whole hole.
pub fn Hole.blend(self, span: Span) -> Blend {
  require @span.contains(span)
  claim result.is_of(@assays, @runs, span.top, span.bottom)
  claim result.length() == span.length()

  var total = Blend {}, depth = span.top
  var at = @pieces.partition_point(piece => piece.span.bottom <= span.top)
  while depth < span.bottom {
    invariant span.top <= depth <= span.bottom
    invariant total.is_of(@assays, @runs, span.top, depth) and total.length() == depth - span.top
    invariant if depth < span.bottom {
      at < @pieces.size
        and depth == max(@pieces[at].span.top, span.top)
        and depth < @pieces[at].span.bottom
    }

    part = @pieces[at].part_in(span, @runs)
    proof pieces.part_is_cut_too(@pieces[at], span, @assays, @runs)
    proof blends.piece_is_its_centimeters(part, @assays, @runs)
    proof blends.blends_add_up(@assays, @runs, span.top, depth, part.span.bottom)
    total = total.plus(Blend.of(part))
    depth = part.span.bottom
    at += 1
  }

  total
}

spec fn rock_length(rows: [Interval<Text>], rock: Text, span: Span) -> Int {
  rows.sum(row => if row.value == rock { row.span.overlap(span) } else { 0 })
}

// Returns the drilled length of each rock type in the span, the longest first. A tie goes to the
// one that's higher in the hole.
pub fn Hole.rocks_in(self, span: Span) -> List<RockLength> {
  claim every entry in result {
    entry.length > 0 and entry.length == rock_length(@rocks.intervals, entry.rock, span)
  }

  claim every rock: Text {
    if rock_length(@rocks.intervals, rock, span) > 0 {
      any entry in result { entry.rock == rock }
    }
  }

  claim every i in 0..result.size {
    every j in 0..i {
      result[j].rock != result[i].rock and result[j].length >= result[i].length
    }
  }

  var lengths = Map<Text, Int>()
  first = @rocks.first_below(span.top)
  for at in first..@rocks.intervals.size {
    invariant every rock: Text {
      (lengths.get(rock) else 0) == rock_length(@rocks.intervals[..at], rock, span)
    }

    invariant every _, length in lengths { length > 0 }

    interval = @rocks.intervals[at]
    length = interval.span.overlap(span)
    if length == 0 {
      prove every below in @rocks.intervals[at..] { below.span.overlap(span) == 0 }
      prove every rock: Text { rock_length(@rocks.intervals[at..], rock, span) == 0 }
      break
    }

    if interval.value is some(rock) { lengths.get_or_insert(rock, 0) += length }
  }

  lengths.map((rock, length) => RockLength { rock, length }).sorted_by(entry => -entry.length)
}
