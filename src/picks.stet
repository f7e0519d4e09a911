// Which centimeters of which holes have been picked.
import ./spans { Span }

// `hole` is a position in the order that the holes open.
pub data Pick { hole: Size, span: Span }

// In order of hole and then of depth. No pick is empty, and no two overlap or touch.
pub type Picks { pub readonly list: List<Pick> = [] }

pub fn Picks.new() -> Picks { Picks {} }

// Whether this pick comes first, with a gap between them if they're in one hole.
fn Pick.is_before(self, other: Pick) -> Bool {
  @hole < other.hole or @hole == other.hole and @span.bottom < other.span.top
}

// Returns the positions `first..end` of the picks that overlap or touch the range.
fn Picks.touching(self, range: Pick) -> (Size, Size) {
  first = @list.partition_point(pick => pick.is_before(range))
  end = @list.partition_point(pick => not range.is_before(pick))
  (first, end)
}

pub fn Picks.add(edit self, range: Pick) {
  if range.span.length() == 0 { return }

  (first, end) = @touching(range)
  var span = range.span
  if first < end {
    span = Span {
      top: min(span.top, @list[first].span.top),
      bottom: max(span.bottom, @list[end - 1].span.bottom),
    }
  }

  @list.remove_range(first, end)
  @list.insert(first, Pick { ..range, span })
}

pub fn Picks.remove(edit self, range: Pick) {
  (first, end) = @touching(range)
  if range.span.length() == 0 or first == end { return }

  (top, bottom) = (@list[first].span.top, @list[end - 1].span.bottom)
  @list.remove_range(first, end)
  if range.span.bottom < bottom {
    @list.insert(first, Pick { ..range, span: Span { top: range.span.bottom, bottom } })
  }

  if top < range.span.top {
    @list.insert(first, Pick { ..range, span: Span { top, bottom: range.span.top } })
  }
}

// Whether any centimeter of the range is picked.
pub fn Picks.overlap(self, range: Pick) -> Bool {
  at = @list.partition_point(
    pick => pick.hole < range.hole or pick.hole == range.hole and pick.span.bottom <= range.span.top
  )
  @list.get(at) is some(next) and next.hole == range.hole and next.span.overlap(range.span) > 0
}
