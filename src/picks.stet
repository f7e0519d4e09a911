// Which centimeters of which holes have been picked.
import ./spans { Span }

// `hole` is a position in the order that the holes open.
pub data Pick { hole: Size, span: Span }

pub type Picks { pub readonly list: List<Pick> = [] }
  // They're in order of hole and then of depth. No pick is empty, and no two overlap or touch.
  claim every i in 0..@list.size {
    every j in i + 1..@list.size { @list[i].is_before(@list[j]) }
  }
  claim every pick in @list { pick.span.top < pick.span.bottom }

// Whether it has the centimeter just below `depth` in that hole.
pub spec fn Pick.has(self, hole: Int, depth: Int) -> Bool {
  @hole == hole and @span.top <= depth < @span.bottom
}

pub spec fn Picks.has(self, hole: Int, depth: Int) -> Bool {
  any pick in @list { pick.has(hole, depth) }
}

pub fn Picks.new() -> Picks { Picks {} }

// Whether this pick comes first, with a gap between them if they're in one hole.
fn Pick.is_before(self, other: Pick) -> Bool {
  @hole < other.hole or @hole == other.hole and @span.bottom < other.span.top
}

// Returns the positions `first..end` of the picks that overlap or touch the range.
fn Picks.touching(self, range: Pick) -> (Size, Size) {
  claim result.0 <= result.1 <= @list.size
  claim every i in 0..@list.size {
    (i < result.0) == @list[i].is_before(range) and (i >= result.1) == range.is_before(@list[i])
  }

  first = @list.partition_point(pick => pick.is_before(range))
  end = @list.partition_point(pick => not range.is_before(pick))
  (first, end)
}

pub fn Picks.add(edit self, range: Pick) {
  claim every hole: Int, depth: Int {
    @has(hole, depth) == ((old self).has(hole, depth) or range.has(hole, depth))
  }

  if range.span.length() == 0 { return }

  (first, end) = @touching(range)
  var span = range.span
  if first < end {
    span = Span {
      top: min(span.top, @list[first].span.top),
      bottom: max(span.bottom, @list[end - 1].span.bottom),
    }
  }

  @list.remove_range(first, end)
  @list.insert(first, Pick { ..range, span })
}

pub fn Picks.remove(edit self, range: Pick) {
  claim every hole: Int, depth: Int {
    @has(hole, depth) == ((old self).has(hole, depth) and not range.has(hole, depth))
  }

  (first, end) = @touching(range)
  if range.span.length() == 0 or first == end { return }

  (top, bottom) = (@list[first].span.top, @list[end - 1].span.bottom)
  @list.remove_range(first, end)

  // All from `top` to `bottom` has gone, and what's outside the range has to be put back.
  prove every hole: Int, depth: Int {
    @has(hole, depth)
      == ((old self).has(hole, depth) and not (hole == range.hole and top <= depth < bottom))
  }

  if range.span.bottom < bottom {
    @add(Pick { ..range, span: Span { top: range.span.bottom, bottom } })
  }

  if top < range.span.top {
    @add(Pick { ..range, span: Span { top, bottom: range.span.top } })
  }
}

// Whether any centimeter of the range is picked.
pub fn Picks.overlap(self, range: Pick) -> Bool {
  claim result == any pick in @list {
    pick.hole == range.hole and pick.span.overlap(range.span) > 0
  }

  at = @list.partition_point(
    pick => pick.hole < range.hole or pick.hole == range.hole and pick.span.bottom <= range.span.top
  )
  @list.get(at) is some(next) and next.hole == range.hole and next.span.overlap(range.span) > 0
}

// No centimeter is counted twice.
pub proof fn each_centimeter_is_in_one_pick(picks: Picks, hole: Int, depth: Int, i: Int, j: Int) {
  require 0 <= i < picks.list.size and 0 <= j < picks.list.size
  claim if picks.list[i].has(hole, depth) and picks.list[j].has(hole, depth) { i == j }
}

// The same centimeters make the same picks, in whatever order and portions they were added.
pub proof fn centimeters_decide_the_picks(one: Picks, other: Picks) {
  require every hole: Int, depth: Int { one.has(hole, depth) == other.has(hole, depth) }
  claim one.list == other.list

  same_so_far(one, other, max(one.list.size, other.list.size))
}

proof fn same_so_far(one: Picks, other: Picks, count: Int) {
  require every hole: Int, depth: Int { one.has(hole, depth) == other.has(hole, depth) }
  require count >= 0
  decreases count

  claim min(one.list.size, count) == min(other.list.size, count)
  claim every i in 0..min(one.list.size, count) { one.list[i] == other.list[i] }

  if count > 0 {
    at = count - 1
    same_so_far(one, other, at)
    if at < one.list.size { next_is_matched(one, other, at) }
    if at < other.list.size { next_is_matched(other, one, at) }
  }
}

// If two sets agree before a position, the second's pick there begins no later than the first's.
// If they begin together, it ends no sooner.
proof fn next_is_matched(one: Picks, other: Picks, at: Int) {
  require every hole: Int, depth: Int { one.has(hole, depth) == other.has(hole, depth) }
  require 0 <= at < one.list.size and at <= other.list.size
  require every i in 0..at { one.list[i] == other.list[i] }

  spec mine = one.list[at]
  claim at < other.list.size
  claim other.list[at].hole < mine.hole
    or other.list[at].hole == mine.hole and other.list[at].span.top <= mine.span.top
  claim if other.list[at].hole == mine.hole and other.list[at].span.top == mine.span.top {
    other.list[at].span.bottom >= mine.span.bottom
  }

  prove one.has(mine.hole, mine.span.top)
  theirs = other.list[at]
  prove not other.has(theirs.hole, theirs.span.bottom)
}
