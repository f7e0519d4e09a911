// One kind of measurement down a hole, over intervals of its own.
import ./spans { Span }
import ./units { Depth }

// `value` is none if the interval was listed but not measured.
pub data Interval<T> { span: Span, value: T? }

pub type Table<T> { pub readonly intervals: List<Interval<T>> }
  // The intervals go down the hole. They may leave gaps, but no depth is in two of them.
  claim every i in 0..@intervals.size {
    every j in i + 1..@intervals.size { @intervals[i].span.bottom <= @intervals[j].span.top }
  }
  claim every interval in @intervals { interval.span.top < interval.span.bottom }

pub fn Table.new<T>() -> Table<T> { Table { intervals: [] } }

// Returns false, and adds nothing, if the interval is empty or isn't below all the others.
pub fn Table.add<T>(edit self, take interval: Interval<T>) -> Bool {
  claim result
    == (interval.span.length() > 0
      and every above in old @intervals { above.span.bottom <= interval.span.top })
  claim identical(@intervals, if result { old @intervals + [interval] } else { old @intervals })

  if interval.span.length() == 0 { return false }
  if @intervals.last() is some(last) and last.span.bottom > interval.span.top { return false }
  @intervals.push(interval)
  true
}

// Returns the position of the first interval that reaches below `depth`, or else the table's size.
pub fn Table.first_below<T>(self, depth: Depth) -> Size {
  claim result <= @intervals.size
  claim every i in 0..@intervals.size { (i < result) == (@intervals[i].span.bottom <= depth) }

  @intervals.partition_point(interval => interval.span.bottom <= depth)
}

// Returns the interval that holds the centimeter just below `depth`, or none in a gap.
pub fn Table.at<T: Copy>(self, depth: Depth) -> Interval<T>? {
  next = try @intervals.get(@first_below(depth))
  if next.span.top <= depth { next } else { none }
}

// Returns the nearest depth below this one where an interval begins or ends.
pub fn Table.boundary_below<T>(self, depth: Depth) -> Depth? {
  claim if result is some(boundary) { boundary > depth }

  next = try @intervals.get(@first_below(depth))
  if next.span.top > depth { next.span.top } else { next.span.bottom }
}

// Returns the nearest depth above this one where an interval begins or ends.
pub fn Table.boundary_above<T>(self, depth: Depth) -> Depth? {
  above = try @intervals[..@intervals.partition_point(interval => interval.span.top < depth)].last()
  if above.span.bottom < depth { above.span.bottom } else { above.span.top }
}

pub spec fn Table.lies_in<T>(self, span: Span) -> Bool {
  every interval in @intervals { span.contains(interval.span) }
}

// Returns the span from the first interval to the last, or none if there are none.
pub fn Table.extent<T>(self) -> Span? {
  Span { top: (try @intervals.first()).span.top, bottom: (try @intervals.last()).span.bottom }
}
