// The two cursors, and where a key takes the one that's active.
import ./holes { Hole }
import ./spans { Span }
import ./units { Depth }
import ./viewport { Scale }

pub table Cursor | letter: Str {
  a              | "A"
  b              | "B"
}

pub type Direction = up | down

// Either cursor may be the deeper one.
pub data Cursors { a: Depth, b: Depth, active: Cursor = :a }

pub fn Cursors.around(span: Span) -> Cursors { Cursors { a: span.top, b: span.bottom } }

pub fn Cursors.span(self) -> Span { Span.between(@a, @b) }

pub fn Cursors.depth(self) -> Depth {
  if @active is :a { @a } else { @b }
}

pub fn Cursors.move_to(edit self, depth: Depth) {
  if @active is :a { @a = depth } else { @b = depth }
}

pub fn Cursors.switch(edit self) {
  @active = if @active is :a { :b } else { :a }
}

// Returns the top of the band that's `rows` away, or the end of the hole if that comes first. From
// inside a band, its own top counts as the first step up.
pub fn rows_from(
  depth: Depth,
  direction: Direction,
  rows: Size,
  scale: Scale,
  hole: Span,
) -> Depth {
  match direction {
    :up => max((depth.ceil_div(scale) - rows) * scale, hole.top)
    :down => min((depth / scale + rows) * scale, hole.bottom)
  }
}

// Returns the next depth where an interval of any table begins or ends, or else `depth`.
pub fn boundary_from(depth: Depth, direction: Direction, hole: Hole) -> Depth {
  match direction {
    :up => {
      piece = hole.pieces[..hole.pieces.partition_point(each => each.span.top < depth)].last()
        else return depth
      max(piece.span.top, hole.rocks.boundary_above(depth) else piece.span.top)
    }
    :down => {
      piece = hole.pieces.get(hole.pieces.partition_point(each => each.span.bottom <= depth))
        else return depth
      min(piece.span.bottom, hole.rocks.boundary_below(depth) else piece.span.bottom)
    }
  }
}
