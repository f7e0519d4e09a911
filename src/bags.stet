// Cuts a pick into bags for the core shed.
import ./spans { Span }
import ./units { Depth, Meters }

// The most drilled length that one bag may hold.
pub type BagLength = Meters where 0.1 <= it <= 100

pub fn count(span: Span, limit: BagLength) -> Size { span.length().ceil_div(limit.units) }

// Returns the fewest bags that fit the limit, from the top down. They're equal if whole centimeters
// allow that, and otherwise differ by one.
pub fn cut(span: Span, limit: BagLength) -> List<Span> {
  total = count(span, limit)
  List.filled_by(total, at => Span {
    top: depth_after(span, at, total),
    bottom: depth_after(span, at + 1, total),
  })
}

// Rounding the depths, and not the bags' length, is what leaves no centimeter out.
fn depth_after(span: Span, filled: Size, total: Size) -> Depth {
  span.top + span.length() * filled / total
}
