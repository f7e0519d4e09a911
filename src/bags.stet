// Cuts a pick into bags for the core shed.
import ./spans { Span }
import ./units { Depth, Meters }

// The most drilled length that one bag may hold.
pub type BagLength = Meters where 0.1 <= it <= 100

pub fn count(span: Span, limit: BagLength) -> Size { span.length().ceil_div(limit.units) }

// Returns the fewest bags that fit the limit, from the top down. They're equal if whole centimeters
// allow that, and otherwise differ by one.
pub fn cut(span: Span, limit: BagLength) -> List<Span> {
  claim result.size == count(span, limit)

  // None is too long, and one bag fewer couldn't hold the pick.
  claim every bag in result { 0 < bag.length() <= limit.units }
  claim (result.size - 1) * limit.units < span.length()

  // None is a small leftover.
  claim every one in result {
    every other in result { one.length() - other.length() <= 1 }
  }

  claim every bag in result {
    if span.length() % result.size == 0 { bag.length() == span.length() / result.size }
  }

  // No core is left out, bagged twice or taken from outside the pick.
  claim if span.length() > 0 {
    result.size > 0 and result[0].top == span.top and result[result.size - 1].bottom == span.bottom
  }

  claim every at in 1..result.size { result[at].top == result[at - 1].bottom }

  total = count(span, limit)
  List.filled_by(total, at => Span {
    top: depth_after(span, at, total),
    bottom: depth_after(span, at + 1, total),
  })
}

// Rounding the depths, and not the bags' length, is what leaves no centimeter out.
fn depth_after(span: Span, filled: Size, total: Size) -> Depth {
  span.top + span.length() * filled / total
}
