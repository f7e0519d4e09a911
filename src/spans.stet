// A range of depths, and how an amount is divided when the range is split.
import ./units { Depth, Length }

// From `top` down to `bottom`. A span that ends where another begins doesn't overlap it.
pub data Span { top: Depth, bottom: Depth } where top <= bottom

pub fn Span.between(one: Depth, other: Depth) -> Span {
  Span { top: min(one, other), bottom: max(one, other) }
}

pub fn Span.length(self) -> Length { @bottom - @top }

pub fn Span.contains(self, inner: Span) -> Bool { @top <= inner.top and inner.bottom <= @bottom }

// Returns the length that the two spans have in common.
pub fn Span.overlap(self, other: Span) -> Length {
  max(min(@bottom, other.bottom) - max(@top, other.top), 0)
}

// Returns how much of `core` lies above `depth`, if it's spread evenly along this span.
pub fn Span.core_above(self, core: Length, depth: Depth) -> Length {
  if depth <= @top { return 0 }
  if depth >= @bottom { return core }
  core * (depth - @top) / @length()
}

// Returns how much of `core` lies in `part`, if it's spread evenly along this span. Rounding the
// two ends, and not the share itself, is what makes neighboring shares add up exactly.
pub fn Span.core_in(self, core: Length, part: Span) -> Length {
  require core <= @length()

  claim result <= @overlap(part)
  claim if part.contains(self) { result == core }

  // It's less than a centimeter from the exact proportion.
  claim if @length() > 0 {
    (result * @length() - core * @overlap(part)).abs() < @length()
  }

  @core_above(core, part.bottom) - @core_above(core, part.top)
}

// Splitting a part in two, anywhere, keeps both its length and its core. `blends.blends_add_up`
// covers only what's in a blend. This also covers `overlap`, which measures the rock types, and a
// part that reaches outside the whole.
pub proof fn splitting_keeps_totals(whole: Span, core: Length, upper: Span, lower: Span) {
  require core <= whole.length() and upper.bottom == lower.top
  claim whole.overlap(upper) + whole.overlap(lower)
    == whole.overlap(Span { top: upper.top, bottom: lower.bottom })
  claim whole.core_in(core, upper) + whole.core_in(core, lower)
    == whole.core_in(core, Span { top: upper.top, bottom: lower.bottom })
}
