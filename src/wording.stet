// The words that the strips' summary and the page of picks have in common.
import ./blends { Blend }
import ./composite { Composite }
import ./holes { RockLength }
import ./units { meters, percent }

pub const no_grade = "no grade"

pub fn grade_of(blend: Blend) -> Text {
  blend.grade().map(grade => "{percent(grade)}% Cu") else no_grade
}

pub fn headline(composite: Composite) -> Text {
  (count, blend) = (composite.picks.list.size.with_noun("pick"), composite.blend)
  "Composite: {count}, {meters(blend.sampled)} m sampled, {grade_of(blend)}, "
    + "{composite.mass_of(blend)} kg"
}

// Returns the rock types, followed by any of the drilled length that has none.
pub fn with_unlogged_rock(take rocks: List<RockLength>, drilled: Int) -> List<RockLength> {
  length = drilled - rocks.sum(entry => entry.length)
  if length > 0 { rocks + [RockLength { rock: "rock not logged", length }] } else { rocks }
}
