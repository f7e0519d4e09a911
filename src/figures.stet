// The figures that the page gives for a pick, and the list for a pick or a bag.
import ./composite { Composite }
import ./picks { Pick }
import ./units { meters, percent }

// Returns the range's top, bottom, sampled length, grade and mass, without their units. `no_grade`
// stands for the grade if nothing was sampled.
pub fn of_range(composite: Composite, range: Pick, no_grade: Str) -> [Text; 5] {
  blend = composite.blend_of(range)
  [
    meters(range.span.top),
    meters(range.span.bottom),
    meters(blend.sampled),
    blend.grade().map(grade => percent(grade)) else no_grade,
    composite.mass_of(blend).text(),
  ]
}
