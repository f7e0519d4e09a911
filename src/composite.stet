// The core that's picked for a trial, and what it adds up to.
import ./blends { Blend }
import ./holes { Hole, RockLength }
import ./picks { Pick, Picks }
import ./units { KgPerMeter, Kilograms, meters, percent }

// `blend` is that of all the picks. It's kept, so that drawing the screen needn't visit them.
pub type Composite {
  pub readonly holes: Frozen<List<Hole>>,
  pub readonly kg_per_m: KgPerMeter,
  pub readonly picks: Frozen<Picks>,
  pub readonly blend: Blend,
}

// Each pick has to be inside its hole.
pub fn Composite.new(
  holes: Frozen<List<Hole>>,
  kg_per_m: KgPerMeter,
  take picks: Picks,
) -> Composite {
  var blend = Blend {}
  for pick in picks.list { blend = blend.plus(holes.value[pick.hole].blend(pick.span)) }
  Composite { holes, kg_per_m, picks: Frozen.of(picks), blend }
}

pub fn Composite.add(edit self, range: Pick) {
  var changed = copy @picks.value
  changed.add(range)
  self = Composite.new(@holes, @kg_per_m, changed)
}

pub fn Composite.remove(edit self, range: Pick) {
  var changed = copy @picks.value
  changed.remove(range)
  self = Composite.new(@holes, @kg_per_m, changed)
}

pub fn Composite.is_empty(self) -> Bool { @picks.list.is_empty() }

pub fn Composite.blend_of(self, pick: Pick) -> Blend { @holes.value[pick.hole].blend(pick.span) }

// Returns the drilled length of each rock type, the longest first.
pub fn Composite.rocks(self) -> List<RockLength> {
  var lengths = Map<Text, Int>()
  for pick in @picks.list {
    for entry in @holes.value[pick.hole].rocks_in(pick.span) {
      lengths.get_or_insert(entry.rock, 0) += entry.length
    }
  }

  lengths.map((rock, length) => RockLength { rock, length }).sorted_by(entry => -entry.length)
}

pub fn Composite.mass_of(self, blend: Blend) -> Kilograms {
  units.mass_of(blend.sampled, @kg_per_m)
}

pub fn Composite.headline(self) -> Text {
  count = @picks.list.size.with_noun("pick")
  grade = if @blend.grade() is some(known) { "{percent(known)}% Cu" } else { "no grade" }
  "Composite: {count}, {meters(@blend.sampled)} m sampled, {grade}, {@mass_of(@blend)} kg"
}
