// The core that's picked for a trial, and what it adds up to.
import ./blends { Blend }
import ./centimeters { Kind, copper_of, length_of }
import ./holes { Hole, RockLength }
import ./picks { Pick, Picks }
import ./units { KgPerMeter, Kilograms }

// `blend` is that of all the picks. It's kept, so that drawing the screen needn't visit them.
pub type Composite {
  pub readonly holes: Frozen<List<Hole>>,
  pub readonly kg_per_m: KgPerMeter,
  pub readonly picks: Frozen<Picks>,
  pub readonly blend: Blend,
}
  claim is_blend_of(@blend, @picks.value.list, @holes.value)

// Each field is just what the tables say of the centimeters that are picked.
spec fn is_blend_of(blend: Blend, picks: [Pick], holes: [Hole]) -> Bool {
  blend.sampled == picks.sum(pick => length_in(:sampled, pick, holes))
    and blend.unassayed == picks.sum(pick => length_in(:unassayed, pick, holes))
    and blend.lost == picks.sum(pick => length_in(:lost, pick, holes))
    and blend.unlogged == picks.sum(pick => length_in(:unlogged, pick, holes))
    and blend.copper == picks.sum(pick => copper_in(pick, holes))
}

spec fn length_in(kind: Kind, pick: Pick, holes: [Hole]) -> Int {
  hole = holes.get(pick.hole) else return 0
  length_of(kind, hole.assays, hole.runs, pick.span.top, pick.span.bottom)
}

spec fn copper_in(pick: Pick, holes: [Hole]) -> Int {
  hole = holes.get(pick.hole) else return 0
  copper_of(hole.assays, hole.runs, pick.span.top, pick.span.bottom)
}

// The figures don't depend on the order or the portions in which the core was picked.
pub proof fn centimeters_decide_the_figures(one: Composite, other: Composite) {
  require identical(one.holes, other.holes)
  require every hole: Int, depth: Int { one.picks.has(hole, depth) == other.picks.has(hole, depth) }
  claim one.picks.list == other.picks.list and one.blend == other.blend

  picks.centimeters_decide_the_picks(one.picks.value, other.picks.value)
}

// Each pick has to be inside its hole.
pub fn Composite.new(
  holes: Frozen<List<Hole>>,
  kg_per_m: KgPerMeter,
  take picks: Picks,
) -> Composite {
  var blend = Blend {}
  for pick in picks.list { blend = blend.plus(holes.value[pick.hole].blend(pick.span)) }

  Composite { holes, kg_per_m, picks: Frozen.of(picks), blend }
}

pub fn Composite.add(edit self, range: Pick) {
  claim every hole: Int, depth: Int {
    @picks.has(hole, depth) == ((old @picks).has(hole, depth) or range.has(hole, depth))
  }

  claim identical(@holes, old @holes) and @kg_per_m == old @kg_per_m

  var changed = copy @picks.value
  changed.add(range)
  self = Composite.new(@holes, @kg_per_m, changed)
}

pub fn Composite.remove(edit self, range: Pick) {
  claim every hole: Int, depth: Int {
    @picks.has(hole, depth) == ((old @picks).has(hole, depth) and not range.has(hole, depth))
  }

  claim identical(@holes, old @holes) and @kg_per_m == old @kg_per_m

  var changed = copy @picks.value
  changed.remove(range)
  self = Composite.new(@holes, @kg_per_m, changed)
}

pub fn Composite.is_empty(self) -> Bool { @picks.list.is_empty() }

pub fn Composite.blend_of(self, pick: Pick) -> Blend { @holes.value[pick.hole].blend(pick.span) }

// Returns the drilled length of each rock type, the longest first.
pub fn Composite.rocks(self) -> List<RockLength> {
  var lengths = Map<Text, Int>()
  for pick in @picks.list {
    for entry in @holes.value[pick.hole].rocks_in(pick.span) {
      lengths.get_or_insert(entry.rock, 0) += entry.length
    }
  }

  lengths.map((rock, length) => RockLength { rock, length }).sorted_by(entry => -entry.length)
}

pub fn Composite.mass_of(self, blend: Blend) -> Kilograms {
  units.mass_of(blend.sampled, @kg_per_m)
}
