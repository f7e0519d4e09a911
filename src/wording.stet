// Puts blends, the composite and the outcome of a save into words for the screen.
import ./blends { Blend }
import ./composite { Composite }
import ./holes { RockLength }
import ./lists { Counts }
import ./saving { SaveError }
import ./units { meters, percent }

pub const no_grade = "no grade"

pub fn grade_of(blend: Blend) -> Text {
  blend.grade().map(grade => "{percent(grade)}% Cu") else no_grade
}

pub fn headline(composite: Composite) -> Text {
  (count, blend) = (composite.picks.list.size.with_noun("pick"), composite.blend)
  "Composite: {count}, {meters(blend.sampled)} m sampled, {grade_of(blend)}, "
    + "{composite.mass_of(blend)} kg"
}

// Returns the rock types, followed by any of the drilled length that has none.
pub fn with_unlogged_rock(take rocks: List<RockLength>, drilled: Int) -> List<RockLength> {
  length = drilled - rocks.sum(entry => entry.length)
  if length > 0 { rocks + [RockLength { rock: "rock not logged", length }] } else { rocks }
}

pub fn saved(counts: Counts, name: Str) -> Text {
  in_bags = counts.bags.map(count => " in {count.with_noun("bag")}") else ""
  "Saved {counts.picks.with_noun("pick")}{in_bags} to {name}"
}

// The reason comes first, since a long name is cut off.
pub fn not_saved(error: SaveError, name: Str) -> Text { "Not saved: {reason_for(error)} ({name})" }

fn reason_for(error: SaveError) -> Text {
  match error {
    :has_changed => "the file has changed, so save under another name"
    :disk(failure) => match failure.reason {
      :exists => "that file exists, and this run didn't load or save it"
      :missing => "there's no such folder"
      else => "{failure.reason}"
    }
  }
}
