import random
import ./fixtures { table_of }
import ./model { Model, Tables }

// Two full meters at 1%, two meters at 4% of which a quarter came back, two meters that weren't
// assayed, and two at 9% that the recovery table leaves out.
fn patchy_hole() -> Hole {
  Hole.new(
    "P1",
    table_of<Text>([(0, 100, "Tuff"), (100, 350, "Skarn"), (350, 500, "Tuff"), (600, 900, none)]),
    table_of<Grade>([(0, 200, 10_000), (200, 400, 40_000), (600, 800, 90_000)]),
    table_of<Length>([(0, 200, 200), (200, 400, 50), (400, 600, 180)]),
  )
}

test "the hole reaches as far as any table does" {
  expect patchy_hole().span == Span.between(0, 900)
}

test "grades are weighted by sampled length, not drilled length" {
  expect patchy_hole().blend(Span.between(0, 400)).grade() == 16_000
}

test "missing core changes no grade, and every centimeter is accounted for" {
  blend = patchy_hole().blend(Span.between(0, 900))
  expect blend.grade() == 16_000
  expect (blend.sampled, blend.unassayed, blend.lost, blend.unlogged) == (250, 180, 170, 300)
}

test "depths with no sample have no grade" {
  span = each(Span.between(400, 600), Span.between(600, 800), Span.between(50, 50))
  expect patchy_hole().blend(span).grade() is none
}

test "a blend can begin and end inside a sample" {
  blend = patchy_hole().blend(Span.between(175, 300))
  expect blend.sampled == 50 and blend.grade() == 25_000
}

test "a blend inside the hole is as long as its span" (one: u16, other: u16) {
  span = Span.between(one % 901, other % 901)
  expect patchy_hole().blend(span).length() == span.length()
}

test "where the assays end doesn't change how much core was lost" {
  runs = table_of<Length>([(0, 300, 200)])
  split = each(100, 150, 200)
  assays = table_of<Grade>([(0, split, 5000), (split, 300, 5000)])
  blend = Hole.new("", Table.new<Text>(), assays, runs).blend(Span.between(80, 300))
  expect (blend.sampled, blend.lost) == (147, 73)
}

test "a blend between any two depths is that of the centimeters between them" (seed: u32) {
  var rng = random.new(seed)
  tables = Tables.random(edit rng, 200)
  (hole, expected) = (tables.hole(), Model.new(tables))
  expect (hole.span.top, hole.span.bottom) == (expected.top, expected.bottom())
  for _ in 0..100 {
    top = hole.span.top + rng.below(hole.span.length() + 1)
    bottom = top + rng.below(hole.span.bottom - top + 1)
    expect hole.blend(Span { top, bottom }) == expected.blend(top, bottom)
  }
}

test "rock types are added up, the longest first" {
  rocks = patchy_hole().rocks_in(Span.between(50, 900))
  expect rocks.map(entry => "{entry.rock} {entry.length}") == ["Skarn 250", "Tuff 200"]
  expect patchy_hole().rocks_in(Span.between(500, 900)).is_empty()
}
