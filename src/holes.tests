import ./helpers { table_of }

// Two full meters at 1%, two meters at 4% of which a quarter came back, two meters that weren't
// assayed, and two at 9% that the recovery table leaves out.
fn patchy_hole() -> Hole {
  Hole.new(
    "P1",
    table_of<Text>([(0, 100, "Tuff"), (100, 350, "Skarn"), (350, 500, "Tuff"), (600, 900, none)]),
    table_of<Grade>([(0, 200, 10_000), (200, 400, 40_000), (600, 800, 90_000)]),
    table_of<Length>([(0, 200, 200), (200, 400, 50), (400, 600, 180)]),
  )
}

test "the hole reaches as far as any table does" {
  expect patchy_hole().span == Span.between(0, 900)
}

test "grades are weighted by sampled length, not drilled length" {
  expect patchy_hole().blend(Span.between(0, 400)).grade() == 16_000
}

test "missing core changes no grade, and every centimeter is accounted for" {
  blend = patchy_hole().blend(Span.between(0, 900))
  expect blend.grade() == 16_000
  expect (blend.sampled, blend.unassayed, blend.lost, blend.unlogged) == (250, 180, 170, 300)
}

test "depths with no sample have no grade" {
  span = each(Span.between(400, 600), Span.between(600, 800), Span.between(50, 50))
  expect patchy_hole().blend(span).grade() is none
}

test "a blend can begin and end inside a sample" {
  blend = patchy_hole().blend(Span.between(175, 300))
  expect blend.sampled == 50 and blend.grade() == 25_000
}

test "a blend inside the hole is as long as its span" (one: u16, other: u16) {
  span = Span.between(one % 901, other % 901)
  expect patchy_hole().blend(span).length() == span.length()
}

test "rock types are added up, the longest first" {
  rocks = patchy_hole().rocks_in(Span.between(50, 900))
  expect rocks.map(entry => "{entry.rock} {entry.length}") == ["Skarn 250", "Tuff 200"]
  expect patchy_hole().rocks_in(Span.between(500, 900)).is_empty()
}
