import ./fixtures { rich_and_poor_holes, sample_holes, two_picks }
import ./viewer { Viewer, between }

test "picks from two holes make one blend, which outlasts the stretches" {
  var viewer = Viewer.new(sample_holes())
  expect not viewer.text_after("").contains("Composite")
  expect viewer.text_after("nc").contains("Composite: 1 pick, 19.67 m sampled, 1.228% Cu, 82.6 kg")
  expect viewer.text_after("]nc").contains(two_picks)
  screen = viewer.text_after("g5\r+[")
  expect screen.contains("0 stretches") and screen.contains(two_picks)
}

test "the mass comes from the whole sampled length" {
  var viewer = Viewer.new(sample_holes(), kg_per_m: 8.55)
  expect viewer.text_after("nc]nc").contains("41.79 m sampled, 1.029% Cu, 357.3 kg")
}

test "each centimeter counts once, until it's removed" {
  var viewer = Viewer.new(sample_holes())
  expect viewer.text_after("{between(26, 48)}cc{between(40, 60)}c{between(70, 60)}c")
    .contains("1 pick, 37.46 m sampled, 0.760% Cu, 157.3 kg")

  split = "2 picks, 32.88 m sampled, 0.720% Cu, 138.0 kg"
  expect viewer.text_after("{between(30, 35)}x").contains(split)
  expect viewer.text_after("]{between(0, 120)}x").contains(split)
  expect viewer.text_after("[{between(40, 40)}x{between(90, 90)}c").contains(split)
  expect not viewer.text_after("{between(0, 240)}x").contains("Composite")
  expect viewer.quits_at_once()
}

test "holes are weighted by the core that they gave" {
  var viewer = Viewer.new(rich_and_poor_holes("P"))
  expect viewer.text_after("c]c").contains("2 picks, 12.00 m sampled, 0.750% Cu, 50.4 kg")
}

test "picks with no sample have no grade" {
  var viewer = Viewer.new(sample_holes())
  expect viewer.text_after("{between(0, 10)}c").contains("1 pick, 0.00 m sampled, no grade, 0.0 kg")
}

test "just the rows that overlap a pick are marked" {
  var viewer = Viewer.new(sample_holes())
  screen = viewer.text_after("{between(39, 60)}c")
  expect screen.count("●") == 2 and screen.contains(" 20.00●") and screen.contains(" 40.00●")
  expect not viewer.text_after("]").contains("●")
  expect not viewer.text_after("[x").contains("●")
}
