import random
import ./model { Picked }
import ./units { Depth }

fn range(hole: Size, top: Depth, bottom: Depth) -> Pick {
  Pick { hole, span: Span { top, bottom } }
}

fn picks_of(ranges: [Pick]) -> Picks {
  var picks = Picks.new()
  for added in ranges { picks.add(added) }
  picks
}

test "ranges that overlap or touch join, but only in one hole" {
  picks = picks_of([range(1, 70, 80), range(0, 26, 48), range(0, 60, 70), range(0, 40, 60)])
  expect picks.list == [range(0, 26, 70), range(1, 70, 80)]
}

test "removing a middle leaves two picks" {
  var picks = picks_of([range(0, 26, 70)])
  picks.remove(range(0, 30, 35))
  expect picks.list == [range(0, 26, 30), range(0, 35, 70)]
}

test "a range with no length changes nothing" {
  var picks = picks_of([range(0, 26, 70)])
  depth = each(0, 26, 30, 70)
  picks.add(range(0, depth, depth))
  picks.remove(range(0, depth, depth))
  expect picks.list == [range(0, 26, 70)]
}

test "the picks are the centimeters that were added and not since removed" (seed: u32) {
  var rng = random.new(seed), picks = Picks.new(), picked = Picked {}
  for _ in 0..40 {
    (hole, top) = (rng.below(3), rng.below(30))
    bottom = top + rng.below(if rng.below(4) == 0 { 30 } else { 4 })
    expect picks.overlap(range(hole, top, bottom)) == picked.has_any(hole, top, bottom)

    is_added = rng.below(3) > 0
    if is_added {
      picks.add(range(hole, top, bottom))
    } else {
      picks.remove(range(hole, top, bottom))
    }

    picked.set(hole, top, bottom, is_added)
    expect picks.list == picked.ranges().map(each => range(each.0, each.1, each.2))
  }
}
