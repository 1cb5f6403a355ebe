import ./helpers { at, design_of, path, square }

fn cut_fourfold(lines: [Segment], width: Surd) -> List<Shape> {
  cut_straps(weave.weave(design_of(:fourfold, lines)), width)
}

// Each kind of strap, by its area and its number of corners.
fn summary(straps: [Shape]) -> Text {
  kinds = Set.of(straps.map(strap => "{strap.area()}/{strap.outline.size}"))
  kinds.keys().sorted().join(" ")
}

test "each of a star's straps has a miter and two slanted ends" {
  ribbons = weave.weave(design_of(:eightfold, path([(60, 0), (60, 60)])))
  straps = cut_straps(ribbons, Surd(8, 0))
  expect straps.size == 8 and summary(straps) == "960-64√2/6"
}

test "a strap is shorter by half a width where it goes under, and not at an end" {
  expect summary(cut_fourfold(path([(10, 0), (10, 30)]), Surd(4, 0))) == "152/4 72/4"
}

test "a loop is an outline with a hole" {
  [loop_strap] = cut_fourfold(square(-5, -5, 10), Surd(2, 0)) else panic("one strap")
  expect summary([loop_strap]) == "80/4" and loop_strap.outline.has(at(6, 6))
  expect loop_strap.holes.size == 1 and loop_strap.holes[0].has(at(4, 4))
}

test "an edge may not shrink to nothing between two bends" {
  expect cut_fourfold(square(-5, -5, 10), Surd(0, 7)).size == 1
  expect cut_fourfold(square(-5, -5, 10), Surd(each(10, 11), 0)) fails TooWide {
    trouble: :edge_shrinks,
    ..,
  }
}

fn straight(ends: [(Int, Int)], level: weave.Level) -> Ribbon {
  stops = [
    weave.Stop { point: at(ends[0].0, ends[0].1), level: none },
    weave.Stop { point: at(0, 0), level },
    weave.Stop { point: at(ends[1].0, ends[1].1), level: none },
  ]

  Ribbon { stops, is_closed: false }
}

test "nor between a crossing and an end, whether it's over or under there" {
  (short, long) = each((weave.Level.over, weave.Level.under), (:under, :over))
  ribbons = [straight([(-9, 0), (2, 0)], short), straight([(0, -9), (0, 9)], long)]
  expect cut_straps(ribbons, Surd(1, 2)).size == 3
  expect cut_straps(ribbons, Surd(4, 0)) fails TooWide { trouble: :edge_shrinks, point }
    and point == at(1, 0)
}
