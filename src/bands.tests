import ./helpers { at, design_of, path, square }
import ./ribbon { Level, Stop }
import ./weave

pub fn cut_straps(ribbons: [Ribbon], width: Surd, borders: [Segment] = []) -> List<Shape> {
  Bands.of(ribbons, width, Tracks.of(borders)).straps
}

fn cut_fourfold(lines: [Segment], width: Surd) -> List<Shape> {
  cut_straps(weave.weave(design_of(:fourfold, lines)), width)
}

// Each kind of strap, by its area and its number of corners.
fn summary(straps: [Shape]) -> Text {
  kinds = Set.of(straps.map(strap => "{strap.area()}/{strap.outline.size}"))
  kinds.keys().sorted().join(" ")
}

test "each of a star's straps has a miter and two slanted ends" {
  ribbons = weave.weave(design_of(:eightfold, path([(60, 0), (60, 60)])))
  straps = cut_straps(ribbons, Surd(8, 0))
  expect straps.size == 8 and summary(straps) == "960-64√2/6"
}

test "a strap is shorter by half a width where it goes under, and not at an end" {
  expect summary(cut_fourfold(path([(10, 0), (10, 30)]), Surd(4, 0))) == "152/4 72/4"
}

test "a loop is an outline with a hole" {
  [loop_strap] = cut_fourfold(square(-5, -5, 10), Surd(2, 0)) else panic("one strap")
  expect summary([loop_strap]) == "80/4" and loop_strap.outline.has(at(6, 6))
  expect loop_strap.holes.size == 1 and loop_strap.holes[0].has(at(4, 4))
}

test "an edge may not shrink to nothing between two bends" {
  expect cut_fourfold(square(-5, -5, 10), Surd(0, 7)).size == 1
  expect cut_fourfold(square(-5, -5, 10), Surd(each(10, 11), 0)) fails TooWide {
    trouble: :edge_shrinks,
    ..,
  }
}

fn straight(ends: [(Int, Int)], level: Level) -> Ribbon {
  stops = [
    Stop { point: at(ends[0].0, ends[0].1), level: none },
    Stop { point: at(0, 0), level },
    Stop { point: at(ends[1].0, ends[1].1), level: none },
  ]

  Ribbon { stops, is_closed: false }
}

test "an edge may not shrink to nothing between a crossing and an end, whether over or under" {
  (short, long) = each((Level.over, Level.under), (:under, :over))
  ribbons = [straight([(-9, 0), (2, 0)], short), straight([(0, -9), (0, 9)], long)]
  expect cut_straps(ribbons, Surd(1, 2)).size == 3
  expect cut_straps(ribbons, Surd(4, 0)) fails TooWide { trouble: :edge_shrinks, point }
    and point == at(1, 0)
}

fn unwoven(points: [(Int, Int)]) -> Ribbon {
  stops = points.map(((x, y)) => Stop { point: at(x, y), level: none })
  Ribbon { stops, is_closed: false }
}

// The ribbons can be cut at a hair under this width, but not at it or over it.
fn expect_touch_at(ribbons: [Ribbon], width: Surd) {
  hair = Surd(99, -70)
  expect cut_straps(ribbons, width.minus(hair)).size >= ribbons.size
  expect cut_straps(ribbons, width) fails TooWide { trouble: :bands_touch, .. }
  expect cut_straps(ribbons, width.plus(hair)) fails TooWide { trouble: :bands_touch, .. }
}

test "bands may not touch side by side, end to side or corner to corner" {
  other = each(
    unwoven([(0, 2), (9, 2)]),
    unwoven([(3, 2), (6, 2)]),
    unwoven([(4, 1), (4, 9)]),
    unwoven([(9, 2), (18, 2)]),
  )
  expect_touch_at([unwoven([(0, 0), (9, 0)]), other], Surd(2, 0))
}

test "a miter may not touch another band" {
  ribbons = [unwoven([(-9, 0), (9, 0)]), unwoven([(-5, 6), (0, 1), (5, 6)])]
  expect_touch_at(ribbons, Surd(-2, 2))
}

test "a band may not touch itself" {
  expect_touch_at([unwoven([(0, 0), (9, 0), (9, 9), (4, 9), (4, 1)])], Surd(2, 0))
}

test "a miter may not poke through the end of the strap that's under it" {
  crossing = at(0, 0)
  var (over, under) = (unwoven([(9, 0), (0, 0), (0, 9)]), unwoven([(-1, -1), (0, 0), (9, 9)]))
  over.stops[1] = Stop { point: crossing, level: :over }
  under.stops[1] = Stop { point: crossing, level: :under }
  expect_touch_at([over, under], Surd(2, 0))
}

test "a strap may stop against its own side" {
  var curl = unwoven([(-9, 0), (0, 0), (9, 0), (9, 9), (0, 9), (0, 0), (0, -9)])
  curl.stops[1].level = :over
  curl.stops[5].level = :under
  expect summary(cut_straps([curl], Surd(2, 0))) == "16/4 88/10"
}

test "a band is cut flush where it ends on a border, and not where it passes one" {
  slanted = [unwoven([(0, 0), (9, 9)])]
  for border in [path([(-5, 0), (5, 0)]), path([(-5, 0), (0, 0)]) + path([(5, 0), (0, 0)])] {
    expect cut_straps(slanted, Surd(0, 1), border)[0].outline.has(at(-1, 0))
  }

  for border in [path([(-5, 1), (5, 1)]), path([(0, 0), (5, 0)]), path([(-5, 0), (-1, 0)])] {
    expect cut_straps(slanted, Surd(0, 1), border) == cut_straps(slanted, Surd(0, 1))
  }
}
