import ./geometry { Point }
import ./helpers { at, bordered, frame, path }
import ./too_wide { Trouble }
import ./weave

fn inlay(wedge: Design, width: Surd) -> Inlay { Inlay.of(wedge, weave.weave(wedge), width) }

// Each kind of piece, by its area and its number of holes.
fn summary(wedge: Design, width: Surd) -> Text {
  kinds = inlay(wedge, width).pieces.map(piece => "{piece.area()}/{piece.holes.size}")
  Set.of(kinds).keys().sorted().join(" ")
}

// The panel is symmetric, so the trouble is named by its copy in the wedge.
fn trouble_with(wedge: Design, width: Surd) -> (Trouble, Point)? {
  _ = inlay(wedge, width) catch TooWide(refusal) {
    Point { x, y } = refusal.point
    (east, north) = (x.times(x.sign()), y.times(y.sign()))
    point = if east.is_below(north) {
      Point { x: north, y: east }
    } else {
      Point { x: east, y: north }
    }

    return (refusal.trouble, point)
  }

  none
}

test "a piece loses half a width along a ribbon, and nothing along a border" {
  expect summary(bordered(path([(10, 0), (10, 30)]), frame(30)), Surd(4, 0)) == "256/0 288/0 324/0"
}

test "a ribbon that runs past a border takes its width from the pieces on both sides" {
  wedge = bordered(path([(10, 0), (10, 40)]), frame(30) + frame(40))
  expect summary(wedge, Surd(4, 0)) == "160/0 256/0 288/0 324/0 460/0"
}

test "a slit becomes a notch, and a hole grows" {
  expect summary(bordered(path([(6, 0), (10, 0)]), frame(10)), Surd(2, 0)) == "368/0"
  expect summary(bordered(frame(5), frame(10)), Surd(2, 0)) == "256/1 64/0"
}

test "a piece may not vanish between a band and a border" {
  wedge = bordered(frame(8), frame(10))
  expect trouble_with(wedge, Surd(1, 2)) is none
  expect trouble_with(wedge, Surd(each(4, 5), 0)) == (:piece_vanishes, at(10, 10))
}

test "a piece may not come apart, even at a single point" {
  wedge = bordered(path([(9, 0), (0, 9)]), frame(10))
  expect trouble_with(wedge, Surd(1, 0)) is none
  expect trouble_with(wedge, Surd(0, 1)) == (:piece_comes_apart, at(10, 0))
  expect trouble_with(wedge, Surd(0, 2)) == (:piece_comes_apart, at(10, 1))
}

test "a piece that comes apart is refused where it parts, not where the ribbon leaves the border" {
  wedge = bordered(path([(10, 5), (20, 5), (29, 14), (25, 18)]), frame(10) + frame(30))
  expect trouble_with(wedge, Surd(0, 1)) == (:piece_comes_apart, at(30, 14))
}

test "a band may reach a border if the piece stays whole" {
  wedge = bordered(path([(9, -2), (9, 2)]), frame(10))
  expect summary(wedge, Surd(1, 0)) == "384/4"
  expect summary(wedge, Surd(2, 0)).ends_with("/0")

  // It may overlap the border too, but not with a loose end.
  expect trouble_with(wedge, Surd(4, 0)) == (:near_miss, at(9, 2))
  hooked = bordered(path([(6, -3), (9, -3), (9, 3), (6, 3)]), frame(10))
  expect summary(hooked, Surd(4, 0)).ends_with("/0")
}

test "a band may not close off a new piece from the open ground" {
  wedge = bordered(path([(10, 3), (10, -3)]), path([(11, 2), (14, 2), (14, -2), (11, -2)]))
  expect trouble_with(wedge, Surd(1, 0)) is none
  expect trouble_with(wedge, Surd(2, 0)) == (:piece_closed_off, at(11, 2))
}

test "a band may not lie inside another" {
  wedge = bordered(path([(20, -9), (20, 9)]) + path([(21, 0), (22, 0)]), [])
  expect trouble_with(wedge, Surd(6, 0)) is some((:bands_touch, _))
}

test "a border may end partway along a strap's side" {
  ribbon = path([(10, 4), (20, 4)])
  expect summary(bordered(ribbon, path([(15, 5), (25, 5)]) + frame(30)), Surd(2, 0)) == "3440/8"
  expect summary(bordered(ribbon, path([(12, 5), (18, 5)]) + frame(30)), Surd(2, 0)) == "3440/8"
}

test "a border that bridges two straps' sides can part a piece" {
  ribbons = path([(20, -9), (20, 9)]) + path([(20, 11), (20, 20)])
  expect trouble_with(bordered(ribbons, frame(30)), Surd(2, 0)) is none
  expect trouble_with(bordered(ribbons, path([(21, 5), (21, 15)]) + frame(30)), Surd(2, 0))
      is some((:piece_comes_apart, point))
    and (point == at(21, 9) or point == at(21, 11))
}
