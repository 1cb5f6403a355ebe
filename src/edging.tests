import ./bands { Bands }
import ./geometry { Point }
import ./helpers { at, bordered, path }
import ./weave

// A ribbon that stops at (40, 10).
fn stub() -> List<Segment> { path([(30, 10), (40, 10)]) }

const billionth = Surd(768398401, -543339720)

fn check_ends(wedge: Design, width: Surd) {
  refuse_near_misses(wedge, width, Tracks.of(wedge.panel_lines(:border)))
}

// The design passes at this width, and is refused at this point if it's any wider.
fn expect_miss_above(wedge: Design, width: Surd, end: Point) {
  check_ends(wedge, width)
  expect check_ends(wedge, width.plus(billionth)) fails TooWide { trouble: :near_miss, point }
    and point == end
}

test "a loose end keeps half the width from a border, whether it's short of it, past it or beside it" {
  (border, width) = each(
    (path([(42, 2), (42, 20)]), Surd(4, 0)),
    (path([(38, 2), (38, 20)]), Surd(4, 0)),
    (path([(35, 12), (50, 12)]), Surd(4, 0)),
    (path([(36, 16), (48, 4)]), Surd(0, 2)),
    (path([(36, 4), (48, 16)]), Surd(0, 2)),
  )
  expect_miss_above(bordered(stub(), border), width, at(40, 10))
}

test "a loose end's distance is to the border's nearest point, which may be its corner" {
  corner = each(path([(43, 25), (43, 14), (55, 14)]), path([(43, -5), (43, 6), (55, 6)]))
  expect_miss_above(bordered(stub(), corner), Surd(10, 0), at(40, 10))
}

test "a border's loose end may be near its own run, however it's typed, but not the next one" {
  (border, end) = each(
    (path([(50, 2), (50, 9), (50, 10)]) + path([(50, 12), (50, 20)]), at(50, 10)),
    (path([(50, 20), (50, 13), (50, 12)]) + path([(50, 10), (50, 2)]), at(50, 12)),
    (path([(50, 2), (50, 20), (52, 20)]), at(52, 20)),
    (path([(50, 0), (50, 48)]), at(50, 48)),
  )
  width = if end == at(50, 48) { Surd(0, 4) } else { Surd(4, 0) }
  expect_miss_above(bordered(stub(), border), width, end)
}

test "an end that touches any other line isn't loose" {
  near = path([(41, 5), (41, 15)])
  across = path([(40, 2), (40, 20)])
  wedge = each(
    bordered(stub(), path([(36, 6), (40, 10), (36, 14)]) + near),
    bordered(stub(), stub() + near),
    bordered(path([(30, 10), (40, 10), (30, 20)]), near),
    bordered(across, stub() + near),
  )
  check_ends(wedge, Surd(4, 0))
}

fn check_cuts(wedge: Design, width: Surd) {
  borders = Tracks.of(wedge.panel_lines(:border))
  refuse_overhangs(Bands.of(weave.weave(wedge), width, borders).flush_cuts, borders)
}

fn expect_overhang_above(ribbon: [Segment], borders: [Segment], width: Surd) {
  wedge = bordered(ribbon, borders)
  check_cuts(wedge, width)
  expect check_cuts(wedge, width.plus(billionth)) fails TooWide { trouble: :cut_overhangs, .. }
}

test "a flush cut may go as far as the border does, whether that stops or turns either way" {
  after = path(each([(40, 12)], [(40, 12), (50, 12)], [(40, 12), (30, 22)]))
  border = path([(40, 2), (40, 11), (40, 12)]) + after
  expect_overhang_above(stub(), border, Surd(4, 0))
  expect_overhang_above(path([(35, 5), (40, 10)]), border, Surd(0, 2))
}

test "a flush cut follows a corner at the ribbon's own point, as far as each arm goes" {
  border = each(path([(38, 10), (40, 10), (40, 2)]), path([(30, 10), (40, 10), (40, 8)]))
  expect_overhang_above(path([(35, 5), (40, 10)]), border, Surd(0, 2))
}

test "a flush cut may pass a branch in its border, but not a gap" {
  border = path([(40, 2), (40, 12)]) + path([(40, 11), (50, 11)]) + path([(40, 13), (40, 20)])
  expect_overhang_above(stub(), border, Surd(4, 0))
  expect check_cuts(bordered(stub(), border), Surd(8, 0)) fails TooWide { .. }
}
