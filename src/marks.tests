import ./geometry { Direction, Point }
import ./helpers { at, design_of, mark, path }

// Lines 3 from the center and 10 long, which cross at (±3, ±3). Each was entered in two parts.
fn lattice() -> Design {
  design_of(:fourfold, path([(3, 0), (3, 2)]) + path([(3, 2), (3, 5)]))
}

fn tops_of(design: Design) -> List<(Point, Direction, Bool)> {
  ribbons = design.panel_lines(:ribbon)
  lines = Network.of(ribbons)
  find_tops(design, ribbons, lines)
    .map(top => (lines.point(top.arm.node), top.arm.direction, top.is_turned))
}

fn typed_arms(from: (Int, Int), to: (Int, Int)) -> Set<(Point, Direction)> {
  tops = tops_of(Design { ..lattice(), marks: [mark(from, to)] })
  Set.of(tops.filter(top => not top.2).map(top => (top.0, top.1)))
}

test "a stretch meets a crossing at either end or in between, whichever way it's typed" {
  north: (Point, Direction) = (at(3, 3), 2)
  south: (Point, Direction) = (at(3, 3), 6)
  expect typed_arms((3, 3), (3, 4)) == Set.of([north])
  expect typed_arms((3, 5), (3, 3)) == Set.of([north])
  expect typed_arms((3, -1), (3, 3)) == Set.of([south])
  expect typed_arms((3, 4), (3, 1)) == Set.of([north, south])
  expect typed_arms((3, -3), (3, 3)) == Set.of([(at(3, -3), 2), south])
}

test "a mark is turned, and isn't mirrored" {
  expect tops_of(Design { ..lattice(), marks: [mark((-4, 3), (-3, 3))] })
    == [(at(-3, 3), 4, false), (at(-3, -3), 6, true), (at(3, -3), 0, true), (at(3, 3), 2, true)]
}

test "a stretch has to lie wholly along ribbons, and meet a crossing" {
  expect typed_arms((3, 3), (3, 6)) fails :on_line(2, :mark_off_ribbons)
  expect typed_arms((3, 6), (3, 3)) fails :on_line(2, :mark_off_ribbons)
  expect typed_arms((3, 3), (4, 4)) fails :on_line(2, :mark_off_ribbons)
  expect typed_arms((3, 3), (4, 5)) fails :on_line(2, :bad_angle(_, _))
  expect typed_arms((3, -2), (3, 2)) fails :on_line(2, :mark_meets_no_crossing)
  expect typed_arms((3, 4), (3, 5)) fails :on_line(2, :mark_meets_no_crossing)
}

test "a gap that's too small to see isn't ribbon, even with a border across it" {
  design = design.parse("""
    turns 4
    ribbon (3 0, 0 0) (3 0, 0 70)
    border (3 0, 0 70) (3 0, 99 0)
    ribbon (3 0, 99 0) (3 0, 120 0)
    over (3 0, 0 0) (3 0, 120 0)
    """)
  expect tops_of(design) fails :on_line(5, :mark_off_ribbons)
}

test "a bend isn't a crossing, and nor is the point where a ribbon passes a border" {
  design = design.parse("""
    turns 4
    ribbon (3 0, 0 0) (3 0, 3 0)
    border (2 0, 1 0) (4 0, 1 0)
    over (3 0, 0 0) (3 0, 3 0)
    """)
  expect tops_of(design) fails :on_line(4, :mark_meets_no_crossing)
}
