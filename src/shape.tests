import ./exact { Surd }
import ./helpers { Small, at }

fn ring(corners: [(Int, Int)]) -> Ring { corners.map(((x, y)) => at(x, y)) }

fn solid(corners: [(Int, Int)]) -> Shape { Shape { outline: ring(corners), holes: [] } }

// A square of side 6, with a unit hole whose southwest corner is at each of these points.
fn pierced(holes: [(Int, Int)]) -> Shape {
  Shape {
    outline: ring([(0, 0), (6, 0), (6, 6), (0, 6)]),
    holes: holes.map(((x, y)) => ring([(x, y), (x, y + 1), (x + 1, y + 1), (x + 1, y)])),
  }
}

// No two of these are the same tile.
fn samples() -> List<Shape> {
  slanted = solid([(0, 0), (2, 0), (3, 1), (1, 1)])
  [
    slanted,
    slanted.mirrored(),
    solid([(0, 0), (2, 0), (2, 1), (0, 1)]),
    solid([(0, 0), (3, 0), (2, 1), (1, 1)]),
    solid([(0, 0), (1, 1), (0, 0), (6, 0), (6, 6), (0, 6)]),
    pierced([]),
    pierced([(1, 1)]),
    pierced([(1, 2)]),
    pierced([(2, 1)]),
    pierced([(1, 1), (4, 4)]),
    pierced([(1, 1), (4, 1)]),
  ]
}

fn moved(points: [Point], eighths: geometry.Direction, x: Small, start: u8) -> List<Point> {
  placed = measured_from(Point { x: Surd(x, 1), y: Surd(2, x) }, turned(points, eighths))
  first = Int(start) % placed.size
  placed[first..] + placed[..first]
}

test "a tile is the same wherever it lies and starts, and differs from the others" (
  eighths: geometry.Direction,
  x: Small,
  start: u8,
) {
  standards = samples().map(shape => shape.standard())
  for index, shape in samples() {
    placed = Shape {
      outline: moved(shape.outline, eighths, x, start),
      holes: shape.holes.reversed().map(hole => moved(hole, eighths, x, start)),
    }

    expect standards.find(placed.standard()) == index
    expect placed.area() == shape.area()
  }
}

test "holes are taken off the area, and slits aren't" {
  expect samples().map(shape => "{shape.area()}").join(" ") == "2 2 2 2 36 36 35 35 35 34 34"
}

test "a strap is the same from either end, but not when it's flipped" (
  eighths: geometry.Direction,
) {
  hook = ring([(0, 0), (2, 0), (2, 1)])
  expect standard_strap(moved(hook, eighths, 1, 0).reversed()) == standard_strap(hook)
  expect standard_strap(mirrored_ring(hook)) != standard_strap(hook)
}

test "a loop is the same either way around" (eighths: geometry.Direction, start: u8) {
  slanted = samples()[0].outline
  expect standard_loop(moved(slanted, eighths, 1, start).reversed()) == standard_loop(slanted)
  expect standard_loop(mirrored_ring(slanted)) != standard_loop(slanted)
}
