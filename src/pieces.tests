import graph
import ./helpers { Figure, Sketch, path, square }
import ./tiles { is_inside }

// Each piece's area and number of holes.
fn summary(lines: [Segment]) -> Text {
  enclosed_by(lines).map(piece => "{piece.area()}/{piece.holes.size}").sorted().join(" ")
}

test "lines that enclose nothing give no pieces" {
  expect summary([]) == "" and summary(path([(0, 0), (2, 0), (1, 1)])) == ""
}

test "an island is a hole in the innermost piece around it" {
  expect summary(square(0, 0, 9) + square(1, 1, 5) + square(2, 2, 1)) == "1/0 24/1 56/1"
  expect summary(square(0, 0, 9) + square(1, 1, 2) + square(4, 1, 1)) == "1/0 4/0 76/2"
  expect summary(square(0, 0, 2) + square(3, 0, 1)) == "1/0 4/0"
}

test "an island that's level with a corner is still placed rightly" {
  fan = square(0, 0, 8) + path([(0, 8), (4, 4), (8, 8)]) + path([(4, 0), (4, 8)])
  expect summary(fan + square(6, 4, 1)) == "1/0 23/1 24/0 8/0 8/0"
  expect summary(fan + square(9, 4, 1)) == "1/0 24/0 24/0 8/0 8/0"
}

test "each of many rings is a hole in the next, with others on both sides" {
  lines = List
    .filled_by(40, i => square(-i - 1, -i - 1, 2 * i + 2) + square(90 - i, 5 - i, 2 * i + 1))
    .flat_map(rings => rings)
  pieces = enclosed_by(lines + square(-60, -60, 200))
  expect pieces.size == 81
  for piece in pieces {
    side = Segment { from: piece.outline[0], to: piece.outline[1] }.length().whole / 4
    inner = if side == 200 { 80 * 80 + 79 * 79 } else { max(side - 2, 0).pow(2) }
    expect "{piece.area()}" == "{side * side - inner}"
  }
}

// A point that's a tiny step to one side of the middle of an edge.
fn beside(edge: Segment) -> (F64, F64) {
  angle = F64(45 * edge.direction() + 77).to_radians()
  x = (edge.from.x.to_float() + edge.to.x.to_float()) / 2.0
  y = (edge.from.y.to_float() + edge.to.y.to_float()) / 2.0
  (x + 1e-7 * angle.cos(), y + 1e-7 * angle.sin())
}

test "inside a frame, the pieces have no gap and no overlap" (figures: List<Figure>) {
  drawn = figures.flat_map(figure => figure.segments())
  pieces = enclosed_by(square(-20, -20, 40) + drawn)
  var total = exact.zero.measure()
  for piece in pieces { total = total.plus(piece.area()) }
  expect "{total}" == "1600"

  lines = Network.of(drawn)
  for arm in lines.arms() {
    (x, y) = beside(lines.edge(arm))
    expect pieces.count(piece => is_inside(piece, x, y)) == 1
  }
}

test "a whole panel's pieces have no gap and no overlap" (sketch: Sketch) {
  design = sketch.drafts().last() else panic("a sketch has a figure")
  drawn = design.panel_lines(:ribbon) + design.panel_lines(:border)
  pieces = enclosed_by(square(-40, -40, 80) + drawn)
  var total = exact.zero.measure()
  for piece in pieces {
    total = total.plus(piece.area())
    (x, y) = beside(Segment { from: piece.outline[0], to: piece.outline[1] })
    expect is_inside(piece, x, y) and pieces.count(other => is_inside(other, x, y)) == 1
  }

  expect "{total}" == "6400"
}

// The model cuts each square of a grid into four triangles along its diagonals, and joins those
// that no line parts. Lines between whole points can only run between such triangles.
const grid = 6
type OnGrid = Int where 0 <= it <= grid

fn triangle(x: Int, y: Int, side: Int) -> Size { (y * grid + x) * 4 + side }

// In quarters of a square, from the smallest.
fn model_areas(lines: [Segment]) -> List<Int> {
  var joined = graph.UnionFind.new()
  for y in 0..grid {
    for x in 0..grid {
      // The triangles are east, north, west and south. Each has a point on the edge with the next.
      for side, (dx, dy) in [(3, 3), (1, 3), (1, 1), (3, 1)] {
        if is_drawn(lines, 4 * x + dx, 4 * y + dy) { continue }
        _ = joined.union(triangle(x, y, side), triangle(x, y, (side + 1) % 4))
      }

      if not is_drawn(lines, 4 * x + 4, 4 * y + 2) {
        _ = joined.union(triangle(x, y, 0), triangle(x + 1, y, 2))
      }

      if not is_drawn(lines, 4 * x + 2, 4 * y + 4) {
        _ = joined.union(triangle(x, y, 1), triangle(x, y + 1, 3))
      }
    }
  }

  var sizes = Map<Size, Int>()
  for index in 0..4 * grid * grid { sizes.increment(joined.find(index)) }
  sizes.values().sorted()
}

// The point is given in quarters.
fn is_drawn(lines: [Segment], x: Int, y: Int) -> Bool {
  lines.any(line => {
    (x0, y0) = (line.from.x.whole - x, line.from.y.whole - y)
    (x1, y1) = (line.to.x.whole - x, line.to.y.whole - y)
    x0 * y1 == x1 * y0 and x0 * x1 + y0 * y1 <= 0
  })
}

test "the areas are those of a flood fill" (pairs: List<(OnGrid, OnGrid, OnGrid, OnGrid)>) {
  var lines = square(0, 0, grid)
  for (x0, y0, x1, y1) in pairs {
    if x0 == x1 and y0 == y1 { continue }
    if x0 == x1 or y0 == y1 or (x1 - x0).abs() == (y1 - y0).abs() {
      lines += path([(x0, y0), (x1, y1)])
    } else {
      lines += path([(x0, y0), (x1, y0), (x1, y1), (x0, y1), (x0, y0)])
    }
  }

  areas = enclosed_by(lines).map(piece => Int(piece.area().whole / 8))
  expect areas.sorted() == model_areas(lines)
}

test "a tile with holes starts where it would if it were drawn alone" (
  figures: List<Figure>,
  start: u8,
) {
  for piece in enclosed_by(square(-20, -20, 40) + figures.flat_map(figure => figure.segments())) {
    if piece.holes.is_empty() { continue }
    rings = ([piece.outline] + piece.holes).map(ring => {
      ring[Int(start) % ring.size..] + ring[..Int(start) % ring.size]
    })

    // Doubling a crossing makes it a point that a line can end at.
    doubled = rings.map(ring => ring.map(point => point.plus(point)))
    tile = Shape { outline: doubled[0], holes: doubled[1..] }
    expect enclosed_by(tile.sides()).has(as_if_alone(tile))
  }
}

test "a tile with holes keeps its start if its first node is the foot of a slit" {
  lines = square(-9, -9, 18) + path([(0, 3), (0, -3)]) + path([(0, 0), (2, 0), (0, 2)])
  piece = enclosed_by(lines).first_where(each => not each.holes.is_empty()) else panic("a hole")
  expect as_if_alone(piece) == piece
}
