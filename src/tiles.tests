// A slow model of when one tile can stand in for another: try every way to lay it on the other.
import ./geometry { Point }
import ./shape { Shape }

// Each side, followed with the tile on its left.
pub fn sides(tile: Shape) -> List<(Point, Point)> {
  ([tile.outline] + tile.holes).flat_map(ring => {
    List.filled_by(ring.size, i => (ring[i], ring[(i + 1) % ring.size]))
  })
}

// Whether `tile` can be slid and turned to fill `gap` exactly.
pub fn fits(tile: Shape, gap: Shape) -> Bool {
  if tile.outline.size != gap.outline.size or sides(tile).size != sides(gap).size { return false }
  wanted = Set.of(sides(gap))
  for eighths in 0..8 {
    turned = sides(tile).map(((from, to)) => (from.turned(eighths), to.turned(eighths)))
    for corner in gap.outline {
      shift = turned[0].0.minus(corner)
      if turned.all(((from, to)) => wanted.has((from.minus(shift), to.minus(shift)))) {
        return true
      }
    }
  }

  false
}

// The tile with its glazed side down.
pub fn flipped(tile: Shape) -> Shape {
  Shape { outline: flipped_ring(tile.outline), holes: tile.holes.map(flipped_ring) }
}

fn flipped_ring(ring: [Point]) -> List<Point> {
  ring.reversed().map(point => Point { x: point.x.times(-1), y: point.y })
}

// Counts the sides that a ray to the east crosses.
pub fn is_inside(tile: Shape, x: F64, y: F64) -> Bool {
  var is_in = false
  for ring in [tile.outline] + tile.holes {
    points = shape.closed(ring).map(point => (point.x.to_float(), point.y.to_float()))
    for i in 1..points.size {
      ((x0, y0), (x1, y1)) = (points[i - 1], points[i])
      if (y0 > y) != (y1 > y) and x < x0 + (y - y0) * (x1 - x0) / (y1 - y0) { is_in = not is_in }
    }
  }

  is_in
}
