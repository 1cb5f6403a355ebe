// Tells which tiles are the same. A tile may be slid and turned, but not flipped, since only one
// side is glazed.
import ./exact { Measure }
import ./geometry { Point }

// The corners of a closed figure. A corner can appear twice, at the foot of a slit.
pub type Ring = List<Point>

// A background piece. The tile is on the left of each ring, so the outline runs counterclockwise.
pub data Shape { outline: Ring, holes: List<Ring> }

// Any order would do for choosing a standard position, if sliding a figure doesn't change it.
type SortKey = (Int, Int, Int, Int)

fn sort_key(point: Point) -> SortKey { (point.x.whole, point.x.root, point.y.whole, point.y.root) }

fn sort_keys(points: [Point]) -> List<SortKey> { points.map(sort_key) }

fn turned(points: [Point], eighths: geometry.Direction) -> List<Point> {
  points.map(point => point.turned(eighths))
}

fn measured_from(start: Point, points: [Point]) -> List<Point> {
  points.map(point => point.minus(start))
}

// The same ring, starting with its least side. No ring has a side twice in the same direction.
fn from_least_side(ring: [Point]) -> Ring {
  sides = List.filled_by(ring.size, i => (sort_key(ring[i]), sort_key(ring[(i + 1) % ring.size])))
  start = sides.find_min_by(side => side) else panic("a ring has sides")
  ring[start..] + ring[..start]
}

fn Shape.turned_at_origin(self, eighths: geometry.Direction) -> Shape {
  outline = from_least_side(turned(@outline, eighths))
  holes = @holes.map(hole => from_least_side(measured_from(outline[0], turned(hole, eighths))))
  Shape { outline: measured_from(outline[0], outline), holes: holes.sorted_by(sort_keys) }
}

// Two shapes are the same tile exactly when their standard positions are equal.
pub fn Shape.standard(self) -> Shape {
  positions = List.filled_by(8, eighths => @turned_at_origin(eighths))
  positions.min_by(shape => (sort_keys(shape.outline), shape.holes.map(sort_keys)))
    else panic("there are eight positions")
}

fn mirrored_ring(ring: [Point]) -> Ring { ring.map(point => point.mirrored()).reversed() }

pub fn Shape.mirrored(self) -> Shape {
  Shape { outline: mirrored_ring(@outline), holes: @holes.map(mirrored_ring) }
}

// The ring's corners, with the first one again at the end.
pub fn closed(ring: [Point]) -> List<Point> { ring + [ring[0]] }

// The standard position of a strap, whichever end it's followed from. If its ends are at one point,
// it's still cut open there.
pub fn standard_strap(points: [Point]) -> List<Point> {
  var positions = List<List<Point>>()
  for way in [copy points, points.reversed()] {
    for eighths in 0..8 { positions.push(turned(measured_from(way[0], way), eighths)) }
  }

  positions.min_by(sort_keys) else panic("there are sixteen positions")
}

// The standard position of a strap that has no ends.
pub fn standard_loop(ring: [Point]) -> Ring {
  ways =
    [copy ring, ring.reversed()].map(outline => Shape { outline, holes: [] }.standard().outline)
  ways.min_by(sort_keys) else panic("there are two ways around")
}

// Holes run clockwise, so the shoelace formula subtracts them.
pub fn Shape.area(self) -> Measure {
  var area = exact.zero.measure()
  for ring in [@outline] + @holes {
    for index, from in ring {
      to = ring[(index + 1) % ring.size]
      area = area.plus(exact.half_product(from.x.minus(to.x), from.y.plus(to.y)))
    }
  }

  area
}
