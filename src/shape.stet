// Tells which tiles are the same. A tile may be slid and turned, but not flipped, since only one
// side is glazed.
import ./exact { Measure, Value }
import ./geometry { Point, Segment }

// The corners of a closed figure. A corner can appear twice, at the foot of a slit.
pub type Ring = List<Point>

// The shape of a tile, which is a background piece or a strap that has a width. The tile is on the
// left of each ring, so the outline runs counterclockwise.
pub data Shape { outline: Ring, holes: List<Ring> }

// A way to move a tile without flipping it: turn it about the origin, and then slide it by (x, y).
pub spec data Move { eighths: Int, x: Value, y: Value }

spec fn Move.takes(self, point: Point, image: Point) -> Bool {
  geometry.is_turn(
    point.x.quarters(),
    point.y.quarters(),
    @eighths,
    image.x.quarters().minus(@x),
    image.y.quarters().minus(@y),
  )
}

spec fn Move.takes_path(self, points: [Point], image: [Point]) -> Bool {
  image.size == points.size and every at, point in points { @takes(point, image[at]) }
}

// The image may start at another corner.
spec fn Move.takes_ring(self, ring: [Point], image: [Point]) -> Bool {
  any start in 0..ring.size { @takes_path(ring[start..] + ring[..start], image) }
}

spec fn Move.takes_shape(self, shape: Shape, image: Shape) -> Bool {
  @takes_ring(shape.outline, image.outline)
    and shape.holes.size == image.holes.size
    and (every hole in shape.holes {
      any other in image.holes { @takes_ring(hole, other) }
    })
    and every other in image.holes {
      any hole in shape.holes { @takes_ring(hole, other) }
    }
}

pub spec fn Shape.is_same_tile(self, other: Shape) -> Bool {
  opaque
  any move: Move { move.takes_shape(self, other) }
}

// The move that turns a figure and then brings `start` to the origin.
spec fn move_from(start: Point, eighths: Int) -> Move {
  Move { eighths, x: start.x.quarters().negated(), y: start.y.quarters().negated() }
}

// Any order would do for choosing a standard position, if sliding a figure doesn't change it.
type SortKey = (Int, Int, Int, Int)

fn sort_key(point: Point) -> SortKey { (point.x.whole, point.x.root, point.y.whole, point.y.root) }

fn sort_keys(points: [Point]) -> List<SortKey> { points.map(sort_key) }

// The same ring, starting with its least side. No ring has a side twice in the same direction.
fn from_least_side(ring: [Point]) -> Ring {
  claim any start in 0..ring.size { result == ring[start..] + ring[..start] }

  sides = List.filled_by(ring.size, i => (sort_key(ring[i]), sort_key(ring[(i + 1) % ring.size])))
  start = sides.find_min_by(side => side) else panic("a ring has sides")
  ring[start..] + ring[..start]
}

spec fn are_turned(points: [Point], eighths: Int, images: [Point]) -> Bool {
  images.size == points.size and every at, point in points {
    images[at].is_turn_of(point.x.quarters(), point.y.quarters(), eighths)
  }
}

fn turned(points: [Point], eighths: geometry.Direction) -> List<Point> {
  claim are_turned(points, eighths, result)

  points.map(point => point.turned(eighths))
}

// Slides turned points so that `start` would be at the origin.
fn measured_from(start: Point, points: [Point]) -> List<Point> {
  claim every eighths in 0..8 {
    every before: List<Point> {
      if are_turned(before, eighths, points) {
        move_from(start, eighths).takes_path(before, result)
      }
    }
  }

  points.map(point => point.minus(start))
}

fn ring_from(start: Point, ring: [Point]) -> Ring {
  claim every eighths in 0..8 {
    every before: List<Point> {
      if are_turned(before, eighths, ring) { move_from(start, eighths).takes_ring(before, result) }
    }
  }

  from_least_side(measured_from(start, ring))
}

fn Shape.turned_at_origin(self, eighths: geometry.Direction) -> Shape {
  claim @is_same_tile(result)

  outline = turned(@outline, eighths)
  start = outline.min_by(sort_key) else panic("a ring has corners")
  holes = @holes.map(hole => ring_from(start, turned(hole, eighths)))
  position = Shape { outline: ring_from(start, outline), holes: holes.sorted_by(sort_keys) }
  prove move_from(start, eighths).takes_shape(self, position)
  position
}

// Two shapes are the same tile exactly when their standard positions are equal.
pub fn Shape.standard(self) -> Shape {
  claim @is_same_tile(result)

  positions = List.filled_by(8, eighths => @turned_at_origin(eighths))
  positions.min_by(shape => (sort_keys(shape.outline), shape.holes.map(sort_keys)))
    else panic("there are eight positions")
}

fn mirrored_ring(ring: [Point]) -> Ring { ring.map(point => point.mirrored()).reversed() }

pub fn Shape.mirrored(self) -> Shape {
  Shape { outline: mirrored_ring(@outline), holes: @holes.map(mirrored_ring) }
}

// The ring's corners, with the first one again at the end.
pub fn closed(ring: [Point]) -> List<Point> { ring + [ring[0]] }

// The tile is on the left of each side.
pub fn Shape.sides(self) -> List<Segment> {
  ([@outline] + @holes).flat_map(ring => geometry.joined(closed(ring)))
}

// The standard position of a strap, whichever end it's followed from. If its ends are at one point,
// it's still cut open there.
pub fn standard_strap(points: [Point]) -> List<Point> {
  claim any move: Move {
    move.takes_path(points, result) or move.takes_path(points.reversed(), result)
  }

  var positions = List<List<Point>>()
  for way in [copy points, points.reversed()] {
    invariant every position in positions {
      any move: Move {
        move.takes_path(points, position) or move.takes_path(points.reversed(), position)
      }
    }

    for eighths in 0..8 {
      path = turned(way, eighths)
      positions.push(measured_from(path[0], path))
    }
  }

  positions.min_by(sort_keys) else panic("there are sixteen positions")
}

// The standard position of a strap that has no ends.
pub fn standard_loop(ring: [Point]) -> Ring {
  ways =
    [copy ring, ring.reversed()].map(outline => Shape { outline, holes: [] }.standard().outline)
  ways.min_by(sort_keys) else panic("there are two ways around")
}

// Holes run clockwise, so the shoelace formula subtracts them.
pub fn Shape.area(self) -> Measure {
  var area = exact.zero.measure()
  for ring in [@outline] + @holes {
    for index, from in ring {
      to = ring[(index + 1) % ring.size]
      area = area.plus(exact.half_product(from.x.minus(to.x), from.y.plus(to.y)))
    }
  }

  area
}
