// Finds the pieces of background that lines enclose.
import ./exact { Surd }
import ./geometry { Direction, Point, Segment, Track }
import ./network { Network, Walk }
import ./shadows { Interval, Shadows }
import ./shape { Ring, Shape }

// A connected set of lines. If it lies inside a piece, the walk around it is a hole in that piece.
type Island { walk: Size, westmost: Point, shore: Shore? = none }

// An edge that's due west of an island, followed downward, so that its walk is on the island's
// side.
type Shore { walk: Size, x: Surd, direction: Direction }

// The search runs a hair above the island's westmost point, so that it never meets a node. Of edges
// that come down to one point, it first meets the one that leans furthest east.
fn Shore.is_nearer_than(self, other: Shore) -> Bool {
  if @x == other.x { @direction < other.direction } else { other.x.is_below(@x) }
}

// An edge that goes down from one height to another, so that it may be a shore.
type Descent { walk: Size, track: Track, heights: Interval }

// The edges in this direction that are level with any of the islands, from west to east. The
// islands have to be in order of height.
fn descents(
  lines: Network,
  walks: [Walk],
  direction: Direction,
  islands: [Island],
) -> List<Descent> {
  var found = List<Descent>()
  for index, walk in walks {
    for arm in walk.arms {
      if arm.direction != direction { continue }
      edge = lines.edge(arm)
      lowest = islands.partition_point(island => island.westmost.y.is_below(edge.to.y))
      if islands.get(lowest) is some(island) and island.westmost.y.is_below(edge.from.y) {
        heights = Interval { low: edge.to.y, high: edge.from.y }
        found.push(Descent { walk: index, track: edge.track(), heights })
      }
    }
  }

  found.sort_with((a, b) => b.track.offset.is_below(a.track.offset))
  found
}

// The nearest of some parallel edges that's due west of a point. `shadows` has their heights.
fn nearest_shore(point: Point, parallel: [Descent], shadows: Shadows) -> Shore? {
  Point { x, y } = point
  var left = parallel.partition_point(edge => edge.track.x_at(y).is_below(x))
  loop {
    left = try shadows.last_candidate(0, left, y)
    Descent { walk, track, heights } = parallel[left]
    if not y.is_below(heights.low) and y.is_below(heights.high) {
      return Shore { walk, x: track.x_at(y), direction: track.axis + 4 }
    }
  }
}

// Returns the islands from west to east, each with its nearest shore.
fn find_islands(lines: Network, walks: [Walk]) -> List<Island> {
  var islands = List<Island>()
  for index, walk in walks {
    if walk.encloses() { continue }
    var westmost = lines.point(walk.arms[0].node)
    for corner in lines.corners(walk) {
      if corner.is_before(westmost) { westmost = corner }
    }

    islands.push(Island { walk: index, westmost })
  }

  islands.sort_with((a, b) => a.westmost.y.is_below(b.westmost.y))
  for direction in 5..=7 {
    parallel = descents(lines, walks, direction, islands)
    shadows = Shadows.of(parallel.map(edge => [edge.heights]))
    for edit island in islands {
      shore = nearest_shore(island.westmost, parallel, shadows) else continue
      if island.shore is some(nearest) and not shore.is_nearer_than(nearest) { continue }
      island.shore = shore
    }
  }

  islands.sort_with((a, b) => a.westmost.is_before(b.westmost))
  islands
}

// `piece_beside` has the piece that's on the left of each walk, which is none for the open ground
// around the panel.
pub data Regions {
  lines: Network,
  walks: List<Walk>,
  pieces: List<Shape>,
  piece_beside: List<Size?>,
}

pub fn Regions.of(segments: [Segment]) -> Regions {
  proved require every segment in segments { segment.is_within_limit() }

  lines = Network.of(segments)
  walks = lines.walks()
  var pieces = List<Shape>(), piece_beside = List<Size?>.filled(walks.size, none)
  for index, walk in walks {
    if not walk.encloses() { continue }
    piece_beside[index] = pieces.size
    pieces.push(Shape { outline: lines.corners(walk), holes: [] })
  }

  // A shore is either a piece's outline or an island further west, which has been placed by now.
  for island in find_islands(lines, walks) {
    shore = island.shore else continue
    piece = piece_beside[shore.walk] else continue
    piece_beside[island.walk] = piece
    pieces[piece].holes.push(lines.corners(walks[island.walk]))
  }

  Regions { lines, walks, pieces, piece_beside }
}

// Returns each piece where it lies in the panel.
pub fn enclosed_by(segments: [Segment]) -> List<Shape> {
  proved require every segment in segments { segment.is_within_limit() }

  Regions { pieces, .. } = take Regions.of(segments)
  pieces
}

// Starts a ring where its walk would start, in a network of just its own sides.
fn from_first_arm(ring: [Point]) -> Ring {
  sides = geometry.joined(shape.closed(ring))
  var first = sides[0].ordered()
  for side in sides {
    if network.is_laid_before(side.ordered(), first) { first = side.ordered() }
  }

  // The walk leaves the first node by its first arm. At the foot of a slit, that may be partway
  // along a side, and then the next corner is the first.
  node = first.from
  at = sides.find_min_by(side => (side.to == node or not side.has(node), side.direction()))
    else panic("a ring has sides")
  start = if sides[at].from == node { at } else { at + 1 }
  ring[start..] + ring[..start]
}

// A tile with holes is listed as it lies, as in "from (-6, -6) heading 0°", so the corner that each
// ring starts at is printed. With a width, that corner would depend on which way a ribbon was
// followed, or on other tiles' lines. This starts each ring where `enclosed_by` would if the tile's
// sides were all that's drawn, so its row reads like that of a piece without a width.
pub fn as_if_alone(tile: Shape) -> Shape {
  if tile.holes.is_empty() { return tile }
  Shape { outline: from_first_arm(tile.outline), holes: tile.holes.map(from_first_arm) }
}
