// The terms in which claims describe a Network.
part of network

// The way from one node to its neighbor.
pub spec data Link { from: Point, direction: Direction, to: Point }

pub spec fn Link.reversed(self) -> Link {
  Link { from: @to, direction: geometry.opposite(@direction), to: @from }
}

pub spec fn Network.links(self, link: Link) -> Bool {
  @ids.get(link.from) is some(a)
    and @ids.get(link.to) is some(b)
    and @nodes.get(Int(a)) is some(node)
    and node.neighbors[link.direction] == b
}

pub spec fn Network.has_arm(self, arm: Arm) -> Bool {
  @nodes.get(Int(arm.node)) is some(node) and node.neighbors[arm.direction] is not none
}

// Whether the link is the one that starts with this arm.
pub spec fn Network.starts(self, arm: Arm, link: Link) -> Bool {
  @links(link) and @ids.get(link.from) == arm.node and link.direction == arm.direction
}

// How many of the node's arms come before this direction.
pub spec fn Node.rank(self, direction: Direction) -> Int {
  @neighbors[..direction].count(next => next is not none)
}

pub spec fn Network.arm_count(self, point: Point) -> Int {
  if @ids.get(point) is some(id) and @nodes.get(Int(id)) is some(node) {
    node.neighbors.count(next => next is not none)
  } else {
    0
  }
}

// A link that goes forward along a track. Each pair of neighbors has one.
pub spec data Edge { track: Track, from: Point, to: Point }

pub spec fn Network.has(self, edge: Edge) -> Bool {
  edge.track.holds(edge.from)
    and @links(Link { from: edge.from, direction: edge.track.forward(), to: edge.to })
}

// Whether the point is on the edge, and isn't one of its ends.
pub spec fn Edge.passes(self, point: Point) -> Bool {
  @track.holds(point) and @from.precedes(point) and point.precedes(@to)
}

// Whether an edge along the track has this point of it.
pub spec fn Network.covers(self, track: Track, point: Point) -> Bool {
  any edge: Edge {
    @has(edge)
      and edge.track == track
      and not point.precedes(edge.from)
      and not edge.to.precedes(point)
  }
}

// Each edge can be followed both ways, keeps to its track, and overlaps no other.
pub spec fn Network.is_tidy(self) -> Bool {
  (every link: Link {
    if @links(link) { @links(link.reversed()) }
  })
    and (every edge: Edge {
      if @has(edge) { edge.track.holds(edge.to) and edge.from.precedes(edge.to) }
    })
    and (every edge: Edge {
      every other: Edge {
        if @has(edge) and @has(other) and other.track == edge.track { not edge.passes(other.from) }
      }
    })
}

// Whether no edge along the track goes beyond this point.
spec fn Network.ends_by(self, track: Track, point: Point) -> Bool {
  every edge: Edge {
    if @has(edge) and edge.track == track { not point.precedes(edge.to) }
  }
}

spec fn Edge.is_in(self, span: Segment) -> Bool { covers(span, @from) and covers(span, @to) }

// Whether no other line meets the edge between its ends.
spec fn is_unmet(lines: Tracks, edge: Edge) -> Bool {
  every point: Point {
    if edge.passes(point) { not lines.meet(edge.track, point) }
  }
}

// The edge that leads to the point with this index.
spec fn step(track: Track, points: [Point], at: Int) -> Edge {
  require 1 <= at < points.size

  Edge { track, from: points[at - 1], to: points[at] }
}

proof fn steps_cover_path(points: [Point], point: Point) {
  require points.size >= 2,
    not point.precedes(points[0]),
    not points[points.size - 1].precedes(point)
  claim any at in 1..points.size {
    not point.precedes(points[at - 1]) and not points[at].precedes(point)
  }

  decreases points.size

  geometry.points_are_in_order()
  if points.size > 2 and point.precedes(points[points.size - 2]) {
    steps_cover_path(points[..points.size - 1], point)
  }
}

// An arm lies on a track through its node, whichever way along it the arm goes.
proof fn arm_has_track(lines: Network, link: Link) {
  require lines.is_tidy(), lines.links(link)
  claim any track: Track {
    track.axis == link.direction % 4 and track.holds(link.from) and lines.covers(track, link.from)
  }

  geometry.points_are_in_order()
  ahead = if link.direction is 0..=2 | 7 { link } else { link.reversed() }
  prove lines.links(ahead) and ahead.from.is_within_limit()
  track = Track.through(ahead.from, link.direction % 4)
  prove lines.has(Edge { track, from: ahead.from, to: ahead.to })
}

// Only two of a crossing's four arms can lie on one axis.
pub proof fn crossing_has_another_track(lines: Network, point: Point, track: Track) {
  require lines.is_tidy()
  claim if lines.arm_count(point) == 4 {
    any other: Track {
      other.axis != track.axis and other.holds(point) and lines.covers(other, point)
    }
  }

  if lines.ids.get(point) is some(id) and lines.arm_count(point) == 4 {
    neighbors = lines.nodes[id].neighbors
    prove any direction: Direction {
      direction % 4 != track.axis and neighbors[direction] is not none
    }

    prove every direction: Direction {
      if neighbors[direction] is not none {
        any other: Track {
          other.axis == direction % 4 and other.holds(point) and lines.covers(other, point)
        }
      }
    } by {
      if neighbors[direction] is some(next) {
        arm_has_track(lines, Link { from: point, direction, to: lines.nodes[next].point })
      }
    }
  }
}
