// Joins lines into a plane graph. Lines that overlap are merged, so each stretch is in it once.
part proofs/network

import ./exact
import ./geometry { Direction, Point, Segment, Track }
import ./meetings { Finder }
import ./sorting
import ./spans { Drawn, cover, covers }
import ./tracks { Tracks, is_drawn }

pub type NodeId = index of Network.nodes

// An end, a bend or a meeting of lines. It has the next node in each direction that a line takes.
pub type Node { pub readonly point: Point, neighbors: [NodeId?; 8] = [none; 8] }

pub type Network { pub readonly nodes: List<Node>, ids: Map<Point, NodeId> }
  // Points coincide only if they're equal, and each has one node.
  claim every id: NodeId, node in @nodes {
    @ids.get(node.point) == id and node.point.is_within_limit()
  }
  claim every point, id in @ids { @nodes.get(Int(id)) is some(node) and node.point == point }
  claim every node in @nodes {
    every next in node.neighbors {
      if next is some(id) { 0 <= Int(id) < @nodes.size }
    }
  }

// One of the ways out of a node.
pub data Arm { node: NodeId, direction: Direction }

// The directions that lines take from here, counterclockwise from east.
pub fn Node.directions(self) -> List<Direction> {
  claim result.size == @neighbors.count(next => next is not none)
  claim every direction: Direction { result.has(direction) == (@neighbors[direction] is not none) }
  claim every at, direction in result { @rank(direction) == at }

  var directions = List<Direction>()
  for direction in 0..8 {
    invariant directions.size == @neighbors[..direction].count(next => next is not none)

    if @neighbors[direction] is not none { directions.push(direction) }
  }

  directions
}

pub fn Network.point(self, node: NodeId) -> Point { @nodes[node].point }

pub fn Network.find(self, point: Point) -> NodeId? { @ids.get(point) }

// The other end of the same edge.
pub fn Network.far_end(self, arm: Arm) -> Arm {
  node = @nodes[arm.node].neighbors[arm.direction] else panic("an arm leads to a node")
  Arm { node, direction: geometry.opposite(arm.direction) }
}

pub fn Network.count_arms(self, node: NodeId) -> Int {
  claim 0 <= Int(node) < @nodes.size and result == @arm_count(@nodes[node].point)

  @nodes[node].directions().size
}

// An arm's position among those of its node.
pub fn Network.rank(self, arm: Arm) -> Int {
  claim @has_arm(arm) and result == @nodes[arm.node].rank(arm.direction)

  @nodes[arm.node].directions().find(arm.direction) else panic("an arm is at its node")
}

// The arm that a ribbon takes next, which is halfway around from the one that it arrives by.
pub fn Network.next_on_ribbon(self, arm: Arm) -> Arm? {
  claim match result {
    some(next) => next.node == @far_end(arm).node
    none => @count_arms(@far_end(arm).node) == 1
  }

  // At a crossing it's the second arm around.
  claim if result is some(next) and @count_arms(next.node) == 4 {
    @nodes[next.node].rank(next.direction) % 2
      == @nodes[next.node].rank(geometry.opposite(arm.direction)) % 2
  }

  arrival = @far_end(arm)
  directions = @nodes[arrival.node].directions()
  if directions.size == 1 { return none }
  across = (@rank(arrival) + directions.size / 2) % directions.size
  Arm { node: arrival.node, direction: directions[across] }
}

// Four billion nodes would take hundreds of gigabytes.
fn too_many_nodes() -> never { panic("the panel has too many points") }

// Finds or adds the node at exactly this point.
fn Network.node_at(edit self, point: Point) -> NodeId {
  proved require point.is_within_limit()
  claim never panics except [too_many_nodes]
  claim @ids.get(point) == result
  claim every other: Point {
    other == point or @ids.get(other) == (old self).ids.get(other)
  }

  claim every link: Link { @links(link) == (old self).links(link) }

  if @find(point) is some(id) { return id }
  if @nodes.size >= u32.max_value() { too_many_nodes() }
  @nodes.push(Node { point })
  id = NodeId.at(@nodes, @nodes.size - 1)
  @ids[point] = id
  id
}

fn Network.link(edit self, start: NodeId, way: Direction, end: NodeId) {
  proved require 0 <= Int(start) < @nodes.size and 0 <= Int(end) < @nodes.size
  claim never panics
  claim identical(@ids, old @ids)
  claim every link: Link {
    @links(link)
      == if @ids.get(link.from) == start and link.direction == way {
        @ids.get(link.to) == end
      } else {
        (old self).links(link)
      }
  }

  @nodes[start].neighbors[way] = end
}

// Adds an edge beyond those that the track already has.
fn Network.join(edit self, track: Track, start: NodeId, end: NodeId) {
  proved require 0 <= Int(start) < @nodes.size and 0 <= Int(end) < @nodes.size
  spec a = (old self).nodes[start].point
  spec b = (old self).nodes[end].point
  proved require @is_tidy() and track.holds(a) and track.holds(b) and a.precedes(b)
  proved require @ends_by(track, a)
  claim never panics
  claim @is_tidy() and identical(@ids, old @ids)
  claim every edge: Edge {
    @has(edge) == ((old self).has(edge) or edge == Edge { track, from: a, to: b })
  }

  proof geometry.points_are_in_order()
  spec ahead = Link { from: a, direction: track.forward(), to: b }
  prove @ids.get(a) == start and @ids.get(b) == end

  // Neither link replaces one that was there.
  prove every to: Point { not @links(Link { ..ahead, to }) } by {
    prove not @has(Edge { track, from: a, to })
  }

  prove every from: Point { not @links(Link { ..ahead, from }.reversed()) } by {
    if @links(Link { ..ahead, from }.reversed()) {
      prove @links(Link { ..ahead, from })
      prove @has(Edge { track: Track.through(from, track.axis), from, to: b })
      prove Track.through(from, track.axis) == track
    }
  }

  @link(start, track.forward(), end)
  @link(end, geometry.opposite(track.forward()), start)
  prove every link: Link {
    @links(link) == ((old self).links(link) or link == ahead or link == ahead.reversed())
  }

  prove every edge: Edge {
    @has(edge) == ((old self).has(edge) or edge == Edge { track, from: a, to: b })
  }
}

// Joins each of a track's points to the next.
fn Network.add_path(edit self, track: Track, points: [Point]) {
  proved require @is_tidy() and sorting.are_in_order(points) and points.size >= 2
  proved require every point in points { point.is_within_limit() and track.holds(point) }
  proved require @ends_by(track, points[0])
  claim never panics except [too_many_nodes]
  claim @is_tidy()
  claim every edge: Edge {
    @has(edge)
      == ((old self).has(edge) or any at in 1..points.size { edge == step(track, points, at) })
  }

  var previous = @node_at(points[0])
  for next in 1..points.size {
    invariant @is_tidy() and @ids.get(points[next - 1]) == previous
    invariant every edge: Edge {
      @has(edge) == ((old self).has(edge) or any at in 1..next { edge == step(track, points, at) })
    }

    node = @node_at(points[next])
    prove @ends_by(track, points[next - 1]) by { geometry.points_are_in_order() }
    prove @nodes[previous].point == points[next - 1] and @nodes[node].point == points[next]
    @join(track, previous, node)
    previous = node
  }
}

fn Network.add_span(edit self, track: Track, span: Segment, finder: Finder) {
  proved require @is_tidy() and track.is_within_limit() and spans.is_span_of(track, span)
  proved require @ends_by(track, span.from)
  claim never panics except [too_many_nodes]
  claim @is_tidy()
  claim every edge: Edge {
    if (old self).has(edge) {
      @has(edge)
    } else if @has(edge) {
      edge.track == track and edge.is_in(span) and is_unmet(finder.tracks, edge)
    } else {
      true
    }
  }

  claim every point: Point {
    if covers(span, point) { @covers(track, point) }
  }

  points = finder.points_on_span(track, span)
  prove every point in points { covers(span, point) } by { geometry.points_are_in_order() }

  prove every at in 1..points.size { is_unmet(finder.tracks, step(track, points, at)) } by {
    prove every point: Point {
      if points[at - 1].precedes(point) and point.precedes(points[at]) {
        covers(span, point) and not points.has(point)
      }
    }
  }

  @add_path(track, points)
  prove every at in 1..points.size { @has(step(track, points, at)) }
  prove every point: Point {
    if covers(span, point) { @covers(track, point) }
  } by {
    steps_cover_path(points, point)
  }
}

fn Network.add_track(edit self, drawn: Drawn, finder: Finder) {
  proved require @is_tidy()
  proved require every edge: Edge {
    if @has(edge) { edge.track != drawn.track }
  }

  claim never panics except [too_many_nodes]
  claim @is_tidy()
  claim every edge: Edge {
    if edge.track != drawn.track { @has(edge) == (old self).has(edge) }
  }

  claim every edge: Edge {
    if @has(edge) and edge.track == drawn.track { is_unmet(finder.tracks, edge) }
  }

  claim every point: Point { @covers(drawn.track, point) == cover(drawn.spans, point) }

  for done, span in drawn.spans {
    invariant every edge: Edge {
      if @has(edge) and edge.track == drawn.track {
        is_unmet(finder.tracks, edge) and any at in 0..done { edge.is_in(drawn.spans[at]) }
      }
    }

    invariant every at in 0..done {
      every point: Point {
        if covers(drawn.spans[at], point) { @covers(drawn.track, point) }
      }
    }

    prove @ends_by(drawn.track, span.from) by { geometry.points_are_in_order() }
    @add_span(drawn.track, span, finder)
  }

  prove every point: Point {
    if @covers(drawn.track, point) { cover(drawn.spans, point) }
  }
}

// The order in which `Network.of` lays edges, if each is `ordered`. Nodes are numbered as they're
// laid, so this decides where each walk starts. Users see that in the row of a tile with holes, and
// `pieces.as_if_alone` relies on it, so keep the two in step.
pub fn is_laid_before(edge: Segment, other: Segment) -> Bool {
  (track, other_track) = (edge.track(), other.track())
  if track.axis != other_track.axis { return track.axis < other_track.axis }
  if track != other_track { return track.offset.is_below(other_track.offset) }
  edge.from.is_before(other.from)
}

pub fn Network.of(lines: [Segment]) -> Network {
  proved require every line in lines { line.is_within_limit() }
  claim never panics except [too_many_nodes]

  // The edges cover just what the lines do, and no two overlap, so each line is counted once.
  claim result.is_tidy()
  claim every track: Track {
    every point: Point { result.covers(track, point) == is_drawn(lines, track, point) }
  }

  // No crossing is missed: an edge stops wherever another line meets it.
  claim every edge: Edge {
    if result.has(edge) {
      every other: Track {
        every point: Point {
          if other != edge.track and other.holds(point) and is_drawn(lines, other, point) {
            not edge.passes(point)
          }
        }
      }
    }
  }

  finder = Finder.of(lines)
  var network = Network { nodes: [], ids: Map() }
  for axis, parallel in finder.tracks.by_axis {
    for done, drawn in parallel {
      invariant network.is_tidy()
      invariant every edge: Edge {
        if network.has(edge) {
          (edge.track.axis < axis or any at in 0..done { parallel[at].track == edge.track })
            and is_unmet(finder.tracks, edge)
        }
      }

      invariant every track: Track {
        every point: Point {
          if track.axis < axis {
            network.covers(track, point) == is_drawn(lines, track, point)
          }
        }
      }

      invariant every at in 0..done {
        every point: Point {
          network.covers(parallel[at].track, point) == cover(parallel[at].spans, point)
        }
      }

      prove drawn.track.axis == axis
      prove every at in 0..done { parallel[at].track != drawn.track } by {
        exact.order_is_total(
          drawn.track.offset.quarters(),
          drawn.track.offset.quarters(),
          drawn.track.offset.quarters(),
        )
      }

      network.add_track(drawn, finder)
    }
  }

  prove every track: Track {
    every other: Track {
      every point: Point {
        if other != track
            and track.holds(point)
            and other.holds(point)
            and is_drawn(lines, other, point) {
          finder.tracks.meet(track, point)
        }
      }
    }
  } by {
    prove tracks.is_on_any(finder.tracks.by_axis[other.axis], point)
  }

  network
}

// Every edge appears twice, once from each end.
pub fn Network.arms(self) -> List<Arm> {
  claim every arm: Arm {
    if @has_arm(arm) { result.has(arm) }
  }

  var arms = List<Arm>()
  for node: NodeId, each in @nodes {
    directions = each.directions()
    for direction in directions { arms.push(Arm { node, direction }) }
  }

  arms
}

pub fn Network.edge(self, arm: Arm) -> Segment {
  Segment { from: @point(arm.node), to: @point(@far_end(arm).node) }
}

// The arms that lead straight from one node to another, which have to be joined.
pub fn Network.arms_along(self, line: Segment) -> List<Arm> {
  direction = line.direction()
  var arms = List<Arm>(), node = @find(line.from) else panic("a line starts at a node")
  while @point(node) != line.to {
    arms.push(Arm { node, direction })
    node = @far_end(Arm { node, direction }).node
  }

  arms
}

// The way around one side of a connected set of lines, keeping the background on the left.
pub data Walk { arms: List<Arm> }

// After an edge, a walk takes the sharpest left turn that there is.
pub fn Network.next_on_walk(self, arm: Arm) -> Arm {
  Arm { node, direction } = @far_end(arm)
  var next = geometry.turn(direction, -1)
  while @nodes[node].neighbors[next] is none { next = geometry.turn(next, -1) }
  Arm { node, direction: next }
}

// Every arm is on exactly one walk.
pub fn Network.walks(self) -> List<Walk> {
  var walks = List<Walk>(), is_walked = SideTable<NodeId, [Bool; 8]>.filled(@nodes, [false; 8])
  for start in @arms() {
    var arms = List<Arm>(), arm = start
    while not is_walked[arm.node][arm.direction] {
      is_walked[arm.node][arm.direction] = true
      arms.push(arm)
      arm = @next_on_walk(arm)
    }

    if not arms.is_empty() { walks.push(Walk { arms }) }
  }

  walks
}

// The left turn at the start of the arm with this index.
fn Walk.turn_at(self, index: Size) -> Int {
  before = @arms[(index - 1).floor_mod(@arms.size)]
  geometry.left_turn(before.direction, @arms[index].direction)
}

// A walk that encloses background makes a full turn to the left. One that goes around the outside
// of its lines makes a full turn to the right.
pub fn Walk.encloses(self) -> Bool {
  var total = 0
  for index in 0..@arms.size { total += @turn_at(index) }
  total > 0
}

// The points where a walk changes direction.
pub fn Network.corners(self, walk: Walk) -> List<Point> {
  var corners = List<Point>()
  for index, arm in walk.arms {
    if walk.turn_at(index) != 0 { corners.push(@point(arm.node)) }
  }

  corners
}
