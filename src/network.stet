// Joins lines into a plane graph. Lines that overlap are merged, so each stretch is in it once.
import ./geometry { Axis, Direction, Point, Segment, Track }

pub type NodeId = index of Network.nodes

// An end, a bend or a meeting of lines. It has the next node in each direction that a line takes.
pub type Node { pub readonly point: Point, neighbors: [NodeId?; 8] = [none; 8] }

pub type Network { pub readonly nodes: List<Node>, ids: Map<Point, NodeId> }

// One of the ways out of a node.
pub data Arm { node: NodeId, direction: Direction }

// The directions that lines take from here, counterclockwise from east.
pub fn Node.directions(self) -> List<Direction> {
  var directions = List<Direction>()
  for direction in 0..8 {
    if @neighbors[direction] is not none { directions.push(direction) }
  }

  directions
}

pub fn Network.point(self, node: NodeId) -> Point { @nodes[node].point }

pub fn Network.find(self, point: Point) -> NodeId? { @ids.get(point) }

// The other end of the same edge.
pub fn Network.far_end(self, arm: Arm) -> Arm {
  node = @nodes[arm.node].neighbors[arm.direction] else panic("an arm leads to a node")
  Arm { node, direction: geometry.opposite(arm.direction) }
}

// The drawn parts of a track, in order, with a gap between each and the next.
type Drawn { track: Track, spans: List<Segment> }

fn Drawn.has(self, point: Point) -> Bool {
  at = @spans.partition_point(span => span.to.is_before(point))
  @spans.get(at) is some(span) and not point.is_before(span.from)
}

// Merges lines on one track that overlap or touch.
fn merge(take lines: List<Segment>) -> List<Segment> {
  lines.sort_with((a, b) => a.from.is_before(b.from))
  var spans = List<Segment>()
  for line in lines {
    if spans.last() is some(last) and not last.to.is_before(line.from) {
      if last.to.is_before(line.to) {
        spans[spans.size - 1] = Segment { from: last.from, to: line.to }
      }
    } else {
      spans.push(line)
    }
  }

  spans
}

// Returns a list for each axis, in the order of the tracks' offsets.
fn drawn_tracks(lines: [Segment]) -> List<List<Drawn>> {
  var by_track = Map<Track, List<Segment>>()
  for line in lines {
    by_track.get_or_insert(line.track(), []).push(line.ordered())
  }

  var by_axis = List.filled(4, List<Drawn>())
  for track, on_track in by_track {
    by_axis[track.axis].push(Drawn { track, spans: merge(on_track) })
  }

  for edit parallel in by_axis {
    parallel.sort_with((a, b) => a.track.offset.is_below(b.track.offset))
  }

  by_axis
}

// Those of the parallel tracks that pass between the span's ends, or through one.
fn tracks_across(span: Segment, axis: Axis, parallel: [Drawn]) -> [Drawn] {
  a = Track.through(span.from, axis).offset
  b = Track.through(span.to, axis).offset
  (low, high) = if a.is_below(b) { (a, b) } else { (b, a) }
  start = parallel.partition_point(drawn => drawn.track.offset.is_below(low))
  end = parallel.partition_point(drawn => not high.is_below(drawn.track.offset))
  parallel[start..end]
}

// A span's ends and the points where other lines meet it, in order.
fn stops(span: Segment, by_axis: [List<Drawn>]) -> List<Point> {
  track = span.track()
  var points: List<Point> = [span.from, span.to]
  for axis, parallel in by_axis {
    if axis == track.axis { continue }
    for other in tracks_across(span, axis, parallel) {
      point = track.crossing(other.track)
      if other.has(point) { points.push(point) }
    }
  }

  points.sort_with((a, b) => a.is_before(b))
  points.dedup()
  points
}

// Finds or adds the node at exactly this point.
fn Network.node_at(edit self, point: Point) -> NodeId {
  if @find(point) is some(id) { return id }
  @nodes.push(Node { point })
  id = NodeId.at(@nodes, @nodes.size - 1)
  @ids[point] = id
  id
}

pub fn Network.of(lines: [Segment]) -> Network {
  by_axis = drawn_tracks(lines)
  var network = Network { nodes: [], ids: Map() }
  for parallel in by_axis {
    for span in parallel.flat_map(drawn => drawn.spans) {
      direction = span.direction()
      var previous: NodeId? = none
      for point in stops(span, by_axis) {
        node = network.node_at(point)
        if previous is some(before) {
          network.nodes[before].neighbors[direction] = node
          network.nodes[node].neighbors[geometry.opposite(direction)] = before
        }

        previous = node
      }
    }
  }

  network
}

// Every edge appears twice, once from each end.
pub fn Network.arms(self) -> List<Arm> {
  var arms = List<Arm>()
  for node: NodeId, each in @nodes {
    for direction in each.directions() { arms.push(Arm { node, direction }) }
  }

  arms
}

pub fn Network.edge(self, arm: Arm) -> Segment {
  Segment { from: @point(arm.node), to: @point(@far_end(arm).node) }
}

// The way around one side of a connected set of lines, keeping the background on the left.
pub data Walk { arms: List<Arm> }

// After an edge, a walk takes the sharpest left turn that there is.
fn Network.next_on_walk(self, arm: Arm) -> Arm {
  Arm { node, direction } = @far_end(arm)
  var next = geometry.turn(direction, -1)
  while @nodes[node].neighbors[next] is none { next = geometry.turn(next, -1) }
  Arm { node, direction: next }
}

// Every arm is on exactly one walk.
pub fn Network.walks(self) -> List<Walk> {
  var walks = List<Walk>(), is_walked = SideTable<NodeId, [Bool; 8]>.filled(@nodes, [false; 8])
  for start in @arms() {
    var arms = List<Arm>(), arm = start
    while not is_walked[arm.node][arm.direction] {
      is_walked[arm.node][arm.direction] = true
      arms.push(arm)
      arm = @next_on_walk(arm)
    }

    if not arms.is_empty() { walks.push(Walk { arms }) }
  }

  walks
}

// The left turn at the start of the arm with this index.
fn Walk.turn_at(self, index: Size) -> Int {
  before = @arms[(index - 1).floor_mod(@arms.size)]
  geometry.left_turn(before.direction, @arms[index].direction)
}

// A walk that encloses background makes a full turn to the left. One that goes around the outside
// of its lines makes a full turn to the right.
pub fn Walk.encloses(self) -> Bool {
  var total = 0
  for index in 0..@arms.size { total += @turn_at(index) }
  total > 0
}

// The points where a walk changes direction.
pub fn Network.corners(self, walk: Walk) -> List<Point> {
  var corners = List<Point>()
  for index, arm in walk.arms {
    if walk.turn_at(index) != 0 { corners.push(@point(arm.node)) }
  }

  corners
}
