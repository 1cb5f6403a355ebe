// Joins lines into a plane graph. Lines that overlap are merged, so each stretch is in it once.
import ./geometry { Direction, Point, Segment }
import ./tracks { drawn_tracks, stops }

pub type NodeId = index of Network.nodes

// An end, a bend or a meeting of lines. It has the next node in each direction that a line takes.
pub type Node { pub readonly point: Point, neighbors: [NodeId?; 8] = [none; 8] }

pub type Network { pub readonly nodes: List<Node>, ids: Map<Point, NodeId> }

// One of the ways out of a node.
pub data Arm { node: NodeId, direction: Direction }

// The directions that lines take from here, counterclockwise from east.
pub fn Node.directions(self) -> List<Direction> {
  var directions = List<Direction>()
  for direction in 0..8 {
    if @neighbors[direction] is not none { directions.push(direction) }
  }

  directions
}

pub fn Network.point(self, node: NodeId) -> Point { @nodes[node].point }

pub fn Network.find(self, point: Point) -> NodeId? { @ids.get(point) }

// The other end of the same edge.
pub fn Network.far_end(self, arm: Arm) -> Arm {
  node = @nodes[arm.node].neighbors[arm.direction] else panic("an arm leads to a node")
  Arm { node, direction: geometry.opposite(arm.direction) }
}

// Finds or adds the node at exactly this point.
fn Network.node_at(edit self, point: Point) -> NodeId {
  if @find(point) is some(id) { return id }
  @nodes.push(Node { point })
  id = NodeId.at(@nodes, @nodes.size - 1)
  @ids[point] = id
  id
}

pub fn Network.of(lines: [Segment]) -> Network {
  proved require every line in lines { line.is_within_limit() }

  by_axis = drawn_tracks(lines)
  var network = Network { nodes: [], ids: Map() }
  for parallel in by_axis {
    for drawn in parallel {
      for span in drawn.spans {
        direction = span.direction()
        var previous: NodeId? = none
        for point in stops(drawn.track, span, by_axis) {
          node = network.node_at(point)
          if previous is some(before) {
            network.nodes[before].neighbors[direction] = node
            network.nodes[node].neighbors[geometry.opposite(direction)] = before
          }

          previous = node
        }
      }
    }
  }

  network
}

// Every edge appears twice, once from each end.
pub fn Network.arms(self) -> List<Arm> {
  var arms = List<Arm>()
  for node: NodeId, each in @nodes {
    for direction in each.directions() { arms.push(Arm { node, direction }) }
  }

  arms
}

pub fn Network.edge(self, arm: Arm) -> Segment {
  Segment { from: @point(arm.node), to: @point(@far_end(arm).node) }
}

// The way around one side of a connected set of lines, keeping the background on the left.
pub data Walk { arms: List<Arm> }

// After an edge, a walk takes the sharpest left turn that there is.
fn Network.next_on_walk(self, arm: Arm) -> Arm {
  Arm { node, direction } = @far_end(arm)
  var next = geometry.turn(direction, -1)
  while @nodes[node].neighbors[next] is none { next = geometry.turn(next, -1) }
  Arm { node, direction: next }
}

// Every arm is on exactly one walk.
pub fn Network.walks(self) -> List<Walk> {
  var walks = List<Walk>(), is_walked = SideTable<NodeId, [Bool; 8]>.filled(@nodes, [false; 8])
  for start in @arms() {
    var arms = List<Arm>(), arm = start
    while not is_walked[arm.node][arm.direction] {
      is_walked[arm.node][arm.direction] = true
      arms.push(arm)
      arm = @next_on_walk(arm)
    }

    if not arms.is_empty() { walks.push(Walk { arms }) }
  }

  walks
}

// The left turn at the start of the arm with this index.
fn Walk.turn_at(self, index: Size) -> Int {
  before = @arms[(index - 1).floor_mod(@arms.size)]
  geometry.left_turn(before.direction, @arms[index].direction)
}

// A walk that encloses background makes a full turn to the left. One that goes around the outside
// of its lines makes a full turn to the right.
pub fn Walk.encloses(self) -> Bool {
  var total = 0
  for index in 0..@arms.size { total += @turn_at(index) }
  total > 0
}

// The points where a walk changes direction.
pub fn Network.corners(self, walk: Walk) -> List<Point> {
  var corners = List<Point>()
  for index, arm in walk.arms {
    if walk.turn_at(index) != 0 { corners.push(@point(arm.node)) }
  }

  corners
}
