// Follows each ribbon through its crossings, and assigns overs and unders.
import ./design { Design }
import ./geometry { Direction, Point }
import ./network { Arm, Network, NodeId }
import ./symmetry { Symmetry }

pub type Level = over | under

// An end, a bend or a crossing. Only a crossing has a level.
pub data Stop { point: Point, level: Level? }

// A closed ribbon goes on from its last stop to its first.
pub data Ribbon { stops: List<Stop>, is_closed: Bool }

pub type Fault =
  | arm_count              // The junction is neither an end, a bend nor a crossing of two.
  | loose_end(end: Point)  // A ribbon leaves the junction and stops inside a piece.

// Where a design can't be woven. It's the copy of that place that's in or nearest to the wedge.
pub data BadJunction { point: Point, directions: List<Direction>, fault: Fault }

fn bad_junction(lines: Network, node: NodeId, fault: Fault) -> BadJunction {
  BadJunction { point: lines.point(node), directions: lines.nodes[node].directions(), fault }
}

fn arm_count(lines: Network, node: NodeId) -> Int { lines.nodes[node].directions().size }

// An arm's position among those of its node.
fn rank(lines: Network, arm: Arm) -> Int {
  lines.nodes[arm.node].directions().find(arm.direction) else panic("an arm is at its node")
}

// The arm that a ribbon takes next, which is halfway around from the one that it arrives by.
fn onward(lines: Network, arm: Arm) -> Arm? {
  arrival = lines.far_end(arm)
  directions = lines.nodes[arrival.node].directions()
  if directions.size == 1 { return none }
  across = (rank(lines, arrival) + directions.size / 2) % directions.size
  Arm { node: arrival.node, direction: directions[across] }
}

fn refuse_odd_junctions(lines: Network, symmetry: Symmetry) {
  for id: NodeId, node in lines.nodes {
    if arm_count(lines, id) is not 1 | 2 | 4 and symmetry.is_in_wedge(node.point) {
      fail bad_junction(lines, id, :arm_count)
    }
  }
}

// Around a piece of an alternating weave, either every side starts over and ends under, or every
// side does the reverse. A ribbon that stops inside the piece switches from one to the other. So a
// weave exists exactly when each piece has an even number of those.
fn refuse_loose_ends(lines: Network, symmetry: Symmetry) {
  for walk in lines.walks() {
    ends = walk.arms.filter(arm => arm_count(lines, arm.node) == 1)
    if ends.size % 2 == 0 or not walk.encloses() { continue }
    end = ends.first_where(arm => symmetry.is_in_wedge(lines.point(arm.node))) else continue

    var arm: Arm = end
    while arm_count(lines, arm.node) != 4 {
      arm = onward(lines, arm) else panic("a ribbon that ends in a piece has crossed into it")
    }

    fail bad_junction(lines, arm.node, :loose_end(lines.point(end.node)))
  }
}

// Every arm has a level. The two ends of an edge differ, and so do neighboring arms of a node. At a
// bend those two changes cancel, which carries the alternation on to the next crossing. So it's
// enough to store whether each node's first arm is over.
type Levels { first_is_over: SideTable<NodeId, Bool?> }

fn Levels.is_over(self, lines: Network, arm: Arm) -> Bool {
  first_is_over = @first_is_over[arm.node] else panic("the node has been given its levels")
  first_is_over == (rank(lines, arm) % 2 == 0)
}

// Puts an arm on top, unless its level is settled, and then settles all that's connected to it.
fn Levels.spread_from(edit self, lines: Network, start: Arm) {
  var pending: List<(Arm, Bool)> = [(start, true)]
  while pending.pop() is some((arm, is_over)) {
    if @first_is_over[arm.node] is not none { continue }
    @first_is_over[arm.node] = is_over == (rank(lines, arm) % 2 == 0)
    for direction in lines.nodes[arm.node].directions() {
      next = Arm { node: arm.node, direction }
      pending.push((lines.far_end(next), not @is_over(lines, next)))
    }
  }
}

fn assign_levels(lines: Network, symmetry: Symmetry) -> Levels {
  var levels = Levels { first_is_over: SideTable<NodeId, Bool?>.filled(lines.nodes, none) }
  for arm in lines.arms() {
    if levels.first_is_over[arm.node] is not none { continue }

    // Motifs that don't touch could be woven either way. Turned copies are woven alike.
    for eighths in symmetry.rotations() {
      node = lines.find(lines.point(arm.node).turned(eighths)) else panic("the panel is symmetric")
      levels.spread_from(lines, Arm { node, direction: geometry.turn(arm.direction, eighths) })
    }
  }

  levels
}

// Follows a ribbon until it ends or comes back to `start`, and marks the arms that it takes.
fn follow(lines: Network, levels: Levels, start: Arm, edit taken: Set<Arm>) -> Ribbon {
  var stops = List<Stop>(), arm = start
  loop {
    level: Level = if levels.is_over(lines, arm) { :over } else { :under }
    is_crossing = arm_count(lines, arm.node) == 4
    stops.push(Stop { point: lines.point(arm.node), level: if is_crossing { level } else { none } })
    taken.extend([arm, lines.far_end(arm)])

    next = onward(lines, arm) else {
      stops.push(Stop { point: lines.point(lines.far_end(arm).node), level: none })
      return Ribbon { stops, is_closed: false }
    }

    if next == start { return Ribbon { stops, is_closed: true } }
    arm = next
  }
}

fn follow_all(lines: Network, levels: Levels) -> List<Ribbon> {
  var ribbons = List<Ribbon>(), taken = Set<Arm>()
  arms = lines.arms()

  // Open ribbons are followed first, from an end. What's left is closed.
  for start in arms.filter(arm => arm_count(lines, arm.node) == 1) + arms {
    if not taken.has(start) { ribbons.push(follow(lines, levels, start, edit taken)) }
  }

  ribbons
}

// The ribbon's overs and unders, in order.
pub fn Ribbon.levels(self) -> List<Level> { @stops.filter_map(stop => stop.level) }

fn Ribbon.alternates(self) -> Bool {
  levels = @levels()
  for index in 1..levels.size {
    if levels[index] == levels[index - 1] { return false }
  }

  not @is_closed or levels.size % 2 == 0
}

// Whether every ribbon alternates, and each crossing has one over and one under.
fn is_woven(ribbons: [Ribbon]) -> Bool {
  stops = ribbons.flat_map(ribbon => ribbon.stops)
  overs = stops.filter(stop => stop.level == :over).map(stop => stop.point)
  unders = stops.filter(stop => stop.level == :under).map(stop => stop.point)
  crossings = Set.of(overs)
  ribbons.all(ribbon => ribbon.alternates())
    and crossings == Set.of(unders)
    and overs.size == crossings.size
    and unders.size == crossings.size
}

// Fails with a BadJunction if the panel's ribbons can't alternate.
pub fn weave(design: Design) -> List<Ribbon> {
  claim if succeeds { is_woven(result) }

  lines = Network.of(design.panel_lines(:ribbon))
  refuse_odd_junctions(lines, design.symmetry)
  refuse_loose_ends(lines, design.symmetry)
  ribbons = follow_all(lines, assign_levels(lines, design.symmetry))
  if not is_woven(ribbons) { panic("a design with no bad junction can be woven") }
  ribbons
}

// The ribbon's points, with the first one again at the end if it's closed.
pub fn Ribbon.course(self) -> List<Point> {
  var points = @stops.map(stop => stop.point)
  if @is_closed { points.push(points[0]) }
  points
}
