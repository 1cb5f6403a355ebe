// Decides which arms of each crossing are over, and which are under.
part proofs/levels

import ./geometry { Direction, Point }
import ./network { Arm, Link, Network, NodeId }
import ./ribbon { Level, Ribbon, Stop }
import ./symmetry { Symmetry }

// Every arm has a level. The two ends of an edge differ, and so do neighboring arms of a node. At a
// bend those two changes cancel, which carries the alternation on to the next crossing. So it's
// enough to store whether each node's first arm is over.
pub type Levels { first_is_over: SideTable<NodeId, Bool?> }

fn Levels.unsettled(lines: Network) -> Levels {
  Levels { first_is_over: SideTable<NodeId, Bool?>.filled(lines.nodes, none) }
}

pub fn Levels.is_settled(self, node: NodeId) -> Bool { @first_is_over[node] is not none }

pub fn Levels.is_over(self, lines: Network, arm: Arm) -> Bool {
  claim result == @have_on_top(lines, lines.point(arm.node), arm.direction)

  first_is_over = @first_is_over[arm.node] else panic("the node has been given its levels")
  first_is_over == (lines.rank(arm) % 2 == 0)
}

// Puts an arm on top, unless its level is settled, and then settles all that's connected to it.
fn Levels.spread_from(edit self, lines: Network, start: Arm) {
  var pending: List<(Arm, Bool)> = [(start, true)]
  while pending.pop() is some((arm, is_over)) {
    if @is_settled(arm.node) { continue }
    @first_is_over[arm.node] = is_over == (lines.rank(arm) % 2 == 0)
    for direction in lines.nodes[arm.node].directions() {
      next = Arm { node: arm.node, direction }
      pending.push((lines.far_end(next), not @is_over(lines, next)))
    }
  }
}

// Settles only the motif that has this arm, with the arm on top.
pub fn Levels.of_motif(lines: Network, arm: Arm) -> Levels {
  var levels = Levels.unsettled(lines)
  levels.spread_from(lines, arm)
  levels
}

// Puts the marked arms on top. Where two of them disagree, the earlier one wins.
pub fn Levels.assign(lines: Network, symmetry: Symmetry, marked: [Arm]) -> Levels {
  var levels = Levels.unsettled(lines)
  for arm in marked { levels.spread_from(lines, arm) }

  for arm in lines.arms() {
    if levels.is_settled(arm.node) { continue }

    // A motif with no mark could be woven either way. Turned copies are woven alike.
    for eighths in symmetry.rotations() {
      node = lines.find(lines.point(arm.node).turned(eighths)) else panic("the panel is symmetric")
      levels.spread_from(lines, Arm { node, direction: geometry.turn(arm.direction, eighths) })
    }
  }

  levels
}
