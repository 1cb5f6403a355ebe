// Refuses a panel whose ribbons can't alternate, however they're marked.
import ./geometry { Direction, Point }
import ./network { Arm, Network, NodeId }
import ./symmetry { Symmetry }

pub type Fault =
  | arm_count                 // The junction is neither an end, a bend nor a crossing of two.
  | unpaired_end(end: Point)  // A ribbon leaves it, and is one of an odd number to stop in a piece.
  | marks_disagree(line_number: Int, earlier_line: Int)
  | mark_against_itself(line_number: Int)
  | mark_against_its_turn(line_number: Int)

// Where a design can't be woven. It's the copy of that place that's in or nearest to the wedge, or
// else a crossing where a marked ribbon would be under.
pub data BadJunction { point: Point, directions: List<Direction>, fault: Fault }

pub spec fn BadJunction.is_real(self, lines: Network) -> Bool {
  arms = lines.arm_count(@point)
  @directions.size == arms and match @fault {
    :arm_count => arms == 3 or arms > 4
    :unpaired_end(end) => arms == 4 and lines.arm_count(end) == 1
    :marks_disagree(_, _) | :mark_against_itself(_) | :mark_against_its_turn(_) => arms == 4
  }
}

pub fn BadJunction.at(lines: Network, node: NodeId, fault: Fault) -> BadJunction {
  BadJunction { point: lines.point(node), directions: lines.nodes[node].directions(), fault }
}

pub fn refuse_odd_junctions(lines: Network, symmetry: Symmetry) {
  claim if fails junction { junction.is_real(lines) }

  for id: NodeId, node in lines.nodes {
    if lines.count_arms(id) is 3 | 5..=8 and symmetry.is_in_wedge(node.point) {
      fail BadJunction.at(lines, id, :arm_count)
    }
  }
}

// Around a piece of an alternating weave, either every side starts over and ends under, or every
// side does the reverse. A ribbon that stops inside the piece switches from one to the other. So a
// weave exists exactly when each piece has an even number of those.
pub fn refuse_unpaired_ends(lines: Network, symmetry: Symmetry) {
  claim if fails junction { junction.is_real(lines) }

  for walk in lines.walks() {
    ends = walk.arms.filter(arm => lines.count_arms(arm.node) == 1)
    if ends.size % 2 == 0 or not walk.encloses() { continue }
    end = ends.first_where(arm => symmetry.is_in_wedge(lines.point(arm.node))) else continue

    var arm: Arm = end
    while lines.count_arms(arm.node) != 4 {
      arm = lines.next_on_ribbon(arm)
        else panic("a ribbon that ends in a piece has crossed into it")
    }

    fail BadJunction.at(lines, arm.node, :unpaired_end(lines.point(end.node)))
  }
}
