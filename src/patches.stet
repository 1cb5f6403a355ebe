// Divides the panel into patches, and tells how they join up.
import graph
import ./geometry { Point, Segment }
import ./network { Arm, NodeId }
import ./pieces { Regions }
import ./ribbon { Ribbon }
import ./shape { Shape }
import ./too_wide { TooWide }

type ByArm<T> = SideTable<NodeId, [T; 8]>

// The panel, divided along its center lines, its borders and its straps' outlines all at once. So
// each patch lies in just one of the uncut pieces, and is either bare or wholly covered. The open
// ground is the last patch.
pub type Patches { regions: Regions, on_left: ByArm<Size> }

pub fn Patches.of(lines: [Segment]) -> Patches {
  proved require every line in lines { line.is_within_limit() }

  regions = Regions.of(lines)
  var on_left = ByArm<Size>.filled(regions.lines.nodes, [0; 8])
  for index, walk in regions.walks {
    patch = regions.piece_beside[index] else regions.pieces.size
    for arm in walk.arms { on_left[arm.node][arm.direction] = patch }
  }

  Patches { regions, on_left }
}

pub fn Patches.open_ground(self) -> Size { @regions.pieces.size }

pub fn Patches.shape(self, patch: Size) -> Shape { @regions.pieces[patch] }

pub fn Patches.edge(self, arm: Arm) -> Segment { @regions.lines.edge(arm) }

fn Patches.left_of(self, arm: Arm) -> Size { @on_left[arm.node][arm.direction] }

fn Patches.right_of(self, arm: Arm) -> Size { @left_of(@regions.lines.far_end(arm)) }

pub fn Patches.arms_along(self, lines: [Segment]) -> List<Arm> {
  lines.flat_map(line => @regions.lines.arms_along(line))
}

// Flags the edges of these arms, from both ends.
fn Patches.flagged(self, arms: [Arm]) -> ByArm<Bool> {
  var flags = ByArm<Bool>.filled(@regions.lines.nodes, [false; 8])
  for arm in arms {
    for end in [arm, @regions.lines.far_end(arm)] { flags[end.node][end.direction] = true }
  }

  flags
}

// Gives each patch a number, which it shares with those that it would join if these edges were
// gone.
pub fn Patches.joined_across(self, arms: [Arm]) -> List<Size> {
  var groups = graph.UnionFind.new()
  for arm in arms { _ = groups.union(@left_of(arm), @right_of(arm)) }
  groups.labels(@open_ground() + 1)
}

// Says of each patch whether it's in a strap. The straps' outlines are known not to cross, but one
// strap may still lie wholly inside another, and then this fails with TooWide.
pub fn Patches.covered_by(self, outlines: [Arm]) -> List<Bool> {
  is_outline = @flagged(outlines)
  groups =
    @joined_across(@regions.lines.arms().filter(arm => not is_outline[arm.node][arm.direction]))
  in_strap = Set.of(outlines.map(arm => groups[@left_of(arm)]))
  is_covered = groups.map(group => in_strap.has(group))
  followed = Set.of(outlines)
  for arm in outlines {
    if is_covered[@right_of(arm)] and not followed.has(@regions.lines.far_end(arm)) {
      fail TooWide { trouble: :bands_touch, point: @regions.lines.point(arm.node) }
    }
  }

  is_covered
}

// A patch that's in this uncut piece. A slit's tip needn't be a node, since a strap's side may
// carry on from it, but every other corner is.
pub fn Patches.one_in(self, piece: Shape) -> Size {
  for side in piece.sides() {
    node = @regions.lines.find(side.from) else continue
    return @left_of(Arm { node, direction: side.direction() })
  }

  panic("a piece has corners besides its slits' tips")
}

// The next arm on the way around an uncut piece.
fn Patches.next_around(self, arm: Arm, is_new: ByArm<Bool>) -> Arm {
  var next = @regions.lines.next_on_walk(arm)
  while is_new[next.node][next.direction] {
    next = @regions.lines.next_on_walk(@regions.lines.far_end(next))
  }

  next
}

// Bands keep clear of each other, so a piece is parted only where one reaches a border. That's
// where the way around the piece passes from one of its parts to another without following a
// ribbon.
pub fn Patches.find_parting(self, parts: Set<Size>, new_edges: [Arm], ribbons: [Ribbon]) -> Point {
  is_new = @flagged(new_edges)
  is_ribbon = @flagged(@arms_along(ribbons.flat_map(ribbon => geometry.joined(ribbon.course()))))
  for start in @regions.lines.arms() {
    if is_new[start.node][start.direction] or not parts.has(@left_of(start)) { continue }
    var arm = @next_around(start, is_new)
    while not parts.has(@left_of(arm)) and not is_ribbon[arm.node][arm.direction] {
      arm = @next_around(arm, is_new)
    }

    if parts.has(@left_of(arm)) and @left_of(arm) != @left_of(start) {
      return @regions.lines.point(arm.node)
    }
  }

  panic("a band parts a piece at a border")
}
