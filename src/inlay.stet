// Lays the straps on the panel, and finds what they leave of each piece.
import graph
import ./bands
import ./design { Design }
import ./edging
import ./exact { Surd }
import ./geometry { Point, Segment }
import ./joints { find_joints }
import ./network { Arm, NodeId }
import ./pieces { Regions }
import ./shape { Shape }
import ./tracks
import ./too_wide { TooWide }
import ./weave { Ribbon }

// Every tile as it's cut, where it lies in the panel.
pub data Inlay { straps: List<Shape>, pieces: List<Shape> }

type ByArm<T> = SideTable<NodeId, [T; 8]>

// The panel, divided along its center lines, its borders and its straps' outlines all at once. So
// each patch lies in just one of the uncut pieces, and is either bare or wholly covered. The open
// ground is the last patch.
type Patches { regions: Regions, on_left: ByArm<Size> }

fn Patches.of(lines: [Segment]) -> Patches {
  proved require every line in lines { line.is_within_limit() }

  regions = Regions.of(lines)
  var on_left = ByArm<Size>.filled(regions.lines.nodes, [0; 8])
  for index, walk in regions.walks {
    patch = regions.piece_beside[index] else regions.pieces.size
    for arm in walk.arms { on_left[arm.node][arm.direction] = patch }
  }

  Patches { regions, on_left }
}

fn Patches.open_ground(self) -> Size { @regions.pieces.size }

fn Patches.left_of(self, arm: Arm) -> Size { @on_left[arm.node][arm.direction] }

fn Patches.right_of(self, arm: Arm) -> Size { @left_of(@regions.lines.far_end(arm)) }

fn Patches.arms_along(self, lines: [Segment]) -> List<Arm> {
  lines.flat_map(line => @regions.lines.arms_along(line))
}

// Marks the edges of these arms, from both ends.
fn Patches.marked(self, arms: [Arm]) -> ByArm<Bool> {
  var marks = ByArm<Bool>.filled(@regions.lines.nodes, [false; 8])
  for arm in arms {
    for end in [arm, @regions.lines.far_end(arm)] { marks[end.node][end.direction] = true }
  }

  marks
}

// Gives each patch a number, which it shares with those that it would join if these edges were
// gone.
fn Patches.joined_across(self, arms: [Arm]) -> List<Size> {
  var groups = graph.UnionFind.new()
  for arm in arms { _ = groups.union(@left_of(arm), @right_of(arm)) }
  groups.labels(@open_ground() + 1)
}

// Says of each patch whether it's in a strap. The straps' outlines are known not to cross, but one
// strap may still lie wholly inside another.
fn Patches.covered_by(self, outlines: [Arm]) -> List<Bool> {
  is_outline = @marked(outlines)
  groups =
    @joined_across(@regions.lines.arms().filter(arm => not is_outline[arm.node][arm.direction]))
  in_strap = Set.of(outlines.map(arm => groups[@left_of(arm)]))
  is_covered = groups.map(group => in_strap.has(group))
  followed = Set.of(outlines)
  for arm in outlines {
    if is_covered[@right_of(arm)] and not followed.has(@regions.lines.far_end(arm)) {
      fail TooWide { trouble: :bands_touch, point: @regions.lines.point(arm.node) }
    }
  }

  is_covered
}

// A patch that's in this uncut piece. A slit's tip needn't be a node, since a strap's side may
// carry on from it, but every other corner is.
fn Patches.one_in(self, piece: Shape) -> Size {
  for side in piece.sides() {
    node = @regions.lines.find(side.from) else continue
    return @left_of(Arm { node, direction: side.direction() })
  }

  panic("a piece has corners besides its slits' tips")
}

// The next arm on the way around an uncut piece.
fn Patches.next_around(self, arm: Arm, is_new: ByArm<Bool>) -> Arm {
  var next = @regions.lines.next_on_walk(arm)
  while is_new[next.node][next.direction] {
    next = @regions.lines.next_on_walk(@regions.lines.far_end(next))
  }

  next
}

// Bands keep clear of each other, so a piece is parted only where one reaches a border. That's
// where the way around the piece passes from one of its parts to another without following a
// ribbon.
fn Patches.find_parting(self, parts: Set<Size>, new_edges: [Arm], ribbons: [Ribbon]) -> Point {
  is_new = @marked(new_edges)
  is_ribbon = @marked(@arms_along(ribbons.flat_map(ribbon => geometry.joined(ribbon.course()))))
  for start in @regions.lines.arms() {
    if is_new[start.node][start.direction] or not parts.has(@left_of(start)) { continue }
    var arm = @next_around(start, is_new)
    while not parts.has(@left_of(arm)) and not is_ribbon[arm.node][arm.direction] {
      arm = @next_around(arm, is_new)
    }

    if parts.has(@left_of(arm)) and @left_of(arm) != @left_of(start) {
      return @regions.lines.point(arm.node)
    }
  }

  panic("a band parts a piece at a border")
}

// `ribbons` is the design's weave. Fails with TooWide.
pub fn Inlay.of(design: Design, ribbons: [Ribbon], width: Surd) -> Inlay {
  borders = tracks.drawn_tracks(design.panel_lines(:border))
  joints = find_joints(ribbons, width, borders)
  straps = bands.cut_straps(ribbons, joints)
  sides = straps.flat_map(sides_of)
  lines = design.panel_lines(:ribbon) + design.panel_lines(:border)
  patches = Patches.of(lines + sides)
  outlines = patches.arms_along(sides)
  is_covered = patches.covered_by(outlines)

  // Without the edges that the straps add, the patches join up into the uncut pieces.
  new_edges =
    outlines.filter(arm => not tracks.is_covered(patches.regions.lines.edge(arm), borders))
  groups = patches.joined_across(new_edges)
  var bare = Map<Size, List<Size>>()
  for patch, group in groups {
    if not is_covered[patch] { bare.get_or_insert(group, []).push(patch) }
  }

  var cut = List<Shape>()
  for piece in pieces.enclosed_by(lines) {
    parts = bare.get(groups[patches.one_in(piece)])
      else fail TooWide { trouble: :piece_vanishes, point: piece.outline[0] }
    if parts.size > 1 {
      point = patches.find_parting(Set.of(parts), new_edges, ribbons)
      fail TooWide { trouble: :piece_comes_apart, point }
    }

    cut.push(patches.regions.pieces[parts[0]])
  }

  outside = bare[groups[patches.open_ground()]]
  if outside.size > 1 {
    point = patches.find_parting(Set.of(outside), new_edges, ribbons)
    fail TooWide { trouble: :piece_closed_off, point }
  }

  edging.refuse_near_misses(design, width, borders)
  edging.refuse_overhangs(joints, borders)
  Inlay { straps: straps.map(pieces.as_if_alone), pieces: cut.map(pieces.as_if_alone) }
}

fn sides_of(strap: Shape) -> List<Segment> {
  claim every side in result { side.is_within_limit() }

  sides = strap.sides()
  if not sides.all(side => side.from.can_end_line() and side.to.can_end_line()) {
    panic("a band's corners are within the limit")
  }

  sides
}
