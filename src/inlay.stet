// Lays the straps on the panel, and finds what they leave of each piece.
import graph
import ./bands { TooWide }
import ./design { Design }
import ./exact { Surd }
import ./geometry { Point, Segment }
import ./network { Arm, NodeId }
import ./pieces { Regions }
import ./shape { Shape }
import ./weave { Ribbon }

// Every tile as it's cut, where it lies in the panel.
pub data Inlay { straps: List<Shape>, pieces: List<Shape> }

type ByArm<T> = SideTable<NodeId, [T; 8]>

// The panel, divided along its center lines, its borders and its straps' outlines all at once. So
// each patch lies in just one of the uncut pieces, and is either bare or wholly covered. The open
// ground is the last patch.
type Patches { regions: Regions, on_left: ByArm<Size> }

fn Patches.of(lines: [Segment]) -> Patches {
  proved require every line in lines { line.is_within_limit() }

  regions = Regions.of(lines)
  var on_left = ByArm<Size>.filled(regions.lines.nodes, [0; 8])
  for index, walk in regions.walks {
    patch = regions.piece_beside[index] else regions.pieces.size
    for arm in walk.arms { on_left[arm.node][arm.direction] = patch }
  }

  Patches { regions, on_left }
}

fn Patches.open_ground(self) -> Size { @regions.pieces.size }

fn Patches.left_of(self, arm: Arm) -> Size { @on_left[arm.node][arm.direction] }

fn Patches.arms_along(self, lines: [Segment]) -> List<Arm> {
  lines.flat_map(line => @regions.lines.arms_along(line))
}

// Marks the edges of these lines, from both ends.
fn Patches.marked(self, lines: [Segment]) -> ByArm<Bool> {
  var marks = ByArm<Bool>.filled(@regions.lines.nodes, [false; 8])
  for arm in @arms_along(lines) {
    for end in [arm, @regions.lines.far_end(arm)] { marks[end.node][end.direction] = true }
  }

  marks
}

// Gives each patch a number, which it shares with those that none of these lines part it from.
fn Patches.grouped_by(self, walls: [Segment]) -> List<Size> {
  is_wall = @marked(walls)
  var groups = graph.UnionFind.new()
  for arm in @regions.lines.arms() {
    if is_wall[arm.node][arm.direction] { continue }
    _ = groups.union(@left_of(arm), @left_of(@regions.lines.far_end(arm)))
  }

  groups.labels(@open_ground() + 1)
}

// Says of each patch whether it's in a strap. The straps' sides are known not to cross, but one
// strap may still lie wholly inside another.
fn Patches.covered_by(self, sides: [Segment]) -> List<Bool> {
  groups = @grouped_by(sides)
  arms = @arms_along(sides)
  in_strap = Set.of(arms.map(arm => groups[@left_of(arm)]))
  is_covered = groups.map(group => in_strap.has(group))
  outlines = Set.of(arms)
  for arm in arms {
    across = @regions.lines.far_end(arm)
    if is_covered[@left_of(across)] and not outlines.has(across) {
      fail TooWide { trouble: :bands_touch, point: @regions.lines.point(arm.node) }
    }
  }

  is_covered
}

// Bands keep clear of each other, so a piece is parted only where one reaches a border. That's
// where the way around the piece passes from one bare patch to another without following a ribbon.
fn Patches.find_parting(
  self,
  around: [List<Segment>],
  ribbons: [Ribbon],
  is_covered: [Bool],
) -> Point {
  is_ribbon = @marked(ribbons.flat_map(ribbon => geometry.joined(ribbon.course())))
  for ring in around {
    var last: Size? = none
    for arm in @arms_along(ring + ring) {
      patch = @left_of(arm)
      if is_ribbon[arm.node][arm.direction] { last = none }
      if is_covered[patch] { continue }
      if last is some(other) and other != patch { return @regions.lines.point(arm.node) }
      last = patch
    }
  }

  panic("a band parts a piece at a border")
}

// `ribbons` is the design's weave. Fails with TooWide.
pub fn Inlay.of(design: Design, ribbons: [Ribbon], width: Surd) -> Inlay {
  borders = design.panel_lines(:border)
  straps = bands.cut_straps(ribbons, width, borders)
  sides = straps.flat_map(sides_of)
  lines = design.panel_lines(:ribbon) + borders
  patches = Patches.of(lines + sides)
  is_covered = patches.covered_by(sides)

  // The bare patches of each uncut piece, and of the open ground.
  uncut = Regions.of(lines)
  groups = patches.grouped_by(uncut.lines.arms().map(arm => uncut.lines.edge(arm)))
  var bare = Map<Size, List<Size>>()
  for patch, group in groups {
    edit parts = bare.get_or_insert(group, [])
    if not is_covered[patch] { parts.push(patch) }
  }

  var cut = List<Shape>()
  for index, piece in uncut.pieces {
    first_side = Segment { from: piece.outline[0], to: piece.outline[1] }
    parts = bare[groups[patches.left_of(patches.arms_along([first_side])[0])]]
    if parts.is_empty() {
      fail TooWide { trouble: :piece_vanishes, point: first_side.from }
    }

    if parts.size > 1 {
      point = patches.find_parting(uncut.edges_around(index), ribbons, is_covered)
      fail TooWide { trouble: :piece_comes_apart, point }
    }

    cut.push(patches.regions.pieces[parts[0]])
  }

  if bare[groups[patches.open_ground()]].size > 1 {
    point = patches.find_parting(uncut.edges_around(none), ribbons, is_covered)
    fail TooWide { trouble: :piece_closed_off, point }
  }

  Inlay { straps: straps.map(pieces.as_if_alone), pieces: cut.map(pieces.as_if_alone) }
}

fn sides_of(strap: Shape) -> List<Segment> {
  claim every side in result { side.is_within_limit() }

  sides = strap.sides()
  if not sides.all(side => side.from.can_end_line() and side.to.can_end_line()) {
    panic("a band's corners are within the limit")
  }

  sides
}
