// Gives the ribbons a width, and outlines each strap as it's cut.
import ./exact { Surd }
import ./geometry { Point, Segment }
import ./joints { Joints, find_joints }
import ./meetings { Finder }
import ./ribbon { Ribbon }
import ./shape { Ring, Shape }
import ./straps { PlacedStrap }
import ./too_wide { TooWide }
import ./tracks { Tracks }

// A point of a strap's outline, and the end, bend or crossing that it belongs to.
data Corner { point: Point, joint: Point }

// The corners along the right of some points of a ribbon. So the strap is on their left.
fn right_edge(joints: Joints, points: [Point]) -> List<Corner> {
  var corners = List<Corner>()
  for edge in geometry.joined(points) {
    (from, to) = (joints[edge.from], joints[edge.to])
    (ahead, back) = (edge.direction(), geometry.opposite(edge.direction()))
    if not from.edge_start(ahead, :right).plus(to.edge_start(back, :left)).is_below(edge.length()) {
      fail TooWide { trouble: :edge_shrinks, point: edge.middle() }
    }

    for point in from.corners(ahead, :right).reversed() {
      corners.push(Corner { point, joint: from.point })
    }

    for point in to.corners(back, :left) { corners.push(Corner { point, joint: to.point }) }
  }

  corners
}

// A loop has a ring on each side. Any other strap has one, which goes out and comes back.
fn rings_around(joints: Joints, strap: PlacedStrap) -> List<List<Corner>> {
  out = right_edge(joints, strap.points)
  back = right_edge(joints, strap.points.reversed())
  if strap.is_loop { [out, back] } else { [out + back] }
}

// A side of an outline, and the joints that its two ends belong to.
data Cut { segment: Segment, joints: (Point, Point) }
  where segment.from.can_end_line() and segment.to.can_end_line()

fn cuts_around(ring: [Corner]) -> List<Cut> {
  var cuts = List<Cut>()
  for index, from in ring {
    to = ring[(index + 1) % ring.size]
    if from.point == to.point { continue }
    segment = Segment { from: from.point, to: to.point }
    cuts.push(Cut { segment, joints: (from.joint, to.joint) })
  }

  cuts
}

// Outlines may meet only as a joint lays them out. So each corner belongs to just one joint, and a
// side meets others only at the corners of its own joints.
fn refuse_touching(rings: [List<Corner>]) {
  var joint_at = Map<Point, Point>()
  for ring in rings {
    for corner in ring {
      if joint_at.get_or_insert(corner.point, corner.joint) != corner.joint {
        fail TooWide { trouble: :bands_touch, point: corner.point }
      }
    }
  }

  cuts = rings.flat_map(cuts_around)
  finder = Finder.of(cuts.map(cut => cut.segment))
  for cut in cuts {
    for point in finder.points_on(cut.segment) {
      joint = joint_at.get(point)
      if joint != cut.joints.0 and joint != cut.joints.1 {
        fail TooWide { trouble: :bands_touch, point }
      }
    }
  }
}

// Leaves out repeats, and the points that the outline goes straight through.
fn true_corners(corners: [Corner]) -> Ring {
  sides = cuts_around(corners).map(cut => cut.segment)
  var ring = Ring()
  for index, side in sides {
    before = sides[(index - 1).floor_mod(sides.size)]
    if side.direction() != before.direction() { ring.push(side.from) }
  }

  ring
}

fn tile_within(rings: [List<Corner>]) -> Shape {
  parts = rings.map(ring => Shape { outline: true_corners(ring), holes: [] })
  [first, second] = parts else return parts[0]
  (outer, inner) = if first.area().is_below(second.area()) {
    (second, first)
  } else {
    (first, second)
  }

  Shape { outline: outer.outline, holes: [inner.outline] }
}

fn flush_cuts_at(joints: Joints) -> List<Segment> {
  var cuts = List<Segment>()
  for from, joint in joints {
    if joint.borders.is_empty() { continue }
    for to in joint.flush_tips() { cuts.push(Segment { from, to }) }
  }

  cuts
}

// Each strap where it lies in the panel, and each flush cut from its joint to its tip.
pub data Bands { straps: List<Shape>, flush_cuts: List<Segment> }

// Fails with TooWide. It doesn't notice a strap that's wholly inside another, which shows once
// they're laid.
pub fn Bands.of(ribbons: [Ribbon], width: Surd, borders: Tracks) -> Bands {
  joints = find_joints(ribbons, width, borders)
  outlines = ribbons.flat_map(straps.in_place).map(strap => rings_around(joints, strap))

  // This is the joints' last use, so their memory is free for the larger steps that follow.
  flush_cuts = flush_cuts_at(joints)
  refuse_touching(outlines.flat_map(rings => rings))
  Bands { straps: outlines.map(tile_within), flush_cuts }
}
