// Gives the ribbons a width, and outlines each strap as it's cut.
import ./exact { Surd }
import ./geometry { Point, Segment }
import ./joints { Joint, Side }
import ./shape { Ring, Shape }
import ./straps { Course }
import ./tracks
import ./weave { Ribbon }

pub table Trouble   | reason: Str {
  edge_shrinks      | "an edge of a band would shrink to nothing"
  bands_touch       | "bands would overlap or touch away from a crossing"
  piece_vanishes    | "a piece would vanish"
  piece_comes_apart | "a piece would come apart"
  piece_closed_off  | "a new piece would be closed off"
  near_miss         | "a loose end nearly meets a border"
  cut_overhangs     | "a border would turn away or stop before a flush cut ends"
}

// Why the ribbons can't have their width, and a point near the trouble.
pub data TooWide { trouble: Trouble, point: Point }

pub type Joints = Map<Point, Joint>

pub fn find_joints(ribbons: [Ribbon], width: Surd, borders: [Segment]) -> Joints {
  proved require every line in borders { line.is_within_limit() }

  var found = Joints()
  for ribbon in ribbons {
    for index, edge in geometry.joined(ribbon.course()) {
      ends = [
        (ribbon.stops[index], edge.direction()),
        (ribbon.stops[(index + 1) % ribbon.stops.size], geometry.opposite(edge.direction())),
      ]

      for (stop, arm) in ends {
        edit joint =
          found.get_or_insert(stop.point, Joint { point: stop.point, half_width: width.half() })
        if stop.level == :under { joint.under.push(arm) } else { joint.top.push(arm) }
      }
    }
  }

  by_axis = tracks.drawn_tracks(borders)
  for point, edit joint in found { joint.borders = tracks.directions_from(point, by_axis) }

  found
}

// A point of a strap's outline, and the end, bend or crossing that it belongs to.
data Corner { point: Point, joint: Point }

// The corners along the right of some points of a ribbon. So the strap is on their left.
fn right_edge(joints: Joints, points: [Point]) -> List<Corner> {
  var corners = List<Corner>()
  for edge in geometry.joined(points) {
    (from, to) = (joints[edge.from], joints[edge.to])
    (ahead, back) = (edge.direction(), geometry.opposite(edge.direction()))
    if not from.edge_start(ahead, :right).plus(to.edge_start(back, :left)).is_below(edge.length()) {
      fail TooWide { trouble: :edge_shrinks, point: edge.middle() }
    }

    for point in from.corners(ahead, :right).reversed() {
      corners.push(Corner { point, joint: from.point })
    }

    for point in to.corners(back, :left) { corners.push(Corner { point, joint: to.point }) }
  }

  corners
}

// A loop has a ring on each side. Any other strap has one, which goes out and comes back.
fn rings_around(joints: Joints, course: Course) -> List<List<Corner>> {
  out = right_edge(joints, course.points)
  back = right_edge(joints, course.points.reversed())
  if course.is_loop { [out, back] } else { [out + back] }
}

// A side of an outline, and the joints that its two ends belong to.
data Cut { segment: Segment, joints: (Point, Point) }
  where segment.from.can_end_line() and segment.to.can_end_line()

fn cuts_around(ring: [Corner]) -> List<Cut> {
  var cuts = List<Cut>()
  for index, from in ring {
    to = ring[(index + 1) % ring.size]
    if from.point == to.point { continue }
    segment = Segment { from: from.point, to: to.point }
    cuts.push(Cut { segment, joints: (from.joint, to.joint) })
  }

  cuts
}

// Outlines may meet only as a joint lays them out. So each corner belongs to just one joint, and a
// side meets others only at the corners of its own joints.
fn refuse_touching(rings: [List<Corner>]) {
  var joint_at = Map<Point, Point>()
  for ring in rings {
    for corner in ring {
      if joint_at.get_or_insert(corner.point, corner.joint) != corner.joint {
        fail TooWide { trouble: :bands_touch, point: corner.point }
      }
    }
  }

  cuts = rings.flat_map(cuts_around)
  layout = tracks.Layout.of(cuts.map(cut => cut.segment))
  for cut in cuts {
    for point in tracks.stops_on(cut.segment, layout) {
      joint = joint_at.get(point)
      if joint != cut.joints.0 and joint != cut.joints.1 {
        fail TooWide { trouble: :bands_touch, point }
      }
    }
  }
}

// Leaves out repeats, and the points that the outline goes straight through.
fn true_corners(corners: [Corner]) -> Ring {
  sides = cuts_around(corners).map(cut => cut.segment)
  var ring = Ring()
  for index, side in sides {
    before = sides[(index - 1).floor_mod(sides.size)]
    if side.direction() != before.direction() { ring.push(side.from) }
  }

  ring
}

fn tile_within(rings: [List<Corner>]) -> Shape {
  parts = rings.map(ring => Shape { outline: true_corners(ring), holes: [] })
  [first, second] = parts else return parts[0]
  (outer, inner) = if first.area().is_below(second.area()) {
    (second, first)
  } else {
    (first, second)
  }

  Shape { outline: outer.outline, holes: [inner.outline] }
}

// Returns each strap where it lies in the panel, or fails with TooWide. It doesn't notice a strap
// that's wholly inside another, which shows once they're laid.
pub fn cut_straps(ribbons: [Ribbon], width: Surd, borders: [Segment]) -> List<Shape> {
  proved require every line in borders { line.is_within_limit() }

  joints = find_joints(ribbons, width, borders)
  outlines = ribbons.flat_map(straps.courses).map(course => rings_around(joints, course))
  refuse_touching(outlines.flat_map(rings => rings))
  outlines.map(tile_within)
}
