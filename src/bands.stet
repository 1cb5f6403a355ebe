// Gives the ribbons a width, and outlines each strap as it's cut.
import ./exact { Surd }
import ./geometry { Point, Segment }
import ./joints { Joint, Side }
import ./shape { Ring, Shape }
import ./straps { Course }
import ./weave { Ribbon }

pub table Trouble | reason: Str {
  edge_shrinks    | "an edge of a band would shrink to nothing"
}

// Why the ribbons can't have their width, and a point near the trouble.
pub data TooWide { trouble: Trouble, point: Point }

type Joints = Map<Point, Joint>

fn find_joints(ribbons: [Ribbon], width: Surd) -> Joints {
  var found = Joints()
  for ribbon in ribbons {
    for index, edge in geometry.joined(ribbon.course()) {
      ends = [
        (ribbon.stops[index], edge.direction()),
        (ribbon.stops[(index + 1) % ribbon.stops.size], geometry.opposite(edge.direction())),
      ]

      for (stop, arm) in ends {
        edit joint =
          found.get_or_insert(stop.point, Joint { point: stop.point, half_width: width.half() })
        if stop.level == :under { joint.under.push(arm) } else { joint.top.push(arm) }
      }
    }
  }

  found
}

// The corners along the right of some points of a ribbon. So the strap is on their left.
fn right_edge(joints: Joints, points: [Point]) -> List<Point> {
  var corners = List<Point>()
  for edge in geometry.joined(points) {
    (from, to) = (joints[edge.from], joints[edge.to])
    (ahead, back) = (edge.direction(), geometry.opposite(edge.direction()))
    if not from.edge_start(ahead, :right).plus(to.edge_start(back, :left)).is_below(edge.length()) {
      fail TooWide { trouble: :edge_shrinks, point: edge.middle() }
    }

    corners += from.corners(ahead, :right).reversed()
    corners += to.corners(back, :left)
  }

  corners
}

// A loop has a ring on each side. Any other strap has one, which goes out and comes back.
fn rings_around(joints: Joints, course: Course) -> List<List<Point>> {
  out = right_edge(joints, course.points)
  back = right_edge(joints, course.points.reversed())
  if course.is_loop { [out, back] } else { [out + back] }
}

// Leaves out repeats, and the points that the outline goes straight through.
fn true_corners(points: [Point]) -> Ring {
  var path = shape.closed(points)
  path.dedup()
  sides = geometry.joined(path)
  var ring = Ring()
  for index, side in sides {
    before = sides[(index - 1).floor_mod(sides.size)]
    if side.direction() != before.direction() { ring.push(side.from) }
  }

  ring
}

fn tile_within(rings: [List<Point>]) -> Shape {
  parts = rings.map(ring => Shape { outline: true_corners(ring), holes: [] })
  [first, second] = parts else return parts[0]
  (outer, inner) = if first.area().is_below(second.area()) {
    (second, first)
  } else {
    (first, second)
  }

  Shape { outline: outer.outline, holes: [inner.outline] }
}

// Returns each strap where it lies in the panel, or fails with TooWide.
pub fn cut_straps(ribbons: [Ribbon], width: Surd) -> List<Shape> {
  joints = find_joints(ribbons, width)
  ribbons.flat_map(straps.courses).map(course => tile_within(rings_around(joints, course)))
}
