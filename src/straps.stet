// Cuts ribbons into the lengths that show, from one under or end to the next.
import ./geometry { Point }
import ./shape
import ./weave { Ribbon, Stop }

// A strap's ends and bends, in its standard position, so that equal straps are the same tile.
// A loop is a closed ribbon that never goes under. Its first point is also its last.
pub data Strap { points: List<Point>, is_loop: Bool }

// Leaves out the crossings that a strap goes straight over.
fn ends_and_bends(stops: [Stop]) -> List<Point> {
  legs = geometry.joined(stops.map(stop => stop.point))
  var points: List<Point> = [stops[0].point]
  for index, leg in legs {
    if legs.get(index + 1) is some(next) and next.direction() == leg.direction() { continue }
    points.push(leg.to)
  }

  points
}

fn cut_at_unders(stops: [Stop]) -> List<Strap> {
  var straps = List<Strap>(), start = 0
  for end in 1..stops.size {
    if stops[end].level != :under and end < stops.size - 1 { continue }
    points = shape.standard_strap(ends_and_bends(stops[start..end + 1]))
    straps.push(Strap { points, is_loop: false })
    start = end
  }

  straps
}

pub fn cut(ribbon: Ribbon) -> List<Strap> {
  stops = ribbon.stops
  if not ribbon.is_closed { return cut_at_unders(stops) }
  if stops.find_where(stop => stop.level == :under) is some(first) {
    return cut_at_unders(stops[first..] + stops[..first + 1])
  }

  ring = shape.standard_loop(stops.map(stop => stop.point))
  [Strap { points: shape.closed(ring), is_loop: true }]
}
