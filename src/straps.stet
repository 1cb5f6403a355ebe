// Cuts ribbons into the lengths that show, from one under or end to the next.
import ./geometry { Point }
import ./ribbon { Ribbon, Stop }
import ./shape

// A strap's ends and bends, in its standard position, so that equal straps are the same tile.
// A loop is a closed ribbon that never goes under. Its first point is also its last.
pub data Strap { points: List<Point>, is_loop: Bool }

// All of a strap's stops, where they lie in the panel. A loop's first point is also its last.
pub data PlacedStrap { points: List<Point>, is_loop: Bool }

// Leaves out the crossings that a strap goes straight over.
fn ends_and_bends(stops: [Point]) -> List<Point> {
  legs = geometry.joined(stops)
  var points: List<Point> = [stops[0]]
  for index, leg in legs {
    if legs.get(index + 1) is some(next) and next.direction() == leg.direction() { continue }
    points.push(leg.to)
  }

  points
}

fn cut_at_unders(stops: [Stop]) -> List<PlacedStrap> {
  var found = List<PlacedStrap>(), start = 0
  for end in 1..stops.size {
    if stops[end].level != :under and end < stops.size - 1 { continue }
    found.push(PlacedStrap {
      points: stops[start..end + 1].map(stop => stop.point),
      is_loop: false,
    })

    start = end
  }

  found
}

pub fn in_place(ribbon: Ribbon) -> List<PlacedStrap> {
  stops = ribbon.stops
  if not ribbon.is_closed { return cut_at_unders(stops) }
  if stops.find_where(stop => stop.level == :under) is some(first) {
    return cut_at_unders(stops[first..] + stops[..first + 1])
  }

  [PlacedStrap { points: ribbon.course(), is_loop: true }]
}

fn PlacedStrap.standard(self) -> Strap {
  points = if @is_loop {
    shape.closed(shape.standard_loop(@points[..@points.size - 1]))
  } else {
    shape.standard_strap(ends_and_bends(@points))
  }

  Strap { points, is_loop: @is_loop }
}

pub fn cut(ribbon: Ribbon) -> List<Strap> { in_place(ribbon).map(strap => strap.standard()) }
