// Checks a finished weave, without knowing how it was made.
import ./geometry { Point }
import ./ribbon { Level, Ribbon, Stop, has_no_crossing, interlace }

pub fn is_woven(ribbons: [Ribbon]) -> Bool {
  claim if result { interlace(ribbons) }

  stops = ribbons.flat_map(ribbon => ribbon.stops)
  overs = points_at(stops, :over) else return false
  unders = points_at(stops, :under) else return false
  overs == unders and ribbons.all(alternates)
}

fn alternates(ribbon: Ribbon) -> Bool {
  claim if result { ribbon.takes_turns() }

  stops = ribbon.stops
  var first: Level? = none, last: Level? = none
  spec var first_at = 0
  spec var last_at = 0
  for done, stop in stops {
    invariant if last is none {
      first is none and has_no_crossing(stops, 0, done)
    } else {
      0 <= first_at <= last_at < done
        and first is not none
        and stops[first_at].level == first
        and stops[last_at].level == last
        and has_no_crossing(stops, 0, first_at)
        and has_no_crossing(stops, last_at + 1, done)
    }

    invariant every b in 0..done {
      every a in 0..b {
        if stops[a].level is not none and has_no_crossing(stops, a + 1, b) {
          stops[a].level != stops[b].level
        }
      }
    }

    if stop.level is none { continue }
    if stop.level == last { return false }
    if first is none {
      first = stop.level
      spec first_at = done
    }

    last = stop.level
    spec last_at = done
  }

  not ribbon.is_closed or first is none or first != last
}

// Returns none if a point is passed twice at this level.
fn points_at(stops: [Stop], level: Level) -> Set<Point>? {
  claim if result is some(points) {
    every point: Point {
      stops.count(stop => stop.point == point and stop.level == level)
        == if points.has(point) { 1 } else { 0 }
    }
  }

  var points = Set<Point>()
  for done, stop in stops {
    invariant every point: Point {
      stops[..done].count(each => each.point == point and each.level == level)
        == if points.has(point) { 1 } else { 0 }
    }

    if stop.level == level and not points.add(stop.point) { return none }
  }

  points
}
