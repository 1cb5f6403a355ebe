// The terms in which claims describe woven ribbons.
part of ribbon

pub spec fn points_of(stops: [Stop], is_closed: Bool) -> [Point] {
  points = stops.map(stop => stop.point)
  if is_closed and points.size > 0 { points + [points[0]] } else { points }
}

// Whether the link joins two stops that come one after the other, in either order.
pub spec fn has_link(points: [Point], link: Link) -> Bool {
  any at in 1..points.size {
    (points[at - 1] == link.from and points[at] == link.to)
      or (points[at - 1] == link.to and points[at] == link.from)
  }
}

pub spec fn Ribbon.runs_along(self, link: Link) -> Bool {
  opaque
  has_link(points_of(@stops, @is_closed), link)
}

pub spec fn are_neighbors(lines: Network, from: Point, to: Point) -> Bool {
  any direction: Direction { lines.links(Link { from, direction, to }) }
}

// The ribbon keeps to the lines, and is over or under just where four arms meet.
pub spec fn Ribbon.keeps_to(self, lines: Network) -> Bool {
  points = points_of(@stops, @is_closed)
  (every at in 1..points.size { are_neighbors(lines, points[at - 1], points[at]) })
    and every stop in @stops {
      (stop.level is not none) == (lines.arm_count(stop.point) == 4)
    }
}

// The ribbons are just the lines: they keep to them, and leave no edge out.
pub spec fn trace_lines(ribbons: [Ribbon], lines: Network) -> Bool {
  (every ribbon in ribbons { ribbon.keeps_to(lines) }) and every link: Link {
    if lines.links(link) {
      any ribbon in ribbons { ribbon.runs_along(link) }
    }
  }
}

pub spec fn has_no_crossing(stops: [Stop], from: Int, to: Int) -> Bool {
  every at, stop in stops {
    if from <= at < to { stop.level is none }
  }
}

// Each crossing differs from the next, which for a closed ribbon's last crossing is its first.
pub spec fn Ribbon.takes_turns(self) -> Bool {
  every a, first in @stops {
    every b, second in @stops {
      is_next = a < b and has_no_crossing(@stops, a + 1, b)
      is_next_around =
        @is_closed and has_no_crossing(@stops, a + 1, @stops.size) and has_no_crossing(@stops, 0, b)
      if first.level is not none and second.level is not none and (is_next or is_next_around) {
        first.level != second.level
      } else {
        true
      }
    }
  }
}

// How many times the ribbons pass a point at this level.
spec fn passes(ribbons: [Ribbon], point: Point, level: Level) -> Int {
  ribbons
    .flat_map(ribbon => ribbon.stops)
    .count(stop => stop.point == point and stop.level == level)
}

// Every ribbon alternates, and each crossing has one over and one under.
pub spec fn interlace(ribbons: [Ribbon]) -> Bool {
  (every ribbon in ribbons { ribbon.takes_turns() }) and every point: Point {
    passes(ribbons, point, :over) == passes(ribbons, point, :under)
      and passes(ribbons, point, :over) <= 1
  }
}

// Whether an edge joins the stops, and neither is under if the stretch leaves it along that edge.
spec fn is_step_on_top(stretch: Segment, lines: Network, from: Stop, to: Stop) -> Bool {
  any direction: Direction {
    lines.links(Link { from: from.point, direction, to: to.point })
      and not (from.level == :under and stretch.leaves(from.point, direction))
      and not (to.level == :under and stretch.leaves(to.point, geometry.opposite(direction)))
  }
}

// The ribbon never comes to an under along the stretch, or leaves one along it.
pub spec fn Ribbon.is_on_top_along(self, stretch: Segment, lines: Network) -> Bool {
  (every at in 1..@stops.size { is_step_on_top(stretch, lines, @stops[at - 1], @stops[at]) })
    and (not @is_closed
      or @stops.size == 0
      or is_step_on_top(stretch, lines, @stops[@stops.size - 1], @stops[0]))
}
