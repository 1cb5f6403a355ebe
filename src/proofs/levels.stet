// The terms in which claims say that a ribbon follows the levels.
part of levels

pub spec fn Levels.have_on_top(self, lines: Network, point: Point, direction: Direction) -> Bool {
  lines.find(point) is some(id)
    and lines.nodes.get(Int(id)) is some(node)
    and @first_is_over.get(id) is some(some(first_is_over))
    and first_is_over == (node.rank(direction) % 2 == 0)
}

// The stop that a ribbon leaves by this arm.
pub spec fn Levels.stop_at(self, lines: Network, point: Point, direction: Direction) -> Stop {
  level: Level = if @have_on_top(lines, point, direction) { :over } else { :under }
  Stop { point, level: if lines.arm_count(point) == 4 { level } else { none } }
}

// Whether an edge joins the stops, and neither is under if its arm along that edge is on top.
pub spec fn Levels.allow_step(self, lines: Network, from: Stop, to: Stop) -> Bool {
  any direction: Direction {
    lines.links(Link { from: from.point, direction, to: to.point })
      and not (from.level == :under and @have_on_top(lines, from.point, direction))
      and not (to.level == :under and @have_on_top(lines, to.point, geometry.opposite(direction)))
  }
}

pub spec fn Levels.allow(self, lines: Network, ribbon: Ribbon) -> Bool {
  stops = ribbon.stops
  (every at in 1..stops.size { @allow_step(lines, stops[at - 1], stops[at]) })
    and (not ribbon.is_closed
      or stops.size == 0
      or @allow_step(lines, stops[stops.size - 1], stops[0]))
}
