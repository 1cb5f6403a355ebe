// Follows each ribbon through its bends and crossings.
import ./geometry { Point }
import ./levels { Levels }
import ./network { Arm, Link, Network }
import ./ribbon { Level, Ribbon, Stop, are_neighbors, has_link, points_of, trace_lines }

// Marks the edge that starts with this arm, and returns the point at its other end.
fn take_edge(lines: Network, arm: Arm, edit taken: Set<Arm>) -> Point {
  proved require lines.is_tidy()
  claim are_neighbors(lines, lines.point(arm.node), result)
    and result == lines.point(lines.far_end(arm).node)
  claim taken.has(arm) and every other in old taken { taken.has(other) }
  claim every other: Arm {
    every link: Link {
      if taken.has(other) and not (old taken).has(other) and lines.starts(other, link) {
        (link.from == lines.point(arm.node) and link.to == result)
          or (link.to == lines.point(arm.node) and link.from == result)
      }
    }
  }

  far_end = lines.far_end(arm)
  spec ahead = Link {
    from: lines.point(arm.node),
    direction: arm.direction,
    to: lines.point(far_end.node),
  }

  prove lines.starts(arm, ahead) and lines.starts(far_end, ahead.reversed())
  if not (taken.add(arm) and taken.add(far_end)) { panic("no edge is followed twice") }
  lines.point(far_end.node)
}

// Follows a ribbon until it ends or comes back to `start`, and marks the arms that it takes.
fn follow(lines: Network, levels: Levels, start: Arm, edit taken: Set<Arm>) -> Ribbon {
  proved require lines.is_tidy()
  claim result.keeps_to(lines)
  claim levels.allow(lines, result)
  claim taken.has(start) and every arm in old taken { taken.has(arm) }
  claim every arm: Arm {
    every link: Link {
      if taken.has(arm) and not (old taken).has(arm) and lines.starts(arm, link) {
        result.runs_along(link)
      }
    }
  }

  var stops = List<Stop>(), arm = start
  spec var points: List<Point> = [lines.point(start.node)]
  loop {
    invariant points.size == stops.size + 1
      and points[0] == lines.point(start.node)
      and points[stops.size] == lines.point(arm.node)
    invariant every at, stop in stops {
      stop.point == points[at] and (stop.level is not none) == (lines.arm_count(stop.point) == 4)
    }

    invariant every at in 1..points.size { are_neighbors(lines, points[at - 1], points[at]) }
    invariant (arm == start or taken.has(start)) and every other in old taken { taken.has(other) }
    invariant every at in 1..stops.size { levels.allow_step(lines, stops[at - 1], stops[at]) }
    invariant if stops.size == 0 {
      arm == start
    } else {
      stops[0] == levels.stop_at(lines, points[0], start.direction)
        and levels.allow_step(
          lines,
          stops[stops.size - 1],
          levels.stop_at(lines, points[stops.size], arm.direction),
        )
    }

    level: Level = if levels.is_over(lines, arm) { :over } else { :under }
    is_crossing = lines.count_arms(arm.node) == 4
    stops.push(Stop { point: lines.point(arm.node), level: if is_crossing { level } else { none } })
    arrival = take_edge(lines, arm, edit taken)
    spec points = points + [arrival]
    prove points[points.size - 2] == lines.point(arm.node) and points[points.size - 1] == arrival

    prove every other: Arm {
      every link: Link {
        if taken.has(other) and not (old taken).has(other) and lines.starts(other, link) {
          has_link(points, link)
        }
      }
    }

    next = lines.next_on_ribbon(arm) else {
      stops.push(Stop { point: arrival, level: none })
      prove points_of(stops, false) == points
      return Ribbon { stops, is_closed: false }
    }

    if next == start {
      prove points_of(stops, true) == points
      return Ribbon { stops, is_closed: true }
    }

    arm = next
  }
}

pub fn follow_all(lines: Network, levels: Levels) -> List<Ribbon> {
  proved require lines.is_tidy()
  claim trace_lines(result, lines)
  claim every ribbon in result { levels.allow(lines, ribbon) }

  var ribbons = List<Ribbon>(), taken = Set<Arm>()
  arms = lines.arms()

  // Open ribbons are followed first, from an end. What's left is closed.
  starts = arms.filter(arm => lines.count_arms(arm.node) == 1) + arms
  for done, start in starts {
    invariant every at in 0..done { taken.has(starts[at]) }
    invariant every arm: Arm {
      every link: Link {
        if taken.has(arm) and lines.starts(arm, link) {
          any ribbon in ribbons { ribbon.runs_along(link) }
        }
      }
    }

    if not taken.has(start) { ribbons.push(follow(lines, levels, start, edit taken)) }
  }

  prove every link: Link {
    if lines.links(link) {
      any ribbon in ribbons { ribbon.runs_along(link) }
    }
  } by {
    if lines.find(link.from) is some(node) {
      arm = Arm { node, direction: link.direction }
      prove if lines.links(link) {
        lines.starts(arm, link) and lines.has_arm(arm) and starts.has(arm) and taken.has(arm)
      }
    }
  }

  ribbons
}
