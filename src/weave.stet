// Follows each ribbon through its crossings, and assigns overs and unders.
part proofs/weave

import ./design { Design }
import ./geometry { Direction, Point, Segment }
import ./interlacing { is_woven }
import ./junctions { BadJunction }
import ./levels { Levels }
import ./marks
import ./network { Arm, Link, Network, NodeId }
import ./ribbon { Level, Ribbon, Stop, are_neighbors, has_link, interlace, points_of, trace_lines }
import ./symmetry { Symmetry }

// Marks the edge that starts with this arm, and returns the point at its other end.
fn take_edge(lines: Network, arm: Arm, edit taken: Set<Arm>) -> Point {
  proved require lines.is_tidy()
  claim are_neighbors(lines, lines.point(arm.node), result)
    and result == lines.point(lines.far_end(arm).node)
  claim taken.has(arm) and every other in old taken { taken.has(other) }
  claim every other: Arm {
    every link: Link {
      if taken.has(other) and not (old taken).has(other) and lines.starts(other, link) {
        (link.from == lines.point(arm.node) and link.to == result)
          or (link.to == lines.point(arm.node) and link.from == result)
      }
    }
  }

  far_end = lines.far_end(arm)
  spec ahead = Link {
    from: lines.point(arm.node),
    direction: arm.direction,
    to: lines.point(far_end.node),
  }

  prove lines.starts(arm, ahead) and lines.starts(far_end, ahead.reversed())
  if not (taken.add(arm) and taken.add(far_end)) { panic("no edge is followed twice") }
  lines.point(far_end.node)
}

// Follows a ribbon until it ends or comes back to `start`, and marks the arms that it takes.
fn follow(lines: Network, levels: Levels, start: Arm, edit taken: Set<Arm>) -> Ribbon {
  proved require lines.is_tidy()
  claim result.keeps_to(lines)
  claim levels.allow(lines, result)
  claim taken.has(start) and every arm in old taken { taken.has(arm) }
  claim every arm: Arm {
    every link: Link {
      if taken.has(arm) and not (old taken).has(arm) and lines.starts(arm, link) {
        result.runs_along(link)
      }
    }
  }

  var stops = List<Stop>(), arm = start
  spec var points: List<Point> = [lines.point(start.node)]
  loop {
    invariant points.size == stops.size + 1
      and points[0] == lines.point(start.node)
      and points[stops.size] == lines.point(arm.node)
    invariant every at, stop in stops {
      stop.point == points[at] and (stop.level is not none) == (lines.arm_count(stop.point) == 4)
    }

    invariant every at in 1..points.size { are_neighbors(lines, points[at - 1], points[at]) }
    invariant (arm == start or taken.has(start)) and every other in old taken { taken.has(other) }
    invariant every at in 1..stops.size { levels.allow_step(lines, stops[at - 1], stops[at]) }
    invariant if stops.size == 0 {
      arm == start
    } else {
      stops[0] == levels.stop_at(lines, points[0], start.direction)
        and levels.allow_step(
          lines,
          stops[stops.size - 1],
          levels.stop_at(lines, points[stops.size], arm.direction),
        )
    }

    level: Level = if levels.is_over(lines, arm) { :over } else { :under }
    is_crossing = lines.count_arms(arm.node) == 4
    stops.push(Stop { point: lines.point(arm.node), level: if is_crossing { level } else { none } })
    arrival = take_edge(lines, arm, edit taken)
    spec points = points + [arrival]
    prove points[points.size - 2] == lines.point(arm.node) and points[points.size - 1] == arrival

    prove every other: Arm {
      every link: Link {
        if taken.has(other) and not (old taken).has(other) and lines.starts(other, link) {
          has_link(points, link)
        }
      }
    }

    next = lines.next_on_ribbon(arm) else {
      stops.push(Stop { point: arrival, level: none })
      prove points_of(stops, false) == points
      return Ribbon { stops, is_closed: false }
    }

    if next == start {
      prove points_of(stops, true) == points
      return Ribbon { stops, is_closed: true }
    }

    arm = next
  }
}

fn follow_all(lines: Network, levels: Levels) -> List<Ribbon> {
  proved require lines.is_tidy()
  claim trace_lines(result, lines)
  claim every ribbon in result { levels.allow(lines, ribbon) }

  var ribbons = List<Ribbon>(), taken = Set<Arm>()
  arms = lines.arms()

  // Open ribbons are followed first, from an end. What's left is closed.
  starts = arms.filter(arm => lines.count_arms(arm.node) == 1) + arms
  for done, start in starts {
    invariant every at in 0..done { taken.has(starts[at]) }
    invariant every arm: Arm {
      every link: Link {
        if taken.has(arm) and lines.starts(arm, link) {
          any ribbon in ribbons { ribbon.runs_along(link) }
        }
      }
    }

    if not taken.has(start) { ribbons.push(follow(lines, levels, start, edit taken)) }
  }

  prove every link: Link {
    if lines.links(link) {
      any ribbon in ribbons { ribbon.runs_along(link) }
    }
  } by {
    if lines.find(link.from) is some(node) {
      arm = Arm { node, direction: link.direction }
      prove if lines.links(link) {
        lines.starts(arm, link) and lines.has_arm(arm) and starts.has(arm) and taken.has(arm)
      }
    }
  }

  ribbons
}

// Fails with a BadJunction if the panel's ribbons can't alternate, or can't as they're marked, and
// with a DesignError if a mark is misplaced.
pub fn weave(design: Design) -> List<Ribbon> {
  claim if succeeds { interlace(result) }

  // So that's said of all of the panel's ribbons, and of every one of their crossings.
  claim if succeeds { trace_lines(result, Network.of(design.panel_lines(:ribbon))) }

  // Each marked ribbon is on top at its mark, and at every turned copy of that.
  claim if succeeds {
    every mark in design.marks {
      every stretch: Segment {
        if design.symmetry.is_turned_copy(mark.from, mark.to, stretch) {
          every ribbon in result {
            ribbon.is_on_top_along(stretch, Network.of(design.panel_lines(:ribbon)))
          }
        }
      }
    }
  }

  // A refusal names a point of the panel where that many arms really meet.
  claim if fails BadJunction(junction) { junction.is_real(Network.of(design.panel_lines(:ribbon))) }

  drawn = design.panel_lines(:ribbon)
  lines = Network.of(drawn)
  junctions.refuse_odd_junctions(lines, design.symmetry)
  junctions.refuse_unpaired_ends(lines, design.symmetry)
  tops = marks.find_tops(design, drawn, lines)
  levels = Levels.assign(lines, design.symmetry, tops.map(top => top.arm))
  marks.refuse_unmet_marks(lines, levels, tops)
  ribbons = follow_all(lines, levels)
  prove every mark in design.marks {
    every stretch: Segment {
      every ribbon in ribbons {
        if design.symmetry.is_turned_copy(mark.from, mark.to, stretch) {
          ribbon.is_on_top_along(stretch, lines)
        }
      }
    }
  } by {
    if design.symmetry.is_turned_copy(mark.from, mark.to, stretch) {
      arms_keep_ribbon_on_top(levels, lines, ribbon, stretch)
    }
  }

  if not is_woven(ribbons) { panic("a design with no bad junction can be woven") }
  ribbons
}

// A width never changes the crossings, or which ribbon is over.
pub proof fn width_leaves_weave_alone(design: Design) {
  claim if weave(design) returns woven and weave(Design { ..design, width: none }) returns plain {
    woven == plain
  }
}
