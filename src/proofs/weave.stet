// The terms in which claims say that a marked ribbon is on top.
part of weave

// Ribbons that follow the levels are on top along a stretch, if its arms are.
proof fn arms_keep_ribbon_on_top(levels: Levels, lines: Network, ribbon: Ribbon, stretch: Segment) {
  require levels.allow(lines, ribbon), ribbon.keeps_to(lines)
  require every arm: Arm {
    if marks.leaves_by(stretch, arm, lines) {
      levels.have_on_top(lines, lines.nodes[arm.node].point, arm.direction)
    }
  }

  claim ribbon.is_on_top_along(stretch, lines)

  prove every stop in ribbon.stops {
    every direction: Direction {
      if stop.level == :under and stretch.leaves(stop.point, direction) {
        levels.have_on_top(lines, stop.point, direction)
      }
    }
  } by {
    if lines.find(stop.point) is some(node) {
      prove if stop.level == :under and stretch.leaves(stop.point, direction) {
        marks.leaves_by(stretch, Arm { node, direction }, lines)
      }
    }
  }
}
