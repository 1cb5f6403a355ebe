// Weaves a design's panel into ribbons. Each stage of that has a module of its own.
import ./design { Design }
import ./following
import ./geometry { Direction, Segment }
import ./interlacing
import ./junctions { BadJunction }
import ./levels { Levels }
import ./marks
import ./network { Arm, Network }
import ./ribbon { Ribbon, interlace, trace_lines }

// Fails with a BadJunction if the panel's ribbons can't alternate, or can't as they're marked, and
// with a DesignError if a mark is misplaced. The user is told only of the first fault that's found,
// so the order of the stages decides which.
pub fn weave(design: Design) -> List<Ribbon> {
  claim if succeeds { interlace(result) }

  // So that's said of all of the panel's ribbons, and of every one of their crossings.
  claim if succeeds { trace_lines(result, Network.of(design.panel_lines(:ribbon))) }

  // Each marked ribbon is on top at its mark, and at every turned copy of that.
  claim if succeeds {
    every mark in design.marks {
      every stretch: Segment {
        if design.symmetry.is_turned_copy(mark.from, mark.to, stretch) {
          every ribbon in result {
            ribbon.is_on_top_along(stretch, Network.of(design.panel_lines(:ribbon)))
          }
        }
      }
    }
  }

  // A refusal names a point of the panel where that many arms really meet.
  claim if fails BadJunction(junction) { junction.is_real(Network.of(design.panel_lines(:ribbon))) }

  drawn = design.panel_lines(:ribbon)
  lines = Network.of(drawn)
  junctions.refuse_odd_junctions(lines, design.symmetry)
  junctions.refuse_unpaired_ends(lines, design.symmetry)
  tops = marks.find_tops(design, drawn, lines)
  levels = Levels.assign(lines, design.symmetry, tops.map(top => top.arm))
  marks.refuse_unmet_marks(lines, levels, tops)
  ribbons = following.follow_all(lines, levels)
  prove every mark in design.marks {
    every stretch: Segment {
      every ribbon in ribbons {
        if design.symmetry.is_turned_copy(mark.from, mark.to, stretch) {
          ribbon.is_on_top_along(stretch, lines)
        }
      }
    }
  } by {
    if design.symmetry.is_turned_copy(mark.from, mark.to, stretch) {
      arms_keep_ribbon_on_top(levels, lines, ribbon, stretch)
    }
  }

  if not interlacing.is_woven(ribbons) { panic("a design with no bad junction can be woven") }
  ribbons
}

// Ribbons that follow the levels are on top along a stretch, if its arms are.
proof fn arms_keep_ribbon_on_top(levels: Levels, lines: Network, ribbon: Ribbon, stretch: Segment) {
  require levels.allow(lines, ribbon), ribbon.keeps_to(lines)
  require every arm: Arm {
    if marks.leaves_by(stretch, arm, lines) {
      levels.have_on_top(lines, lines.nodes[arm.node].point, arm.direction)
    }
  }

  claim ribbon.is_on_top_along(stretch, lines)

  prove every stop in ribbon.stops {
    every direction: Direction {
      if stop.level == :under and stretch.leaves(stop.point, direction) {
        levels.have_on_top(lines, stop.point, direction)
      }
    }
  } by {
    if lines.find(stop.point) is some(node) {
      prove if stop.level == :under and stretch.leaves(stop.point, direction) {
        marks.leaves_by(stretch, Arm { node, direction }, lines)
      }
    }
  }
}

// A width never changes the crossings, or which ribbon is over.
pub proof fn width_leaves_weave_alone(design: Design) {
  claim if weave(design) returns woven and weave(Design { ..design, width: none }) returns plain {
    woven == plain
  }
}
