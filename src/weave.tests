import graph
import ./design { Line }
import ./geometry { Point }
import ./helpers { Sketch, at, design_of, path }
import ./ribbon { Level, Stop }
import ./symmetry { Symmetry }

// A model from the spec's words. It ties "this arm is over" and "this arm is under" to what follows
// from each, and a weave exists unless that ties an arm's two choices together. It can also ask for
// a weave that looks the same after a turn, or that has some arms on top.
pub fn can_alternate(lines: Network, same_after: Direction = 0, on_top: [Arm] = []) -> Bool {
  if lines.nodes.any(node => node.directions().size is 3 | 5..=8) { return false }
  crossing_arms = lines.arms().filter(arm => lines.nodes[arm.node].directions().size == 4)
  var same = graph.UnionFind.new()
  for arm in crossing_arms {
    around = lines.nodes[arm.node].directions()
    beside = Arm { ..arm, direction: around.first_where(d => d > arm.direction) else around[0] }
    var next = lines.far_end(arm)
    while lines.nodes[next.node].directions() is [a, b] {
      next = lines.far_end(Arm { ..next, direction: if next.direction == a { b } else { a } })
    }

    node = lines.find(lines.point(arm.node).turned(same_after)) else panic("a symmetric panel")
    turned = Arm { node, direction: geometry.turn(arm.direction, same_after) }
    for level in Level.all { _ = same.union(choice(arm, level), choice(turned, level)) }

    for other in [beside, next] {
      _ = same.union(choice(arm, :over), choice(other, :under))
      _ = same.union(choice(arm, :under), choice(other, :over))
    }
  }

  // A weave can be swapped as a whole, so it's enough that these arms can all have one level.
  for arm in on_top {
    for level in Level.all { _ = same.union(choice(arm, level), choice(on_top[0], level)) }
  }

  crossing_arms.all(arm => same.find(choice(arm, :over)) != same.find(choice(arm, :under)))
}

fn choice(arm: Arm, level: Level) -> Size { Int(arm.node) * 16 + arm.direction * 2 + Int(level) }

fn edges_of(ribbon: Ribbon) -> List<Segment> {
  geometry.joined(ribbon.course()).map(edge => edge.ordered())
}

fn expect_like_model(design: Design) {
  lines = Network.of(design.panel_lines(:ribbon))
  ribbons = weave(design) catch BadJunction(junction) {
    expect not can_alternate(lines) and junction.directions.size >= 3
    return
  }

  expect can_alternate(lines)
  used = ribbons.flat_map(edges_of)
  expect used.size * 2 == lines.arms().size
  expect Set.of(used) == Set.of(lines.arms().map(arm => lines.edge(arm).ordered()))
}

test "a design is refused just when no weave exists, and else each edge is used once" (
  sketch: Sketch,
) {
  for draft in sketch.drafts() { expect_like_model(draft) }
}

// Generated sketches seldom leave an end inside a piece.
test "a star with a short line laid anywhere on it is refused just when no weave exists" {
  symmetry = each(Symmetry.all)
  star = path([(10, 0), (10, 10)]) + path([(16, 0), (8, 8)])
  var woven = 0, unpaired = 0
  for x in 7..=15 by 2 {
    for y in 0..=7 {
      for (east, north) in [(4, 0), (0, 4), (2, 2), (2, -2)] {
        ribbons = star + path([(x, y), (x + east, y + north)])
        expect_like_model(design_of(symmetry, ribbons))
        match junctions.refusal(symmetry, ribbons)?.fault {
          none => woven += 1
          some(:unpaired_end(_)) => unpaired += 1
          some(fault) => expect fault is :arm_count
        }
      }
    }
  }

  expect woven >= 5 and unpaired >= 5
}

// The claims allow ribbons that touch and turn back, or that break off in the middle of a line.
test "ribbons pass through each other at a crossing, and stop only where their line does" (
  sketch: Sketch,
) {
  design = sketch.design()
  lines = Network.of(design.panel_lines(:ribbon))
  for ribbon in weave(design) {
    points = ribbon.stops.map(stop => stop.point)
    around = points.last_items(1) + points + points.first_items(1)
    for index, point in points {
      arms = lines.nodes[lines.find(point) else panic("a stop is a node")].directions()
      if not ribbon.is_closed and (index == 0 or index == points.size - 1) {
        expect arms.size == 1
        continue
      }

      back = Segment { from: point, to: around[index] }.direction()
      ahead = Segment { from: point, to: around[index + 2] }.direction()
      on_one_side = arms.count(arm => min(back, ahead) < arm < max(back, ahead))
      expect back != ahead and arms.size == 2 + 2 * on_one_side
    }
  }
}

// Each crossing, paired with the stops on either side along the ribbon that's over.
pub fn arms_on_top(ribbons: [Ribbon]) -> Set<(Point, Point)> {
  var on_top = Set<(Point, Point)>()
  for ribbon in ribbons {
    for index, stop in ribbon.stops {
      if stop.level != :over { continue }
      for step in [-1, 1] {
        on_top.add((stop.point, ribbon.stops[(index + step).floor_mod(ribbon.stops.size)].point))
      }
    }
  }

  on_top
}

fn looks_the_same_after_a_turn(design: Design) -> Bool {
  on_top = arms_on_top(weave(design))
  eighths = design.symmetry.eighths_per_turn
  on_top.all(((a, b)) => on_top.has((a.turned(eighths), b.turned(eighths))))
}

test "the weave looks the same after a turn, if any weave does" (sketch: Sketch) {
  design = sketch.design()
  lines = Network.of(design.panel_lines(:ribbon))
  expect looks_the_same_after_a_turn(design)
    == can_alternate(lines, same_after: design.symmetry.eighths_per_turn)
}

test "a turn has to swap the levels around a central piece with one end on each side" {
  design = design_of(:fourfold, path([(1, 0), (3, 0)]) + path([(2, 0), (2, 3)]))
  expect not looks_the_same_after_a_turn(design)
  expect not can_alternate(Network.of(design.panel_lines(:ribbon)), same_after: 2)
}

test "two squares make a star, each going over four times and under four times" {
  ribbons = weave(design_of(:eightfold, path([(1, 0), (1, 1)])))
  expect ribbons.size == 2
  for ribbon in ribbons {
    expect ribbon.is_closed and ribbon.stops.size == 12 and ribbon.levels().size == 8
  }
}

test "lines on the mirror axes cross at the center" {
  ribbons = weave(design_of(:fourfold, path([(0, 0), (1, 0)])))
  expect ribbons.size == 2
  expect Set.of(ribbons.flat_map(ribbon => ribbon.levels())) == Set.of([Level.over, Level.under])
}

test "a corner that touches a line crosses it" {
  ribbons = weave(design_of(:fourfold, path([(3, 0), (3, 1)]) + path([(3, 0), (4, 1)])))
  expect ribbons.size == 8
  expect ribbons.any(ribbon => {
    Set.of(ribbon.course()) == Set.of([at(3, -1), at(3, 0), at(4, 1)])
  })
}

// Otherwise tidying a design file could mirror every strap that has been cut for it.
test "the order of the design's lines doesn't change which ribbon is on top" (sketch: Sketch) {
  design = sketch.design()
  shuffled = design.lines.reversed().map(line => {
    Line { ..line, segment: design.symmetry.images(line.segment)[3] }
  })

  expect arms_on_top(weave(Design { ..design, lines: shuffled })) == arms_on_top(weave(design))
}

// Each of these small crosses has two weaves of its own, and no crossing ties it to another.
test "separate motifs are each woven, and turned copies are woven alike" {
  design = design_of(:fourfold, path([(7, 3), (9, 3)]) + path([(8, 2), (8, 4)]))
  ribbons = weave(design)
  expect ribbons.size == 16 and looks_the_same_after_a_turn(design)

  // Swapping the levels of just one cross gives another weave of the same panel.
  other = ribbons.map(ribbon => Ribbon {
    ..ribbon,
    stops: ribbon.stops.map(stop => {
      if stop.point != at(8, 3) { return stop }
      Stop { ..stop, level: if stop.level == :over { :under } else { :over } }
    }),
  })

  expect interlacing.is_woven(other)
    and arms_on_top(other).intersection(arms_on_top(ribbons)).size == 14
}
