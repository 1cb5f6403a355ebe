import graph
import ./design { DesignError, Line, Mark }
import ./exact
import ./geometry { Point }
import ./helpers { Pick, Picks, Sketch, at, design_of, mark, path }
import ./junctions { Fault }
import ./ribbon { Level, Stop }
import ./symmetry { Symmetry }

// A model from the spec's words. It ties "this arm is over" and "this arm is under" to what follows
// from each, and a weave exists unless that ties an arm's two choices together. It can also ask for
// a weave that looks the same after a turn, or that has some arms on top.
fn can_alternate(lines: Network, same_after: Direction = 0, on_top: [Arm] = []) -> Bool {
  if lines.nodes.any(node => node.directions().size is 3 | 5..=8) { return false }
  crossing_arms = lines.arms().filter(arm => lines.nodes[arm.node].directions().size == 4)
  var same = graph.UnionFind.new()
  for arm in crossing_arms {
    around = lines.nodes[arm.node].directions()
    beside = Arm { ..arm, direction: around.first_where(d => d > arm.direction) else around[0] }
    var next = lines.far_end(arm)
    while lines.nodes[next.node].directions() is [a, b] {
      next = lines.far_end(Arm { ..next, direction: if next.direction == a { b } else { a } })
    }

    node = lines.find(lines.point(arm.node).turned(same_after)) else panic("a symmetric panel")
    turned = Arm { node, direction: geometry.turn(arm.direction, same_after) }
    for level in Level.all { _ = same.union(choice(arm, level), choice(turned, level)) }

    for other in [beside, next] {
      _ = same.union(choice(arm, :over), choice(other, :under))
      _ = same.union(choice(arm, :under), choice(other, :over))
    }
  }

  // A weave can be swapped as a whole, so it's enough that these arms can all have one level.
  for arm in on_top {
    for level in Level.all { _ = same.union(choice(arm, level), choice(on_top[0], level)) }
  }

  crossing_arms.all(arm => same.find(choice(arm, :over)) != same.find(choice(arm, :under)))
}

fn choice(arm: Arm, level: Level) -> Size { Int(arm.node) * 16 + arm.direction * 2 + Int(level) }

fn edges_of(ribbon: Ribbon) -> List<Segment> {
  geometry.joined(ribbon.course()).map(edge => edge.ordered())
}

fn expect_like_model(design: Design) {
  lines = Network.of(design.panel_lines(:ribbon))
  ribbons = weave(design) catch BadJunction(junction) {
    expect not can_alternate(lines) and junction.directions.size >= 3
    return
  }

  expect can_alternate(lines)
  used = ribbons.flat_map(edges_of)
  expect used.size * 2 == lines.arms().size
  expect Set.of(used) == Set.of(lines.arms().map(arm => lines.edge(arm).ordered()))
}

test "a design is refused just when no weave exists, and else each edge is used once" (
  sketch: Sketch,
) {
  for draft in sketch.drafts() { expect_like_model(draft) }
}

// Generated sketches seldom leave an end inside a piece.
test "a star with a short line laid anywhere on it is refused just when no weave exists" {
  symmetry = each(Symmetry.all)
  star = path([(10, 0), (10, 10)]) + path([(16, 0), (8, 8)])
  var woven = 0, unpaired = 0
  for x in 7..=15 by 2 {
    for y in 0..=7 {
      for (east, north) in [(4, 0), (0, 4), (2, 2), (2, -2)] {
        ribbons = star + path([(x, y), (x + east, y + north)])
        expect_like_model(design_of(symmetry, ribbons))
        match junctions.refusal(symmetry, ribbons)?.fault {
          none => woven += 1
          some(:unpaired_end(_)) => unpaired += 1
          some(fault) => expect fault is :arm_count
        }
      }
    }
  }

  expect woven >= 5 and unpaired >= 5
}

// The claims allow ribbons that touch and turn back, or that break off in the middle of a line.
test "ribbons pass through each other at a crossing, and stop only where their line does" (
  sketch: Sketch,
) {
  design = sketch.design()
  lines = Network.of(design.panel_lines(:ribbon))
  for ribbon in weave(design) {
    points = ribbon.stops.map(stop => stop.point)
    around = points.last_items(1) + points + points.first_items(1)
    for index, point in points {
      arms = lines.nodes[lines.find(point) else panic("a stop is a node")].directions()
      if not ribbon.is_closed and (index == 0 or index == points.size - 1) {
        expect arms.size == 1
        continue
      }

      back = Segment { from: point, to: around[index] }.direction()
      ahead = Segment { from: point, to: around[index + 2] }.direction()
      on_one_side = arms.count(arm => min(back, ahead) < arm < max(back, ahead))
      expect back != ahead and arms.size == 2 + 2 * on_one_side
    }
  }
}

// Each crossing, paired with the stops on either side along the ribbon that's over.
fn arms_on_top(ribbons: [Ribbon]) -> Set<(Point, Point)> {
  var on_top = Set<(Point, Point)>()
  for ribbon in ribbons {
    for index, stop in ribbon.stops {
      if stop.level != :over { continue }
      for step in [-1, 1] {
        on_top.add((stop.point, ribbon.stops[(index + step).floor_mod(ribbon.stops.size)].point))
      }
    }
  }

  on_top
}

fn looks_the_same_after_a_turn(design: Design) -> Bool {
  on_top = arms_on_top(weave(design))
  eighths = design.symmetry.eighths_per_turn
  on_top.all(((a, b)) => on_top.has((a.turned(eighths), b.turned(eighths))))
}

test "the weave looks the same after a turn, if any weave does" (sketch: Sketch) {
  design = sketch.design()
  lines = Network.of(design.panel_lines(:ribbon))
  expect looks_the_same_after_a_turn(design)
    == can_alternate(lines, same_after: design.symmetry.eighths_per_turn)
}

test "a turn has to swap the levels around a central piece with one end on each side" {
  design = design_of(:fourfold, path([(1, 0), (3, 0)]) + path([(2, 0), (2, 3)]))
  expect not looks_the_same_after_a_turn(design)
  expect not can_alternate(Network.of(design.panel_lines(:ribbon)), same_after: 2)
}

test "two squares make a star, each going over four times and under four times" {
  ribbons = weave(design_of(:eightfold, path([(1, 0), (1, 1)])))
  expect ribbons.size == 2
  for ribbon in ribbons {
    expect ribbon.is_closed and ribbon.stops.size == 12 and ribbon.levels().size == 8
  }
}

test "lines on the mirror axes cross at the center" {
  ribbons = weave(design_of(:fourfold, path([(0, 0), (1, 0)])))
  expect ribbons.size == 2
  expect Set.of(ribbons.flat_map(ribbon => ribbon.levels())) == Set.of([Level.over, Level.under])
}

test "a corner that touches a line crosses it" {
  ribbons = weave(design_of(:fourfold, path([(3, 0), (3, 1)]) + path([(3, 0), (4, 1)])))
  expect ribbons.size == 8
  expect ribbons.any(ribbon => {
    Set.of(ribbon.course()) == Set.of([at(3, -1), at(3, 0), at(4, 1)])
  })
}

// Otherwise tidying a design file could mirror every strap that has been cut for it.
test "the order of the design's lines doesn't change which ribbon is on top" (sketch: Sketch) {
  design = sketch.design()
  shuffled = design.lines.reversed().map(line => {
    Line { ..line, segment: design.symmetry.images(line.segment)[3] }
  })

  expect arms_on_top(weave(Design { ..design, lines: shuffled })) == arms_on_top(weave(design))
}

// Each of these small crosses has two weaves of its own, and no crossing ties it to another.
test "separate motifs are each woven, and turned copies are woven alike" {
  design = design_of(:fourfold, path([(7, 3), (9, 3)]) + path([(8, 2), (8, 4)]))
  ribbons = weave(design)
  expect ribbons.size == 16 and looks_the_same_after_a_turn(design)

  // Swapping the levels of just one cross gives another weave of the same panel.
  other = ribbons.map(ribbon => Ribbon {
    ..ribbon,
    stops: ribbon.stops.map(stop => {
      if stop.point != at(8, 3) { return stop }
      Stop { ..stop, level: if stop.level == :over { :under } else { :over } }
    }),
  })

  expect interlacing.is_woven(other)
    and arms_on_top(other).intersection(arms_on_top(ribbons)).size == 14
}

// The tests from here on are of marks. Their model tries every edge of the panel against each one.

fn is_along_ribbons(lines: Network, mark: Mark) -> Bool {
  if not mark.from.is_in_line_with(mark.to) { return false }
  stretch = Segment { from: mark.from, to: mark.to }.ordered()
  var covered = exact.zero
  for edge in lines.arms().map(arm => lines.edge(arm)) {
    if edge != edge.ordered() or edge.track() != stretch.track() { continue }
    from = if edge.from.is_before(stretch.from) { stretch.from } else { edge.from }
    to = if edge.to.is_before(stretch.to) { edge.to } else { stretch.to }
    if from.is_before(to) { covered = covered.plus(Segment { from, to }.length()) }
  }

  covered == stretch.length()
}

// The arms of crossings whose edges share more than a point with the mark, or with a turned copy.
fn arms_under_mark(lines: Network, symmetry: Symmetry, mark: Mark) -> List<Arm> {
  crossing_arms = lines.arms().filter(arm => lines.nodes[arm.node].directions().size == 4)
  symmetry.rotations().flat_map(eighths => {
    stretch = Segment { from: mark.from.turned(eighths), to: mark.to.turned(eighths) }
    crossing_arms.filter(arm => {
      edge = lines.edge(arm)
      stretch.has(edge.from)
        and (stretch.has(edge.to)
          or [stretch.from, stretch.to].any(end => end != edge.from and edge.has(end)))
    })
  })
}

// The nodes that ribbons lead to from these.
fn motifs_of(lines: Network, arms: [Arm]) -> Set<Point> {
  var joined = graph.UnionFind.new()
  for arm in lines.arms() {
    _ = joined.union(Int(arm.node), Int(lines.far_end(arm).node))
  }

  groups = joined.labels(lines.nodes.size)
  wanted = Set.of(arms.map(arm => groups[Int(arm.node)]))
  inside = lines.arms().filter(arm => wanted.has(groups[Int(arm.node)]))
  Set.of(inside.map(arm => lines.point(arm.node)))
}

type Outcome = misplaced | unmet | as_before | swapped

// Only the design's last mark may be at fault.
fn expect_marks_like_model(design: Design) -> Outcome {
  lines = Network.of(design.panel_lines(:ribbon))
  last = design.marks.last() else panic("a marked design")
  if not is_along_ribbons(lines, last) {
    expect weave(design) fails DesignError.on_line(last.line_number, :mark_off_ribbons)
    return :misplaced
  }

  own = arms_under_mark(lines, design.symmetry, last)
  if own.is_empty() {
    expect weave(design) fails DesignError.on_line(last.line_number, :mark_meets_no_crossing)
    return :misplaced
  }

  marked = design.marks.flat_map(each => arms_under_mark(lines, design.symmetry, each))
  ribbons = weave(design) catch BadJunction(junction) {
    expect not can_alternate(lines, on_top: marked)
    expect own.any(arm => lines.point(arm.node) == junction.point)
    expect_fair_blame(design, lines, own, junction.fault)
    return :unmet
  }

  on_top = arms_on_top(ribbons)
  expect marked.all(arm => on_top.has((lines.edge(arm).from, lines.edge(arm).to)))

  // Only levels change, and only in the marked motifs.
  plain = weave(Design { ..design, marks: [] })
  expect ribbons.map(ribbon => ribbon.course()) == plain.map(ribbon => ribbon.course())
  motifs = motifs_of(lines, marked)
  plain_stops = plain.flat_map(ribbon => ribbon.stops)
  for index, stop in ribbons.flat_map(ribbon => ribbon.stops) {
    expect (stop.level is none) == (plain_stops[index].level is none)
    expect stop == plain_stops[index] or motifs.has(stop.point)
  }

  if ribbons == plain { :as_before } else { :swapped }
}

// The marks that a refusal names can't be met even by themselves. `own` has the last one's arms.
fn expect_fair_blame(design: Design, lines: Network, own: [Arm], fault: Fault) {
  last = design.marks.last() else panic("a marked design")
  if fault is :marks_disagree(line_number, earlier_line) {
    earlier =
      design.marks.first_where(each => each.line_number == earlier_line) else panic("a mark")
    expect earlier_line < line_number and line_number == last.line_number
    expect not can_alternate(lines, on_top: own + arms_under_mark(lines, design.symmetry, earlier))
    return
  }

  expect not can_alternate(lines, on_top: own)
  typed = own[..own.size / design.symmetry.turns]
  expect fault
    == if can_alternate(lines, on_top: typed) {
      Fault.mark_against_its_turn(last.line_number)
    } else {
      Fault.mark_against_itself(last.line_number)
    }
}

test "marks are met if any weave meets them, and they change nothing else" (
  sketch: Sketch,
  picks: Picks,
) {
  for draft in helpers.marked_drafts(sketch.design(), picks) { _ = expect_marks_like_model(draft) }
}

// Generated sketches seldom have several motifs with crossings.
test "pairs of marks on a star and some separate crosses are met if any weave meets them" {
  star = path([(3, 0), (3, 3)]) + path([(4, 0), (2, 2)])
  design = design_of(:fourfold, star + path([(7, 3), (9, 3)]) + path([(8, 2), (8, 4)]))
  var outcomes = Map<Outcome, Int>()
  for arm in 0..200 by 3 {
    picks = [
      Pick { arm: u16(arm), ahead: :narrow, behind: none, is_reversed: false },
      Pick { arm: u16(7 * arm + 5), ahead: :one, behind: :hair, is_reversed: true },
    ]

    for draft in helpers.marked_drafts(design, picks) {
      outcomes.increment(expect_marks_like_model(draft))
    }
  }

  expect Outcome.all.all(outcome => outcomes.get(outcome) is some(count) and count >= 3)
}

test "a motif's mirror image takes a mark of its own" {
  design = design_of(:fourfold, path([(7, 3), (9, 3)]) + path([(8, 2), (8, 4)]))
  (above, below) = (each((9, 3), (8, 4)), each((9, -3), (8, -4)))
  on_top =
    arms_on_top(weave(Design { ..design, marks: [mark((8, 3), above), mark((8, -3), below)] }))
  expect on_top.has((at(8, 3), at(above.0, above.1)))
    and on_top.has((at(8, -3), at(below.0, below.1)))
}

test "a straight stretch can't be on top where it passes from one ribbon to the other" {
  // Two ribbons bend at (8, 3), and each has one of the level arms.
  design = design_of(:fourfold, path([(7, 3), (8, 3), (9, 4)]) + path([(7, 4), (8, 3), (9, 3)]))
  expect helpers.can_be_woven(Design { ..design, marks: [mark((8, 3), each((7, 3), (9, 3)))] })
  expect weave(Design { ..design, marks: [mark((7, 3), (9, 3))] }) fails BadJunction {
    fault: :mark_against_itself(2),
    ..,
  }
}

test "a misplaced mark is reported before marks that disagree" {
  design = design_of(:fourfold, path([(3, 0), (3, 5)]))
  marks = [mark((3, -3), (3, 3)), mark((3, 4), (3, 5), line_number: 3)]
  expect weave(Design { ..design, marks }) fails DesignError.on_line(3, :mark_meets_no_crossing)
}
