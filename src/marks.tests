import graph
import ./exact
import ./geometry { Direction, Point }
import ./helpers { Pick, Picks, Sketch, at, design_of, mark, path }
import ./weave { arms_on_top, can_alternate }

// Lines 3 from the center and 10 long, which cross at (±3, ±3). Each was entered in two parts.
fn lattice() -> Design {
  design_of(:fourfold, path([(3, 0), (3, 2)]) + path([(3, 2), (3, 5)]))
}

fn tops_of(design: Design) -> List<(Point, Direction, Bool)> {
  ribbons = design.panel_lines(:ribbon)
  lines = Network.of(ribbons)
  find_tops(design, ribbons, lines)
    .map(top => (lines.point(top.arm.node), top.arm.direction, top.is_turned))
}

fn typed_arms(from: (Int, Int), to: (Int, Int)) -> Set<(Point, Direction)> {
  tops = tops_of(Design { ..lattice(), marks: [mark(from, to)] })
  Set.of(tops.filter(top => not top.2).map(top => (top.0, top.1)))
}

test "a stretch meets a crossing at either end or in between, whichever way it's typed" {
  north: (Point, Direction) = (at(3, 3), 2)
  south: (Point, Direction) = (at(3, 3), 6)
  expect typed_arms((3, 3), (3, 4)) == Set.of([north])
  expect typed_arms((3, 5), (3, 3)) == Set.of([north])
  expect typed_arms((3, -1), (3, 3)) == Set.of([south])
  expect typed_arms((3, 4), (3, 1)) == Set.of([north, south])
  expect typed_arms((3, -3), (3, 3)) == Set.of([(at(3, -3), 2), south])
}

test "a mark is turned, and isn't mirrored" {
  expect tops_of(Design { ..lattice(), marks: [mark((-4, 3), (-3, 3))] })
    == [(at(-3, 3), 4, false), (at(-3, -3), 6, true), (at(3, -3), 0, true), (at(3, 3), 2, true)]
}

test "a stretch has to lie wholly along ribbons, and meet a crossing" {
  expect typed_arms((3, 3), (3, 6)) fails :on_line(2, :mark_off_ribbons)
  expect typed_arms((3, 6), (3, 3)) fails :on_line(2, :mark_off_ribbons)
  expect typed_arms((3, 3), (4, 4)) fails :on_line(2, :mark_off_ribbons)
  expect typed_arms((3, 3), (4, 5)) fails :on_line(2, :bad_angle(_, _))
  expect typed_arms((3, -2), (3, 2)) fails :on_line(2, :mark_meets_no_crossing)
  expect typed_arms((3, 4), (3, 5)) fails :on_line(2, :mark_meets_no_crossing)
}

test "a gap that's too small to see isn't ribbon, even with a border across it" {
  design = design.parse("""
    turns 4
    ribbon (3 0, 0 0) (3 0, 0 70)
    border (3 0, 0 70) (3 0, 99 0)
    ribbon (3 0, 99 0) (3 0, 120 0)
    over (3 0, 0 0) (3 0, 120 0)
    """)
  expect tops_of(design) fails :on_line(5, :mark_off_ribbons)
}

test "a bend isn't a crossing, and nor is the point where a ribbon passes a border" {
  design = design.parse("""
    turns 4
    ribbon (3 0, 0 0) (3 0, 3 0)
    border (2 0, 1 0) (4 0, 1 0)
    over (3 0, 0 0) (3 0, 3 0)
    """)
  expect tops_of(design) fails :on_line(4, :mark_meets_no_crossing)
}

// The tests from here on weave marked designs. Their slow model tries every edge of the panel
// against each mark.

fn is_along_ribbons(lines: Network, mark: Mark) -> Bool {
  if not mark.from.is_in_line_with(mark.to) { return false }
  stretch = Segment { from: mark.from, to: mark.to }.ordered()
  var covered = exact.zero
  for edge in lines.arms().map(arm => lines.edge(arm)) {
    if edge != edge.ordered() or edge.track() != stretch.track() { continue }
    from = if edge.from.is_before(stretch.from) { stretch.from } else { edge.from }
    to = if edge.to.is_before(stretch.to) { edge.to } else { stretch.to }
    if from.is_before(to) { covered = covered.plus(Segment { from, to }.length()) }
  }

  covered == stretch.length()
}

// The arms of crossings whose edges share more than a point with the mark, or with a turned copy.
fn arms_under_mark(lines: Network, symmetry: Symmetry, mark: Mark) -> List<Arm> {
  crossing_arms = lines.arms().filter(arm => lines.nodes[arm.node].directions().size == 4)
  symmetry.rotations().flat_map(eighths => {
    stretch = Segment { from: mark.from.turned(eighths), to: mark.to.turned(eighths) }
    crossing_arms.filter(arm => {
      edge = lines.edge(arm)
      stretch.has(edge.from)
        and (stretch.has(edge.to)
          or [stretch.from, stretch.to].any(end => end != edge.from and edge.has(end)))
    })
  })
}

// The nodes that ribbons lead to from these.
fn motifs_of(lines: Network, arms: [Arm]) -> Set<Point> {
  var joined = graph.UnionFind.new()
  for arm in lines.arms() {
    _ = joined.union(Int(arm.node), Int(lines.far_end(arm).node))
  }

  groups = joined.labels(lines.nodes.size)
  wanted = Set.of(arms.map(arm => groups[Int(arm.node)]))
  inside = lines.arms().filter(arm => wanted.has(groups[Int(arm.node)]))
  Set.of(inside.map(arm => lines.point(arm.node)))
}

type Outcome = misplaced | unmet | as_before | swapped

// Only the design's last mark may be at fault.
fn expect_marks_like_model(design: Design) -> Outcome {
  lines = Network.of(design.panel_lines(:ribbon))
  last = design.marks.last() else panic("a marked design")
  if not is_along_ribbons(lines, last) {
    expect weave.weave(design) fails DesignError.on_line(last.line_number, :mark_off_ribbons)
    return :misplaced
  }

  own = arms_under_mark(lines, design.symmetry, last)
  if own.is_empty() {
    expect weave.weave(design) fails DesignError.on_line(last.line_number, :mark_meets_no_crossing)
    return :misplaced
  }

  marked = design.marks.flat_map(each => arms_under_mark(lines, design.symmetry, each))
  ribbons = weave.weave(design) catch BadJunction(junction) {
    expect not can_alternate(lines, on_top: marked)
    expect own.any(arm => lines.point(arm.node) == junction.point)
    expect_fair_blame(design, lines, own, junction.fault)
    return :unmet
  }

  on_top = arms_on_top(ribbons)
  expect marked.all(arm => on_top.has((lines.edge(arm).from, lines.edge(arm).to)))

  // Only levels change, and only in the marked motifs.
  plain = weave.weave(Design { ..design, marks: [] })
  expect ribbons.map(ribbon => ribbon.course()) == plain.map(ribbon => ribbon.course())
  motifs = motifs_of(lines, marked)
  plain_stops = plain.flat_map(ribbon => ribbon.stops)
  for index, stop in ribbons.flat_map(ribbon => ribbon.stops) {
    expect (stop.level is none) == (plain_stops[index].level is none)
    expect stop == plain_stops[index] or motifs.has(stop.point)
  }

  if ribbons == plain { :as_before } else { :swapped }
}

// The marks that a refusal names can't be met even by themselves. `own` has the last one's arms.
fn expect_fair_blame(design: Design, lines: Network, own: [Arm], fault: Fault) {
  last = design.marks.last() else panic("a marked design")
  if fault is :marks_disagree(line_number, earlier_line) {
    earlier =
      design.marks.first_where(each => each.line_number == earlier_line) else panic("a mark")
    expect earlier_line < line_number and line_number == last.line_number
    expect not can_alternate(lines, on_top: own + arms_under_mark(lines, design.symmetry, earlier))
    return
  }

  expect not can_alternate(lines, on_top: own)
  typed = own[..own.size / design.symmetry.turns]
  expect fault
    == if can_alternate(lines, on_top: typed) {
      Fault.mark_against_its_turn(last.line_number)
    } else {
      Fault.mark_against_itself(last.line_number)
    }
}

test "marks are met if any weave meets them, and they change nothing else" (
  sketch: Sketch,
  picks: Picks,
) {
  for draft in helpers.marked_drafts(sketch.design(), picks) { _ = expect_marks_like_model(draft) }
}

// Generated sketches seldom have several motifs with crossings.
test "pairs of marks on a star and some separate crosses are met if any weave meets them" {
  star = path([(3, 0), (3, 3)]) + path([(4, 0), (2, 2)])
  design = design_of(:fourfold, star + path([(7, 3), (9, 3)]) + path([(8, 2), (8, 4)]))
  var outcomes = Map<Outcome, Int>()
  for arm in 0..200 by 3 {
    picks = [
      Pick { arm: u16(arm), ahead: :narrow, behind: none, is_reversed: false },
      Pick { arm: u16(7 * arm + 5), ahead: :one, behind: :hair, is_reversed: true },
    ]

    for draft in helpers.marked_drafts(design, picks) {
      outcomes.increment(expect_marks_like_model(draft))
    }
  }

  expect Outcome.all.all(outcome => outcomes.get(outcome) is some(count) and count >= 3)
}

test "a motif's mirror image takes a mark of its own" {
  design = design_of(:fourfold, path([(7, 3), (9, 3)]) + path([(8, 2), (8, 4)]))
  (above, below) = (each((9, 3), (8, 4)), each((9, -3), (8, -4)))
  on_top = arms_on_top(weave.weave(Design {
    ..design,
    marks: [mark((8, 3), above), mark((8, -3), below)],
  }))

  expect on_top.has((at(8, 3), at(above.0, above.1)))
    and on_top.has((at(8, -3), at(below.0, below.1)))
}

test "a straight stretch can't be on top where it passes from one ribbon to the other" {
  // Two ribbons bend at (8, 3), and each has one of the level arms.
  design = design_of(:fourfold, path([(7, 3), (8, 3), (9, 4)]) + path([(7, 4), (8, 3), (9, 3)]))
  expect helpers.can_be_woven(Design { ..design, marks: [mark((8, 3), each((7, 3), (9, 3)))] })
  expect weave.weave(Design { ..design, marks: [mark((7, 3), (9, 3))] }) fails BadJunction {
    fault: :mark_against_itself(2),
    ..,
  }
}

test "a misplaced mark is reported before marks that disagree" {
  design = design_of(:fourfold, path([(3, 0), (3, 5)]))
  marks = [mark((3, -3), (3, 3)), mark((3, 4), (3, 5), line_number: 3)]
  expect weave.weave(Design { ..design, marks }) fails DesignError.on_line(
    3,
    :mark_meets_no_crossing,
  )
}
