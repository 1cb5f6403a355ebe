// Runs all that the command does on designs whose numbers are as large as may be entered.
import ./cut_list { CutList }
import ./design { Design, Line }
import ./drawing
import ./exact { Surd }
import ./geometry { Point, Segment }
import ./helpers { Breadth, Sketch, Tiny, lines_of, samples }
import ./junctions { BadJunction }
import ./report
import ./symmetry { Symmetry }
import ./weave

const limit = 1_000_000_000

// Going through the file shows that a user could enter the design.
fn entered(wedge: Design) -> Design { design.parse(helpers.typed(wedge)) }

fn expect_only_numbers(svg: Str) { expect not svg.contains("NaN") and not svg.contains("inf") }

// Returns none for a refusal.
fn run_all(wedge: Design) -> CutList? {
  ribbons = weave.weave(wedge) catch BadJunction(junction) {
    expect report.refusal_text(wedge, :bad_junction(junction))
      .contains("at the junction {junction.point}")
    expect_only_numbers(drawing.refusal(wedge, :bad_junction(junction)))
    return none
  }

  list = CutList.of(wedge, ribbons) catch refused {
    expect wedge.width is not none
      and report.refusal_text(wedge, :too_wide(refused)).contains("near {refused.point}")
    expect_only_numbers(drawing.refusal(wedge, :too_wide(refused)))
    return none
  }

  expect report.cut_list_text(list).contains("Pieces to cut")
  expect_only_numbers(drawing.panel(wedge, ribbons, list))
  list
}

fn product(a: Surd, whole: Int, root: Int) -> Surd {
  a.times(whole).plus(a.times_root_two().times(root))
}

fn scaled(wedge: Design, whole: Int, root: Int) -> Design {
  lines = wedge.lines.map(line => {
    ends = [line.segment.from, line.segment.to].map(end => {
      Point { x: product(end.x, whole, root), y: product(end.y, whole, root) }
    })

    Line { ..line, segment: Segment { from: ends[0], to: ends[1] } }
  })

  Design { ..wedge, lines, width: wedge.width.map(width => product(width, whole, root)) }
}

fn largest_part(wedge: Design) -> Int {
  ends = wedge.lines.flat_map(line => [line.segment.from, line.segment.to])
  var quarters = ends.flat_map(end => [end.x.whole, end.x.root, end.y.whole, end.y.root])
  if wedge.width is some(width) { quarters += [width.whole, width.root] }
  (quarters.map(part => part.abs()).max() else panic("a design has lines")) / 4
}

// The counts are sorted, since rows of one size may come in any order.
fn counts(list: CutList) -> List<List<Int>> {
  [
    [list.crossings],
    list.ribbons.map(row => row.count).sorted(),
    match list.straps {
      :center_lines(rows) => rows.map(row => row.count).sorted()
      :tiles(_, kinds) => kinds.map(kind => kind.placed.size).sorted()
    },
    list.pieces.map(kind => kind.placed.size).sorted(),
  ]
}

// With the last factor the parts grow to the limit while the panel shrinks to almost nothing.
table Factor | whole: Int | root: Int {
  one        | 1          | 0
  root_two   | 0          | 1
  silver     | 1          | 1
  speck      | 3880899    | -2744210
}

fn expect_same_at_the_limit(wedge: Design, factor: Factor) {
  (whole, root) = (factor.whole, factor.root)
  times = limit / largest_part(scaled(wedge, whole, root))
  large = entered(scaled(wedge, times * whole, times * root))
  expect largest_part(large) > limit / 2
  expect run_all(large).map(counts) == run_all(wedge).map(counts)
}

test "a design that's scaled up to the limit has the same counts" (sketch: Sketch, factor: Factor) {
  for draft in sketch.drafts() { expect_same_at_the_limit(draft, factor) }
}

test "each sample has the same counts when it's scaled up to the limit" {
  expect_same_at_the_limit(samples()[each(0..samples().size)], each(Factor.all))
}

test "a design and its width that are scaled up to the limit give the same counts" (
  sketch: Sketch,
  breadth: Breadth,
  factor: Factor,
) {
  expect_same_at_the_limit(Design { ..sketch.design(), width: breadth.width() }, factor)
}

// Mixing these gives sides from a billionth to several billion long in one panel.
table Extreme | whole: Int | root: Int {
  nothing     | 0          | 0
  one         | 1          | 0
  speck       | 768398401  | -543339720
  wide        | 768398401  | 0
  nearly_wide | 0          | 543339720
  opposed     | -limit     | limit
  nearly_most | limit - 1  | limit
  most        | limit      | limit
}

data Signed { size: Extreme, sign: Tiny }

fn Signed.value(self) -> Surd { Surd(@size.whole, @size.root).times(@sign) }

// A rectangle with these sides, or a diagonal that ends at the limit.
type Wild = box(x: (Signed, Signed), y: (Signed, Signed)) | diagonal(x: Extreme, y: Extreme)

fn Wild.corners(self) -> List<Point> {
  match self {
    :box((west, east), (south, north)) => {
      corners = [(west, south), (east, south), (east, north), (west, north), (west, south)]
      corners.map(((x, y)) => Point { x: x.value(), y: y.value() })
    }
    :diagonal(x, y) => {
      (x_value, y_value) = (Surd(x.whole, x.root), Surd(y.whole, y.root))
      [Point { x: x_value, y: y_value }, Point { x: y_value, y: x_value }]
    }
  }
}

fn Wild.lines(self, role: design.Role) -> List<Line> {
  var corners = @corners()
  corners.dedup()
  lines_of(role, geometry.joined(corners))
}

type Wilds = List<Wild> where it.size <= 2

test "a design of extreme numbers is listed or refused, and its pieces fill its frame" (
  symmetry: Symmetry,
  first: Wild,
  ribbons: Wilds,
  borders: Wilds,
) {
  var lines = ([first] + ribbons).flat_map(wild => wild.lines(:ribbon))
  if lines.is_empty() { return }
  lines += borders.flat_map(wild => wild.lines(:border))
  side = Surd(limit, limit)
  frame = Segment { from: Point { x: side, y: exact.zero }, to: Point { x: side, y: side } }
  lines += lines_of(:border, [frame])
  list = run_all(entered(Design { symmetry, lines })) else return

  var total = exact.zero.measure()
  for kind in list.pieces {
    expect exact.zero.measure().is_below(kind.standard.area())
    for _ in kind.placed { total = total.plus(kind.standard.area()) }
  }

  // The frame is a square. Turned eight times it's a star, whose area is 4 - 2√2 times as much.
  other_side = if symmetry is :fourfold { side } else { product(side, 4, -2) }
  expect total == exact.half_product(side.times(8), other_side)
}

test "a design of extreme numbers with an extreme width is listed or refused" (
  symmetry: Symmetry,
  ribbons: (Wild, Wild),
  borders: Wilds,
  width: Extreme,
) {
  var lines = ribbons.0.lines(:ribbon) + ribbons.1.lines(:ribbon)
  if lines.is_empty() or width is :nothing { return }
  lines += borders.flat_map(wild => wild.lines(:border))
  _ = run_all(entered(Design { symmetry, lines, width: Surd(width.whole, width.root) }))
}

test "a design with a mark between extreme points is listed or refused" (
  symmetry: Symmetry,
  ribbons: (Wild, Wild),
  end: (Signed, Signed),
) {
  lines = ribbons.0.lines(:ribbon) + ribbons.1.lines(:ribbon)
  Segment { from, to } = lines.first()?.segment else return
  unmarked = entered(Design { symmetry, lines })
  (x, y) = (end.0.value(), end.1.value())
  for point in [to, Point { x, y }, Point { x, y: from.y }, Point { x: from.x, y }] {
    if point == from { continue }
    marks: List<design.Mark> = [design.Mark { from, to: point, line_number: 9 }]
    _ = run_all(Design { ..unmarked, marks }) catch design.DesignError(mistake) {
      expect mistake.message().starts_with("line 9: ")
    }
  }
}
