// Points, lines and designs that several modules' tests are built from, and ways to type a design
// and to read a list.
import ./design { Design, Line, Mark, Role }
import ./exact { Measure, Surd }
import ./geometry { Direction, Point, Segment }
import ./network { Network }
import ./symmetry { Symmetry }
import ./weave

pub fn at(x: Int, y: Int) -> Point { Point { x: Surd(x, 0), y: Surd(y, 0) } }

// The lines from each point to the next.
pub fn path(points: [(Int, Int)]) -> List<Segment> {
  geometry.joined(points.map(((x, y)) => at(x, y)))
}

pub fn square(x: Int, y: Int, side: Int) -> List<Segment> {
  path([(x, y), (x + side, y), (x + side, y + side), (x, y + side), (x, y)])
}

// The side of a square frame that's in a fourfold wedge.
pub fn frame(reach: Int) -> List<Segment> { path([(reach, 0), (reach, reach)]) }

// The segments, as if they were all typed on line 1 of a design.
pub fn lines_of(role: Role, segments: [Segment]) -> List<Line> {
  segments.map(segment => Line { segment, role, line_number: 1 })
}

pub fn design_of(symmetry: Symmetry, ribbons: [Segment]) -> Design {
  Design { symmetry, lines: lines_of(:ribbon, ribbons) }
}

// A fourfold design.
pub fn bordered(ribbons: [Segment], borders: [Segment]) -> Design {
  Design { symmetry: :fourfold, lines: lines_of(:ribbon, ribbons) + lines_of(:border, borders) }
}

pub fn mark(from: (Int, Int), to: (Int, Int), line_number: Int = 2) -> Mark {
  Mark { from: at(from.0, from.1), to: at(to.0, to.1), line_number }
}

pub type Small = Int where -3 <= it <= 3
pub type Tiny = Int where -1 <= it <= 1

// A line that could be entered. Its numbers are small, so that lines often meet and overlap.
pub data Stroke { x: (Small, Tiny), y: (Small, Tiny), step: (Tiny, Tiny), reach: (Small, Tiny) }
  where step != (0, 0) and reach != (0, 0)

pub fn Stroke.segment(self) -> Segment {
  from = Point { x: Surd(@x.0, @x.1), y: Surd(@y.0, @y.1) }
  reach = Surd(@reach.0, @reach.1)
  to = Point { x: from.x.plus(reach.times(@step.0)), y: from.y.plus(reach.times(@step.1)) }
  Segment { from, to }
}

pub fn is_near(point: Point, x: F64, y: F64) -> Bool {
  (point.x.to_float() - x).abs() < 1e-9 and (point.y.to_float() - y).abs() < 1e-9
}

// The directions that the lines take from a point, for slow models. It tries every line.
pub fn ways_from(point: Point, lines: [Segment]) -> Set<Direction> {
  ends = lines.filter(line => line.has(point)).flat_map(line => [line.from, line.to])
  Set.of(ends.filter_map(end => point.direction_to(end)))
}

// A line, a rectangle with that line as a side, or a zigzag of three legs that starts with it.
// Rectangles make closed ribbons and islands.
pub type Figure = line(Stroke) | box(Stroke, depth: Small) | zigzag(Stroke, depth: Small)

pub fn Figure.segments(self) -> List<Segment> {
  match self {
    :line(stroke) | :box(stroke, 0) | :zigzag(stroke, 0) => [stroke.segment()]
    :box(stroke, depth) => {
      Segment { from, to } = stroke.segment()
      across = stroke.across(depth)
      geometry.joined([from, to, to.minus(across), from.minus(across), from])
    }
    :zigzag(stroke, depth) => {
      Segment { from, to } = stroke.segment()
      bend = to.minus(stroke.across(depth))
      geometry.joined([from, to, bend, bend.minus(from.minus(to))])
    }
  }
}

fn Stroke.across(self, depth: Small) -> Point { at(-@step.1 * depth, @step.0 * depth) }

// A figure at the center meets most of its copies. Further out, it makes separate motifs.
pub table Spot | east: Int | north: Int {
  center       | 0         | 0
  on_axis      | 9         | 0
  off_axis     | 12        | 4
}

pub data Part { figure: Figure, spot: Spot }
pub type Parts = List<Part> where it.size <= 3

fn Part.lines(self, role: Role) -> List<Line> {
  shift = at(-@spot.east, -@spot.north)
  shifted = @figure.segments()
    .map(line => Segment { from: line.from.minus(shift), to: line.to.minus(shift) })
  lines_of(role, shifted)
}

// Up to four figures of ribbon and three of border, and perhaps a frame around them.
pub data Sketch { symmetry: Symmetry, first: Part, others: Parts, borders: Parts, is_framed: Bool }

pub fn can_be_woven(design: Design) -> Bool {
  _ = weave.weave(design) catch _ { return false }
  true
}

// Many figures can seldom be woven together. So each draft adds one figure to the last draft that
// could be woven.
pub fn Sketch.drafts(self) -> List<Design> {
  var drafts = List<Design>(), kept = @borders.flat_map(part => part.lines(:border))
  if @is_framed { kept += lines_of(:border, frame(24)) }

  for part in [@first] + @others {
    draft = Design { symmetry: @symmetry, lines: kept + part.lines(:ribbon) }
    if can_be_woven(draft) { kept = draft.lines }
    drafts.push(draft)
  }

  drafts
}

// The last draft that can be woven, or else a plain star.
pub fn Sketch.design(self) -> Design {
  @drafts().last_where(can_be_woven) else design_of(:eightfold, path([(1, 0), (1, 1)]))
}

const examples = embed "../examples/"

// The examples, and a design with what they lack: slits, holes, loops and open ribbons.
pub fn samples() -> List<Design> {
  odds_and_ends = """
    turns 4
    border (20 0, 0 0) (20 0, 20 0)
    ribbon (18 0, 0 0) (20 0, 0 0)
    ribbon (0 0, 0 0) (3 0, 0 0)
    ribbon (2 0, 0 0) (2 0, 1 0) (1 0, 1 0) (1 0, 0 0)
    ribbon (5 0, 1 0) (7 0, 1 0) (8 0, 2 0) (6 0, 2 0) (5 0, 1 0)
    ribbon (9 0, 1 0) (12 0, 1 0) (12 0, 3 0) (13 0, 3 0)
    ribbon (10 0, 5 0) (18 0, 5 0) (18 0, 9 0) (10 0, 9 0) (10 0, 5 0)
    ribbon (11 0, 6 0) (12 0, 7 0)
    ribbon (13 0, 6 0) (13 1, 6 0) (13 1, 6 1) (13 0, 6 0)
    ribbon (15 0, 3 0) (15 0, 7 0) (19 0, 7 0)
    ribbon (16 0, 3 0) (16 0, 10 0) (17 0, 10 0) (17 0, 8 0) (19 0, 8 0)
    """
  texts =
    examples.filter(((name, _)) => name.ends_with(".txt")).map(((_, text)) => text.utf8_lossy())
  texts.map(text => design.parse(text)) + [design.parse(odds_and_ends)]
}

// From 0.03 to 2, so that a generated design can have some of them and not others.
pub table Breadth | whole: Int | root: Int {
  hair            | 17         | -12
  thin            | 3          | -2
  narrow          | -1         | 1
  medium          | 2          | -1
  one             | 1          | 0
  broad           | 0          | 1
  two             | 2          | 0
}

pub fn Breadth.width(self) -> design.Width { Surd(@whole, @root) }

// A stretch along one arm of a crossing, a bend or an end, which may also reach back the other way.
pub data Pick { arm: u16, ahead: Breadth, behind: Breadth?, is_reversed: Bool }
pub type Picks = List<Pick> where it.size <= 4

// The marks are on lines 2, 3 and so on. Many are misplaced, or disagree.
pub fn marks_on(design: Design, picks: Picks) -> List<Mark> {
  lines = Network.of(design.panel_lines(:ribbon))
  arms = lines.arms().filter(arm => lines.point(arm.node).can_end_line())
  var marks = List<Mark>()
  for index, pick in picks {
    arm = arms[Int(pick.arm) % arms.size]
    ends = [
      pick.ahead.width(),
      pick.behind.map(back => back.width().times(-1)) else exact.zero,
    ].map(x => lines.point(arm.node).plus(Point { x, y: exact.zero }.turned(arm.direction)))
    (from, to) = if pick.is_reversed { (ends[0], ends[1]) } else { (ends[1], ends[0]) }
    marks.push(Mark { from, to, line_number: index + 2 })
  }

  marks
}

// As with figures, each draft adds one mark to the last draft that could be woven.
pub fn marked_drafts(design: Design, picks: Picks) -> List<Design> {
  var drafts = List<Design>(), kept = List<Mark>()
  for added in marks_on(design, picks) {
    draft = Design { ..design, marks: kept + [added] }
    if can_be_woven(draft) { kept = draft.marks }
    drafts.push(draft)
  }

  drafts
}

pub fn Sketch.marked(self, picks: Picks) -> Design {
  design = @design()
  marked_drafts(design, picks).last_where(can_be_woven) else design
}

// The segment's ends, as they're typed in a design.
pub fn written(segment: Segment) -> Text {
  [segment.from, segment.to]
    .map(p => "({p.x.whole / 4} {p.x.root / 4}, {p.y.whole / 4} {p.y.root / 4})")
    .join(" ")
}

// The file for a design that has no marks.
pub fn typed(wedge: Design) -> Text {
  rows = wedge.lines.map(line => "{line.role.name} {written(line.segment)}\n")
  width = wedge.width.map(width => "width {width.whole / 4} {width.root / 4}") else ""
  "turns {wedge.symmetry.turns}\n{rows.join("")}{width}"
}

// The columns of one row of a list.
pub fn cells(row: Str) -> List<Text> {
  row.split_text("  ").filter(cell => not cell.is_empty()).map(cell => Text(cell.trim()))
}

pub fn read_int(text: Str) -> Int { text.to_int() else panic("expected a whole number") }

// Reads a number such as 3, -√2/2 or (1+2√2)/4.
pub fn read_measure(text: Str) -> Measure {
  (top, bottom) = text.cut('/')
  unit = 32 / read_int(bottom else "1")
  var whole = 0, root = 0
  for term in top.trim_prefix("(").trim_suffix(")").replace("-", "+-").split('+') {
    if term.strip_suffix("√2") is some(factor) {
      root += read_int(if factor is "" | "-" { "{factor}1" } else { Text(factor) })
    } else if not term.is_empty() {
      whole += read_int(term)
    }
  }

  Measure { whole: whole * unit, root: root * unit }
}
