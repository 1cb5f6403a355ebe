// Points, lines and designs that several modules' tests are built from.
import ./design { Design, Line }
import ./exact { Surd }
import ./geometry { Point, Segment }
import ./symmetry { Symmetry }

pub fn at(x: Int, y: Int) -> Point { Point { x: Surd(x, 0), y: Surd(y, 0) } }

// The lines from each point to the next.
pub fn path(points: [(Int, Int)]) -> List<Segment> {
  geometry.joined(points.map(((x, y)) => at(x, y)))
}

pub type Small = Int where -3 <= it <= 3
pub type Tiny = Int where -1 <= it <= 1

// A line that could be entered. Its numbers are small, so that lines often meet and overlap.
pub data Stroke { x: (Small, Tiny), y: (Small, Tiny), step: (Tiny, Tiny), reach: (Small, Tiny) }
  where step != (0, 0) and reach != (0, 0)

pub fn Stroke.segment(self) -> Segment {
  from = Point { x: Surd(@x.0, @x.1), y: Surd(@y.0, @y.1) }
  reach = Surd(@reach.0, @reach.1)
  to = Point { x: from.x.plus(reach.times(@step.0)), y: from.y.plus(reach.times(@step.1)) }
  Segment { from, to }
}

pub fn is_near(point: Point, x: F64, y: F64) -> Bool {
  (point.x.to_float() - x).abs() < 1e-9 and (point.y.to_float() - y).abs() < 1e-9
}

// A line, or a rectangle with that line as a side. Rectangles make closed ribbons and islands.
pub type Figure = line(Stroke) | box(Stroke, depth: Small)

pub fn Figure.segments(self) -> List<Segment> {
  match self {
    :line(stroke) | :box(stroke, 0) => [stroke.segment()]
    :box(stroke, depth) => {
      Segment { from, to } = stroke.segment()
      across = at(-stroke.step.1 * depth, stroke.step.0 * depth)
      geometry.joined([from, to, to.minus(across), from.minus(across), from])
    }
  }
}

// Few figures, since each is copied up to 16 times and more of them can seldom be woven.
pub data Sketch { symmetry: Symmetry, first: Figure, second: Figure? }

pub fn Sketch.design(self) -> Design {
  var segments = @first.segments()
  if @second is some(figure) { segments += figure.segments() }
  design_of(@symmetry, segments)
}

pub fn design_of(symmetry: Symmetry, ribbons: [Segment]) -> Design {
  Design {
    symmetry,
    lines: ribbons.map(segment => Line { segment, role: :ribbon, line_number: 1 }),
  }
}
