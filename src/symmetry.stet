// How a wedge is mirrored and turned into a panel.
import ./exact
import ./geometry { Point, Segment }

// A wedge lies just above the x axis, and is half a turn's step wide: 22.5° or 45°.
pub table Symmetry | turns: Int | eighths_per_turn: Int {
  eightfold        | 8          | 1
  fourfold         | 4          | 2
}

// The turns that take the panel to itself, in eighths.
pub fn Symmetry.rotations(self) -> List<geometry.Direction> {
  List<geometry.Direction>.filled_by(@turns, step => step * @eighths_per_turn)
}

// Every copy of a line in the panel. Copies of a line on a mirror axis coincide.
pub fn Symmetry.images(self, line: Segment) -> List<Segment> {
  var images = List<Segment>()
  for eighths in @rotations() {
    for (from, to) in [(line.from, line.to), (line.from.mirrored(), line.to.mirrored())] {
      images.push(Segment { from: from.turned(eighths), to: to.turned(eighths) })
    }
  }

  images
}

// The wedge includes both of its sides, so every point of the panel has a copy in it.
pub fn Symmetry.is_in_wedge(self, point: Point) -> Bool {
  top = match self {
    :eightfold => point.x.times_root_two().minus(point.x)  // The tangent of 22.5° is √2 - 1.
    :fourfold => point.x
  }

  not point.y.is_below(exact.zero) and not top.is_below(point.y)
}
