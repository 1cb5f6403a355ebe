// How a wedge is mirrored and turned into a panel.
import ./exact
import ./geometry { Point, Segment }

// A wedge lies just above the x axis, and is half a turn's step wide: 22.5° or 45°.
pub table Symmetry | turns: Int | eighths_per_turn: Int {
  eightfold        | 8          | 1
  fourfold         | 4          | 2
}

// The turns that take the panel to itself, in eighths.
pub fn Symmetry.rotations(self) -> List<geometry.Direction> {
  List<geometry.Direction>.filled_by(@turns, step => step * @eighths_per_turn)
}

// Whether a point, perhaps mirrored in the x axis first, is turned to `image`.
spec fn lands_on(point: Point, is_mirrored: Bool, eighths: Int, image: Point) -> Bool {
  y = if is_mirrored { point.y.halves().negated() } else { point.y.halves() }
  image.is_turn_of(point.x.halves(), y, eighths)
}

spec fn is_moved(line: Segment, is_mirrored: Bool, eighths: Int, image: Segment) -> Bool {
  lands_on(line.from, is_mirrored, eighths, image.from)
    and lands_on(line.to, is_mirrored, eighths, image.to)
}

// An eightfold panel has every turn of 45°, and a fourfold one has every quarter turn.
pub spec fn Symmetry.is_image(self, line: Segment, image: Segment) -> Bool {
  any eighths in 0..8 {
    (self is :eightfold or eighths % 2 == 0)
      and (is_moved(line, false, eighths, image) or is_moved(line, true, eighths, image))
  }
}

// Every copy of a line in the panel. Copies of a line on a mirror axis coincide.
pub fn Symmetry.images(self, line: Segment) -> List<Segment> {
  claim every image: Segment { result.has(image) == @is_image(line, image) }

  var images = List<Segment>()
  for done, eighths in @rotations() {
    invariant images.size == 2 * done
    invariant every step in 0..done {
      is_moved(line, false, step * @eighths_per_turn, images[2 * step])
        and is_moved(line, true, step * @eighths_per_turn, images[2 * step + 1])
    }

    for (from, to) in [(line.from, line.to), (line.from.mirrored(), line.to.mirrored())] {
      images.push(Segment { from: from.turned(eighths), to: to.turned(eighths) })
    }
  }

  prove every eighths in 0..8 {
    every image: Segment {
      if (self is :eightfold or eighths % 2 == 0)
          and (is_moved(line, false, eighths, image) or is_moved(line, true, eighths, image)) {
        images.has(image)
      }
    }
  } by {
    step = if self is :eightfold { eighths } else { eighths / 2 }
    prove if self is :eightfold or eighths % 2 == 0 {
      is_moved(line, false, eighths, images[2 * step])
        and is_moved(line, true, eighths, images[2 * step + 1])
    }
  }

  images
}

// The wedge includes both of its sides, so every point of the panel has a copy in it.
pub fn Symmetry.is_in_wedge(self, point: Point) -> Bool {
  top = match self {
    :eightfold => point.x.times_root_two().minus(point.x)  // The tangent of 22.5° is √2 - 1.
    :fourfold => point.x
  }

  not point.y.is_below(exact.zero) and not top.is_below(point.y)
}
