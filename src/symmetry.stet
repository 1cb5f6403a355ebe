// How a wedge is mirrored and turned into a panel.
import ./exact
import ./geometry { Point, Segment }

// A wedge lies just above the x axis, and is half a turn's step wide: 22.5° or 45°.
pub table Symmetry | turns: Int | eighths_per_turn: Int {
  eightfold        | 8          | 1
  fourfold         | 4          | 2
}

// The turns that take the panel to itself, in eighths.
pub fn Symmetry.rotations(self) -> List<geometry.Direction> {
  List<geometry.Direction>.filled_by(@turns, step => step * @eighths_per_turn)
}

// Whether a point, perhaps mirrored in the x axis first, is turned to `image`.
spec fn lands_on(point: Point, is_mirrored: Bool, eighths: Int, image: Point) -> Bool {
  y = if is_mirrored { point.y.quarters().negated() } else { point.y.quarters() }
  image.is_turn_of(point.x.quarters(), y, eighths)
}

spec fn is_moved(line: Segment, is_mirrored: Bool, eighths: Int, image: Segment) -> Bool {
  opaque
  lands_on(line.from, is_mirrored, eighths, image.from)
    and lands_on(line.to, is_mirrored, eighths, image.to)
}

// An eightfold panel has every turn of 45°, and a fourfold one has every quarter turn.
pub spec fn Symmetry.is_image(self, line: Segment, image: Segment) -> Bool {
  opaque
  any eighths in 0..8 {
    (self is :eightfold or eighths % 2 == 0)
      and (is_moved(line, false, eighths, image) or is_moved(line, true, eighths, image))
  }
}

// Whether `image` is the stretch between two points after one of those turns, with no mirror.
pub spec fn Symmetry.is_turned_copy(self, from: Point, to: Point, image: Segment) -> Bool {
  opaque
  any eighths in 0..8 {
    (self is :eightfold or eighths % 2 == 0)
      and lands_on(from, false, eighths, image.from)
      and lands_on(to, false, eighths, image.to)
  }
}

fn moved(line: Segment, is_mirrored: Bool, eighths: geometry.Direction) -> Segment {
  proved require line.is_within_limit()
  claim never panics
  claim result.is_within_limit()
  claim is_moved(line, is_mirrored, eighths, result) by {
    unfold is_moved(line, is_mirrored, eighths, result)
  }

  claim every image: Segment {
    if is_moved(line, is_mirrored, eighths, image) { image == result }
  } by {
    unfold is_moved(line, is_mirrored, eighths, image)
  }

  (from, to) = if is_mirrored {
    (line.from.mirrored(), line.to.mirrored())
  } else {
    (line.from, line.to)
  }

  prove from.is_in_line_with(to)
  (new_from, new_to) = (from.turned(eighths), to.turned(eighths))
  prove new_from.is_in_line_with(new_to) by { cases eighths }
  Segment { from: new_from, to: new_to }
}

// Every copy of a line in the panel. Copies of a line on a mirror axis coincide.
pub fn Symmetry.images(self, line: Segment) -> List<Segment> {
  proved require line.is_within_limit()
  claim never panics
  claim every image in result { image.is_within_limit() }
  claim every image: Segment { result.has(image) == @is_image(line, image) }

  var images = List<Segment>()
  for done, eighths in @rotations() {
    invariant every image: Segment {
      images.has(image) == any earlier in 0..done * @eighths_per_turn {
        (self is :eightfold or earlier % 2 == 0)
          and (is_moved(line, false, earlier, image) or is_moved(line, true, earlier, image))
      }
    }

    images.push(moved(line, false, eighths))
    images.push(moved(line, true, eighths))
  }

  images
}

// The line itself, and then its copy after each further turn.
pub fn Symmetry.turned_copies(self, line: Segment) -> List<Segment> {
  proved require line.is_within_limit()
  claim every image in result { image.is_within_limit() }
  claim every image: Segment {
    result.has(image) == @is_turned_copy(line.from, line.to, image)
  }

  copies = @rotations().map(eighths => moved(line, false, eighths))
  prove every image: Segment {
    @is_turned_copy(line.from, line.to, image) == any eighths in 0..8 {
      (self is :eightfold or eighths % 2 == 0) and is_moved(line, false, eighths, image)
    }
  }

  prove every eighths in 0..8 {
    if self is :eightfold or eighths % 2 == 0 {
      copies[eighths / @eighths_per_turn] == moved(line, false, eighths)
    }
  }

  copies
}

// The wedge includes both of its sides, so every point of the panel has a copy in it.
pub fn Symmetry.is_in_wedge(self, point: Point) -> Bool {
  top = match self {
    :eightfold => point.x.times_root_two().minus(point.x)  // The tangent of 22.5° is √2 - 1.
    :fourfold => point.x
  }

  not point.y.is_below(exact.zero) and not top.is_below(point.y)
}
