// Points and lines at multiples of 45°. The panel's center is the origin, and y points up.
import ./exact { Surd, Value }

// Eighths of a turn, counterclockwise from east.
pub type Direction = Int where 0 <= it < 8

pub fn turn(direction: Direction, eighths: Int) -> Direction { (direction + eighths).floor_mod(8) }

pub fn opposite(direction: Direction) -> Direction { turn(direction, 4) }

// How far a walker turns left, in eighths. Doubling back is a turn to the right, which is how a
// walker with the background on the left goes around the tip of a slit.
pub fn left_turn(before: Direction, after: Direction) -> Int {
  claim -4 <= result < 4 and turn(before, result) == after

  (after - before + 4).floor_mod(8) - 4
}

const steps: List<(Int, Int)> = [
  (1, 0),
  (1, 1),
  (0, 1),
  (-1, 1),
  (-1, 0),
  (-1, -1),
  (0, -1),
  (1, -1),
]

// The condition is what keeps a point exact when it's turned by 45°. Every point that can be
// entered meets it, and so do their turns, mirror images, differences and crossings.
pub data Point { x: Surd, y: Surd } where (x.whole % 2 == 0) == (y.whole % 2 == 0)

Point is Shown {
  fn text(self) -> Text { "({@x}, {@y})" }
}

pub const origin = Point { x: exact.zero, y: exact.zero }

// The limit on each whole number that's entered.
pub const max_part = 1_000_000_000

// The limit on the reach of a line's ends. An entered point's is at most an eighth of this, which
// leaves room for the corners of a band around any crossing.
pub const max_reach = 64 * max_part

// The size of a point's parts, in quarters. Neither a turn nor a mirror changes it.
pub spec fn Point.reach(self) -> Int {
  max(max(@x.whole.abs(), @y.whole.abs()), @x.root.abs() + @y.root.abs())
}

// Lines between such points cross at a point that needs no eighths.
pub spec fn Point.is_regular(self) -> Bool { @x.whole % 2 == 0 and (@x.root + @y.root) % 2 == 0 }

// This is true of every end, bend and crossing in a panel.
pub spec fn Point.is_within_limit(self) -> Bool { @reach() <= 4 * max_reach }

// This is true of every point that can be entered, of its mirrors and turns, and of a band's
// corners.
pub fn Point.can_end_line(self) -> Bool {
  claim never panics
  claim result == (@reach() <= max_reach and @is_regular())

  roots = i128(@x.root).abs() + i128(@y.root).abs()
  largest = max(max(i128(@x.whole).abs(), i128(@y.whole).abs()), roots)
  largest <= max_reach and @x.whole % 2 == 0 and roots % 2 == 0
}

pub fn Point.plus(self, other: Point) -> Point {
  Point { x: @x.plus(other.x), y: @y.plus(other.y) }
}

pub fn Point.minus(self, other: Point) -> Point {
  Point { x: @x.minus(other.x), y: @y.minus(other.y) }
}

// Mirrors in the x axis.
pub fn Point.mirrored(self) -> Point { Point { x: @x, y: @y.times(-1) } }

fn Point.turned_once(self) -> Point {
  Point { x: @x.minus(@y).over_root_two(), y: @x.plus(@y).over_root_two() }
}

// Twice the product of a number and the cosine of some eighths of a turn.
spec fn times_two_cosines(value: Value, eighths: Int) -> Value {
  match eighths.floor_mod(8) {
    0 => value.plus(value)
    1 | 7 => Value { whole: 2 * value.root, root: value.whole }
    2 | 6 => Value { whole: 0, root: 0 }
    3 | 5 => Value { whole: 2 * value.root, root: value.whole }.negated()
    else => value.plus(value).negated()
  }
}

// Turning (x, y) counterclockwise gives (x cos - y sin, x sin + y cos).
pub spec fn is_turn(x: Value, y: Value, eighths: Int, new_x: Value, new_y: Value) -> Bool {
  new_x.plus(new_x) == times_two_cosines(x, eighths).minus(times_two_cosines(y, eighths - 2))
    and new_y.plus(new_y) == times_two_cosines(x, eighths - 2).plus(times_two_cosines(y, eighths))
}

pub spec fn Point.is_turn_of(self, x: Value, y: Value, eighths: Int) -> Bool {
  is_turn(x, y, eighths, @x.quarters(), @y.quarters())
}

// Turns counterclockwise about the origin.
pub fn Point.turned(self, eighths: Direction) -> Point {
  claim result.is_turn_of(@x.quarters(), @y.quarters(), eighths)
  claim result.reach() == @reach() and result.is_regular() == @is_regular()

  // A quarter turn only swaps the parts, so it's quicker than two turns of 45°.
  Point { x, y } = if eighths % 2 == 1 { @turned_once() } else { self }
  match eighths / 2 {
    0 => Point { x, y }
    1 => Point { x: y.times(-1), y: x }
    2 => Point { x: x.times(-1), y: y.times(-1) }
    else => Point { x: y, y: x.times(-1) }
  }
}

// The square of a point's distance from the origin, as its whole part and its part in √2.
spec fn square_whole(p: Point) -> Int {
  p.x.whole * p.x.whole + 2 * p.x.root * p.x.root + p.y.whole * p.y.whole + 2 * p.y.root * p.y.root
}

spec fn square_root_part(p: Point) -> Int { 2 * (p.x.whole * p.x.root + p.y.whole * p.y.root) }

// A turn of 45° rounds nothing: two of them are a quarter turn, and no length changes.
pub proof fn turning_is_exact(a: Point, b: Point) {
  claim if a.turned_once() returns once and once.turned_once() returns twice {
    twice.x.quarters() == a.y.quarters().negated() and twice.y == a.x
  }

  claim if a.turned_once() returns new_a
      and b.turned_once() returns new_b
      and a.minus(b) returns gap
      and gap.turned_once() returns new_gap {
    new_gap.x.quarters() == new_a.x.quarters().minus(new_b.x.quarters())
      and new_gap.y.quarters() == new_a.y.quarters().minus(new_b.y.quarters())
  }

  claim if a.turned_once() returns once {
    square_whole(once) == square_whole(a) and square_root_part(once) == square_root_part(a)
  }
}

pub spec fn Point.precedes(self, other: Point) -> Bool {
  opaque
  @x.quarters().is_less(other.x.quarters())
    or (@x == other.x and @y.quarters().is_less(other.y.quarters()))
}

pub proof fn points_are_in_order() {
  claim every a: Point {
    every b: Point { (a == b) == (not a.precedes(b) and not b.precedes(a)) }
  } by {
    order_of_three(a, b, a)
  }

  claim every a: Point {
    every b: Point { not (a.precedes(b) and b.precedes(a)) }
  }

  claim every a: Point {
    every b: Point {
      every c: Point {
        if a.precedes(b) and b.precedes(c) { a.precedes(c) }
      }
    }
  } by {
    order_of_three(a, b, c)
  }
}

proof fn order_of_three(a: Point, b: Point, c: Point) {
  claim (a == b) == (not a.precedes(b) and not b.precedes(a))
  claim not (a.precedes(b) and b.precedes(a))
  claim if a.precedes(b) and b.precedes(c) { a.precedes(c) }

  exact.order_is_total(a.x.quarters(), b.x.quarters(), c.x.quarters())
  exact.order_is_total(a.y.quarters(), b.y.quarters(), c.y.quarters())
}

// From west to east, and then from south to north. This also orders the points along any line.
pub fn Point.is_before(self, other: Point) -> Bool {
  claim never panics
  claim result == @precedes(other)

  if @x == other.x { @y.is_below(other.y) } else { @x.is_below(other.x) }
}

// Whether the points differ, and the way between them is at a multiple of 45°.
pub fn Point.is_in_line_with(self, other: Point) -> Bool {
  east = (other.x.whole - @x.whole, other.x.root - @x.root)
  north = (other.y.whole - @y.whole, other.y.root - @y.root)
  self != other
    and (east == (0, 0) or north == (0, 0) or east == north or east == (-north.0, -north.1))
}

// Returns none if the points are the same, or the way isn't at a multiple of 45°.
pub fn Point.direction_to(self, other: Point) -> Direction? {
  claim (result is not none) == @is_in_line_with(other)

  Point { x, y } = other.minus(self)
  if x != exact.zero and y != exact.zero and x != y and x != y.times(-1) { return none }
  Direction.of(try steps.find((x.sign(), y.sign())))
}

pub data Segment { from: Point, to: Point } where from.is_in_line_with(to)

pub spec fn Segment.is_within_limit(self) -> Bool {
  @from.reach() <= max_reach
    and @from.is_regular()
    and @to.reach() <= max_reach
    and @to.is_regular()
}

// Whether a point of the segment's track is between its ends, or is one of them.
pub spec fn Segment.reaches(self, point: Point) -> Bool {
  (not point.precedes(@from) and not @to.precedes(point))
    or (not point.precedes(@to) and not @from.precedes(point))
}

pub spec fn Segment.lies_on(self, track: Track) -> Bool { track.holds(@from) and track.holds(@to) }

// Whether the segment has this point, and goes on from it in this direction.
pub spec fn Segment.leaves(self, point: Point, direction: Direction) -> Bool {
  opaque
  any track: Track {
    @lies_on(track)
      and track.holds(point)
      and @reaches(point)
      and if direction == track.forward() {
        point.precedes(@from) or point.precedes(@to)
      } else {
        direction == opposite(track.forward()) and (@from.precedes(point) or @to.precedes(point))
      }
  }
}

// The ways that the segment goes on from one of its points.
pub fn Segment.directions_from(self, point: Point) -> List<Direction> {
  claim every direction: Direction {
    if @leaves(point, direction) { result.has(direction) }
  }

  var directions = List<Direction>()
  if point.direction_to(@from) is some(back) { directions.push(back) }
  if point.direction_to(@to) is some(ahead) { directions.push(ahead) }
  directions
}

pub fn Segment.direction(self) -> Direction {
  @from.direction_to(@to) else panic("a segment has a direction")
}

pub fn Segment.length(self) -> Surd {
  Point { x, y } = @to.minus(@from)
  if x == exact.zero { return y.times(y.sign()) }
  width = x.times(x.sign())
  if y == exact.zero { width } else { width.times_root_two() }
}

pub fn Segment.middle(self) -> Point {
  Point { x, y } = @from.plus(@to)
  Point { x: x.half(), y: y.half() }
}

// The same segment, with its ends in the order of `is_before`.
pub fn Segment.ordered(self) -> Segment {
  if @from.is_before(@to) { self } else { Segment { from: @to, to: @from } }
}

pub fn Segment.track(self) -> Track {
  claim if @is_within_limit() { result.is_within_limit() }
  claim every track: Track { @lies_on(track) == (track == result) }

  Track.through(@from, @direction() % 4)
}

pub fn Segment.has(self, point: Point) -> Bool {
  Segment { from, to } = @ordered()
  @track().has(point) and not point.is_before(from) and not to.is_before(point)
}

// The point's coordinates, if the segment started at the origin and headed east.
pub fn Segment.locate(self, point: Point) -> Point {
  point.minus(@from).turned(turn(0, -@direction()))
}

// Whether the segment's nearest point is less than `distance` from this one.
pub fn Segment.comes_within(self, distance: Surd, point: Point) -> Bool {
  Point { x, y } = @locate(point)
  beyond = x.minus(@length())
  overshoot = if x.sign() < 0 { x } else if beyond.sign() > 0 { beyond } else { exact.zero }
  half_square = exact.half_product(overshoot, overshoot).plus(exact.half_product(y, y))
  half_square.is_below(exact.half_product(distance, distance))
}

// The segments from each point to the next.
pub fn joined(points: [Point]) -> List<Segment> {
  require not points.is_empty()

  List.filled_by(points.size - 1, i => Segment { from: points[i], to: points[i + 1] })
}

pub fn length_along(points: [Point]) -> Surd {
  var total = exact.zero
  for segment in joined(points) { total = total.plus(segment.length()) }
  total
}

// The direction of a line, whichever way along it one goes.
pub type Axis = Int where 0 <= it < 4

// An endless line. Parallel ones are in the order of their offsets.
pub data Track { axis: Axis, offset: Surd }

// This is true of the track of any line that's within the limit.
pub spec fn Track.is_within_limit(self) -> Bool {
  @offset.whole.abs() <= 2 * max_reach
    and @offset.root.abs() <= max_reach
    and @offset.whole % 2 == 0
    and (@axis % 2 == 0 or @offset.root % 2 == 0)
}

// The offset of the track through this point.
pub spec fn Point.offset(self, axis: Axis) -> Value {
  (x, y) = (@x.quarters(), @y.quarters())
  match axis {
    0 => y
    1 => y.minus(x)
    2 => x.negated()
    else => y.plus(x).negated()
  }
}

pub spec fn Track.holds(self, point: Point) -> Bool { @offset.quarters() == point.offset(@axis) }

// Whether the offsets of the tracks on one axis grow as one goes along a track on another.
pub spec fn offsets_grow(along: Axis, across: Axis) -> Bool {
  match along {
    0 => false
    1 => across == 0
    2 => across < 2
    else => false
  }
}

// Going along a track, one meets the tracks of another axis in order.
pub proof fn offsets_follow_points(track: Track, across: Axis, a: Point, b: Point) {
  require across != track.axis, track.holds(a), track.holds(b)
  claim a.precedes(b)
    == if offsets_grow(track.axis, across) {
      a.offset(across).is_less(b.offset(across))
    } else {
      b.offset(across).is_less(a.offset(across))
    }
}

pub fn Track.through(point: Point, axis: Axis) -> Track {
  claim result.axis == axis and result.holds(point)

  (east, north) = steps[axis]
  Track { axis, offset: point.y.times(east).minus(point.x.times(north)) }
}

// The direction in which a track's points are in the order of `is_before`.
pub fn Track.forward(self) -> Direction {
  if @axis == 3 { 7 } else { @axis }
}

pub proof fn forward_is_onward(track: Track, a: Point, b: Point) {
  require track.holds(a), track.holds(b), a.precedes(b)
  claim if a.direction_to(b) returns direction { direction == track.forward() }
}

pub fn Track.has(self, point: Point) -> Bool { Track.through(point, @axis) == self }

// A track has just the points of the line that it stands for.
pub proof fn tracks_are_lines(a: Point, b: Point) {
  claim Track.through(a, 0).has(b) == (a.y == b.y)
  claim if Track.through(a, 1) returns track and track.has(b) returns is_on {
    is_on == (a.y.quarters().minus(a.x.quarters()) == b.y.quarters().minus(b.x.quarters()))
  }

  claim Track.through(a, 2).has(b) == (a.x == b.x)
  claim if Track.through(a, 3) returns track and track.has(b) returns is_on {
    is_on == (a.y.quarters().plus(a.x.quarters()) == b.y.quarters().plus(b.x.quarters()))
  }
}

// Where a track that isn't level reaches a height.
pub fn Track.x_at(self, y: Surd) -> Surd {
  require @axis != 0

  y.times(steps[@axis].0).minus(@offset)
}

// The tracks have to come from lines between entered points, or their turns and mirror images.
// Others may cross at a point that needs eighths.
pub fn Track.crossing(self, other: Track) -> Point {
  require @axis != other.axis
  proved require @is_within_limit() and other.is_within_limit()
  claim never panics
  claim @has(result) and other.has(result)
  claim every point: Point { (point == result) == (@holds(point) and other.holds(point)) }
  claim result.is_within_limit()

  (east, north) = steps[@axis]
  (other_east, other_north) = steps[other.axis]
  determinant = east * other_north - north * other_east
  x = @offset.times(other_east).minus(other.offset.times(east)).times(determinant.sign())
  y = @offset.times(other_north).minus(other.offset.times(north)).times(determinant.sign())
  if determinant.abs() == 2 { Point { x: x.half(), y: y.half() } } else { Point { x, y } }
}

// Straps and pieces are worked out by these steps, from a panel's points and their differences.
// None of them overflows, or needs a finer fraction, even on points far beyond those.
pub proof fn steps_stay_exact(a: Point, b: Point, line: Segment, eighths: Direction) {
  spec bound = 250 * max_reach

  require a.reach() <= bound,
    b.reach() <= bound,
    line.from.reach() <= bound,
    line.to.reach() <= bound

  claim a.minus(b) returns _ and a.minus(b).reach() <= a.reach() + b.reach()
  claim a.mirrored() returns _ and a.mirrored().reach() == a.reach()
  claim a.turned(eighths) returns _
  claim line.direction() returns _ and line.length() returns _ and line.has(a) returns _
  claim line.track() returns _ and (line.track().axis == 0 or line.track().x_at(a.y) returns _)
  claim a.x.minus(b.x) returns _ and a.y.plus(b.y) returns _
  claim exact.half_product(a.x.minus(b.x), a.y.plus(b.y)) returns _
}
