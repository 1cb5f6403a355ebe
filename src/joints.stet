// Works out where the edges of a band stop, at an end, a bend or a crossing.
import ./exact { Surd, Value }
import ./geometry { Direction, Point }
import ./ribbon { Ribbon }
import ./tracks { Tracks }

// As one looks out along an arm. `sign` is the way to turn, to get to that side.
pub table Side | sign: Int {
  left         | 1
  right        | -1
}

pub fn Side.other(self) -> Side {
  if self is :left { :right } else { :left }
}

// An end, a bend or a crossing, with the directions of its arms. Only a crossing has any `under`.
pub data Joint {
  point: Point,
  half_width: Surd,
  top: List<Direction> = [],
  under: List<Direction> = [],
  borders: List<Direction> = [],
}

pub type Joints = Map<Point, Joint>

pub fn find_joints(ribbons: [Ribbon], width: Surd, borders: Tracks) -> Joints {
  var found = Joints()
  for ribbon in ribbons {
    for index, edge in geometry.joined(ribbon.course()) {
      ends = [
        (ribbon.stops[index], edge.direction()),
        (ribbon.stops[(index + 1) % ribbon.stops.size], geometry.opposite(edge.direction())),
      ]

      for (stop, arm) in ends {
        edit joint =
          found.get_or_insert(stop.point, Joint { point: stop.point, half_width: width.half() })
        if stop.level == :under { joint.under.push(arm) } else { joint.top.push(arm) }
      }
    }
  }

  for point, edit joint in found { joint.borders = borders.directions_from(point) }

  found
}

// Eighths of a turn from an arm to the next of these on one side. With none, it's a full turn.
fn gap(directions: [Direction], arm: Direction, side: Side) -> Int {
  for eighths in 1..8 {
    if directions.has(geometry.turn(arm, side.sign * eighths)) { return eighths }
  }

  8
}

type Opening = Int where 1 <= it <= 7

// How far along two arms their facing edges meet, if the arms are this many eighths apart. It's
// half the width times the cotangent of half the angle.
fn setback(half_width: Surd, opening: Opening) -> Surd {
  // The point is half a width to the left of an arm that heads east. Once the other arm is turned
  // to head east, the point is just as far to the right of that.
  claim every x: Value {
    every y: Value {
      if geometry.is_turn(result.quarters(), half_width.quarters(), -opening, x, y) {
        y == half_width.quarters().negated()
      }
    }
  }

  (whole, root) = match opening {
    1 => (1, 1)
    2 => (1, 0)
    3 => (-1, 1)
    4 => (0, 0)
    5 => (1, -1)
    6 => (-1, 0)
    else => (-1, -1)
  }

  half_width.times(whole).plus(half_width.times_root_two().times(root))
}

// Where an arm's edge meets that of a band which is `opening` further around on that side.
fn Joint.miter(self, arm: Direction, side: Side, opening: Opening) -> Point {
  offset = Point { x: setback(@half_width, opening), y: @half_width.times(side.sign) }
  @point.plus(offset.turned(arm))
}

// An edge meets a line through the joint just where it meets its own mirror image in that line.
fn Joint.cut_by_line(self, arm: Direction, side: Side, eighths: Int) -> Point {
  @miter(arm, side, 2 * eighths)
}

// Whether the ribbon with these arms ends on a border or turns back from it, without running along
// it, and has at most half a turn of room.
fn Joint.is_held_by_border(self, arms: [Direction]) -> Bool {
  (left, right) = (gap(@borders, arms[0], :left), gap(@borders, arms[0], :right))
  left + right <= 4
    and not @borders.has(arms[0])
    and arms[1..].all(
      arm => gap([arm], arms[0], :left) < left or gap([arm], arms[0], :right) < right
    )
}

// Whether this edge of the ribbon with these arms runs up to a border, and is cut flush with it.
fn Joint.is_flush(self, arms: [Direction], arm: Direction, side: Side) -> Bool {
  @is_held_by_border(arms) and gap(@borders, arm, side) < gap(arms, arm, side)
}

// A strap that leaves along the border needs the miter above it to stop against.
fn Joint.is_top_flush(self, arm: Direction, side: Side) -> Bool {
  @is_flush(@top, arm, side) and not [Side.left, Side.right].any(way => {
    @under.has(geometry.turn(arm, way.sign * gap(@borders, arm, way)))
  })
}

// The edge of a strap that's under may meet the band above before it reaches the border.
fn Joint.is_under_flush(self, arm: Direction, side: Side) -> Bool {
  @is_flush(@under, arm, side) and gap(@top, arm, side) > 2
}

fn Joint.top_corners(self, arm: Direction, side: Side) -> List<Point> {
  if @is_top_flush(arm, side) {
    return [@cut_by_line(arm, side, gap(@borders, arm, side)), @point]
  }

  if @top.size == 1 { return [@cut_by_line(arm, side, 2)] }
  [@miter(arm, side, gap(@top, arm, side))]
}

// The arm lies between the two that are on top, which are `near` and `far` from it.
fn Joint.under_corners(self, arm: Direction, side: Side) -> List<Point> {
  (near, far) = (gap(@top, arm, side), gap(@top, arm, side.other()))
  above = geometry.turn(arm, side.sign * near)

  // A ribbon that turns back at a crossing has another arm between its own, so they're each an
  // eighth from a straight border. If it's above, this strap stops against its flush cut.
  if @is_top_flush(above, side.other()) { return [@cut_by_line(arm, side, near - 1)] }

  // If it's this ribbon, the edge may reach the border before the band above.
  if @is_under_flush(arm, side) {
    return [@cut_by_line(arm, side, 1), @cut_by_line(geometry.turn(arm, -side.sign), side, 2)]
  }

  // This edge never meets the nearer arm's, so it runs on to the further one's.
  if near >= 4 { return [@miter(arm, side, 4 - far)] }
  if far >= 4 { return [@miter(arm, side, near)] }
  [@miter(arm, side, near)] + @top_corners(above, side.other())
}

// The corners of a strap's outline, from where one edge of an arm stops, in toward the other edge.
pub fn Joint.corners(self, arm: Direction, side: Side) -> List<Point> {
  if @under.has(arm) { @under_corners(arm, side) } else { @top_corners(arm, side) }
}

// Where the joint's flush cuts end. The border has to go straight from the joint to each.
pub fn Joint.flush_tips(self) -> List<Point> {
  Side.all.flat_map(side => {
    arms = @top.filter(arm => @is_top_flush(arm, side))
      + @under.filter(arm => @is_under_flush(arm, side))
    arms.map(arm => @corners(arm, side)[0])
  })
}

// How far out along an arm its edge begins to show, which is beyond any strap that stops against
// it.
pub fn Joint.edge_start(self, arm: Direction, side: Side) -> Surd {
  var corners: List<Point> = [@corners(arm, side)[0]]
  if @top.has(arm) and not @under.is_empty() {
    corners += @under_corners(geometry.turn(arm, side.sign * gap(@under, arm, side)), side.other())
  }

  offsets = corners.map(corner => corner.minus(@point).turned(geometry.turn(0, -arm)))
  var start = offsets[0].x
  for offset in offsets {
    if offset.y == offsets[0].y and start.is_below(offset.x) { start = offset.x }
  }

  start
}
