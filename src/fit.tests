// Checks the tiles against a slow model, which asks of single points which band they're in. It goes
// by the rules for bands in README.md and NOTES.md, in floats, and works out no corners.
import ./bands
import ./design { Design, Line }
import ./exact { Surd }
import ./geometry { Direction, Point, Segment }
import ./helpers { Breadth, Sketch, at, can_be_woven, lines_of, samples, square, ways_from }
import ./inlay { Inlay }
import ./pieces
import ./shape { Shape }
import ./straps { PlacedStrap }
import ./tiles { is_inside }
import ./too_wide { TooWide }
import ./weave

type Place = (F64, F64)

// Floats can't say which side of a line a point on it is, so the model asks about places nearby. A
// nudge is far more than the floats' rounding, and far less than any detail of these designs.
const nudge = 1e-7

// A place that's nudged along a side from its corner also steps this far to the left or right.
// That's a slant of about 7°, so it's beside that side, and on no line through the corner.
const sidestep = 1.3e-8

fn place_of(point: Point) -> Place { (point.x.to_float(), point.y.to_float()) }

// A place that's this far along a direction, and this far to its left.
fn moved(from: Place, direction: Direction, along: F64, left: F64) -> Place {
  angle = F64(45 * direction).to_radians()
  (
    from.0 + along * angle.cos() - left * angle.sin(),
    from.1 + along * angle.sin() + left * angle.cos(),
  )
}

// The arms of one ribbon at a point. If it's cut flush, its room is between two of the border's.
data Pass { place: Place, arms: List<Direction>, room: (Direction, Direction)? }

// How far a place is along a direction, and how far to its left.
fn Pass.locate(self, place: Place, direction: Direction) -> Place {
  moved((0.0, 0.0), geometry.turn(0, -direction), place.0 - @place.0, place.1 - @place.1)
}

fn Pass.has_room_for(self, place: Place) -> Bool {
  (first, last) = @room else return true
  @locate(place, first).1 > 0.0 and @locate(place, last).1 < 0.0
}

// Whether a place that's between an arm's edges is short of its miter, its square end or the
// border.
fn Pass.reaches(self, arm: Direction, place: Place) -> Bool {
  along = @locate(place, arm).0
  @has_room_for(place) and match @arms.first_where(other => other != arm) {
    some(other) => along > @locate(place, other).0
    none => along > 0.0 or @room is not none
  }
}

fn Pass.covers(self, place: Place, half_width: F64) -> Bool {
  @arms.any(arm => @locate(place, arm).1.abs() < half_width and @reaches(arm, place))
}

fn find_room(point: Point, arms: [Direction], borders: [Segment]) -> (Direction, Direction)? {
  ways = borders
    .filter(line => line.has(point))
    .flat_map(line => [line.from, line.to].filter_map(end => point.direction_to(end)))
  for first in ways {
    for room in 2..=4 {
      inside = List.filled_by(room - 1, step => geometry.turn(first, step + 1))
      last = geometry.turn(first, room)
      if ways.has(last)
          and not ways.any(way => inside.has(way))
          and arms.all(arm => inside.has(arm)) {
        return (first, last)
      }
    }
  }

  none
}

data Model { half_width: F64, top: Map<Point, Pass>, under: Map<Point, Pass>, legs: List<Leg> }

// An edge of a strap, and the crossings that the strap stops at.
data Leg { strap: Size, ends: [(Point, Direction); 2], start: Place, stops_at: List<Point> }

fn Model.of(wedge: Design, width: Surd) -> Model {
  ribbons = weave.weave(wedge)
  borders = wedge.panel_lines(:border)
  var top = Map<Point, Pass>(), under = Map<Point, Pass>(), legs = List<Leg>()
  for ribbon in ribbons {
    for index, stop in ribbon.stops {
      arms = [index - 1, index + 1]
        .filter(next => ribbon.is_closed or 0 <= next < ribbon.stops.size)
        .filter_map(
          next => stop.point.direction_to(ribbon.stops[next.floor_mod(ribbon.stops.size)].point)
        )
      pass = Pass { place: place_of(stop.point), arms, room: find_room(stop.point, arms, borders) }
      if stop.level == :under { under[stop.point] = pass } else { top[stop.point] = pass }
    }
  }

  // A band isn't trimmed if the one under it leaves along that border.
  for point, pass in under {
    if top[point].room is some((first, last)) and (pass.arms.has(first) or pass.arms.has(last)) {
      top[point].room = none
    }
  }

  for strap, PlacedStrap { points, .. } in ribbons.flat_map(straps.in_place) {
    stops_at = [points[0], points[points.size - 1]].filter(point => under.has(point))
    for edge in geometry.joined(points) {
      ends = [(edge.from, edge.direction()), (edge.to, geometry.opposite(edge.direction()))]
      legs.push(Leg { strap, ends, start: place_of(edge.from), stops_at })
    }
  }

  Model { half_width: width.to_float() / 2.0, top, under, legs }
}

fn Model.reaches(self, point: Point, arm: Direction, place: Place) -> Bool {
  above = @top[point]
  if above.arms.has(arm) { return above.reaches(arm, place) }
  if not above.has_room_for(moved(above.place, arm, 1.0, 0.0)) {
    return not above.has_room_for(place)
  }

  above.locate(place, arm).0 > 0.0
    and @under[point].has_room_for(place)
    and not above.covers(place, @half_width)
}

// A miter reaches √2 half-widths from a crossing.
fn Model.is_in_miter(self, crossing: Point, place: Place) -> Bool {
  (x, y) = @top[crossing].locate(place, 0)
  x.hypot(y) < 1.42 * @half_width
}

// That may be past the next bend of the strap below.
fn Model.is_under_miter(self, leg: Leg, place: Place) -> Bool {
  leg.stops_at.any(crossing => {
    leg.ends.all(end => end.0 != crossing)
      and @is_in_miter(crossing, place)
      and @top[crossing].covers(place, @half_width)
  })
}

fn Model.legs_at(self, place: Place) -> List<Leg> {
  @legs.filter(leg => {
    start = Pass { place: leg.start, arms: [], room: none }
    start.locate(place, leg.ends[0].1).1.abs() < @half_width
      and leg.ends.all(((point, arm)) => @reaches(point, arm, place))
      and not @is_under_miter(leg, place)
  })
}

// How far a border goes straight on from a point, before it turns away or stops.
fn straight_on(point: Point, way: Direction, borders: [Segment]) -> F64 {
  ends = run_through(point, borders.filter(line => line.direction() % 4 == way % 4))
    .flat_map(line => [line.from, line.to])
    .filter(end => point.direction_to(end) == way)
  ends.map(to => Segment { from: point, to }.length().to_float()).max() else panic("a border's arm")
}

// Whether a band that's cut flush here is still up against the border's line after the border ends.
fn Model.overhangs_at(self, point: Point, borders: [Segment]) -> Bool {
  [@top.get(point), @under.get(point)].any(found => {
    some(pass) = found else return false
    (first, last) = pass.room else return false
    [(first, sidestep), (last, -sidestep)].any(((way, left)) => {
      end = straight_on(point, way, borders)
      List.filled_by(40, step => end + nudge + F64(step) * 0.04 * @half_width).any(along => {
        place = moved(pass.place, way, along, left)
        pass.arms.any(arm => {
          pass.locate(place, arm).1.abs() < @half_width and @reaches(point, arm, place)
        })
      })
    })
  })
}

// Places just to each side of each tile's corners, and all around each joint, in the wedge or near
// it.
fn Model.probes(self, inlay: Inlay) -> List<Place> {
  var places = List<Place>()
  for side in (inlay.straps + inlay.pieces).flat_map(tile => tile.sides()) {
    for left in [sidestep, -sidestep] {
      places.push(moved(place_of(side.from), side.direction(), nudge, left))
      places.push(moved(place_of(side.to), side.direction(), -nudge, left))
    }
  }

  for _, pass in @top {
    for direction in 0..8 {
      for along in [0.53, 1.17, 2.09] {
        places.push(moved(pass.place, direction, along * @half_width, 0.137 * @half_width))
      }
    }
  }

  places.filter(((x, y)) => -1.0 < y < x + 1.0 and x > -1.0)
}

fn positions_at(tiles: [Shape], place: Place) -> List<Size> {
  List<Size>.filled_by(tiles.size, at => at).filter(at => is_inside(tiles[at], place.0, place.1))
}

// The lines of border that make up the straight run which a point is on.
fn run_through(point: Point, borders: [Segment]) -> List<Segment> {
  var run = borders.filter(line => line.has(point))
  loop {
    longer = borders.filter(line => run.any(part => {
      line.track() == part.track()
        and (line.has(part.from) or line.has(part.to) or part.has(line.from))
    }))

    if longer.size == run.size { return run }
    run = longer
  }
}

fn distance(point: Point, line: Segment) -> F64 {
  start = Pass { place: place_of(line.from), arms: [], room: none }
  (along, left) = start.locate(place_of(point), line.direction())
  left.hypot(along - along.clamp(0.0, line.length().to_float()))
}

// The loose ends that are less than half the width from a run of border that they aren't on.
fn near_misses(wedge: Design, width: Surd) -> List<Point> {
  (ribbons, borders) = (wedge.panel_lines(:ribbon), wedge.panel_lines(:border))
  (ribbons + borders).flat_map(line => [line.from, line.to]).filter(end => {
    if ways_from(end, ribbons).size + ways_from(end, borders).size != 1 { return false }
    own = run_through(end, borders)
    borders.any(line => not own.has(line) and distance(end, line) < width.to_float() / 2.0 - 1e-9)
  })
}

// Fails with TooWide.
fn expect_fit(wedge: Design, width: Surd) {
  inlay = Inlay.of(wedge, weave.weave(wedge), width)
  expect near_misses(wedge, width) == []
  model = Model.of(wedge, width)
  borders = wedge.panel_lines(:border)
  expect model.top.keys().filter(point => model.overhangs_at(point, borders)) == []
  uncut = pieces.enclosed_by(wedge.panel_lines(:ribbon) + borders)
  expect inlay.pieces.size == uncut.size
  for place in model.probes(inlay) {
    covering = model.legs_at(place).map(leg => leg.strap)
    expect covering.size <= 1 and positions_at(inlay.straps, place) == covering
    expect positions_at(inlay.pieces, place)
      == if covering.is_empty() { positions_at(uncut, place) } else { [] }
  }
}

fn Leg.adjoins(self, other: Leg) -> Bool {
  @ends.any(end => other.ends.any(other_end => end.0 == other_end.0))
}

// As if the arms went on forever.
fn Model.is_in_any_arm(self, point: Point, place: Place) -> Bool {
  arms = @top[point].arms + if @under.get(point) is some(pass) { pass.arms } else { [] }
  arms.any(
    arm => @top[point].locate(place, arm).1.abs() < @half_width and @reaches(point, arm, place)
  )
}

// Whether a place beside an arm that's on top is on the far side of a strap which stops against it.
// A miter's tip may show there, but that isn't between this crossing and the next.
fn Model.is_behind_strap(self, point: Point, arm: Direction, place: Place) -> Bool {
  below = @under.get(point) else return false
  side = if below.locate(place, arm).1 > 0.0 { 1 } else { -1 }
  not below.arms.has(arm) and [1, 2, 3].any(eighths => {
    other = geometry.turn(arm, side * eighths)
    below.arms.has(other) and F64(side) * below.locate(place, other).1 > 0.0
  })
}

// Whether some of one edge of a leg is left, clear of the arms that it joins.
fn Model.has_edge(self, leg: Leg, left: F64) -> Bool {
  (from, direction) = leg.ends[0]
  length = Segment { from, to: leg.ends[1].0 }.length().to_float()
  List.filled_by(200, step => (F64(step) + 0.513) / 200.0).any(share => {
    along = share * (length + 5.0 * @half_width) - 2.5 * @half_width
    @legs_at(moved(leg.start, direction, along, left * (@half_width - nudge))).has(leg)
      and not leg.ends.any(((point, arm)) => {
        beside = moved(leg.start, direction, along, left * (@half_width + nudge))
        @is_in_any_arm(point, beside) or @is_behind_strap(point, arm, beside)
      })
  })
}

// How many parts the straps leave of each uncut piece, and how many they close off outside those.
fn Model.count_parts(self, wedge: Design, width: Surd) -> (List<Int>, Int) {
  borders = wedge.panel_lines(:border)
  uncut = pieces.enclosed_by(wedge.panel_lines(:ribbon) + borders)
  sides = bands.cut_straps(weave.weave(wedge), width, borders).flat_map(strap => strap.sides())
  var counts = List.filled(uncut.size, 0), outside = 0
  for part in pieces.enclosed_by(sides + borders) {
    side = part.sides()[0]
    place = moved(place_of(side.from), side.direction(), nudge, sidestep)
    if not @legs_at(place).is_empty() { continue }
    if positions_at(uncut, place) is [at] { counts[at] += 1 } else { outside += 1 }
  }

  (counts, outside)
}

// A refusal has to be for a trouble that the model has too, at the point that it names.
fn expect_fit_or_refusal(wedge: Design, width: Surd) {
  expect_fit(wedge, width) catch TooWide(TooWide { trouble, point }) {
    model = Model.of(wedge, width)
    near = List
      .filled_by(
        16,
        i => moved(place_of(point), i % 8, nudge, if i < 8 { sidestep } else { -sidestep }),
      )
      .flat_map(place => model.legs_at(place))
    expect match trouble {
      :edge_shrinks => model.legs.any(leg => {
        Segment { from: leg.ends[0].0, to: leg.ends[1].0 }.middle() == point
          and not (model.has_edge(leg, 1.0) and model.has_edge(leg, -1.0))
      })
      :bands_touch => near.any(a => near.any(b => not a.adjoins(b)))
        or near.any(
          leg => leg.stops_at.any(crossing => model.is_in_miter(crossing, place_of(point)))
        )
      :piece_vanishes => not near.is_empty() and model.count_parts(wedge, width).0.has(0)
      :piece_comes_apart =>
        not near.is_empty() and model.count_parts(wedge, width).0.any(count => count > 1)
      :piece_closed_off => not near.is_empty() and model.count_parts(wedge, width).1 > 0
      :near_miss => near_misses(wedge, width).has(point)
      :cut_overhangs => not near.is_empty() and model.top.keys().any(joint => {
        joint.is_in_line_with(point) and model.overhangs_at(joint, wedge.panel_lines(:border))
      })
    }

    if trouble is :piece_comes_apart | :piece_closed_off {
      expect wedge.panel_lines(:border).any(line => line.has(point))
    }
  }
}

test "straps are the bands, and pieces are what they leave, with no gap or overlap" (
  sketch: Sketch,
  breadth: Breadth,
) {
  expect_fit_or_refusal(sketch.design(), breadth.width())
}

test "a design that can be woven is never too wide for a very thin ribbon" (sketch: Sketch) {
  expect_fit(sketch.design(), Surd(3363, -2378))
}

// The edge is the long side of a triangle that vanishes at just this width.
test "an edge is gone even if a miter's tip shows behind the crossing" {
  wedge = design.parse("ribbon (3 -1, 0 1) (2 -1, 0 1) (2 -1, 3 1) (3 -1, 3 1) (3 -1, 0 1)")
  expect expect_fit(wedge, Surd(2, -1)) fails TooWide { trouble: :edge_shrinks, .. }
  expect_fit_or_refusal(wedge, Surd(2, -1))
}

test "each sample's tiles fit together" {
  expect_fit(samples()[each(0..samples().size)], Breadth.hair.width())
}

// Arms of ribbon and of border from one point, in a frame.
fn lone_joint(ribbons: [Direction], borders: [Direction]) -> Design {
  lines = lines_of(:border, square(20, 2, 12))
    + lines_of(:ribbon, ribbons.map(lone_arm))
    + lines_of(:border, borders.map(lone_arm))
  Design { symmetry: :fourfold, lines }
}

fn lone_arm(direction: Direction) -> Segment {
  Segment { from: at(26, 8), to: at(26, 8).plus(at(4, 0).turned(direction)) }
}

test "every kind of joint fits, whatever borders meet there" (
  arms: [Direction; 4],
  borders: [Direction; 3],
) {
  wedge = lone_joint(arms, borders)
  if can_be_woven(wedge) { expect_fit(wedge, Surd(1, 0)) }
  expect_fit(lone_joint(arms[..1], borders), Surd(1, 0))
  expect_fit(lone_joint(arms[..2], borders), Surd(1, 0))
}

test "a ribbon that turns back from a border at a crossing fits" {
  (eighths, through) = (each(0..8), each(4..=8))
  arms = [1, 2, 3, through].map(arm => geometry.turn(eighths, arm))
  expect_fit(lone_joint(arms, [eighths, geometry.opposite(eighths)]), Surd(1, 0))
}

// These are all the joints that are cut flush. At this width a cut reaches 1 or √2 along the
// border.
test "a joint is cut flush only as far as its border goes" {
  (room, ways): (Int, List<Int>) = each(
    (2, [1]),
    (3, [1]),
    (3, [2]),
    (3, [1, 2]),
    (4, [1]),
    (4, [2]),
    (4, [3]),
    (4, [1, 2]),
    (4, [1, 3]),
    (4, [2, 3]),
    (4, [1, 2, 3, each(4..=8)]),
  )
  first: Direction = each(0, 1)
  reach = each(Breadth.medium, Breadth.one, Breadth.broad).width()

  var wedge = lone_joint(ways.map(way => geometry.turn(first, way)), [geometry.turn(first, room)])
  corner = at(26, 8).plus(Point { x: reach, y: exact.zero }.turned(first))
  border = geometry.joined([at(26, 8), corner, corner.plus(at(0, -3).turned(first))])
  wedge.lines += lines_of(:border, border)
  expect_fit_or_refusal(wedge, Surd(2, 0))
}

// Short lines on a grid, so that edges, corners and borders often coincide.
type OnGrid = Int where 0 <= it <= 5
type Pace = Int where 1 <= it <= 4
data Scribble { x: OnGrid, y: OnGrid, paces: [(Direction, Pace); 3], legs: Pace }

fn Scribble.lines(self, role: design.Role) -> List<Line> {
  steps = [(1, 0), (1, 1), (0, 1), (-1, 1), (-1, 0), (-1, -1), (0, -1), (1, -1)]
  var points: List<(Int, Int)> = [(40 + @x, 14 + @y)]
  for (direction, pace) in @paces.first_items(@legs) {
    (x, y) = points[points.size - 1]
    points.push((x + pace * steps[direction].0, y + pace * steps[direction].1))
  }

  lines_of(role, helpers.path(points))
}

test "a crowded design fits, or is refused for a real trouble" (
  ribbons: [Scribble; 2],
  borders: [Scribble; 2],
  is_framed: Bool,
  breadth: Breadth,
) {
  var lines = borders.flat_map(scribble => scribble.lines(:border))
  if is_framed { lines += lines_of(:border, square(40, 14, 5)) }

  for scribble in ribbons {
    lines += scribble.lines(:ribbon)
    wedge = Design { symmetry: :fourfold, lines }
    if can_be_woven(wedge) { expect_fit_or_refusal(wedge, breadth.width()) }
  }
}

// One short ribbon seldom has any other trouble, so these are mostly decided at the borders.
test "one ribbon among borders fits, or is refused for a real trouble" (
  start: (OnGrid, OnGrid),
  pace: (Direction, Pace),
  borders: [Scribble; 2],
) {
  ribbon = Scribble { x: start.0, y: start.1, paces: [pace; 3], legs: 1 }
  lines = ribbon.lines(:ribbon) + borders.flat_map(scribble => scribble.lines(:border))
  for width in [Surd(0, 1), Surd(2, 0), Surd(0, 2), Surd(3, 0)] {
    expect_fit_or_refusal(Design { symmetry: :fourfold, lines }, width)
  }
}

test "a marked design fits, or is refused for a real trouble" (
  sketch: Sketch,
  picks: helpers.Picks,
  breadth: Breadth,
) {
  expect_fit_or_refusal(sketch.marked(picks), breadth.width())
}

test "a marked ribbon's strap carries on through the crossing, and the other stops at it" {
  (end, other) = each(((9, 3), (8, 4)), ((8, 4), (9, 3)))
  cross = helpers.path([(7, 3), (9, 3)]) + helpers.path([(8, 2), (8, 4)])
  wedge = Design { ..helpers.design_of(:fourfold, cross), marks: [helpers.mark((8, 3), end)] }
  straps = Inlay.of(wedge, weave.weave(wedge), Breadth.narrow.width()).straps
  for eighths in wedge.symmetry.rotations() {
    found = [(8, 3), end, other].map(((x, y)) => {
      halfway = Point { x: Surd(x + 8, 0).half(), y: Surd(y + 3, 0).half() }
      positions_at(straps, place_of(halfway.turned(eighths)))
    })

    expect found.all(at => at.size == 1) and found[0] == found[1] and found[0] != found[2]
  }
}
