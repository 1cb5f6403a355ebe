// These tests do the cutter's job. They make each tile from its printed row alone, and see that
// the tiles are just those that the panel needs.
import ./design
import ./exact { Measure, Surd }
import ./helpers {
  Breadth, Sketch, cells, design_of, path, read_int, read_measure, samples, square,
}
import ./inlay { Inlay }
import ./pieces
import ./ribbon { Ribbon }
import ./shape { Shape }
import ./tiles { fits, flipped }
import ./weave

fn printed(design: Design) -> Text { cut_list_text(CutList.of(design, weave.weave(design))) }

fn read_surd(text: Str) -> Surd {
  Measure { whole, root } = read_measure(text)
  Surd { whole: Int(whole / 8), root: Int(root / 8) }
}

// Returns eighths of a turn.
fn read_angle(text: Str) -> Int {
  degrees = read_int(text.strip_suffix("°") else panic("expected degrees"))
  expect degrees % 45 == 0
  degrees / 45
}

// Follows lengths and angles, such as "2, 90°, 1" or "4 × (2, 90°)". Returns the points that it
// passes, and where it's heading at the end.
fn walk(start: Point, first_heading: Direction, text: Str) -> (List<Point>, Direction) {
  (times, repeated) = text.cut_text(" × (")
  once = (repeated?.strip_suffix(")") else text).split_text(", ")
  var points: List<Point> = [start], heading = first_heading
  for _ in 0..if repeated is none { 1 } else { read_int(times) } {
    for index, word in once {
      if index % 2 == 0 {
        back = Point { x: read_surd(word).times(-1), y: exact.zero }.turned(heading)
        points.push(points[points.size - 1].minus(back))
      } else {
        // An angle of 180° would be no corner, and nothing can be cut to one of 0°.
        on_left = read_angle(word)
        expect 0 < on_left <= 8 and on_left != 4
        heading = geometry.turn(heading, 4 - on_left)
      }
    }
  }

  (points, heading)
}

// Reads a closed figure, which may begin as in "from (1, 2) heading 90°: ".
fn read_ring(text: Str) -> List<Point> {
  var start = geometry.origin, heading: Direction = 0
  (before, after) = text.cut_text(": ")
  if after is not none {
    (place, some(degrees)) = before.cut_text(") heading ") else panic("expected a heading")
    (x, some(y)) = place.trim_prefix("from (").cut_text(", ") else panic("expected a point")
    start = Point { x: read_surd(x), y: read_surd(y) }
    heading = read_angle(degrees)
  }

  (points, last_heading) = walk(start, heading, after else before)
  expect points.last() == start and last_heading == heading
  points[..points.size - 1]
}

fn read_piece(text: Str) -> Shape {
  parts = text.split_text("; ")
  holes = parts.filter_map(part => part.strip_prefix("hole ")).map(read_ring)
  Shape { outline: read_ring(parts[0]), holes }
}

// The rows of one part of the list, split into columns, once its heading has the right total.
fn rows(list: Str, title: Str, total: Int) -> List<List<Text>> {
  part = list.split_text("\n\n").first_where(part => part.starts_with(title)) else panic("no title")
  lines = part.lines()
  expect lines[0] == if total == 0 { "{title}: none" } else { "{title}: {total}" }
  lines.last_items(max(lines.size - 2, 0)).map(cells)
}

// `exact` is a row's size, and `about` is its decimal.
fn expect_size(exact: Str, about: Str, size: Measure) {
  expect read_measure(exact) == size
  expect about.to_float() is some(near) and (near - size.to_float()).abs() < 0.000_500_001
}

fn expect_tiles(list: Str, title: Str, gaps: [Shape]) {
  listed = rows(list, title, gaps.size)
  made = listed.map(row => read_piece(row[4]))
  expect gaps.all(gap => made.count(tile => fits(tile, gap)) == 1)
  for index, row in listed {
    tile = made[index]
    expect row[0]
      == if title == "Straps to cut" { "S{index + 1}" } else { cut_list.piece_label(index) }
    expect read_int(row[1]) == gaps.count(gap => fits(tile, gap))
    expect_size(row[2], row[3], tile.area())
    expect index == 0 or not made[index - 1].area().is_below(tile.area())
    expect tile.holes.is_empty() or gaps.has(tile)

    mirror = row[4].cut_text("; mirror image of ").1
    other = made.find_where(other => fits(flipped(tile), other))
    expect other is not none or list.contains("\nWidth: ")
    expect if other is some(at) and at != index { mirror == listed[at][0] } else { mirror is none }
  }
}

// A stretch of ribbon that shows. A loop doesn't repeat its first point.
data Stretch { points: List<Point>, is_loop: Bool }

fn without_straights(points: [Point]) -> List<Point> {
  var kept: List<Point> = [points[0]]
  for i in 1..points.size - 1 {
    if points[i - 1].direction_to(points[i]) != points[i].direction_to(points[i + 1]) {
      kept.push(points[i])
    }
  }

  kept + [points[points.size - 1]]
}

// The slow model: from each under or start, go on to the next under or end.
fn stretches(ribbon: Ribbon) -> List<Stretch> {
  stops = ribbon.stops
  if ribbon.is_closed and stops.all(stop => stop.level != :under) {
    return [Stretch { points: stops.map(stop => stop.point), is_loop: true }]
  }

  var found = List<Stretch>()
  for start, first in stops {
    if first.level != :under and (ribbon.is_closed or start > 0) { continue }
    var points: List<Point> = [first.point]
    for next in stops[start + 1..] + if ribbon.is_closed { stops[..] } else { stops[..0] } {
      points.push(next.point)
      if next.level == :under { break }
    }

    found.push(Stretch { points: without_straights(points), is_loop: false })
  }

  found
}

fn Stretch.fits(self, gap: Stretch) -> Bool {
  if @is_loop != gap.is_loop or @points.size != gap.points.size { return false }
  [copy @points, @points.reversed()].any(way => {
    if @is_loop {
      return fits(Shape { outline: way, holes: [] }, Shape { outline: gap.points, holes: [] })
    }

    wanted = gap.points.map(point => point.minus(gap.points[0]))
    [0, 1, 2, 3, 4, 5, 6, 7].any(eighths => {
      way.map(point => point.minus(way[0]).turned(eighths)) == wanted
    })
  })
}

fn read_strap(text: Str) -> Stretch {
  if text.strip_prefix("loop of ") is some(ring) {
    return Stretch { points: read_ring(ring), is_loop: true }
  }

  Stretch { points: walk(geometry.origin, 0, text).0, is_loop: false }
}

fn expect_straps(list: Str, gaps: [Stretch]) {
  listed = rows(list, "Straps to cut", gaps.size)
  made = listed.map(row => read_strap(row[3]))
  expect gaps.all(gap => made.count(strap => strap.fits(gap)) == 1)
  for index, row in listed {
    strap = made[index]
    expect read_int(row[0]) == gaps.count(gap => strap.fits(gap))
    course = if strap.is_loop { shape.closed(strap.points) } else { strap.points }
    expect_size(row[1], row[2], geometry.length_along(course).measure())
    expect index == 0 or not read_surd(listed[index - 1][1]).is_below(read_surd(row[1]))
  }
}

fn expect_ribbons(list: Str, ribbons: [Ribbon]) {
  listed = rows(list, "Ribbons", ribbons.size)
  expect listed.sum(row => read_int(row[0])) == ribbons.size
  for index, row in listed {
    length = read_surd(row[1])
    expect_size(row[1], row[2], length.measure())
    expect read_int(row[0]) == ribbons.count(ribbon => {
      form = if ribbon.is_closed { "closed" } else { "open" }
      geometry.length_along(ribbon.course()) == length and row[3] == form
    })

    expect index == 0 or not read_surd(listed[index - 1][1]).is_below(length)
  }
}

fn expect_list_makes_panel(design: Design) {
  list = printed(design)
  ribbons = weave.weave(design)
  var visits = Map<Point, Int>()
  for stop in ribbons.flat_map(ribbon => ribbon.stops) { visits.increment(stop.point) }
  expect list.starts_with("Crossings: {visits.count((_, times) => times == 2)}\n")

  expect_ribbons(list, ribbons)
  if design.width is some(width) {
    expect list.lines()[1] == "Width: {width} mm"
    inlay = Inlay.of(design, ribbons, width)
    expect inlay.straps.size == ribbons.flat_map(stretches).size
    expect_tiles(list, "Straps to cut", inlay.straps)
    expect_tiles(list, "Pieces to cut", inlay.pieces)
    return
  }

  expect_straps(list, ribbons.flat_map(stretches))
  expect_tiles(
    list,
    "Pieces to cut",
    pieces.enclosed_by(design.panel_lines(:ribbon) + design.panel_lines(:border)),
  )
}

test "tiles that are cut from the list make the panel" (sketch: Sketch) {
  expect_list_makes_panel(sketch.design())
}

test "tiles that are cut from each sample's list make its panel" {
  expect_list_makes_panel(samples()[each(0..samples().size)])
}

test "tiles that are cut to a width make the panel, and the width leaves the weave alone" (
  sketch: Sketch,
  breadth: Breadth,
) {
  design = Design { ..sketch.design(), width: breadth.width() }
  expect weave.weave(design) == weave.weave(sketch.design())
  expect_list_makes_panel(design) catch TooWide(_) {}
}

test "tiles that are cut to a width from each sample's list make its panel" {
  expect_list_makes_panel(Design {
    ..samples()[each(0..samples().size)],
    width: Breadth.hair.width(),
  })
}

test "a strap names its mirror image only if that's among the straps" {
  zigzag = design_of(:fourfold, path([(9, 1), (12, 1), (12, 3), (14, 3)]))
  list = printed(Design { ..zigzag, width: Surd(1, 0) })
  expect list.contains("; mirror image of S1\n") and list.contains("; mirror image of S2\n")
  star = design_of(:eightfold, path([(60, 0), (60, 60)]))
  expect not printed(Design { ..star, width: Surd(1, 0) }).contains("mirror")
}

test "a zigzag's bends are on opposite sides, and a hook's are on the same side" {
  zigzag = printed(design_of(:fourfold, path([(9, 1), (12, 1), (12, 3), (13, 3)])))
  expect zigzag.contains("  3, 90°, 2, 270°, 1\n") and zigzag.contains("  3, 270°, 2, 90°, 1\n")
  hook = printed(design_of(:fourfold, path([(9, 1), (12, 1), (12, 3), (11, 3)])))
  expect hook.contains("  3, 90°, 2, 90°, 1\n") and hook.contains("  1, 90°, 2, 90°, 3\n")
}

test "a slit has 360° at its tip" {
  list =
    printed(design.parse("turns 4\nborder (3 0, 0 0) (3 0, 3 0)\nribbon (2 0, 0 0) (3 0, 0 0)"))
  expect list.contains("  4 × (3, 90°, 1, 360°, 1, 90°, 3, 90°)\n")
}

test "each of a piece's holes is listed" {
  list = printed(design_of(:fourfold, square(-9, -9, 18) + square(5, -1, 2)))
  for corner in ["(5, -1)", "(-7, -1)", "(-1, 5)", "(-1, -7)"] {
    expect list.contains("; hole from {corner} heading 90°: 4 × (2, 270°)")
  }
}

test "a marked design's tiles make its panel, and the marks change no crossing or ribbon" (
  sketch: Sketch,
  picks: helpers.Picks,
) {
  design = sketch.marked(picks)
  expect_list_makes_panel(design)
  expect printed(design).cut_text("Straps to cut").0
    == printed(Design { ..design, marks: [] }).cut_text("Straps to cut").0
  expect_list_makes_panel(Design { ..design, width: Breadth.hair.width() }) catch TooWide(_) {}
}
