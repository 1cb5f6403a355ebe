// Words the cut list, its warning, and the reason that a design is refused.
import unicode
import ./cut_list { Counted, CutList, TileKind }
import ./design { Design }
import ./geometry { Direction, Point, Segment }
import ./junctions { BadJunction }
import ./refusal { Refusal }
import ./shape
import ./straps { Strap }
import ./too_wide { TooWide }

// The angle between two sides, measured on their left, which is inside a tile.
fn angle(before: Segment, after: Segment) -> Text {
  "{180 - 45 * geometry.left_turn(before.direction(), after.direction())}°"
}

// Each side of a closed figure and the angle after it, with any repetition as a multiple.
fn sides_and_angles(closed: [Point]) -> Text {
  sides = geometry.joined(closed)
  steps = List.filled_by(sides.size, i => {
    "{sides[i].length()}, {angle(sides[i], sides[(i + 1) % sides.size])}"
  })

  for period in 1..steps.size {
    if steps.size % period == 0 and steps[period..] == steps[..steps.size - period] {
      return "{steps.size / period} × ({steps[..period].join(", ")})"
    }
  }

  steps.join(", ")
}

// A strap can be read from either end. This picks the one that makes most angles less than 180°.
fn leaning_left(points: [Point]) -> List<Point> {
  legs = geometry.joined(points)
  var total = 0
  for i in 1..legs.size {
    total += geometry.left_turn(legs[i - 1].direction(), legs[i].direction())
  }

  if total < 0 { points.reversed() } else { points }
}

fn describe_strap(strap: Strap) -> Text {
  points = leaning_left(strap.points)
  if strap.is_loop { return "loop of {sides_and_angles(points)}" }
  legs = geometry.joined(points)
  var text = "{legs[0].length()}"
  for i in 1..legs.size {
    text += ", {angle(legs[i - 1], legs[i])}, {legs[i].length()}"
  }

  text
}

fn start_of(ring: [Point]) -> Text {
  "from {ring[0]} heading {45 * Segment { from: ring[0], to: ring[1] }.direction()}°"
}

// `kinds` is the table that the kind is in.
fn describe_tile(kind: TileKind, kinds: [TileKind]) -> Text {
  // Holes need coordinates, and those of a tile in the panel can be checked against the design.
  shape.Shape { outline, holes } = if kind.standard.holes.is_empty() {
    kind.standard
  } else {
    kind.placed[0]
  }

  var text = sides_and_angles(shape.closed(outline))
  if not holes.is_empty() { text = "{start_of(outline)}: {text}" }
  for hole in holes {
    text += "; hole {start_of(hole)}: {sides_and_angles(shape.closed(hole))}"
  }

  if kind.mirror is some(other) { text += "; mirror image of {kinds[other].label}" }
  text
}

fn section(title: Str, total: Int, heading: [Text], rows: [List<Text>]) -> Text {
  if rows.is_empty() { return "{title}: none\n" }
  alignments = heading.map(name => {
    if name is "count" | "about" { unicode.Align.right } else { unicode.Align.left }
  })

  "{title}: {total}\n{unicode.format_table([copy heading] + rows, alignments)}"
}

fn ribbon_section(list: CutList) -> Text {
  var rows = List<List<Text>>()
  for row in list.ribbons {
    length = row.kind.length.measure()
    form = if row.kind.is_closed { "closed" } else { "open" }
    rows.push(["{row.count}", "{length}", length.decimal(), form])
  }

  total = list.ribbons.sum(row => row.count)
  section("Ribbons", total, ["count", "length", "about", "form"], rows)
}

fn center_line_section(straps: [Counted<Strap>]) -> Text {
  var rows = List<List<Text>>()
  for row in straps {
    length = geometry.length_along(row.kind.points).measure()
    rows.push(["{row.count}", "{length}", length.decimal(), describe_strap(row.kind)])
  }

  total = straps.sum(row => row.count)
  section("Straps to cut", total, ["count", "length", "about", "legs and angles"], rows)
}

fn tile_section(title: Str, noun: Str, kinds: [TileKind]) -> Text {
  var rows = List<List<Text>>()
  for kind in kinds {
    area = kind.standard.area()
    count = "{kind.placed.size}"
    rows.push([kind.label, count, "{area}", area.decimal(), describe_tile(kind, kinds)])
  }

  total = kinds.sum(kind => kind.placed.size)
  section(title, total, [noun, "count", "area", "about", "sides and angles"], rows)
}

pub fn cut_list_text(list: CutList) -> Text {
  var top = "Crossings: {list.crossings}\n"
  if list.straps is :tiles(width, _) { top += "Width: {width} mm\n" }
  straps = match list.straps {
    :center_lines(rows) => center_line_section(rows)
    :tiles(_, kinds) => tile_section("Straps to cut", "strap", kinds)
  }

  pieces = tile_section("Pieces to cut", "piece", list.pieces)
  [top, ribbon_section(list), straps, pieces].join("\n")
}

// Returns none if every tile is large enough.
pub fn warning_text(list: CutList) -> Text? {
  labels = list.too_small()
  if labels.is_empty() { none } else { "too small to cut: {labels.join(", ")}" }
}

fn sketch(directions: [Direction]) -> Text {
  strokes = ["--", "/", "|", `\`, "--", "/", "|", `\`]
  arm = List.filled_by(8, d => if directions.has(d) {
    strokes[d]
  } else {
    " ".repeat(strokes[d].size)
  })

  rows = ["{arm[3]} {arm[2]} {arm[1]}", "{arm[4]}o{arm[0]}", "{arm[5]} {arm[6]} {arm[7]}"]
  rows.filter(row => not row.is_blank()).map(row => "    {row.trim_end()}\n").join("")
}

fn decimals(point: Point) -> Text {
  "({point.x.measure().decimal()}, {point.y.measure().decimal()})"
}

fn junction_text(design: Design, junction: BadJunction) -> Text {
  BadJunction { point, directions, fault } = junction
  reason = match fault {
    :arm_count => "{directions.size} arms meet there, and a crossing needs exactly 4."
    :unpaired_end(end) =>
      "A ribbon leaves it and stops at {end}, inside a piece that has an odd number of such ends."
    :marks_disagree(line_number, earlier_line) => "The mark on line {line_number} puts a ribbon on top there, and the mark on line {earlier_line} puts it under."
    :mark_against_itself(line_number) => "The mark on line {line_number} would be on top twice in a row, or on both ribbons of a crossing."
    :mark_against_its_turn(line_number) => "The mark on line {line_number} disagrees with its turned copy, since a turn swaps this motif's overs and unders."
  }

  numbers = design.line_numbers_at(point).map(number => "{number}")
  noun = if numbers.size == 1 { "line" } else { "lines" }
  """
    the ribbons can't alternate at the junction {point}
    {sketch(directions)}{reason}
    The junction is near {decimals(point)}, and comes from {noun} {numbers.join(", ")} of the design.
    """
}

fn too_wide_text(too_wide: TooWide) -> Text {
  """
    the ribbons are too wide: {too_wide.trouble.reason}
    The trouble is near {too_wide.point}, or about {decimals(too_wide.point)}.
    """
}

pub fn refusal_text(design: Design, refusal: Refusal) -> Text {
  match refusal {
    :bad_junction(junction) => junction_text(design, junction)
    :too_wide(too_wide) => too_wide_text(too_wide)
  }
}
