import ./design { Line, Role }
import ./exact { Surd }
import ./helpers {
  Breadth, Sketch, at, bordered, design_of, frame, lines_of, path, samples, square,
}
import ./weave

fn draw(design: Design) -> Text {
  ribbons = weave.weave(design) catch BadJunction(junction) {
    return refusal(design, :bad_junction(junction))
  }

  panel(design, ribbons, CutList.of(design, ribbons))
}

// The outlines of the paths that have this in their attributes.
fn paths_with(svg: Str, attribute: Str) -> List<Text> {
  svg.lines().filter(line => line.starts_with("<path") and line.contains(attribute)).map(line => {
    Text(line.split('\'').get(1) else panic("a path has an outline"))
  })
}

test "the ribbon that's over is the one that's painted last" {
  design = design_of(:fourfold, path([(0, 0), (1, 0)]))
  over = weave.weave(design).first_where(ribbon => ribbon.levels() == [:over]) else panic("an over")
  is_level = over.stops[0].point.y == exact.zero
  expect paths_with(draw(design), ivory).last()
    == if is_level { "M470.3 500L500 500L529.7 500" } else { "M500 529.7L500 500L500 470.3" }
}

test "a marked ribbon is the one that's painted last" {
  cross = path([(8, 3), (10, 3)]) + path([(9, 2), (9, 4)])
  (end, overpass) = each(
    ((10, 3), "M892.265 362L914 362L935.735 362"),
    ((9, 4), "M914 383.735L914 362L914 340.265"),
  )
  svg = draw(Design { ..design_of(:fourfold, cross), marks: [helpers.mark((9, 3), end)] })
  last = paths_with(svg, ivory).last() else panic("ribbons are drawn")
  expect last.count("L914 362L") == 1 and last.contains(overpass)
}

test "every piece and every crossing is drawn once, on the page" (sketch: Sketch) {
  design = sketch.design()
  ribbons = weave.weave(design)
  list = CutList.of(design, ribbons)
  svg = panel(design, ribbons, list)
  rings = list.pieces.sum(kind => (kind.placed.size + 1) * (1 + kind.standard.holes.size))
  expect paths_with(svg, "fill='#").sum(outline => outline.count("M")) == rings
  expect paths_with(svg, "'butt'").map(outline => outline.count("M")) == [list.crossings; 2]

  for outline in paths_with(svg, "fill='none'") {
    for word in outline.split_in(ascii_set("MLZ ")) {
      expect word.is_empty() or (word.to_float() is some(place) and 0.0 < place < 1000.0)
    }
  }
}

// The tests from here on read the picture back, and compare it with the weave and the list.

type Place = (F64, F64)
data Outline { places: List<Place>, is_closed: Bool }

fn attribute(element: Str, name: Str) -> Str {
  from element

  (element.cut_text(" {name}='").1 else panic("expected an attribute")).cut('\'').0
}

fn read_number(text: Str) -> F64 { text.to_float() else panic("expected a number") }

fn outlines(element: Str) -> List<Outline> {
  attribute(element, "d").split('M').filter(part => not part.is_empty()).map(part => Outline {
    places: part.trim_suffix("Z").split('L').map(pair => {
      (x, some(y)) = pair.cut(' ') else panic("expected two numbers")
      (read_number(x), read_number(y))
    }),
    is_closed: part.ends_with("Z"),
  })
}

fn distance(a: Place, b: Place) -> F64 { ((a.0 - b.0).powi(2) + (a.1 - b.1).powi(2)).sqrt() }

// The picture has three decimals.
fn is_at(a: Place, b: Place) -> Bool { distance(a, b) < 0.003 }

// A panel is symmetric, so its center is the page's, and its furthest end is at the margin.
fn panel_view(design: Design) -> View {
  lines = design.panel_lines(:ribbon) + design.panel_lines(:border)
  reach = lines.map(line => max(line.from.x.to_float(), line.to.x.to_float())).max()
  View { origin_x: 500.0, origin_y: 500.0, scale: 460.0 / (reach else panic("a design has lines")) }
}

fn View.shows(self, point: Point, place: Place) -> Bool {
  x = @origin_x + @scale * point.x.to_float()
  is_at(place, (x, @origin_y - @scale * point.y.to_float()))
}

fn View.expect_outline(self, outline: Outline, points: [Point], is_closed: Bool) {
  expect outline.is_closed == is_closed and outline.places.size == points.size
  for index, point in points { expect @shows(point, outline.places[index]) }
}

fn View.expect_pieces(self, element: Str, pieces: [Shape]) {
  rings = pieces.flat_map(piece => [piece.outline] + piece.holes)
  drawn = outlines(element)
  expect drawn.size == rings.size
  for index, ring in rings { @expect_outline(drawn[index], ring, is_closed: true) }
}

fn View.expect_lines(self, element: Str, lines: [Segment]) {
  once = Set.of(lines.map(line => line.ordered())).keys()
  drawn = outlines(element)
  expect drawn.size == once.size
  for index, line in once {
    @expect_outline(drawn[index], [line.from, line.to], is_closed: false)
  }
}

// An overpass has to run along the ribbon that's over, far enough to cover the one that's under,
// and stop short of halfway to the next crossing or bend, unless the picture warns that it may not.
fn View.expect_overpasses(self, element: Str, ribbons: [Ribbon], width: F64, warns: Bool) {
  drawn = outlines(element)
  var count = 0
  for ribbon in ribbons {
    points = ribbon.stops.map(stop => stop.point)
    around = points.last_items(1) + points + points.first_items(1)
    for index, stop in ribbon.stops {
      if stop.level != :over { continue }
      [start, middle, end] = drawn[count].places else panic("an overpass has three points")
      expect @shows(stop.point, middle) and not drawn[count].is_closed
      for (tip, neighbor) in [(start, around[index]), (end, around[index + 2])] {
        (reach, rest) = (distance(middle, tip), distance(tip, @place(neighbor)))
        expect ((distance(middle, @place(neighbor)) - reach).abs() - rest).abs() < 0.003
        expect 1.21 * width - 0.003 < reach <= 1.35 * width + 0.003
        expect warns or reach < rest + 0.003
      }

      count += 1
    }
  }

  expect drawn.size == count
}

// Later layers cover earlier ones, so their order matters.
fn View.expect_ribbons(self, layers: [Str], ribbons: [Ribbon], warns: Bool) {
  expect layers.map(layer => Text(attribute(layer, "stroke"))) == [ink, ivory, ink, ivory]
  widths = layers.map(layer => read_number(attribute(layer, "stroke-width")))
  expect widths[0] > widths[1] > 0.0 and widths[2..] == widths[..2]
  for layer in layers[..2] {
    drawn = outlines(layer)
    expect drawn.size == ribbons.size
    for index, ribbon in ribbons {
      @expect_outline(drawn[index], ribbon.stops.map(stop => stop.point), ribbon.is_closed)
    }
  }

  for layer in layers[2..] { @expect_overpasses(layer, ribbons, widths[0], warns) }
}

// The key has the piece's own shape, not flipped, above its caption and in a cell of its own.
// Returns the scale.
fn expect_in_key(element: Str, caption: Str, index: Size, kind: TileKind) -> F64 {
  expect caption.ends_with(">{cut_list.piece_label(index)} × {kind.placed.size}</text>")
  places = outlines(element)[0].places
  (west, east) = span(places.map(place => place.0))
  (left, right) = span(kind.standard.outline.map(point => point.x.to_float()))
  (top, bottom) = span(places.map(place => place.1))
  (low, high) = span(kind.standard.outline.map(point => point.y.to_float()))
  scale = max(east - west, bottom - top) / max(right - left, high - low)
  View { origin_x: west - scale * left, origin_y: bottom + scale * low, scale }.expect_pieces(
    element,
    [kind.standard],
  )

  (x, y) = (read_number(attribute(caption, "x")), read_number(attribute(caption, "y")))
  cell = (margin + key_cell * F64(index % 6), page_width + key_cell * F64(index / 6))
  expect cell.0 < west < x < east < cell.0 + key_cell
  expect cell.1 < top < bottom < y < cell.1 + key_cell
  expect max(east - west, bottom - top) > 25.0
  scale
}

// A ribbon covers half its width along each side of a piece.
fn View.leaves_showing(self, piece: Shape, width: F64) -> Bool {
  sides = ([piece.outline] + piece.holes).flat_map(ring => geometry.joined(shape.closed(ring)))
  sides.sum(side => side.length().to_float()) * width / 2.0 < @scale * piece.area().to_float()
}

const warning = "Some details are too small to show"

// Whether ribbons of this width leave little or nothing of some edge or piece.
fn View.is_cramped(self, ribbons: [Ribbon], kinds: [TileKind], width: F64) -> Bool {
  edges = ribbons.flat_map(ribbon => geometry.joined(ribbon.course()))
  edges.any(edge => @scale * edge.length().to_float() < 3.0 * width)
    or kinds.any(kind => not @leaves_showing(kind.standard, 1.3 * width))
}

fn expect_colors(colors: [Str], kinds: [TileKind]) {
  var seen = List<Str>()
  for index, kind in kinds {
    if kind.mirror is some(other) { expect colors[index] == colors[other] }
    if (kind.mirror else index) < index { continue }
    expect not seen.last_items(8).has(colors[index])
    seen.push(colors[index])
  }
}

fn expect_drawn_as_listed(design: Design) {
  ribbons = weave.weave(design)
  list = CutList.of(design, ribbons)
  kinds = list.pieces
  svg = panel(design, ribbons, list)
  view = panel_view(design)

  // Between the paper and the closing tag come the pieces, the border, the ribbons, the key and
  // any warning.
  elements = svg.lines()
  warns = elements[elements.size - 2].contains(warning)
  expect elements.size == 2 + kinds.size + 5 + 2 * kinds.size + if warns { 2 } else { 1 }
  fills = elements[2..][..kinds.size]
  strokes = elements[2 + kinds.size..][..5]
  entries = elements[7 + kinds.size..]
  view.expect_lines(strokes[0], design.panel_lines(:border))
  expect attribute(strokes[0], "stroke") == ink
  view.expect_ribbons(strokes[1..], ribbons, warns)
  width = read_number(attribute(strokes[1], "stroke-width"))
  if warns {
    expect width <= 3.0 and view.is_cramped(ribbons, kinds, width)
  } else {
    for kind in kinds { expect view.leaves_showing(kind.standard, width) }
  }

  expect_colors(fills.map(fill => attribute(fill, "fill")), kinds)

  height = read_number(attribute(elements[0], "viewBox").trim_prefix("0 0 1000 "))
  var scales = List<F64>()
  for index, kind in kinds {
    (entry, caption) = (entries[2 * index], entries[2 * index + 1])
    view.expect_pieces(fills[index], kind.placed)
    expect attribute(entry, "fill") == attribute(fills[index], "fill")
    expect read_number(attribute(caption, "y")) < height
    scales.push(expect_in_key(entry, caption, index, kind))
  }

  // Only a piece that would be a speck has a scale of its own.
  for index, scale in scales {
    is_shared = scales.all(other => scale < 1.001 * other)
    expect is_shared or scale * extent(kinds[index].standard.outline) < 27.0
  }
}

test "the picture shows the weave and the pieces that are listed" (sketch: Sketch) {
  expect_drawn_as_listed(sketch.design())
}

test "each sample's picture shows what's listed, with nothing too small to show" {
  design = samples()[each(0..samples().size)]
  expect_drawn_as_listed(design)
  expect not draw(design).contains(warning)
}

test "ribbons don't hide a narrow piece between them" {
  design = design_of(:fourfold, square(-99, -99, 198) + square(-100, -100, 200))
  expect_drawn_as_listed(design)
  expect not draw(design).contains(warning)
}

test "colors repeat only after nine kinds" {
  var squares = List<Segment>()
  for side in 1..=11 { squares += square(-side, -side, 2 * side) }
  design = design_of(:fourfold, squares)
  expect_drawn_as_listed(design)
  colors = glazes_of(CutList.of(design, weave.weave(design)).pieces)
  expect colors.size == 11 and Set.of(colors).size == 9
}

// The dark stroke that's under all the ribbons comes second, after the border's.
fn drawn_width(design: Design) -> F64 {
  strokes =
    draw(design).lines().filter(line => line.contains("fill='none'")).map(line => Text(line))
  read_number(attribute(strokes[1], "stroke-width"))
}

// 99 is 0.005 more than 70√2, so four of these ribbons run just past the ones that they cross.
const overshooting = """
  turns 4
  ribbon (0 70, 0 0) (0 70, 99 0)
  ribbon (20 0, 0 0) (20 0, 120 0)
  """

test "ribbons can be seen, though some end just past a crossing" {
  design = design.parse(overshooting)
  expect drawn_width(design) >= 1.0 and draw(design).contains(warning)
  expect_drawn_as_listed(design)
}

test "a panel that's fine all over hides nothing, however thin that makes its ribbons" {
  var grid = List<Segment>()
  for x in 1..20 by 2 { grid += path([(x, 0), (x, 20)]) }
  design = bordered(grid, frame(900))
  expect drawn_width(design) < 0.2 and not draw(design).contains(warning)
  expect_drawn_as_listed(design)
}

// Something small that's drawn apart from all else: an edge, a piece, or a piece that's only thin.
type Detail = dash | ring | sliver
type Power = Int where 1 <= it <= 23

// Its size is a power of √2 - 1. The last that can be entered is about a billionth.
fn Detail.lines(self, power: Power) -> List<Line> {
  var size = Surd(1, 0)
  for _ in 0..power { size = size.times_root_two().minus(size) }

  a = at(37, 1)
  b = Point { x: a.x.plus(size), y: a.y }
  top = if self is :sliver { Surd(2, 0) } else { a.y.plus(size) }
  box = [a, b, Point { x: b.x, y: top }, Point { x: a.x, y: top }, a]
  role: Role = if self is :sliver { :border } else { :ribbon }
  lines_of(role, geometry.joined(if self is :dash { box[..2] } else { box[..] }))
}

test "no detail, however small, takes the other ribbons out of sight" (
  sketch: Sketch,
  detail: Detail,
  power: Power,
) {
  var framed = sketch.design()
  framed.lines += lines_of(:border, frame(40))
  detailed = Design { ..framed, lines: framed.lines + detail.lines(power) }
  expect drawn_width(detailed) > drawn_width(framed) / 20.0
}

// The view at full size that puts a figure's first corner where an element begins.
fn view_from(element: Str, figure: Shape) -> View {
  (x, y) = outlines(element)[0].places[0]
  corner = figure.outline[0]
  View { origin_x: x - corner.x.to_float(), origin_y: y + corner.y.to_float(), scale: 1.0 }
}

// West, east, top and bottom.
fn bounds(places: [Place]) -> (F64, F64, F64, F64) {
  ((west, east), (top, bottom)) =
    (span(places.map(place => place.0)), span(places.map(place => place.1)))
  (west, east, top, bottom)
}

fn expect_full_size(svg: Str, straps: [TileKind], pieces: [TileKind]) {
  kinds = straps + pieces
  elements = svg.lines()
  expect elements.size == 2 + 3 * kinds.size + 1
  ["0", "0", across, down] = attribute(elements[0], "viewBox").split(' ').list() else panic("a box")
  expect attribute(elements[0], "width") == "{across}mm"
    and attribute(elements[0], "height") == "{down}mm"

  (laid, entries) = (elements[2..][..kinds.size], elements[2 + kinds.size..])
  view = view_from(laid[0], kinds[0].placed[0])
  var boxes: List<(F64, F64, F64, F64)> = [
    bounds(laid.flat_map(outlines).flat_map(outline => outline.places)),
  ]
  for index, kind in kinds {
    (template, caption) = (entries[2 * index], entries[2 * index + 1])
    view.expect_pieces(laid[index], kind.placed)
    view_from(template, kind.standard).expect_pieces(template, [kind.standard])
    expect attribute(laid[index], "stroke") == ink and attribute(template, "stroke") == ink
    expect attribute(laid[index], "fill") == attribute(template, "fill")

    label = if index < straps.size {
      "S{index + 1}"
    } else {
      cut_list.piece_label(index - straps.size)
    }

    expect caption.ends_with(">{label} × {kind.placed.size}</text>")
    (x, y) = (read_number(attribute(caption, "x")), read_number(attribute(caption, "y")))
    expect outlines(template)[0].places.all(place => place.1 < y - 4.0)
    boxes.push(bounds(outlines(template)[0].places + [(x - 10.0, y), (x + 10.0, y)]))
  }

  // The panel and each template with its caption are on the page, and clear of each other.
  for index, (west, east, top, bottom) in boxes {
    expect 0.0 < west and east < read_number(across) and 0.0 < top and bottom < read_number(down)
    expect boxes[..index].all(box => box.1 < west or box.3 < top)
  }
}

fn expect_drawn_with_width(design: Design) {
  ribbons = weave.weave(design)
  list = CutList.of(design, ribbons) catch refused {
    ring = refusal(design, :too_wide(refused)).lines().map(line => Text(line))[4]
    (x, y) = (read_number(attribute(ring, "cx")), read_number(attribute(ring, "cy")))
    expect 18.0 < x < 982.0 and 18.0 < y < 982.0
    expect View.of_panel(design, [refused.point]).shows(refused.point, (x, y))
    return
  }

  :tiles(_, straps) = list.straps else panic("the design has a width")
  expect_full_size(panel(design, ribbons, list), straps, list.pieces)
}

test "with a width, the picture and its key have just the listed tiles, at full size" (
  sketch: Sketch,
  breadth: Breadth,
) {
  expect_drawn_with_width(Design { ..sketch.design(), width: breadth.width() })
}

test "with a width, each sample's picture and key have just the listed tiles, at full size" {
  expect_drawn_with_width(Design {
    ..samples()[each(0..samples().size)],
    width: Breadth.hair.width(),
  })
}

test "the picture shows a marked weave and nothing more, with or without a width" (
  sketch: Sketch,
  picks: helpers.Picks,
  breadth: Breadth,
) {
  design = sketch.marked(picks)
  expect_drawn_as_listed(design)
  expect_drawn_with_width(Design { ..design, width: breadth.width() })
}

test "north is up, and a junction and its unpaired end are marked where they are" {
  box = path([(4, 1), (4, 3), (8, 3), (8, 1), (4, 1)])
  svg = draw(design_of(:fourfold, box + path([(6, 2), (10, 2)])))
  expect svg.contains("<circle cx='868' cy='408' r='18'")
  expect svg.contains("<circle cx='776' cy='408' r='6'")
}

test "a refused design is drawn whole, with the ring on its junction" (sketch: Sketch) {
  for design in sketch.drafts() {
    _ = weave.weave(design) catch BadJunction(junction) {
      elements = refusal(design, :bad_junction(junction)).lines().map(line => Text(line))
      view = panel_view(design)
      view.expect_lines(elements[2], design.panel_lines(:ribbon))
      ring = (read_number(attribute(elements[3], "cx")), read_number(attribute(elements[3], "cy")))
      expect view.shows(junction.point, ring)
    }
  }
}

test "trouble that's far outside the panel is still ringed on the page" {
  expect_drawn_with_width(Design {
    ..design_of(:fourfold, path([(9, 0), (10, 0)])),
    width: Surd(99, 0),
  })
}
