// Draws the panel as an SVG picture, with a key to its tiles.
part full_size

import markup
import ./cut_list { CutList, TileKind }
import ./design { Design }
import ./geometry { Point, Segment }
import ./junctions { BadJunction }
import ./refusal { Refusal }
import ./ribbon { Ribbon }
import ./shape { Shape }

// Sizes are in the picture's pixels.
const page_width = 1000.0
const margin = 40.0
const widest_ribbon = 22.0
const legible_ribbon = 3.0
const key_columns = 6
const key_cell = (page_width - 2.0 * margin) / F64(key_columns)

const paper = "#f6f0e1"
const ink = "#2a2320"
const ivory = "#fffdf6"
const alarm = "#d1231b"

const glazes: List<Text> = [
  "#1d4f91", "#2f8a66", "#e0a52e", "#a8402c", "#3aa6b9", "#23303f", "#7fa650", "#7a4577", "#d9783a",
]

// Where a point of the panel lands on the page, whose y points down.
type View { origin_x: F64, origin_y: F64, scale: F64 }

// A figure's width and height.
fn size_of(points: [Point]) -> (F64, F64) {
  (west, east) = span(points.map(point => point.x.to_float()))
  (south, north) = span(points.map(point => point.y.to_float()))
  (east - west, north - south)
}

// The larger of a figure's width and height.
fn extent(points: [Point]) -> F64 {
  (width, height) = size_of(points)
  max(width, height)
}

fn View.centering(points: [Point], x: F64, y: F64, scale: F64) -> View {
  (west, east) = span(points.map(point => point.x.to_float()))
  (south, north) = span(points.map(point => point.y.to_float()))
  View {
    origin_x: x - scale * (west + east) / 2.0,
    origin_y: y + scale * (south + north) / 2.0,
    scale,
  }
}

fn span(values: [F64]) -> (F64, F64) {
  (values.min() else panic("a figure has points"), values.max() else panic("a figure has points"))
}

// Fits the panel to the page, along with any points that may lie outside it.
fn View.of_panel(design: Design, outliers: [Point] = []) -> View {
  lines = design.panel_lines(:ribbon) + design.panel_lines(:border)
  ends = lines.flat_map(line => [line.from, line.to]) + outliers
  View.centering(
    ends,
    page_width / 2.0,
    page_width / 2.0,
    (page_width - 2.0 * margin) / extent(ends),
  )
}

fn View.place(self, point: Point) -> (F64, F64) {
  (@origin_x + @scale * point.x.to_float(), @origin_y - @scale * point.y.to_float())
}

fn number(value: F64) -> Text { value.to_fixed(3).without_trailing_zeros() }

fn path_through(places: [(F64, F64)]) -> Text {
  "M" + places.map(((x, y)) => "{number(x)} {number(y)}").join("L")
}

fn View.path(self, points: [Point], is_closed: Bool) -> Text {
  path_through(points.map(point => @place(point))) + if is_closed { "Z" } else { "" }
}

fn View.shape_path(self, tile: Shape) -> Text {
  ([tile.outline] + tile.holes).map(ring => @path(ring, is_closed: true)).join("")
}

fn View.lines_path(self, lines: [Segment]) -> Text {
  Set.of(lines.map(line => line.ordered()))
    .map(line => @path([line.from, line.to], is_closed: false))
    .join("")
}

fn stroke(path: Str, color: Str, width: F64, cap: Str) -> Html {
  "<path d='{path}' fill='none' stroke='{color}' stroke-width='{number(width)}' stroke-linecap='{cap}'/>\n"
}

// Mirror images share a glaze, so that the colors are as symmetric as the panel.
fn glazes_of(kinds: [TileKind]) -> List<Text> {
  var colors = List<Text>(), used = 0
  for index, kind in kinds {
    if kind.mirror is some(other) and other < index {
      colors.push(colors[other])
    } else {
      colors.push(glazes[used % glazes.size])
      used += 1
    }
  }

  colors
}

// The design gives no width. This one keeps neighboring crossings apart, even at 45°, and leaves
// some of every piece showing.
fn clear_width(view: View, ribbons: [Ribbon], kinds: [TileKind]) -> F64 {
  var width = widest_ribbon
  for ribbon in ribbons {
    for edge in geometry.joined(ribbon.course()) {
      width = min(width, 0.35 * view.scale * edge.length().to_float())
    }
  }

  for kind in kinds {
    rings = [kind.standard.outline] + kind.standard.holes
    perimeter = rings.sum(ring => geometry.length_along(shape.closed(ring)).to_float())
    width = min(width, 1.6 * view.scale * kind.standard.area().to_float() / perimeter)
  }

  width
}

// A few tiny details mustn't take every ribbon out of sight. But a panel that's fine all over is
// meant to be enlarged, so there the ribbons may be thinner.
fn least_width(view: View, ribbons: [Ribbon]) -> F64 {
  lengths = ribbons.flat_map(ribbon => {
    geometry.joined(ribbon.course()).map(edge => view.scale * edge.length().to_float())
  })

  // Each edge is weighted by its length, so that specks hardly count.
  typical_edge = lengths.sum(length => length * length) / lengths.sum()
  min(legible_ribbon, typical_edge / 20.0)
}

// A short stretch of each ribbon where it's on top, reaching this far to each side.
fn overpasses(view: View, ribbons: [Ribbon], reach: F64) -> Text {
  var path = ""
  for ribbon in ribbons {
    for index, stop in ribbon.stops {
      if stop.level != :over { continue }
      (x, y) = view.place(stop.point)
      ends = [-1, 1].map(step => {
        neighbor = ribbon.stops[(index + step).floor_mod(ribbon.stops.size)].point
        angle = F64(45 * Segment { from: stop.point, to: neighbor }.direction()).to_radians()
        (x + reach * angle.cos(), y - reach * angle.sin())
      })

      path += path_through([ends[0], (x, y), ends[1]])
    }
  }

  path
}

// The ribbons are laid flat with dark edges, and then each overpass is painted again on top.
fn ribbon_layers(view: View, ribbons: [Ribbon], width: F64) -> List<Html> {
  flat = ribbons
    .map(ribbon => view.path(ribbon.stops.map(stop => stop.point), ribbon.is_closed))
    .join("")
  [
    stroke(flat, ink, width, "square"),
    stroke(flat, ivory, 0.74 * width, "square"),
    stroke(overpasses(view, ribbons, 1.25 * width), ink, width, "butt"),
    // This reaches further, to hide the seam at the ends of the dark layer.
    stroke(overpasses(view, ribbons, 1.35 * width), ivory, 0.74 * width, "butt"),
  ]
}

// The words under a tile in the key.
fn caption_of(kind: TileKind) -> Text { "{kind.label} × {kind.placed.size}" }

// The pieces share one scale, except that one that would be a speck is enlarged.
fn key(kinds: [TileKind], colors: [Text]) -> List<Html> {
  scales = kinds.map(kind => 0.68 * key_cell / extent(kind.standard.outline))
  shared_scale = scales.min() else return []
  var entries = List<Html>()
  for index, kind in kinds {
    x = margin + key_cell * (F64(index % key_columns) + 0.5)
    top = page_width + key_cell * F64(index / key_columns)
    scale = max(shared_scale, scales[index] / 4.0)
    view = View.centering(kind.standard.outline, x, top + 0.36 * key_cell, scale)
    entries.push(
      "<path d='{view.shape_path(kind.standard)}' fill='{colors[index]}' stroke='{ink}'/>\n"
    )
    entries.push(
      "<text x='{number(x)}' y='{number(top + 0.86 * key_cell)}'>{caption_of(kind)}</text>\n"
    )
  }

  entries
}

// A page in pixels is scaled to fit wherever it's shown. One in millimeters prints at full size.
table Unit   | font_size: F64 {
  pixel      | 20.0
  millimeter | font_mm
}

fn page(unit: Unit, width: F64, height: F64, layers: [Html]) -> Text {
  (across, down) = (number(width), number(height))

  // An attribute that is none is left out.
  printed_width: Text? = if unit is :millimeter { "{across}mm" } else { none }
  printed_height: Text? = if unit is :millimeter { "{down}mm" } else { none }
  svg: Html = """
    <svg xmlns='http://www.w3.org/2000/svg' width='{printed_width}' height='{printed_height}' viewBox='0 0 {across} {down}' font-family='serif' font-size='{number(unit.font_size)}' text-anchor='middle'>
    <rect width='100%' height='100%' fill='{paper}'/>
    {layers}</svg>

    """
  svg.xml()
}

pub fn panel(design: Design, ribbons: [Ribbon], list: CutList) -> Text {
  if list.straps is :tiles(_, straps) { return full_size(straps, list.pieces) }

  view = View.of_panel(design)
  colors = glazes_of(list.pieces)
  var layers = List<Html>()
  for index, kind in list.pieces {
    path = kind.placed.map(piece => view.shape_path(piece)).join("")
    layers.push("<path d='{path}' fill='{colors[index]}'/>\n")
  }

  clear = clear_width(view, ribbons, list.pieces)
  width = max(clear, least_width(view, ribbons))
  layers.push(stroke(view.lines_path(design.panel_lines(:border)), ink, 0.4 * width, "round"))
  layers += ribbon_layers(view, ribbons, width)
  layers += key(list.pieces, colors)
  if width > clear {
    layers.push("<text x='500' y='26'>Some details are too small to show. See the list.</text>\n")
  }

  page(
    :pixel,
    page_width,
    page_width + key_cell * F64(list.pieces.size.ceil_div(key_columns)),
    layers,
  )
}

fn View.ring_around(self, point: Point) -> Html {
  (x, y) = @place(point)
  "<circle cx='{number(x)}' cy='{number(y)}' r='18' fill='none' stroke='{alarm}' stroke-width='4'/>\n"
}

fn View.dot_on(self, point: Point) -> Html {
  (x, y) = @place(point)
  "<circle cx='{number(x)}' cy='{number(y)}' r='6' fill='{alarm}'/>\n"
}

// The bare lines of a refused design, with a ring around the place and a dot on any unpaired end.
pub fn refusal(design: Design, refused: Refusal) -> Text {
  // A junction is on the ribbons. But a width's trouble may be at a border, or outside the panel.
  is_too_wide = refused is :too_wide(_)
  view = View.of_panel(design, if is_too_wide { [refused.point()] } else { [] })
  var layers: List<Html> = [stroke(view.lines_path(design.panel_lines(:ribbon)), ink, 2.0, "round")]
  if is_too_wide {
    layers.push(stroke(view.lines_path(design.panel_lines(:border)), ink, 1.0, "round"))
  }

  layers.push(view.ring_around(refused.point()))
  if refused is :bad_junction(BadJunction { fault: :unpaired_end(end), .. }) {
    layers.push(view.dot_on(end))
  }

  caption = match refused {
    :bad_junction(junction) => "Refused at the junction {junction.point}"
    :too_wide(too_wide) => "Refused as too wide: {too_wide.trouble.reason}"
  }

  layers.push("<text x='500' y='{number(page_width + 10.0)}'>{caption}</text>\n")
  page(:pixel, page_width, page_width + margin, layers)
}
