// The drawing of a design that has a width. Its sizes are in millimeters, so it prints at full
// size.
part of drawing

const spacing_mm = 10.0
const line_mm = 0.2
const font_mm = 4.0

// A kind of tile, with its color.
data Entry { kind: read TileKind, color: Str }

// No letter is wider than the font's size.
fn Entry.width(self) -> F64 {
  max(size_of(@kind.standard.outline).0, font_mm * F64(caption_of(@kind).char_count()))
}

fn outlined(path: Str, color: Str) -> Html {
  "<path d='{path}' fill='{color}' stroke='{ink}' stroke-width='{number(line_mm)}' stroke-linejoin='round'/>\n"
}

// Lays the templates out in rows below `top`. Returns them, and the height of the page.
fn templates(entries: [Entry], top: F64, width: F64) -> (List<Html>, F64) {
  var layers = List<Html>(), left = spacing_mm, row_top = top, bottom = top
  for entry in entries {
    if left > spacing_mm and left + entry.width() > width - spacing_mm {
      left = spacing_mm
      row_top = bottom
    }

    tile = entry.kind.standard
    (x, height) = (left + entry.width() / 2.0, size_of(tile.outline).1)
    view = View.centering(tile.outline, x, row_top + height / 2.0, 1.0)
    baseline = row_top + height + 1.5 * font_mm
    layers.push(outlined(view.shape_path(tile), entry.color))
    layers.push("<text x='{number(x)}' y='{number(baseline)}'>{caption_of(entry.kind)}</text>\n")
    left += entry.width() + spacing_mm
    bottom = max(bottom, baseline + spacing_mm)
  }

  (layers, bottom)
}

fn full_size(straps: [TileKind], pieces: [TileKind]) -> Text {
  colors = glazes_of(pieces)
  var entries = List<Entry>()
  for kind in straps { entries.push(Entry { kind, color: ivory }) }
  for index, kind in pieces { entries.push(Entry { kind, color: colors[index] }) }

  corners = entries.flat_map(entry => entry.kind.placed.flat_map(tile => tile.outline))
  (panel_width, panel_height) = size_of(corners)

  // A template is turned to its standard position, so it may be wider than the panel.
  var widest = panel_width
  for entry in entries { widest = max(widest, entry.width()) }
  width = widest + 2.0 * spacing_mm

  view = View.centering(corners, width / 2.0, spacing_mm + panel_height / 2.0, 1.0)
  laid = entries.map(entry => {
    outlined(entry.kind.placed.map(tile => view.shape_path(tile)).join(""), entry.color)
  })

  (key_layers, height) = templates(entries, panel_height + 3.0 * spacing_mm, width)
  page(:millimeter, width, height, laid + key_layers)
}
