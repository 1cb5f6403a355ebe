import ./helpers { Sketch, design_of, path }
import ./weave
import ./exact

fn draw(design: Design) -> Text {
  ribbons = weave.weave(design) catch junction { return refusal(design, junction) }
  panel(design, ribbons, CutList.of(design, ribbons))
}

// The outlines of the paths that have this in their attributes.
fn paths_with(svg: Str, attribute: Str) -> List<Text> {
  svg.lines().filter(line => line.starts_with("<path") and line.contains(attribute)).map(line => {
    Text(line.split('\'').get(1) else panic("a path has an outline"))
  })
}

test "the ribbon that's over is the one that's painted last" {
  design = design_of(:fourfold, path([(0, 0), (1, 0)]))
  over = weave.weave(design).first_where(ribbon => ribbon.levels() == [:over]) else panic("an over")
  is_level = over.stops[0].point.y == exact.zero
  expect paths_with(draw(design), ivory).last()
    == if is_level { "M470.3 500L500 500L529.7 500" } else { "M500 529.7L500 500L500 470.3" }
}

test "north is up, and a junction and its loose end are marked where they are" {
  box = path([(4, 1), (4, 3), (8, 3), (8, 1), (4, 1)])
  svg = draw(design_of(:fourfold, box + path([(6, 2), (10, 2)])))
  expect svg.contains("<circle cx='868' cy='408' r='18'")
  expect svg.contains("<circle cx='776' cy='408' r='6'")
}

test "every piece and every crossing is drawn once, on the page" (sketch: Sketch) {
  design = sketch.design()
  ribbons = weave.weave(design)
  list = CutList.of(design, ribbons)
  svg = panel(design, ribbons, list)
  rings = list.pieces.sum(kind => (kind.placed.size + 1) * (1 + kind.standard.holes.size))
  expect paths_with(svg, "fill='#").sum(outline => outline.count("M")) == rings
  expect paths_with(svg, "'butt'").map(outline => outline.count("M")) == [list.crossings; 2]

  for outline in paths_with(svg, "fill='none'") {
    for word in outline.split_in(ascii_set("MLZ ")) {
      expect word.is_empty() or (word.to_float() is some(place) and 0.0 < place < 1000.0)
    }
  }
}
