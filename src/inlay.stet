// Works out every tile of a design that has a width, or refuses it as too wide.
import ./bands { Bands }
import ./design { Design }
import ./edging
import ./exact { Surd }
import ./geometry { Segment }
import ./network { Arm }
import ./patches { Patches }
import ./pieces
import ./ribbon { Ribbon }
import ./shape { Shape }
import ./too_wide { TooWide }
import ./tracks { Tracks }

// Every tile as it's cut, where it lies in the panel.
pub data Inlay { straps: List<Shape>, pieces: List<Shape> }

// `ribbons` is the design's weave. Fails with TooWide.
//
// A design may have several troubles, and its user is told only of the first that's found. So the
// order of these stages decides the reason: the bands, the pieces, the loose ends and last the
// flush cuts. The pieces also rely on the bands' having passed.
pub fn Inlay.of(design: Design, ribbons: [Ribbon], width: Surd) -> Inlay {
  borders = Tracks.of(design.panel_lines(:border))
  Bands { straps, flush_cuts } = Bands.of(ribbons, width, borders)
  cut = cut_pieces(design, ribbons, straps, borders)
  edging.refuse_near_misses(design, width, borders)
  edging.refuse_overhangs(flush_cuts, borders)
  Inlay { straps: straps.map(pieces.as_if_alone), pieces: cut.map(pieces.as_if_alone) }
}

// What the straps leave of each uncut piece, which is one between the center lines.
fn cut_pieces(design: Design, ribbons: [Ribbon], straps: [Shape], borders: Tracks) -> List<Shape> {
  lines = design.panel_lines(:ribbon) + design.panel_lines(:border)
  background = Background.around(straps, lines, borders)
  cut = pieces.enclosed_by(lines).map(uncut => background.rest_of(uncut, ribbons))
  background.refuse_new_pieces(ribbons)
  cut
}

// The panel once its straps are laid. Without `new_edges`, which the straps add, the patches would
// join up into the uncut pieces and the open ground. `groups` says which of those each patch is in,
// and `bare` has each group's patches that no strap covers.
type Background {
  patches: Patches,
  new_edges: List<Arm>,
  groups: List<Size>,
  bare: Map<Size, List<Size>>,
}

fn Background.around(straps: [Shape], lines: [Segment], borders: Tracks) -> Background {
  proved require every line in lines { line.is_within_limit() }

  sides = straps.flat_map(sides_of)
  patches = Patches.of(lines + sides)
  outlines = patches.arms_along(sides)
  is_covered = patches.covered_by(outlines)
  new_edges = outlines.filter(arm => not borders.run_along(patches.edge(arm)))
  groups = patches.joined_across(new_edges)
  var bare = Map<Size, List<Size>>()
  for patch, group in groups {
    if not is_covered[patch] { bare.get_or_insert(group, []).push(patch) }
  }

  Background { patches, new_edges, groups, bare }
}

fn sides_of(strap: Shape) -> List<Segment> {
  claim every side in result { side.is_within_limit() }

  sides = strap.sides()
  if not sides.all(side => side.from.can_end_line() and side.to.can_end_line()) {
    panic("a band's corners are within the limit")
  }

  sides
}

// Exactly one patch has to be left of an uncut piece.
fn Background.rest_of(self, uncut: Shape, ribbons: [Ribbon]) -> Shape {
  parts = @bare.get(@groups[@patches.one_in(uncut)])
    else fail TooWide { trouble: :piece_vanishes, point: uncut.outline[0] }
  if parts.size > 1 {
    point = @patches.find_parting(Set.of(parts), @new_edges, ribbons)
    fail TooWide { trouble: :piece_comes_apart, point }
  }

  @patches.shape(parts[0])
}

// The open ground has to stay in one part too.
fn Background.refuse_new_pieces(self, ribbons: [Ribbon]) {
  parts = @bare[@groups[@patches.open_ground()]]
  if parts.size > 1 {
    point = @patches.find_parting(Set.of(parts), @new_edges, ribbons)
    fail TooWide { trouble: :piece_closed_off, point }
  }
}
