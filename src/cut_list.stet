// Counts what has to be cut for a panel.
import ./design { Design }
import ./exact { Surd }
import ./geometry
import ./pieces
import ./shape { Shape }
import ./straps { Strap }
import ./weave { Ribbon }

pub data Counted<T> { kind: T, count: Int }

pub data RibbonKind { length: Surd, is_closed: Bool }

// All the pieces of one shape, and where each lies. `mirror` is the position in the list of the
// kind that's its mirror image, unless it's its own.
pub data PieceKind { standard: Shape, placed: List<Shape>, mirror: Size? }

// Each list has its largest kind first.
pub data CutList {
  crossings: Int,
  ribbons: List<Counted<RibbonKind>>,
  straps: List<Counted<Strap>>,
  pieces: List<PieceKind>,
}

fn tally<T: Key + Copy + Owned>(items: [T]) -> Map<T, Int> {
  // Nothing is left off the list, and each count is the number of items of that kind.
  claim every item in items { result.has(item) }
  claim every kind, count in result { count > 0 and count == items.count(item => item == kind) }

  var counts = Map<T, Int>()
  for item in items { counts.increment(item) }
  counts
}

fn longest_first<T: Key + Copy + Owned>(items: [T], length: fn(T) -> Surd) -> List<Counted<T>> {
  var rows = tally(items).map((kind, count) => (length(kind), Counted { kind, count }))
  rows.sort_with((a, b) => b.0.is_below(a.0))
  rows.map(row => row.1)
}

fn sort_pieces(placed: [Shape]) -> List<PieceKind> {
  var by_shape = Map<Shape, List<Shape>>()
  for piece in placed { by_shape.get_or_insert(piece.standard(), []).push(piece) }

  var groups = by_shape.map((standard, group) => (standard.area(), standard, group))
  groups.sort_with((a, b) => b.0.is_below(a.0))
  var positions = Map<Shape, Size>()
  for index, group in groups { positions[group.1] = index }

  groups.map(((_, standard, group)) => {
    image = standard.mirrored().standard()
    mirror = positions.get(image) else panic("a panel has each piece's mirror image")
    PieceKind { standard, placed: group, mirror: if image == standard { none } else { mirror } }
  })
}

fn kind_of(ribbon: Ribbon) -> RibbonKind {
  RibbonKind { length: geometry.length_along(ribbon.course()), is_closed: ribbon.is_closed }
}

// `ribbons` is the design's weave.
pub fn CutList.of(design: Design, ribbons: [Ribbon]) -> CutList {
  lines = design.panel_lines(:ribbon) + design.panel_lines(:border)
  CutList {
    crossings: ribbons.sum(ribbon => ribbon.levels().count(level => level is :over)),
    ribbons: longest_first(ribbons.map(kind_of), kind => kind.length),
    straps: longest_first(
      ribbons.flat_map(straps.cut),
      strap => geometry.length_along(strap.points),
    ),
    pieces: sort_pieces(pieces.enclosed_by(lines)),
  }
}

// Kinds of piece are named A to Z, and then AA, AB and so on.
pub fn label(position: Size) -> Text {
  last = Char(u8(Int('A') + position % 26))
  if position < 26 { "{last}" } else { "{label(position / 26 - 1)}{last}" }
}
