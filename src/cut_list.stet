// Counts what has to be cut for a panel.
import ./design { Design }
import ./exact { Measure, Surd }
import ./geometry
import ./inlay { Inlay }
import ./pieces
import ./ribbon { Ribbon }
import ./shape { Shape }
import ./straps { Strap }

pub data Counted<T> { kind: T, count: Int }

pub data RibbonKind { length: Surd, is_closed: Bool }

// All the tiles of one shape, and where each lies. `label` names them in the list, the warning and
// the drawing. `mirror` is the position in the same table of the kind that's its mirror image, if
// there is one and it isn't its own.
pub data TileKind { label: Text, standard: Shape, placed: List<Shape>, mirror: Size? }

// Without a width, a strap is only its center line.
pub type Straps = center_lines(List<Counted<Strap>>) | tiles(width: Surd, kinds: List<TileKind>)

// Each list has its largest kind first.
pub data CutList {
  crossings: Int,
  ribbons: List<Counted<RibbonKind>>,
  straps: Straps,
  pieces: List<TileKind>,
}

fn tally<T: Key + Copy + Owned>(items: [T]) -> Map<T, Int> {
  // Nothing is left off the list, and each count is the number of items of that kind.
  claim every item in items { result.has(item) }
  claim every kind, count in result { count > 0 and count == items.count(item => item == kind) }
  claim result.values().sum() == items.size

  var counts = Map<T, Int>()
  for item in items { counts.increment(item) }
  counts
}

fn longest_first<T: Key + Copy + Owned>(items: [T], length: fn(T) -> Surd) -> List<Counted<T>> {
  claim every item in items {
    any row in result { row.kind == item }
  }

  claim every row in result {
    row.count > 0 and row.count == items.count(item => item == row.kind)
  }

  claim result.sum(row => row.count) == items.size

  var rows = tally(items).map((kind, count) => (length(kind), Counted { kind, count }))
  rows.sort_with((a, b) => b.0.is_below(a.0))
  rows.map(row => row.1)
}

fn group_by_shape(placed: [Shape]) -> Map<Shape, List<Shape>> {
  claim result.values().sum(group => group.size) == placed.size
  claim every standard, group in result {
    every tile in group { placed.has(tile) and tile.is_same_tile(standard) }
  }

  claim every tile in placed {
    any _, group in result { group.has(tile) }
  }

  var by_shape = Map<Shape, List<Shape>>()
  for done, tile in placed {
    invariant by_shape.values().sum(group => group.size) == done
    invariant every standard, group in by_shape {
      every each in group { placed.has(each) and each.is_same_tile(standard) }
    }

    invariant every at in 0..done {
      any _, group in by_shape { group.has(placed[at]) }
    }

    by_shape.get_or_insert(tile.standard(), []).push(tile)
  }

  by_shape
}

// Returns each shape with its area and its tiles.
fn largest_first(by_shape: Map<Shape, List<Shape>>) -> List<(Measure, Shape, List<Shape>)> {
  claim result.sum(group => group.2.size) == by_shape.values().sum(group => group.size)
  claim every group in result { by_shape.get(group.1) == group.2 }
  claim every standard, _ in by_shape {
    any group in result { group.1 == standard }
  }

  var groups = by_shape.map((standard, group) => (standard.area(), standard, group))
  groups.sort_with((a, b) => b.0.is_below(a.0))
  groups
}

// With a width the panel needn't have a tile's mirror image, since a mirror swaps over and under.
fn find_mirror(standard: Shape, positions: Map<Shape, Size>) -> Size? {
  image = standard.mirrored().standard()
  mirror = try positions.get(image)
  if image == standard { none } else { mirror }
}

fn sort_tiles(placed: [Shape], label: fn(Size) -> Text) -> List<TileKind> {
  // No tile is left out or counted twice, and a tile of its kind's shape can stand in for it.
  claim result.sum(kind => kind.placed.size) == placed.size
  claim every tile in placed {
    any kind in result { kind.placed.has(tile) }
  }

  claim every kind in result {
    every tile in kind.placed { placed.has(tile) and tile.is_same_tile(kind.standard) }
  }

  groups = largest_first(group_by_shape(placed))
  var positions = Map<Shape, Size>()
  for index, group in groups { positions[group.1] = index }

  kinds = List.filled_by(groups.size, index => {
    (_, standard, group) = groups[index]
    TileKind {
      label: label(index),
      standard,
      placed: group,
      mirror: find_mirror(standard, positions),
    }
  })

  prove every at, kind in kinds {
    kind.standard == groups[at].1 and kind.placed == groups[at].2
  }

  prove kinds.sum(kind => kind.placed.size) == groups.sum(group => group.2.size)
  kinds
}

fn kind_of(ribbon: Ribbon) -> RibbonKind {
  RibbonKind { length: geometry.length_along(ribbon.course()), is_closed: ribbon.is_closed }
}

fn straps_and_pieces(design: Design, ribbons: [Ribbon]) -> (Straps, List<Shape>) {
  if design.width is some(width) {
    inlay = Inlay.of(design, ribbons, width)
    return (:tiles(width, sort_tiles(inlay.straps, strap_label)), take inlay.pieces)
  }

  rows = longest_first(ribbons.flat_map(straps.cut), strap => geometry.length_along(strap.points))
  (
    :center_lines(rows),
    pieces.enclosed_by(design.panel_lines(:ribbon) + design.panel_lines(:border)),
  )
}

// `ribbons` is the design's weave. Fails with TooWide if they can't have the design's width.
pub fn CutList.of(design: Design, ribbons: [Ribbon]) -> CutList {
  claim if design.width is none { succeeds }

  (strap_rows, placed) = straps_and_pieces(design, ribbons)
  CutList {
    crossings: ribbons.sum(ribbon => ribbon.levels().count(level => level is :over)),
    ribbons: longest_first(ribbons.map(kind_of), kind => kind.length),
    straps: strap_rows,
    pieces: sort_tiles(placed, piece_label),
  }
}

fn strap_label(position: Size) -> Text { "S{position + 1}" }

// Kinds of piece are named A to Z, and then AA, AB and so on.
pub fn piece_label(position: Size) -> Text {
  last = Char(u8(Int('A') + position % 26))
  if position < 26 { "{last}" } else { "{piece_label(position / 26 - 1)}{last}" }
}

// Whether a tile's area is less than a quarter of the sum of its sides, in millimeters.
fn is_too_small(tile: Shape) -> Bool {
  var sides = exact.zero
  for side in tile.sides() { sides = sides.plus(side.length()) }
  tile.area().times(4).is_below(sides.measure())
}

fn too_small_among(kinds: [TileKind]) -> List<Text> {
  kinds.filter_map(kind => if is_too_small(kind.standard) { kind.label } else { none })
}

// The labels of the straps and pieces that are too small to cut, in the list's order. Without a
// width, sizes have no unit, so none is.
pub fn CutList.too_small(self) -> List<Text> {
  :tiles(_, strap_kinds) = @straps else return []
  too_small_among(strap_kinds) + too_small_among(@pieces)
}
