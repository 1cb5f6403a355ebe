import ./design
import ./geometry { Segment }
import ./helpers { Sketch, design_of, path, square }
import ./tiles { fits, flipped }
import ./weave

const rosette: [u8] = embed "../examples/rosette.txt"
const star_and_cross: [u8] = embed "../examples/star-and-cross.txt"

fn list_for(design: Design) -> CutList { CutList.of(design, weave.weave(design)) }

fn piece_counts(list: CutList) -> Text {
  list.pieces.map(kind => "{kind.placed.size}×({kind.standard.area()})").join(" ")
}

test "two squares enclose an octagon and eight triangles" {
  list = list_for(design_of(:eightfold, path([(1, 0), (1, 1)])))
  expect list.crossings == 8
  expect list.ribbons
    == [Counted { kind: RibbonKind { length: Surd(8, 0), is_closed: true }, count: 2 }]
  expect piece_counts(list) == "1×(-8+8√2) 8×(3-2√2)"
}

test "nine stars leave four crosses, eight halves and four quarters" {
  list = list_for(design.parse(star_and_cross.utf8_lossy()))
  expect list.crossings == 12
  expect piece_counts(list) == "9×(16-8√2) 4×(-8+8√2) 8×(-4+4√2) 4×(-2+2√2)"
}

test "the rosette has nine stars with eight kites each, and its pieces fill its frame" {
  list = list_for(design.parse(rosette.utf8_lossy()))
  expect list.pieces.map(kind => kind.placed.size) == [8, 9, 16, 8, 8, 16, 8, 72]
  var total = exact.zero.measure()
  for kind in list.pieces {
    for _ in kind.placed { total = total.plus(kind.standard.area()) }
  }

  expect total == exact.half_product(Surd(5, 3).times(16), Surd(1, 2))
}

test "a border closes off the pieces at the edge, and adds no ribbon" {
  ribbon = "turns 4\nribbon (2 0, 0 0) (1 0, 1 0)\n"
  open = list_for(design.parse(ribbon))
  framed = list_for(design.parse("{ribbon}border (2 0, 0 0) (2 0, 2 0)"))
  expect piece_counts(open) == "1×(8)" and piece_counts(framed) == "1×(8) 4×(2)"
  expect framed.ribbons == open.ribbons and framed.straps == open.straps and framed.crossings == 0
}

test "left-handed and right-handed pieces are counted apart" {
  list = list_for(design_of(:fourfold, path([(5, 1), (7, 1), (8, 2), (6, 2), (5, 1)])))
  expect piece_counts(list) == "4×(2) 4×(2)"
  expect list.pieces[0].mirror == 1 and list.pieces[1].mirror == 0
}

fn expect_sorted_by_fit(design: Design) {
  kinds = list_for(design).pieces
  found = pieces.enclosed_by(design.panel_lines(:ribbon) + design.panel_lines(:border))
  placed = kinds.flat_map(kind => kind.placed)
  expect placed.size == found.size and Set.of(placed) == Set.of(found)

  for index, kind in kinds {
    expect kind.placed.all(piece => fits(kind.standard, piece))
    expect kinds.count(other => fits(kind.standard, other.standard)) == 1
    expect fits(flipped(kind.standard), kinds[kind.mirror else index].standard)
    expect kind.mirror != index
  }
}

test "pieces are counted together just when one can stand in for another" (sketch: Sketch) {
  expect_sorted_by_fit(sketch.design())
}

// These have the same outline, area and number of holes, so only where the holes lie tells them
// apart.
test "two squares with a hole in each are counted together just when their holes match" (
  a: (Inside, Inside),
  b: (Inside, Inside),
) {
  expect_sorted_by_fit(design_of(:fourfold, pierced_square(10, a) + pierced_square(20, b)))
}

type Inside = Int where 1 <= it <= 4

fn pierced_square(west: Int, hole: (Inside, Inside)) -> List<Segment> {
  square(west, 1, 6) + square(west + hole.0, 1 + hole.1, 1)
}

test "drawing a copy of each line as well changes no count" (sketch: Sketch, which: u8) {
  once = sketch.design()
  copies = once.lines.map(line => {
    images = once.symmetry.images(line.segment)
    Segment { from, to } = images[Int(which) % images.size]
    design.Line { ..line, segment: Segment { from: to, to: from } }
  })

  a = list_for(once)
  b = list_for(Design { ..once, lines: once.lines + copies })
  expect a.crossings == b.crossings and Set.of(a.ribbons) == Set.of(b.ribbons)
  expect Set.of(a.pieces.map(kind => (kind.standard, kind.placed.size)))
    == Set.of(b.pieces.map(kind => (kind.standard, kind.placed.size)))
  expect a.straps is :center_lines(first)
    and b.straps is :center_lines(second)
    and Set.of(first) == Set.of(second)
}

expect [0, 25, 26, 27, 702].map(index => piece_label(index)) == ["A", "Z", "AA", "AB", "AAA"]

test "pieces are in order of area, even where floats can't tell" {
  // 543,339,720√2 is a billionth less than 768,398,401.
  (larger, smaller) = ("768398401 0", "0 543339720")
  (near, far) = each((larger, smaller), (smaller, larger))
  list = list_for(design.parse("""
    turns 4
    ribbon (0 0, 900000000 0) ({near}, 900000000 0) ({near}, 900000001 0) (0 0, 900000001 0)
    ribbon (0 0, 900000002 0) ({far}, 900000002 0) ({far}, 900000003 0) (0 0, 900000003 0)
    """))
  expect piece_counts(list) == "4×(1536796802) 4×(1086679440√2)"
}

fn square_tile(side: Surd) -> Shape {
  corners = [(0, 0), (1, 0), (1, 1), (0, 1)]
  Shape {
    outline: corners.map(((x, y)) => geometry.Point { x: side.times(x), y: side.times(y) }),
    holes: [],
  }
}

test "a 1 mm square just passes, and one that's a billionth smaller doesn't" {
  expect not is_too_small(square_tile(Surd(1, 0)))
  expect is_too_small(square_tile(Surd(1 - 768398401, 543339720)))
}

test "a hole's sides count, so a loop is too small if it's under half a millimeter wide" {
  ring = design_of(:fourfold, square(-50, -50, 100))
  expect list_for(Design { ..ring, width: Surd(-1, 1) }).too_small() == ["S1"]
  expect list_for(Design { ..ring, width: Surd(2, -1) }).too_small().is_empty()
}

test "the warning names straps before pieces, and nothing is too small without a width" {
  star = design_of(:eightfold, path([(1, 0), (1, 1)]))
  expect list_for(Design { ..star, width: Surd(3, -2) }).too_small() == ["S1", "B"]
  expect list_for(star).too_small().is_empty()
}
