import ./exact { Surd }
import ./helpers { Stroke, at, path, ways_from }
import ./symmetry { Symmetry }

fn edges(lines: [Segment]) -> Set<Segment> {
  network = Network.of(lines)
  Set.of(network.arms().map(arm => network.edge(arm)))
}

// The slow model: try every pair of lines, and join each point to the nearest one in each way out.
fn model_edges(lines: [Segment]) -> Set<Segment> {
  var candidates = Set.of(lines.flat_map(line => [line.from, line.to]))
  for a in lines {
    for b in lines {
      if a.track().axis == b.track().axis { continue }
      point = a.track().crossing(b.track())
      if a.has(point) and b.has(point) { candidates.add(point) }
    }
  }

  points = candidates.keys().filter(point => {
    ways = ways_from(point, lines).keys()
    ways.size != 2 or (ways[0] - ways[1]).abs() != 4
  })

  var found = Set<Segment>()
  for from in points {
    for way in ways_from(from, lines) {
      ahead = points.filter(to => from.direction_to(to) == way).map(to => Segment { from, to })
      found.add(ahead.min_by(edge => edge.length().to_float()) else panic("a line has an end"))
    }
  }

  found
}

test "any lines give the same edges as the slow model" (strokes: List<Stroke>) {
  lines = strokes.map(stroke => stroke.segment())
  expect edges(lines) == model_edges(lines)
}

test "a whole panel gives the same edges as the slow model" (
  a: Stroke,
  b: Stroke,
  symmetry: Symmetry,
) {
  lines = symmetry.images(a.segment()) + symmetry.images(b.segment())
  expect edges(lines) == model_edges(lines)
}

// These lie on enough tracks for some to be skipped in bundles.
test "many lines that are spread out give the same edges as the slow model" (
  strokes: [(Stroke, helpers.Small); 12],
) {
  lines = strokes.flat_map(((stroke, shift)) => {
    Segment { from, to } = stroke.segment()
    moved = Segment { from: from.plus(at(shift, 0)), to: to.plus(at(shift, 0)) }
    Symmetry.fourfold.turned_copies(moved)
  })

  expect edges(lines) == model_edges(lines)
}

test "a line on a mirror axis is there once" {
  on_axis = each(path([(1, 0), (3, 0)]), path([(1, 1), (2, 2)]))[0]
  expect Network.of(Symmetry.fourfold.images(on_axis)).arms().size == 2 * 4
  expect Network.of(Symmetry.eightfold.images(on_axis)).arms().size == 2 * 8
}

test "lines that repeat, overlap or touch become one" {
  expect edges(path([(0, 0), (2, 0), (1, 0), (3, 0), (5, 0), (3, 0)]))
    == edges(path([(0, 0), (5, 0)]))
}

test "ends that differ by a billionth don't meet" {
  below = Point { x: Surd(0, 543339720), y: Surd(0, 0) }
  above = at(768398401, 0)
  expect below.x.to_float() == above.x.to_float()
  lines = [Segment { from: at(0, 0), to: below }, Segment { from: above, to: at(999999999, 0) }]
  expect Network.of(lines).nodes.size == 4
}

test "a square with a tail has an inside and an outside" {
  network = Network.of(path([(0, 0), (2, 0), (2, 2), (0, 2), (0, -1)]))
  [inside] = network.walks().filter(walk => walk.encloses()) else panic("one inside")
  [outside] = network.walks().filter(walk => not walk.encloses()) else panic("one outside")
  expect network.corners(inside) == [at(0, 0), at(2, 0), at(2, 2), at(0, 2)]
  expect network.corners(outside) == [at(0, 2), at(2, 2), at(2, 0), at(0, 0), at(0, -1)]
}

// Each connected set of lines has one outside, and Euler's formula says how many insides.
test "the walks cover every arm, and enclose as many faces as there are" (strokes: List<Stroke>) {
  network = Network.of(strokes.map(stroke => stroke.segment()))
  walks = network.walks()
  walked = walks.flat_map(walk => walk.arms)
  expect walked.size == network.arms().size and Set.of(walked) == Set.of(network.arms())
  insides = walks.count(walk => walk.encloses())
  expect network.nodes.size - walked.size / 2 + insides == walks.size - insides
}
