// Sorts points from west to east, and then from south to north.
import ./geometry { Point }

pub spec fn are_in_order(points: [Point]) -> Bool {
  every later in 0..points.size {
    every earlier in 0..later { points[earlier].precedes(points[later]) }
  }
}

spec fn never_go_back(points: [Point]) -> Bool {
  every later in 0..points.size {
    every earlier in 0..later { not points[later].precedes(points[earlier]) }
  }
}

// The prover follows a sort of these, but not one of bare points.
data Wrapped { point: Point }

fn sort_wrapped(edit wrapped: [Wrapped]) {
  claim never panics
  claim every item in wrapped { (old wrapped).has(item) }
  claim every item in old wrapped { wrapped.has(item) }
  claim every later in 0..wrapped.size {
    every earlier in 0..later { not wrapped[later].point.precedes(wrapped[earlier].point) }
  }

  proof geometry.points_are_in_order()
  prove every a in wrapped {
    every b in wrapped { a.point.is_before(b.point) == a.point.precedes(b.point) }
  }

  prove is_strict_weak_order(wrapped, (a, b) => a.point.is_before(b.point))
  wrapped.sort_with((a, b) => a.point.is_before(b.point))
  prove wrapped.sorted((a, b) => a.point.is_before(b.point))
}

// Leaves out repeats.
pub fn in_order(points: [Point]) -> List<Point> {
  claim never panics
  claim are_in_order(result)
  claim every point: Point { result.has(point) == points.has(point) }

  var wrapped = points.map(point => Wrapped { point })
  sort_wrapped(edit wrapped)
  var sorted = wrapped.map(item => item.point)
  prove every point: Point { sorted.has(point) == points.has(point) }
  proof repeats_are_neighbors(sorted)
  sorted.dedup()
  sorted
}

proof fn repeats_are_neighbors(points: [Point]) {
  require never_go_back(points)
  claim are_in_order(points.deduped())
  claim every point in points.deduped() { points.has(point) }
  decreases points.size

  geometry.points_are_in_order()
  unfold points.deduped()
  if points.size > 0 { repeats_are_neighbors(points[..points.size - 1]) }
}
