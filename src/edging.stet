// Refuses a width at which the panel would go wrong along its borders.
import ./design { Design }
import ./exact { Surd }
import ./geometry { Point, Segment, Track }
import ./spans { Drawn }
import ./tracks
import ./joints { Joints }
import ./too_wide { TooWide }

// The point's coordinates, if the segment started at the origin and headed east.
fn seen_from(run: Segment, point: Point) -> Point {
  point.minus(run.from).turned(geometry.turn(0, -run.direction()))
}

// Whether the run's nearest point is less than `distance` from this one.
fn comes_within(run: Segment, distance: Surd, point: Point) -> Bool {
  Point { x, y } = seen_from(run, point)
  beyond = x.minus(run.length())
  overshoot = if x.sign() < 0 { x } else if beyond.sign() > 0 { beyond } else { exact.zero }
  half_square = exact.half_product(overshoot, overshoot).plus(exact.half_product(y, y))
  half_square.is_below(exact.half_product(distance, distance))
}

// The run that's abreast of a point, or else the next one, and its neighbor on each side.
fn runs_nearest(point: Point, runs: [Segment]) -> [Segment] {
  at = runs.partition_point(run => run.length().is_below(seen_from(run, point).x))
  runs[max(at - 1, 0)..min(at + 2, runs.size)]
}

fn nearly_meets_border(end: Point, width: Surd, borders: [List<Drawn>]) -> Bool {
  for axis, parallel in borders {
    // A diagonal's offset changes by √2 times the distance, so a whole width is enough.
    offset = Track.through(end, axis).offset
    first = parallel.partition_point(drawn => drawn.track.offset.is_below(offset.minus(width)))
    last = parallel.partition_point(drawn => drawn.track.offset.is_below(offset.plus(width)))
    for drawn in parallel[first..last] {
      for run in runs_nearest(end, drawn.spans) {
        if not run.has(end) and comes_within(run, width.half(), end) { return true }
      }
    }
  }

  false
}

// Each loose end in the panel is a copy of a point that was typed, with the same borders around it.
pub fn refuse_near_misses(design: Design, width: Surd, borders: [List<Drawn>]) {
  ribbons = tracks.drawn_tracks(design.panel_lines(:ribbon))
  for point in design.lines.flat_map(line => [line.segment.from, line.segment.to]) {
    arms = tracks.directions_from(point, ribbons) + tracks.directions_from(point, borders)
    if arms.size == 1 and nearly_meets_border(point, width, borders) {
      fail TooWide { trouble: :near_miss, point }
    }
  }
}

// A joint knows only the ways that the border leaves it, and not how far it goes.
pub fn refuse_overhangs(joints: Joints, borders: [List<Drawn>]) {
  for from, joint in joints {
    if joint.borders.is_empty() { continue }
    for to in joint.flush_tips() {
      if not tracks.is_covered(Segment { from, to }, borders) {
        fail TooWide { trouble: :cut_overhangs, point: to }
      }
    }
  }
}
