// Finds the points where a line meets others.
import ./exact { Value }
import ./geometry { Axis, Point, Segment, Track }
import ./shadows { Interval, Shadows }
import ./sorting { are_in_order }
import ./spans { Drawn, cover, covers, is_span_of }
import ./tracks { Tracks, are_parallel, is_drawn, is_on_any }

// An index of where a line meets some tracks. A line may pass thousands of them and meet none, as
// inside a nest of rings, so the shadows let a search skip them in bundles.
//
// `shadows[axis][along]` has a row for each track on `axis`, for a search along a line on `along`.
pub type Finder { pub readonly tracks: Tracks, shadows: List<List<Shadows>> }
  claim @shadows.size == 4 and every row in @shadows { row.size == 4 }
  claim every axis in 0..4 {
    every along in 0..4 {
      are_found(@tracks.by_axis[axis], along, @shadows[axis][along])
    }
  }

pub fn Finder.of(lines: [Segment]) -> Finder {
  proved require every line in lines { line.is_within_limit() }
  claim never panics
  claim every track: Track {
    every point: Point {
      is_drawn(lines, track, point) == any drawn in result.tracks.by_axis[track.axis] {
        drawn.track == track and cover(drawn.spans, point)
      }
    }
  }

  tracks = Tracks.of(lines)
  shadows = List.filled_by(4, axis => List.filled_by(4, along => {
    // A search follows one of the finder's own lines, so an axis that has none needs no shadows.
    if along == axis or tracks.by_axis[along].is_empty() { return Shadows.of([]) }
    shadows_of(tracks.by_axis[axis], along)
  }))

  Finder { tracks, shadows }
}

// A span's ends and the points where other lines meet it, in order.
pub fn Finder.points_on_span(self, track: Track, span: Segment) -> List<Point> {
  proved require track.is_within_limit() and is_span_of(track, span)
  claim never panics
  claim are_in_order(result)
  claim every point in result { point.is_within_limit() and track.holds(point) }
  claim result.size >= 2 and result[0] == span.from and result[result.size - 1] == span.to
  claim every point: Point {
    result.has(point)
      == (point == span.from
        or point == span.to
        or (track.holds(point) and covers(span, point) and @tracks.meet(track, point)))
  }

  var points: List<Point> = [span.from, span.to]
  for axis, parallel in @tracks.by_axis {
    invariant every point in points { point.is_within_limit() }
    invariant every point: Point {
      points.has(point)
        == (point == span.from
          or point == span.to
          or (track.holds(point) and covers(span, point) and any other in 0..axis {
            other != track.axis and is_on_any(@tracks.by_axis[other], point)
          }))
    }

    if axis != track.axis {
      points += meetings_with(track, span, axis, parallel, @shadows[axis][track.axis])
    }
  }

  points = sorting.in_order(points)
  proof geometry.points_are_in_order()
  prove points.has(span.from) and points.has(span.to)
  points
}

// The same, for any line.
pub fn Finder.points_on(self, line: Segment) -> List<Point> {
  proved require line.is_within_limit()
  claim never panics
  claim every track: Track {
    every point: Point {
      if line.lies_on(track)
          and track.holds(point)
          and line.reaches(point)
          and @tracks.meet(track, point) {
        result.has(point)
      }
    }
  }

  (track, span) = spans.placed(line)
  @points_on_span(track, span)
}

// The points where lines on one axis meet a span.
fn meetings_with(
  track: Track,
  span: Segment,
  axis: Axis,
  parallel: [Drawn],
  shadows: Shadows,
) -> List<Point> {
  proved require track.is_within_limit()
    and is_span_of(track, span)
    and axis != track.axis
    and are_parallel(parallel, axis)
    and are_found(parallel, track.axis, shadows)
  claim never panics
  claim every point in result { point.is_within_limit() }
  claim every point: Point {
    result.has(point) == (track.holds(point) and covers(span, point) and is_on_any(parallel, point))
  }

  proof offsets_lie_between(track, span, axis)
  (start, end) = tracks_across(span, axis, parallel)
  var points = List<Point>(), left = end
  while shadows.last_candidate(start, left, track.offset) is some(at) {
    invariant left <= end
    invariant every point: Point {
      points.has(point)
        == (track.holds(point) and any row, drawn in parallel {
          start <= row
            and left <= row < end
            and drawn.track.holds(point)
            and cover(drawn.spans, point)
        })
    }

    point = track.crossing(parallel[at].track)
    if parallel[at].has(point) { points.push(point) }
    left = at
  }

  points
}

// The positions of the parallel tracks that pass between the span's ends, or through one.
fn tracks_across(span: Segment, axis: Axis, parallel: [Drawn]) -> (Size, Size) {
  proved require span.is_within_limit() and are_parallel(parallel, axis)
  claim never panics
  claim result.0 <= parallel.size and result.1 <= parallel.size
  claim every at, drawn in parallel {
    (result.0 <= at < result.1)
      == is_between(span.from.offset(axis), drawn.track.offset.quarters(), span.to.offset(axis))
  }

  Interval { low, high } = offsets_across(span, axis)
  prove every later in 0..parallel.size {
    every earlier in 0..later {
      (parallel[earlier].track.offset.is_below(low)
          or not parallel[later].track.offset.is_below(low))
        and (not high.is_below(parallel[earlier].track.offset)
          or high.is_below(parallel[later].track.offset))
    }
  } by {
    (first, second) =
      (parallel[earlier].track.offset.quarters(), parallel[later].track.offset.quarters())
    exact.order_is_total(first, second, low.quarters())
    exact.order_is_total(high.quarters(), first, second)
  }

  start = parallel.partition_point(drawn => drawn.track.offset.is_below(low))
  end = parallel.partition_point(drawn => not high.is_below(drawn.track.offset))
  (start, end)
}

spec fn is_between(a: Value, middle: Value, b: Value) -> Bool {
  (not middle.is_less(a) and not b.is_less(middle))
    or (not middle.is_less(b) and not a.is_less(middle))
}

// The offsets of the tracks on this axis that pass between the span's ends, or through one.
fn offsets_across(span: Segment, axis: Axis) -> Interval {
  proved require span.is_within_limit()
  claim never panics
  claim every offset: Value {
    result.holds(offset) == is_between(span.from.offset(axis), offset, span.to.offset(axis))
  }

  proof exact.numbers_are_in_order()
  a = Track.through(span.from, axis).offset
  b = Track.through(span.to, axis).offset
  if a.is_below(b) { Interval { low: a, high: b } } else { Interval { low: b, high: a } }
}

proof fn offsets_lie_between(track: Track, span: Segment, axis: Axis) {
  require is_span_of(track, span), axis != track.axis
  claim every point: Point {
    if track.holds(point) {
      covers(span, point)
        == is_between(span.from.offset(axis), point.offset(axis), span.to.offset(axis))
    }
  } by {
    geometry.offsets_follow_points(track, axis, point, span.from)
    geometry.offsets_follow_points(track, axis, span.to, point)
    geometry.offsets_follow_points(track, axis, span.from, point)
    geometry.offsets_follow_points(track, axis, point, span.to)
    geometry.points_are_in_order()
  }
}

// The offsets of the tracks on another axis that meet the spans.
fn offsets_meeting(drawn: Drawn, axis: Axis) -> List<Interval> {
  proved require axis != drawn.track.axis
  claim never panics
  claim every point: Point {
    if drawn.track.holds(point) and cover(drawn.spans, point) {
      shadows.hold(result, point.offset(axis))
    }
  }

  intervals = drawn.spans.map(span => offsets_across(span, axis))
  prove every at, span in drawn.spans {
    every point: Point {
      if drawn.track.holds(point) and covers(span, point) {
        intervals[at].holds(point.offset(axis))
      }
    }
  } by {
    offsets_lie_between(drawn.track, span, axis)
  }

  intervals
}

// Whether the shadows let a search along this axis find every point of the parallel tracks.
spec fn are_found(parallel: [Drawn], along: Axis, shadows: Shadows) -> Bool {
  every at, drawn in parallel {
    every point: Point {
      if drawn.track.axis != along and drawn.track.holds(point) and cover(drawn.spans, point) {
        shadows.allow(at, point.offset(along))
      }
    }
  }
}

fn shadows_of(parallel: [Drawn], along: Axis) -> Shadows {
  proved require every drawn in parallel { drawn.track.axis != along }
  claim never panics
  claim are_found(parallel, along, result)

  Shadows.of(parallel.map(drawn => offsets_meeting(drawn, along)))
}
