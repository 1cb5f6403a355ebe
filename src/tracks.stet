// Merges lines that overlap into spans, and finds where the spans meet.
import ./exact { Surd, Value }
import ./geometry { Axis, Direction, Point, Segment, Track }
import ./shadows { Interval, Shadows }

// The drawn parts of a track, in order, with a gap between each and the next.
pub type Drawn { pub readonly track: Track, pub readonly spans: List<Segment> }
  claim every span in @spans { is_span_of(@track, span) }
  claim @track.is_within_limit() and are_apart(@spans)

fn Drawn.has(self, point: Point) -> Bool {
  claim never panics
  claim result == cover(@spans, point)

  proof geometry.points_are_in_order()
  prove every span in @spans {
    span.from.precedes(span.to) and span.to.is_before(point) == span.to.precedes(point)
  }

  prove every later in 0..@spans.size {
    every earlier in 0..later { @spans[earlier].to.precedes(@spans[later].to) }
  }

  at = @spans.partition_point(span => span.to.is_before(point))
  prove every index, span in @spans { (index < at) == span.to.precedes(point) }
  @spans.get(at) is some(span) and not point.is_before(span.from)
}

pub spec fn is_span_of(track: Track, line: Segment) -> Bool {
  line.is_within_limit() and line.lies_on(track) and line.from.precedes(line.to)
}

pub spec fn are_apart(spans: [Segment]) -> Bool {
  every later in 0..spans.size {
    every earlier in 0..later { spans[earlier].to.precedes(spans[later].from) }
  }
}

pub spec fn covers(span: Segment, point: Point) -> Bool {
  not point.precedes(span.from) and not span.to.precedes(point)
}

pub spec fn cover(spans: [Segment], point: Point) -> Bool {
  any span in spans { covers(span, point) }
}

fn sort_by_start(edit lines: [Segment]) {
  claim never panics
  claim every line in lines { (old lines).has(line) }
  claim every line in old lines { lines.has(line) }
  claim every at in 1..lines.size { not lines[at].from.precedes(lines[at - 1].from) }

  proof geometry.points_are_in_order()
  prove every a in lines {
    every b in lines { a.from.is_before(b.from) == a.from.precedes(b.from) }
  }

  prove is_strict_weak_order(lines, (a, b) => a.from.is_before(b.from))
  lines.sort_with((a, b) => a.from.is_before(b.from))
  prove lines.sorted((a, b) => a.from.is_before(b.from))
}

// Lines have to be added in the order of their starts.
fn Drawn.add(edit self, line: Segment) {
  proved require is_span_of(@track, line)
  proved require @spans.size == 0 or not line.from.precedes(@spans[@spans.size - 1].from)
  claim never panics
  claim @track == old @track
  claim @spans.size > 0 and not line.from.precedes(@spans[@spans.size - 1].from)
  claim every point: Point {
    cover(@spans, point) == (cover(old @spans, point) or covers(line, point))
  }

  proof geometry.points_are_in_order()
  prove @spans.size == 0 or is_span_of(@track, @spans[@spans.size - 1])
  if @spans.last() is some(last) and not last.to.is_before(line.from) {
    if last.to.is_before(line.to) {
      prove last.from.is_in_line_with(line.to)
      @spans[@spans.size - 1] = Segment { from: last.from, to: line.to }
    }
  } else {
    @spans.push(line)
  }
}

// Merges lines on one track that overlap or touch.
fn merge(track: Track, take lines: List<Segment>) -> Drawn {
  proved require track.is_within_limit() and every line in lines { is_span_of(track, line) }
  claim never panics
  claim result.track == track
  claim every point: Point { cover(result.spans, point) == cover(old lines, point) }

  sort_by_start(edit lines)
  var drawn = Drawn { track, spans: [] }
  for done, line in lines {
    invariant drawn.spans.size == 0
      or (done > 0 and not lines[done - 1].from.precedes(drawn.spans[drawn.spans.size - 1].from))
    invariant every point: Point { cover(drawn.spans, point) == cover(lines[..done], point) }

    prove drawn.spans.size == 0
        or not line.from.precedes(drawn.spans[drawn.spans.size - 1].from) by {
      geometry.points_are_in_order()
    }

    drawn.add(line)
  }

  drawn
}

spec fn is_between(a: Value, middle: Value, b: Value) -> Bool {
  (not middle.is_less(a) and not b.is_less(middle))
    or (not middle.is_less(b) and not a.is_less(middle))
}

pub spec fn are_in_order(points: [Point]) -> Bool {
  every later in 0..points.size {
    every earlier in 0..later { points[earlier].precedes(points[later]) }
  }
}

// The tracks are in the order of their offsets, so none is there twice.
pub spec fn are_parallel(parallel: [Drawn], axis: Int) -> Bool {
  every later, drawn in parallel {
    drawn.track.axis == axis and every earlier in 0..later {
      parallel[earlier].track.offset.quarters().is_less(drawn.track.offset.quarters())
    }
  }
}

pub spec fn are_by_axis(by_axis: [List<Drawn>]) -> Bool {
  by_axis.size == 4 and every axis, parallel in by_axis { are_parallel(parallel, axis) }
}

pub spec fn is_on_any(parallel: [Drawn], point: Point) -> Bool {
  any drawn in parallel { drawn.track.holds(point) and cover(drawn.spans, point) }
}

// Whether a span that isn't parallel to the track has this point.
pub spec fn is_met(by_axis: [List<Drawn>], track: Track, point: Point) -> Bool {
  any axis, parallel in by_axis { axis != track.axis and is_on_any(parallel, point) }
}

// Whether one of the lines runs along the track, and through this point of it.
pub spec fn is_drawn(lines: [Segment], track: Track, point: Point) -> Bool {
  any line in lines { line.lies_on(track) and line.reaches(point) }
}

fn placed(line: Segment) -> (Track, Segment) {
  proved require line.is_within_limit()
  claim never panics
  claim result.0.is_within_limit() and is_span_of(result.0, result.1)
  claim every track: Track { line.lies_on(track) == (track == result.0) }
  claim every point: Point { line.reaches(point) == covers(result.1, point) }

  proof geometry.points_are_in_order()
  prove line.from.is_in_line_with(line.to)
  (line.track(), line.ordered())
}

fn group_by_track(lines: [Segment]) -> Map<Track, List<Segment>> {
  proved require every line in lines { line.is_within_limit() }
  claim never panics
  claim every track, on_track in result {
    track.is_within_limit() and every line in on_track { is_span_of(track, line) }
  }

  claim every track: Track {
    every point: Point {
      is_drawn(lines, track, point)
        == (result.get(track) is some(on_track) and cover(on_track, point))
    }
  }

  var by_track = Map<Track, List<Segment>>()
  for done, line in lines {
    invariant every track, on_track in by_track {
      track.is_within_limit() and every each in on_track { is_span_of(track, each) }
    }

    invariant every track: Track {
      every point: Point {
        is_drawn(lines[..done], track, point)
          == (by_track.get(track) is some(on_track) and cover(on_track, point))
      }
    }

    (track, span) = placed(line)
    by_track.get_or_insert(track, []).push(span)
  }

  by_track
}

fn sort_by_offset(edit parallel: [Drawn]) {
  claim never panics
  claim is_permutation(parallel, old parallel)
  claim every drawn in parallel { (old parallel).has(drawn) }
  claim every drawn in old parallel { parallel.has(drawn) }
  claim every later in 0..parallel.size {
    every earlier in 0..later {
      not parallel[later].track.offset.quarters().is_less(parallel[earlier].track.offset.quarters())
    }
  }

  proof exact.numbers_are_in_order()
  prove every a in parallel {
    every b in parallel {
      a.track.offset.is_below(b.track.offset)
        == a.track.offset.quarters().is_less(b.track.offset.quarters())
    }
  }

  parallel.sort_with((a, b) => a.track.offset.is_below(b.track.offset))
}

fn parallel_tracks(by_track: Map<Track, List<Segment>>, axis: Axis) -> List<Drawn> {
  proved require every track, on_track in by_track {
    track.is_within_limit() and every line in on_track { is_span_of(track, line) }
  }

  claim never panics
  claim are_parallel(result, axis)
  claim every track, _ in by_track {
    track.axis != axis or any drawn in result { drawn.track == track }
  }

  claim every drawn in result {
    by_track.has(drawn.track) and every point: Point {
      cover(drawn.spans, point) == cover(by_track[drawn.track], point)
    }
  }

  var parallel = List<Drawn>()
  for track, on_track in by_track {
    invariant every drawn in parallel { drawn.track.axis == axis and not _rest.has(drawn.track) }
    invariant every later in 0..parallel.size {
      every earlier in 0..later { parallel[earlier].track != parallel[later].track }
    }

    invariant every drawn in parallel {
      by_track.has(drawn.track) and every point: Point {
        cover(drawn.spans, point) == cover(by_track[drawn.track], point)
      }
    }

    if track.axis == axis { parallel.push(merge(track, on_track)) }
  }

  sort_by_offset(edit parallel)

  prove every later in 0..parallel.size {
    every earlier in 0..later {
      parallel[earlier].track.offset.quarters().is_less(parallel[later].track.offset.quarters())
    }
  } by {
    exact.order_is_total(
      parallel[earlier].track.offset.quarters(),
      parallel[later].track.offset.quarters(),
      exact.zero.quarters(),
    )
  }

  parallel
}

// Returns a list for each axis, in the order of the tracks' offsets.
pub fn drawn_tracks(lines: [Segment]) -> List<List<Drawn>> {
  proved require every line in lines { line.is_within_limit() }
  claim never panics

  // No track is there twice, and its spans are apart. So what's drawn is there just once.
  claim are_by_axis(result)
  claim every track: Track {
    every point: Point {
      is_drawn(lines, track, point)
        == any drawn in result[track.axis] { drawn.track == track and cover(drawn.spans, point) }
    }
  }

  by_track = group_by_track(lines)
  List.filled_by(4, axis => parallel_tracks(by_track, axis))
}

// The offsets of the tracks on this axis that pass between the span's ends, or through one.
fn offsets_across(span: Segment, axis: Axis) -> Interval {
  proved require span.is_within_limit()
  claim never panics
  claim every offset: Value {
    result.holds(offset) == is_between(span.from.offset(axis), offset, span.to.offset(axis))
  }

  proof exact.numbers_are_in_order()
  a = Track.through(span.from, axis).offset
  b = Track.through(span.to, axis).offset
  if a.is_below(b) { Interval { low: a, high: b } } else { Interval { low: b, high: a } }
}

proof fn offsets_lie_between(track: Track, span: Segment, axis: Axis) {
  require is_span_of(track, span), axis != track.axis
  claim every point: Point {
    if track.holds(point) {
      covers(span, point)
        == is_between(span.from.offset(axis), point.offset(axis), span.to.offset(axis))
    }
  } by {
    geometry.offsets_follow_points(track, axis, point, span.from)
    geometry.offsets_follow_points(track, axis, span.to, point)
    geometry.offsets_follow_points(track, axis, span.from, point)
    geometry.offsets_follow_points(track, axis, point, span.to)
    geometry.points_are_in_order()
  }
}

// The offsets of the tracks on another axis that meet the spans.
fn Drawn.offsets_across(self, axis: Axis) -> List<Interval> {
  proved require axis != @track.axis
  claim never panics
  claim every point: Point {
    if @track.holds(point) and cover(@spans, point) { shadows.hold(result, point.offset(axis)) }
  }

  intervals = @spans.map(span => offsets_across(span, axis))
  prove every at, span in @spans {
    every point: Point {
      if @track.holds(point) and covers(span, point) { intervals[at].holds(point.offset(axis)) }
    }
  } by {
    offsets_lie_between(@track, span, axis)
  }

  intervals
}

// Whether the shadows let a search along this axis find every point of the parallel tracks.
spec fn are_found(parallel: [Drawn], along: Axis, shadows: Shadows) -> Bool {
  every at, drawn in parallel {
    every point: Point {
      if drawn.track.axis != along and drawn.track.holds(point) and cover(drawn.spans, point) {
        shadows.allow(at, point.offset(along))
      }
    }
  }
}

fn shadows_of(parallel: [Drawn], along: Axis) -> Shadows {
  proved require every drawn in parallel { drawn.track.axis != along }
  claim never panics
  claim are_found(parallel, along, result)

  Shadows.of(parallel.map(drawn => drawn.offsets_across(along)))
}

// Drawn tracks, with what's needed to find quickly where a line meets them. A line may pass
// thousands of tracks and meet none, as inside a nest of rings.
//
// `shadows[axis][along]` has a row for each track on `axis`, for a search along a line on `along`.
pub type Layout { pub readonly by_axis: List<List<Drawn>>, shadows: List<List<Shadows>> }
  claim are_by_axis(@by_axis) and @shadows.size == 4 and every row in @shadows { row.size == 4 }
  claim every axis in 0..4 {
    every along in 0..4 { are_found(@by_axis[axis], along, @shadows[axis][along]) }
  }

pub fn Layout.of(lines: [Segment]) -> Layout {
  proved require every line in lines { line.is_within_limit() }
  claim never panics
  claim every track: Track {
    every point: Point {
      is_drawn(lines, track, point) == any drawn in result.by_axis[track.axis] {
        drawn.track == track and cover(drawn.spans, point)
      }
    }
  }

  by_axis = drawn_tracks(lines)
  shadows = List.filled_by(4, axis => List.filled_by(4, along => {
    // A search follows one of the layout's lines, so an axis that has none needs no shadows.
    if along == axis or by_axis[along].is_empty() { return Shadows.of([]) }
    shadows_of(by_axis[axis], along)
  }))

  Layout { by_axis, shadows }
}

// The positions of the parallel tracks that pass between the span's ends, or through one.
fn tracks_across(span: Segment, axis: Axis, parallel: [Drawn]) -> (Size, Size) {
  proved require span.is_within_limit() and are_parallel(parallel, axis)
  claim never panics
  claim result.0 <= parallel.size and result.1 <= parallel.size
  claim every at, drawn in parallel {
    (result.0 <= at < result.1)
      == is_between(span.from.offset(axis), drawn.track.offset.quarters(), span.to.offset(axis))
  }

  Interval { low, high } = offsets_across(span, axis)
  prove every later in 0..parallel.size {
    every earlier in 0..later {
      (parallel[earlier].track.offset.is_below(low)
          or not parallel[later].track.offset.is_below(low))
        and (not high.is_below(parallel[earlier].track.offset)
          or high.is_below(parallel[later].track.offset))
    }
  } by {
    (first, second) =
      (parallel[earlier].track.offset.quarters(), parallel[later].track.offset.quarters())
    exact.order_is_total(first, second, low.quarters())
    exact.order_is_total(high.quarters(), first, second)
  }

  start = parallel.partition_point(drawn => drawn.track.offset.is_below(low))
  end = parallel.partition_point(drawn => not high.is_below(drawn.track.offset))
  (start, end)
}

// The points where lines on one axis meet a span.
fn meetings(
  track: Track,
  span: Segment,
  axis: Axis,
  parallel: [Drawn],
  shadows: Shadows,
) -> List<Point> {
  proved require track.is_within_limit()
    and is_span_of(track, span)
    and axis != track.axis
    and are_parallel(parallel, axis)
    and are_found(parallel, track.axis, shadows)
  claim never panics
  claim every point in result { point.is_within_limit() }
  claim every point: Point {
    result.has(point) == (track.holds(point) and covers(span, point) and is_on_any(parallel, point))
  }

  proof offsets_lie_between(track, span, axis)
  (start, end) = tracks_across(span, axis, parallel)
  var points = List<Point>(), left = end
  while shadows.last_candidate(start, left, track.offset) is some(at) {
    invariant left <= end
    invariant every point: Point {
      points.has(point)
        == (track.holds(point) and any row, drawn in parallel {
          start <= row
            and left <= row < end
            and drawn.track.holds(point)
            and cover(drawn.spans, point)
        })
    }

    point = track.crossing(parallel[at].track)
    if parallel[at].has(point) { points.push(point) }
    left = at
  }

  points
}

spec fn never_go_back(points: [Point]) -> Bool {
  every later in 0..points.size {
    every earlier in 0..later { not points[later].precedes(points[earlier]) }
  }
}

// The prover follows a sort of these, but not one of bare points.
data Stop { point: Point }

fn sort_stops(edit wrapped: [Stop]) {
  claim never panics
  claim every stop in wrapped { (old wrapped).has(stop) }
  claim every stop in old wrapped { wrapped.has(stop) }
  claim every later in 0..wrapped.size {
    every earlier in 0..later { not wrapped[later].point.precedes(wrapped[earlier].point) }
  }

  proof geometry.points_are_in_order()
  prove every a in wrapped {
    every b in wrapped { a.point.is_before(b.point) == a.point.precedes(b.point) }
  }

  prove is_strict_weak_order(wrapped, (a, b) => a.point.is_before(b.point))
  wrapped.sort_with((a, b) => a.point.is_before(b.point))
  prove wrapped.sorted((a, b) => a.point.is_before(b.point))
}

fn in_order(points: [Point]) -> List<Point> {
  claim never panics
  claim are_in_order(result)
  claim every point: Point { result.has(point) == points.has(point) }

  var wrapped = points.map(point => Stop { point })
  sort_stops(edit wrapped)
  var sorted = wrapped.map(stop => stop.point)
  prove every point: Point { sorted.has(point) == points.has(point) }
  proof repeats_are_neighbors(sorted)
  sorted.dedup()
  sorted
}

proof fn repeats_are_neighbors(points: [Point]) {
  require never_go_back(points)
  claim are_in_order(points.deduped())
  claim every point in points.deduped() { points.has(point) }
  decreases points.size

  geometry.points_are_in_order()
  unfold points.deduped()
  if points.size > 0 { repeats_are_neighbors(points[..points.size - 1]) }
}

// A span's ends and the points where other lines meet it, in order.
pub fn stops(track: Track, span: Segment, layout: Layout) -> List<Point> {
  proved require track.is_within_limit() and is_span_of(track, span)
  claim never panics
  claim are_in_order(result)
  claim every point in result { point.is_within_limit() and track.holds(point) }
  claim result.size >= 2 and result[0] == span.from and result[result.size - 1] == span.to
  claim every point: Point {
    result.has(point)
      == (point == span.from
        or point == span.to
        or (track.holds(point) and covers(span, point) and is_met(layout.by_axis, track, point)))
  }

  var points: List<Point> = [span.from, span.to]
  for axis, parallel in layout.by_axis {
    invariant every point in points { point.is_within_limit() }
    invariant every point: Point {
      points.has(point)
        == (point == span.from
          or point == span.to
          or (track.holds(point) and covers(span, point) and any other in 0..axis {
            other != track.axis and is_on_any(layout.by_axis[other], point)
          }))
    }

    if axis != track.axis {
      points += meetings(track, span, axis, parallel, layout.shadows[axis][track.axis])
    }
  }

  points = in_order(points)
  proof geometry.points_are_in_order()
  prove points.has(span.from) and points.has(span.to)
  points
}

// The same, for any line.
pub fn stops_on(line: Segment, layout: Layout) -> List<Point> {
  proved require line.is_within_limit()
  claim never panics
  claim every track: Track {
    every point: Point {
      if line.lies_on(track)
          and track.holds(point)
          and line.reaches(point)
          and is_met(layout.by_axis, track, point) {
        result.has(point)
      }
    }
  }

  (track, span) = placed(line)
  stops(track, span, layout)
}

// The span on this axis that has the point.
fn span_at(point: Point, axis: Axis, by_axis: [List<Drawn>]) -> Segment? {
  track = Track.through(point, axis)
  at = by_axis[axis].partition_point(drawn => drawn.track.offset.is_below(track.offset))
  drawn = try by_axis[axis].get(at)
  if drawn.track != track or not drawn.has(point) { return none }
  drawn.spans[drawn.spans.partition_point(span => span.to.is_before(point))]
}

// The directions that lines take from a point.
pub fn directions_from(point: Point, by_axis: [List<Drawn>]) -> List<Direction> {
  var directions = List<Direction>()
  for axis in 0..4 {
    span = span_at(point, axis, by_axis) else continue
    if point != span.to { directions.push(span.direction()) }
    if point != span.from { directions.push(geometry.opposite(span.direction())) }
  }

  directions
}

// Whether lines run along the whole of this one.
pub fn is_covered(line: Segment, by_axis: [List<Drawn>]) -> Bool {
  span_at(line.from, line.direction() % 4, by_axis) is some(span) and span.has(line.to)
}
