// Arranges lines by the track that they lie on, and looks up what is drawn at a point.
import ./exact { Surd }
import ./geometry { Axis, Direction, Point, Segment, Track }
import ./spans { Drawn, cover, is_span_of }

// Some lines, merged into spans. There's a list for each axis, in the order of the tracks' offsets.
pub type Tracks { pub readonly by_axis: List<List<Drawn>> }
  // No track is there twice, and its spans are apart. So what's drawn is there just once.
  claim @by_axis.size == 4 and every axis, parallel in @by_axis { are_parallel(parallel, axis) }

// The tracks are in the order of their offsets, so none is there twice.
pub spec fn are_parallel(parallel: [Drawn], axis: Int) -> Bool {
  every later, drawn in parallel {
    drawn.track.axis == axis and every earlier in 0..later {
      parallel[earlier].track.offset.quarters().is_less(drawn.track.offset.quarters())
    }
  }
}

pub spec fn is_on_any(parallel: [Drawn], point: Point) -> Bool {
  any drawn in parallel { drawn.track.holds(point) and cover(drawn.spans, point) }
}

// Whether a span that isn't parallel to the track has this point.
pub spec fn Tracks.meet(self, track: Track, point: Point) -> Bool {
  any axis, parallel in @by_axis { axis != track.axis and is_on_any(parallel, point) }
}

// Whether one of the lines runs along the track, and through this point of it.
pub spec fn is_drawn(lines: [Segment], track: Track, point: Point) -> Bool {
  any line in lines { line.lies_on(track) and line.reaches(point) }
}

fn group_by_track(lines: [Segment]) -> Map<Track, List<Segment>> {
  proved require every line in lines { line.is_within_limit() }
  claim never panics
  claim every track, on_track in result {
    track.is_within_limit() and every line in on_track { is_span_of(track, line) }
  }

  claim every track: Track {
    every point: Point {
      is_drawn(lines, track, point)
        == (result.get(track) is some(on_track) and cover(on_track, point))
    }
  }

  var by_track = Map<Track, List<Segment>>()
  for done, line in lines {
    invariant every track, on_track in by_track {
      track.is_within_limit() and every each in on_track { is_span_of(track, each) }
    }

    invariant every track: Track {
      every point: Point {
        is_drawn(lines[..done], track, point)
          == (by_track.get(track) is some(on_track) and cover(on_track, point))
      }
    }

    (track, span) = spans.placed(line)
    by_track.get_or_insert(track, []).push(span)
  }

  by_track
}

fn sort_by_offset(edit parallel: [Drawn]) {
  claim never panics
  claim is_permutation(parallel, old parallel)
  claim every drawn in parallel { (old parallel).has(drawn) }
  claim every drawn in old parallel { parallel.has(drawn) }
  claim every later in 0..parallel.size {
    every earlier in 0..later {
      not parallel[later].track.offset.quarters().is_less(parallel[earlier].track.offset.quarters())
    }
  }

  proof exact.numbers_are_in_order()
  prove every a in parallel {
    every b in parallel {
      a.track.offset.is_below(b.track.offset)
        == a.track.offset.quarters().is_less(b.track.offset.quarters())
    }
  }

  parallel.sort_with((a, b) => a.track.offset.is_below(b.track.offset))
}

fn parallel_tracks(by_track: Map<Track, List<Segment>>, axis: Axis) -> List<Drawn> {
  proved require every track, on_track in by_track {
    track.is_within_limit() and every line in on_track { is_span_of(track, line) }
  }

  claim never panics
  claim are_parallel(result, axis)
  claim every track, _ in by_track {
    track.axis != axis or any drawn in result { drawn.track == track }
  }

  claim every drawn in result {
    by_track.has(drawn.track) and every point: Point {
      cover(drawn.spans, point) == cover(by_track[drawn.track], point)
    }
  }

  var parallel = List<Drawn>()
  for track, on_track in by_track {
    invariant every drawn in parallel { drawn.track.axis == axis and not _rest.has(drawn.track) }
    invariant every later in 0..parallel.size {
      every earlier in 0..later { parallel[earlier].track != parallel[later].track }
    }

    invariant every drawn in parallel {
      by_track.has(drawn.track) and every point: Point {
        cover(drawn.spans, point) == cover(by_track[drawn.track], point)
      }
    }

    if track.axis == axis { parallel.push(spans.merge(track, on_track)) }
  }

  sort_by_offset(edit parallel)

  prove every later in 0..parallel.size {
    every earlier in 0..later {
      parallel[earlier].track.offset.quarters().is_less(parallel[later].track.offset.quarters())
    }
  } by {
    exact.order_is_total(
      parallel[earlier].track.offset.quarters(),
      parallel[later].track.offset.quarters(),
      exact.zero.quarters(),
    )
  }

  parallel
}

pub fn Tracks.of(lines: [Segment]) -> Tracks {
  proved require every line in lines { line.is_within_limit() }
  claim never panics
  claim every track: Track {
    every point: Point {
      is_drawn(lines, track, point) == any drawn in result.by_axis[track.axis] {
        drawn.track == track and cover(drawn.spans, point)
      }
    }
  }

  by_track = group_by_track(lines)
  Tracks { by_axis: List.filled_by(4, axis => parallel_tracks(by_track, axis)) }
}

// The position of the first of the parallel tracks whose offset isn't below this one.
fn first_from(offset: Surd, parallel: [Drawn]) -> Size {
  parallel.partition_point(drawn => drawn.track.offset.is_below(offset))
}

// The span on this axis that has the point.
fn Tracks.span_at(self, point: Point, axis: Axis) -> Segment? {
  track = Track.through(point, axis)
  drawn = try @by_axis[axis].get(first_from(track.offset, @by_axis[axis]))
  if drawn.track != track or not drawn.has(point) { return none }
  drawn.spans[drawn.spans.partition_point(span => span.to.is_before(point))]
}

// The directions that lines take from a point.
pub fn Tracks.directions_from(self, point: Point) -> List<Direction> {
  var directions = List<Direction>()
  for axis in 0..4 {
    span = @span_at(point, axis) else continue
    if point != span.to { directions.push(span.direction()) }
    if point != span.from { directions.push(geometry.opposite(span.direction())) }
  }

  directions
}

// Whether lines run along the whole of this one.
pub fn Tracks.run_along(self, line: Segment) -> Bool {
  @span_at(line.from, line.direction() % 4) is some(span) and span.has(line.to)
}

// Whether a span that doesn't have the point comes less than `distance` from it.
pub fn Tracks.pass_near(self, point: Point, distance: Surd) -> Bool {
  // A diagonal's offset changes by √2 times the distance, so twice that distance is enough.
  reach = distance.times(2)
  for axis, parallel in @by_axis {
    offset = Track.through(point, axis).offset
    first = first_from(offset.minus(reach), parallel)
    last = first_from(offset.plus(reach), parallel)
    for drawn in parallel[first..last] {
      for span in spans_nearest(point, drawn.spans) {
        if not span.has(point) and span.comes_within(distance, point) { return true }
      }
    }
  }

  false
}

// Of one track's spans, the one that's abreast of a point, or else the next one, and its neighbor
// on each side.
fn spans_nearest(point: Point, spans: [Segment]) -> [Segment] {
  at = spans.partition_point(span => span.length().is_below(span.locate(point).x))
  spans[max(at - 1, 0)..min(at + 2, spans.size)]
}
