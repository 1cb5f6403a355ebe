// Merges lines that overlap into spans, and finds where the spans meet.
import ./exact
import ./geometry { Axis, Point, Segment, Track }

// The drawn parts of a track, in order, with a gap between each and the next.
pub type Drawn { pub readonly track: Track, pub readonly spans: List<Segment> }
  claim every span in @spans { is_span_of(@track, span) }
  claim @track.is_within_limit() and are_apart(@spans)

fn Drawn.has(self, point: Point) -> Bool {
  at = @spans.partition_point(span => span.to.is_before(point))
  @spans.get(at) is some(span) and not point.is_before(span.from)
}

spec fn is_span_of(track: Track, line: Segment) -> Bool {
  line.is_within_limit() and line.lies_on(track) and line.from.precedes(line.to)
}

spec fn are_apart(spans: [Segment]) -> Bool {
  every later in 0..spans.size {
    every earlier in 0..later { spans[earlier].to.precedes(spans[later].from) }
  }
}

spec fn covers(span: Segment, point: Point) -> Bool {
  not point.precedes(span.from) and not span.to.precedes(point)
}

spec fn cover(spans: [Segment], point: Point) -> Bool {
  any span in spans { covers(span, point) }
}

fn sort_by_start(edit lines: [Segment]) {
  claim never panics
  claim every line in lines { (old lines).has(line) }
  claim every line in old lines { lines.has(line) }
  claim every at in 1..lines.size { not lines[at].from.precedes(lines[at - 1].from) }

  proof geometry.points_are_in_order()
  prove every a in lines {
    every b in lines { a.from.is_before(b.from) == a.from.precedes(b.from) }
  }

  prove is_strict_weak_order(lines, (a, b) => a.from.is_before(b.from))
  lines.sort_with((a, b) => a.from.is_before(b.from))
  prove lines.sorted((a, b) => a.from.is_before(b.from))
}

// Lines have to be added in the order of their starts.
fn Drawn.add(edit self, line: Segment) {
  proved require is_span_of(@track, line)
  proved require @spans.size == 0 or not line.from.precedes(@spans[@spans.size - 1].from)
  claim never panics
  claim @track == old @track
  claim @spans.size > 0 and not line.from.precedes(@spans[@spans.size - 1].from)
  claim every point: Point {
    cover(@spans, point) == (cover(old @spans, point) or covers(line, point))
  }

  proof geometry.points_are_in_order()
  prove @spans.size == 0 or is_span_of(@track, @spans[@spans.size - 1])
  if @spans.last() is some(last) and not last.to.is_before(line.from) {
    if last.to.is_before(line.to) {
      prove last.from.precedes(line.to)
      prove last.from.is_in_line_with(line.to)
      joined = Segment { from: last.from, to: line.to }
      prove every point: Point {
        covers(joined, point) == (covers(last, point) or covers(line, point))
      }

      @spans[@spans.size - 1] = joined
      prove @spans[@spans.size - 1] == joined
    } else {
      prove every point: Point {
        if covers(line, point) { covers(last, point) }
      }
    }
  } else {
    @spans.push(line)
    prove @spans[@spans.size - 1] == line
  }
}

// Merges lines on one track that overlap or touch.
fn merge(track: Track, take lines: List<Segment>) -> Drawn {
  proved require track.is_within_limit() and every line in lines { is_span_of(track, line) }
  claim never panics
  claim result.track == track
  claim every point: Point { cover(result.spans, point) == cover(old lines, point) }

  sort_by_start(edit lines)
  var drawn = Drawn { track, spans: [] }
  for done, line in lines {
    invariant drawn.track == track
    invariant drawn.spans.size == 0
      or (done > 0 and not lines[done - 1].from.precedes(drawn.spans[drawn.spans.size - 1].from))
    invariant every point: Point { cover(drawn.spans, point) == cover(lines[..done], point) }

    prove drawn.spans.size == 0
        or not line.from.precedes(drawn.spans[drawn.spans.size - 1].from) by {
      geometry.points_are_in_order()
    }

    drawn.add(line)
  }

  drawn
}

// Whether one of the lines runs along the track, and through this point of it.
spec fn is_drawn(lines: [Segment], track: Track, point: Point) -> Bool {
  any line in lines { line.lies_on(track) and line.reaches(point) }
}

fn placed(line: Segment) -> (Track, Segment) {
  proved require line.is_within_limit()
  claim never panics
  claim result.0.is_within_limit() and is_span_of(result.0, result.1)
  claim every track: Track { line.lies_on(track) == (track == result.0) }
  claim every point: Point { line.reaches(point) == covers(result.1, point) }

  proof geometry.points_are_in_order()
  prove line.from.is_in_line_with(line.to)
  (line.track(), line.ordered())
}

fn group_by_track(lines: [Segment]) -> Map<Track, List<Segment>> {
  proved require every line in lines { line.is_within_limit() }
  claim never panics
  claim every track, on_track in result {
    track.is_within_limit() and every line in on_track { is_span_of(track, line) }
  }

  claim every track: Track {
    every point: Point {
      is_drawn(lines, track, point)
        == (result.get(track) is some(on_track) and cover(on_track, point))
    }
  }

  var by_track = Map<Track, List<Segment>>()
  for done, line in lines {
    invariant every track, on_track in by_track {
      track.is_within_limit() and every each in on_track { is_span_of(track, each) }
    }

    invariant every track: Track {
      every point: Point {
        is_drawn(lines[..done], track, point)
          == (by_track.get(track) is some(on_track) and cover(on_track, point))
      }
    }

    (track, span) = placed(line)
    by_track.get_or_insert(track, []).push(span)
  }

  by_track
}

fn sort_by_offset(edit parallel: [Drawn]) {
  claim never panics
  claim is_permutation(parallel, old parallel)
  claim every drawn in parallel { (old parallel).has(drawn) }
  claim every drawn in old parallel { parallel.has(drawn) }
  claim every later in 0..parallel.size {
    every earlier in 0..later {
      not parallel[later].track.offset.halves().is_less(parallel[earlier].track.offset.halves())
    }
  }

  prove every a in parallel {
    every b in parallel {
      every c in parallel {
        not (a.track.offset.is_below(b.track.offset) and b.track.offset.is_below(a.track.offset))
          and (not a.track.offset.is_below(c.track.offset)
            or a.track.offset.is_below(b.track.offset)
            or b.track.offset.is_below(c.track.offset))
      }
    }
  } by {
    exact.order_is_total(a.track.offset.halves(), b.track.offset.halves(), c.track.offset.halves())
    exact.order_is_total(b.track.offset.halves(), a.track.offset.halves(), c.track.offset.halves())
  }

  parallel.sort_with((a, b) => a.track.offset.is_below(b.track.offset))
}

fn parallel_tracks(by_track: Map<Track, List<Segment>>, axis: Axis) -> List<Drawn> {
  proved require every track, on_track in by_track {
    track.is_within_limit() and every line in on_track { is_span_of(track, line) }
  }

  claim never panics
  claim every drawn in result { drawn.track.axis == axis }
  claim every later in 0..result.size {
    every earlier in 0..later { result[earlier].track != result[later].track }
  }

  claim every later in 0..result.size {
    every earlier in 0..later {
      not result[later].track.offset.halves().is_less(result[earlier].track.offset.halves())
    }
  }

  claim every track, _ in by_track {
    track.axis != axis or any drawn in result { drawn.track == track }
  }

  claim every drawn in result {
    by_track.has(drawn.track) and every point: Point {
      cover(drawn.spans, point) == cover(by_track[drawn.track], point)
    }
  }

  var parallel = List<Drawn>()
  for track, on_track in by_track {
    invariant every drawn in parallel { drawn.track.axis == axis and not _rest.has(drawn.track) }
    invariant every later in 0..parallel.size {
      every earlier in 0..later { parallel[earlier].track != parallel[later].track }
    }

    invariant every done, _ in by_track {
      done.axis != axis or _rest.has(done) or any drawn in parallel { drawn.track == done }
    }

    invariant every drawn in parallel {
      by_track.has(drawn.track) and every point: Point {
        cover(drawn.spans, point) == cover(by_track[drawn.track], point)
      }
    }

    if track.axis == axis { parallel.push(merge(track, on_track)) }
  }

  sort_by_offset(edit parallel)
  parallel
}

// Returns a list for each axis, in the order of the tracks' offsets.
pub fn drawn_tracks(lines: [Segment]) -> List<List<Drawn>> {
  proved require every line in lines { line.is_within_limit() }
  claim never panics
  claim result.size == 4 and every axis, parallel in result {
    every drawn in parallel { drawn.track.axis == axis }
  }

  // No track is there twice, and its spans are apart. So what's drawn is there just once.
  claim every parallel in result {
    every later in 0..parallel.size {
      every earlier in 0..later { parallel[earlier].track != parallel[later].track }
    }
  }

  claim every track: Track {
    every point: Point {
      is_drawn(lines, track, point)
        == any drawn in result[track.axis] { drawn.track == track and cover(drawn.spans, point) }
    }
  }

  by_track = group_by_track(lines)
  List.filled_by(4, axis => parallel_tracks(by_track, axis))
}

// Those of the parallel tracks that pass between the span's ends, or through one.
fn tracks_across(span: Segment, axis: Axis, parallel: [Drawn]) -> [Drawn] {
  a = Track.through(span.from, axis).offset
  b = Track.through(span.to, axis).offset
  (low, high) = if a.is_below(b) { (a, b) } else { (b, a) }
  start = parallel.partition_point(drawn => drawn.track.offset.is_below(low))
  end = parallel.partition_point(drawn => not high.is_below(drawn.track.offset))
  parallel[start..end]
}

// A span's ends and the points where other lines meet it, in order.
pub fn stops(span: Segment, by_axis: [List<Drawn>]) -> List<Point> {
  track = span.track()
  var points: List<Point> = [span.from, span.to]
  for axis, parallel in by_axis {
    if axis == track.axis { continue }
    for other in tracks_across(span, axis, parallel) {
      point = track.crossing(other.track)
      if other.has(point) { points.push(point) }
    }
  }

  points.sort_with((a, b) => a.is_before(b))
  points.dedup()
  points
}
