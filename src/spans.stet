// Merges the lines on one track that overlap or touch into spans.
import ./geometry { Point, Segment, Track }

// The drawn parts of a track, in order, with a gap between each and the next.
pub type Drawn { pub readonly track: Track, pub readonly spans: List<Segment> }
  claim every span in @spans { is_span_of(@track, span) }
  claim @track.is_within_limit() and are_apart(@spans)

pub fn Drawn.has(self, point: Point) -> Bool {
  claim never panics
  claim result == cover(@spans, point)

  proof geometry.points_are_in_order()
  prove every span in @spans {
    span.from.precedes(span.to) and span.to.is_before(point) == span.to.precedes(point)
  }

  prove every later in 0..@spans.size {
    every earlier in 0..later { @spans[earlier].to.precedes(@spans[later].to) }
  }

  at = @spans.partition_point(span => span.to.is_before(point))
  prove every index, span in @spans { (index < at) == span.to.precedes(point) }
  @spans.get(at) is some(span) and not point.is_before(span.from)
}

pub spec fn is_span_of(track: Track, line: Segment) -> Bool {
  line.is_within_limit() and line.lies_on(track) and line.from.precedes(line.to)
}

pub spec fn are_apart(spans: [Segment]) -> Bool {
  every later in 0..spans.size {
    every earlier in 0..later { spans[earlier].to.precedes(spans[later].from) }
  }
}

pub spec fn covers(span: Segment, point: Point) -> Bool {
  not point.precedes(span.from) and not span.to.precedes(point)
}

pub spec fn cover(spans: [Segment], point: Point) -> Bool {
  any span in spans { covers(span, point) }
}

// A line's track, and the line as a span of it.
pub fn placed(line: Segment) -> (Track, Segment) {
  proved require line.is_within_limit()
  claim never panics
  claim result.0.is_within_limit() and is_span_of(result.0, result.1)
  claim every track: Track { line.lies_on(track) == (track == result.0) }
  claim every point: Point { line.reaches(point) == covers(result.1, point) }

  proof geometry.points_are_in_order()
  prove line.from.is_in_line_with(line.to)
  (line.track(), line.ordered())
}

fn sort_by_start(edit lines: [Segment]) {
  claim never panics
  claim every line in lines { (old lines).has(line) }
  claim every line in old lines { lines.has(line) }
  claim every at in 1..lines.size { not lines[at].from.precedes(lines[at - 1].from) }

  proof geometry.points_are_in_order()
  prove every a in lines {
    every b in lines { a.from.is_before(b.from) == a.from.precedes(b.from) }
  }

  prove is_strict_weak_order(lines, (a, b) => a.from.is_before(b.from))
  lines.sort_with((a, b) => a.from.is_before(b.from))
  prove lines.sorted((a, b) => a.from.is_before(b.from))
}

// Lines have to be added in the order of their starts.
fn Drawn.add(edit self, line: Segment) {
  proved require is_span_of(@track, line)
  proved require @spans.size == 0 or not line.from.precedes(@spans[@spans.size - 1].from)
  claim never panics
  claim @track == old @track
  claim @spans.size > 0 and not line.from.precedes(@spans[@spans.size - 1].from)
  claim every point: Point {
    cover(@spans, point) == (cover(old @spans, point) or covers(line, point))
  }

  proof geometry.points_are_in_order()
  prove @spans.size == 0 or is_span_of(@track, @spans[@spans.size - 1])
  if @spans.last() is some(last) and not last.to.is_before(line.from) {
    if last.to.is_before(line.to) {
      prove last.from.is_in_line_with(line.to)
      @spans[@spans.size - 1] = Segment { from: last.from, to: line.to }
    }
  } else {
    @spans.push(line)
  }
}

// Merges lines on one track that overlap or touch.
pub fn merge(track: Track, take lines: List<Segment>) -> Drawn {
  proved require track.is_within_limit() and every line in lines { is_span_of(track, line) }
  claim never panics
  claim result.track == track
  claim every point: Point { cover(result.spans, point) == cover(old lines, point) }

  sort_by_start(edit lines)
  var drawn = Drawn { track, spans: [] }
  for done, line in lines {
    invariant drawn.spans.size == 0
      or (done > 0 and not lines[done - 1].from.precedes(drawn.spans[drawn.spans.size - 1].from))
    invariant every point: Point { cover(drawn.spans, point) == cover(lines[..done], point) }

    prove drawn.spans.size == 0
        or not line.from.precedes(drawn.spans[drawn.spans.size - 1].from) by {
      geometry.points_are_in_order()
    }

    drawn.add(line)
  }

  drawn
}
