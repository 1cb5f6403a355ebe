// Finds the arms of crossings that a design's marks put on top.
import ./design { Design, DesignError, Mark }
import ./geometry { Segment }
import ./network { Arm, Network }
import ./tracks { Drawn }

// `is_turned` is false for the stretch as it was typed.
pub data Top { arm: Arm, line_number: Int, is_turned: Bool }

fn stretch_of(mark: Mark, by_axis: [List<Drawn>]) -> Segment {
  if not mark.from.is_in_line_with(mark.to) {
    fail DesignError.on_line(mark.line_number, :bad_angle(mark.from, mark.to))
  }

  stretch = Segment { from: mark.from, to: mark.to }
  if not tracks.is_covered(stretch, by_axis) {
    fail DesignError.on_line(mark.line_number, :mark_off_ribbons)
  }

  stretch
}

// The arms by which a stretch of ribbon leaves the crossings that it meets.
fn crossing_arms(stretch: Segment, lines: Network, by_axis: [List<Drawn>]) -> List<Arm> {
  proved require stretch.is_within_limit() and tracks.are_by_axis(by_axis)

  var arms = List<Arm>()
  for point in tracks.stops_on(stretch, by_axis) {
    // The stretch may end partway along an edge.
    node = lines.find(point) else continue
    if lines.nodes[node].directions().size != 4 { continue }
    for end in [stretch.from, stretch.to] {
      if point.direction_to(end) is some(direction) { arms.push(Arm { node, direction }) }
    }
  }

  arms
}

// `lines` has the panel's ribbons. The arms come in the order of the marks, and each mark's own
// come before those of its turned copies. Fails with a DesignError if a mark is misplaced.
pub fn find_tops(design: Design, lines: Network) -> List<Top> {
  if design.marks.is_empty() { return [] }

  by_axis = tracks.drawn_tracks(design.panel_lines(:ribbon))
  var tops = List<Top>()
  for mark in design.marks {
    for step, stretch in design.symmetry.turned_copies(stretch_of(mark, by_axis)) {
      arms = crossing_arms(stretch, lines, by_axis)
      if arms.is_empty() {
        fail DesignError.on_line(mark.line_number, :mark_meets_no_crossing)
      }

      tops += arms.map(arm => Top { arm, line_number: mark.line_number, is_turned: step > 0 })
    }
  }

  tops
}
