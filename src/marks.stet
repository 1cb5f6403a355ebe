// Finds the arms of crossings that a design's marks put on top, and refuses marks that are
// misplaced or that no weave can meet.
import ./design { Design, DesignError, Mark }
import ./geometry { Point, Segment, Track }
import ./junctions { BadJunction, Fault }
import ./levels { Levels }
import ./meetings { Finder }
import ./network { Arm, Network }
import ./symmetry { Symmetry }
import ./tracks { Tracks }

// `is_turned` is false for the stretch as it was typed.
pub data Top { arm: Arm, line_number: Int, is_turned: Bool }

fn stretch_of(mark: Mark, ribbons: Tracks) -> Segment {
  claim if succeeds {
    result.from == mark.from and result.to == mark.to and result.is_within_limit()
  }

  if not mark.from.is_in_line_with(mark.to) {
    fail DesignError.on_line(mark.line_number, :bad_angle(mark.from, mark.to))
  }

  stretch = Segment { from: mark.from, to: mark.to }
  if not ribbons.run_along(stretch) {
    fail DesignError.on_line(mark.line_number, :mark_off_ribbons)
  }

  stretch
}

// Whether the spans meet every track that goes through one of the network's crossings.
spec fn meet_at_crossings(ribbons: Tracks, lines: Network) -> Bool {
  every track: Track {
    every point: Point {
      if lines.arm_count(point) == 4 { ribbons.meet(track, point) }
    }
  }
}

pub spec fn is_at_crossing(arm: Arm, lines: Network) -> Bool {
  lines.nodes.get(Int(arm.node)) is some(node) and lines.arm_count(node.point) == 4
}

// Whether the stretch leaves a crossing by this arm.
pub spec fn leaves_by(stretch: Segment, arm: Arm, lines: Network) -> Bool {
  is_at_crossing(arm, lines) and stretch.leaves(lines.nodes[arm.node].point, arm.direction)
}

// The arms by which a stretch of ribbon leaves the crossings that it meets.
fn crossing_arms(stretch: Segment, lines: Network, finder: Finder) -> List<Arm> {
  proved require stretch.is_within_limit()
  proved require meet_at_crossings(finder.tracks, lines)
  claim every arm in result { is_at_crossing(arm, lines) }
  claim every arm: Arm {
    if leaves_by(stretch, arm, lines) { result.has(arm) }
  }

  var arms = List<Arm>()
  points = finder.points_on(stretch)
  for done, point in points {
    invariant every arm: Arm {
      if leaves_by(stretch, arm, lines) and points[..done].has(lines.nodes[arm.node].point) {
        arms.has(arm)
      }
    }

    // The stretch may end partway along an edge.
    node = lines.find(point) else continue
    if lines.nodes[node].directions().size != 4 { continue }
    arms += stretch.directions_from(point).map(direction => Arm { node, direction })
  }

  prove every arm: Arm {
    if leaves_by(stretch, arm, lines) { points.has(lines.nodes[arm.node].point) }
  }

  arms
}

// Whether the tops have every arm that the mark runs along, or that a turned copy of it does.
pub spec fn cover_mark(tops: [Top], mark: Mark, symmetry: Symmetry, lines: Network) -> Bool {
  every stretch: Segment {
    every arm: Arm {
      if symmetry.is_turned_copy(mark.from, mark.to, stretch) and leaves_by(stretch, arm, lines) {
        any top in tops { top.arm == arm }
      }
    }
  }
}

fn tops_of_mark(mark: Mark, symmetry: Symmetry, lines: Network, finder: Finder) -> List<Top> {
  proved require meet_at_crossings(finder.tracks, lines)
  claim if succeeds { cover_mark(result, mark, symmetry, lines) }
  claim if succeeds {
    every top in result { is_at_crossing(top.arm, lines) }
  }

  var tops = List<Top>()
  copies = symmetry.turned_copies(stretch_of(mark, finder.tracks))
  for step, stretch in copies {
    invariant every at in 0..step {
      every arm: Arm {
        if leaves_by(copies[at], arm, lines) {
          any top in tops { top.arm == arm }
        }
      }
    }

    arms = crossing_arms(stretch, lines, finder)
    if arms.is_empty() {
      fail DesignError.on_line(mark.line_number, :mark_meets_no_crossing)
    }

    tops += arms.map(arm => Top { arm, line_number: mark.line_number, is_turned: step > 0 })
  }

  tops
}

// `lines` is the network of the panel's `ribbons`. The arms come in the order of the marks, and
// each mark's own come before those of its turned copies. Fails with a DesignError if a mark is
// misplaced.
pub fn find_tops(design: Design, ribbons: [Segment], lines: Network) -> List<Top> {
  proved require every line in ribbons { line.is_within_limit() }
  proved require lines.is_tidy() and every track: Track {
    every point: Point {
      lines.covers(track, point) == tracks.is_drawn(ribbons, track, point)
    }
  }

  claim if succeeds {
    every mark in design.marks { cover_mark(result, mark, design.symmetry, lines) }
  }

  claim if succeeds {
    every top in result { is_at_crossing(top.arm, lines) }
  }

  if design.marks.is_empty() { return [] }

  finder = Finder.of(ribbons)
  prove meet_at_crossings(finder.tracks, lines) by {
    prove every track: Track {
      every point: Point {
        if lines.arm_count(point) == 4 { finder.tracks.meet(track, point) }
      }
    } by {
      network.crossing_has_another_track(lines, point, track)
    }
  }

  var tops = List<Top>()
  for mark in design.marks { tops += tops_of_mark(mark, design.symmetry, lines, finder) }

  tops
}

// One arm on top settles its whole motif. So if a marked arm is under, no weave has them all on
// top.
pub fn refuse_unmet_marks(lines: Network, levels: Levels, tops: [Top]) {
  proved require every top in tops { is_at_crossing(top.arm, lines) }
  claim if fails junction { junction.is_real(lines) }
  claim if succeeds {
    every top in tops {
      levels.have_on_top(lines, lines.point(top.arm.node), top.arm.direction)
    }
  }

  for top in tops {
    if not levels.is_over(lines, top.arm) {
      fail BadJunction.at(lines, top.arm.node, blame(lines, tops, top))
    }
  }
}

// Why a marked arm is under. Its motif was settled by the first of the marked arms in it.
fn blame(lines: Network, tops: [Top], under: Top) -> Fault {
  motif = Levels.of_motif(lines, under.arm)
  first = tops.first_where(top => motif.is_settled(top.arm.node))
    else panic("a marked arm is in its own motif")
  if first.line_number != under.line_number {
    :marks_disagree(under.line_number, first.line_number)
  } else if under.is_turned {
    :mark_against_its_turn(under.line_number)
  } else {
    :mark_against_itself(under.line_number)
  }
}
