// Refuses a width at which the panel would go wrong along its borders.
import ./design { Design }
import ./exact { Surd }
import ./geometry { Segment }
import ./joints { Joints }
import ./too_wide { TooWide }
import ./tracks { Tracks }

// A loose end is where a ribbon or a border stops without touching any other line. Each one in the
// panel is a copy of a point that was typed, with the same borders around it.
pub fn refuse_near_misses(design: Design, width: Surd, borders: Tracks) {
  ribbons = Tracks.of(design.panel_lines(:ribbon))
  for point in design.lines.flat_map(line => [line.segment.from, line.segment.to]) {
    arms = ribbons.directions_from(point) + borders.directions_from(point)
    if arms.size == 1 and borders.pass_near(point, width.half()) {
      fail TooWide { trouble: :near_miss, point }
    }
  }
}

// A joint knows only the ways that the border leaves it, and not how far it goes.
pub fn refuse_overhangs(joints: Joints, borders: Tracks) {
  for from, joint in joints {
    if joint.borders.is_empty() { continue }
    for to in joint.flush_tips() {
      if not borders.run_along(Segment { from, to }) {
        fail TooWide { trouble: :cut_overhangs, point: to }
      }
    }
  }
}
