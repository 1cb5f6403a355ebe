// Refuses a width at which the panel would go wrong along its borders.
import ./design { Design }
import ./exact { Surd }
import ./geometry { Segment }
import ./too_wide { TooWide }
import ./tracks { Tracks }

// A loose end is where a ribbon or a border stops without touching any other line. Each one in the
// panel is a copy of a point that was typed, with the same borders around it.
pub fn refuse_near_misses(design: Design, width: Surd, borders: Tracks) {
  ribbons = Tracks.of(design.panel_lines(:ribbon))
  for point in design.lines.flat_map(line => [line.segment.from, line.segment.to]) {
    arms = ribbons.directions_from(point) + borders.directions_from(point)
    if arms.size == 1 and borders.pass_near(point, width.half()) {
      fail TooWide { trouble: :near_miss, point }
    }
  }
}

// A joint is cut by the ways that the border leaves it, without knowing how far the border goes.
pub fn refuse_overhangs(flush_cuts: [Segment], borders: Tracks) {
  for cut in flush_cuts {
    if not borders.run_along(cut) { fail TooWide { trouble: :cut_overhangs, point: cut.to } }
  }
}
