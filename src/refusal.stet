// Why a design that isn't mistyped gets no list. report.stet words it, and drawing.stet rings it.
import ./geometry { Point }
import ./junctions { BadJunction }
import ./too_wide { TooWide }

pub type Refusal = bad_junction(BadJunction) | too_wide(TooWide)

pub fn Refusal.point(self) -> Point {
  match self {
    :bad_junction(junction) => junction.point
    :too_wide(too_wide) => too_wide.point
  }
}
