// The reasons that a design can be refused as too wide. `Inlay.of` has the order they're sought in.
import ./geometry { Point }

pub table Trouble   | reason: Str {
  edge_shrinks      | "an edge of a band would shrink to nothing"
  bands_touch       | "bands would overlap or touch away from a crossing"
  piece_vanishes    | "a piece would vanish"
  piece_comes_apart | "a piece would come apart"
  piece_closed_off  | "a new piece would be closed off"
  near_miss         | "a loose end nearly meets a border"
  cut_overhangs     | "a border would turn away or stop before a flush cut ends"
}

// Why the ribbons can't have their width, and a point near the trouble.
pub data TooWide { trouble: Trouble, point: Point }
