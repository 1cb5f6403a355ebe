// A ribbon as it's woven, which is what the straps, the list and the drawing are made from.
part proofs/ribbon

import ./geometry { Direction, Point, Segment }
import ./network { Link, Network }

pub type Level = over | under

// An end, a bend or a crossing. Only a crossing has a level.
pub data Stop { point: Point, level: Level? }

// A closed ribbon goes on from its last stop to its first.
pub data Ribbon { stops: List<Stop>, is_closed: Bool }

// The ribbon's points, with the first one again at the end if it's closed.
pub fn Ribbon.course(self) -> List<Point> {
  var points = @stops.map(stop => stop.point)
  if @is_closed { points.push(points[0]) }
  points
}

// The ribbon's overs and unders, in order.
pub fn Ribbon.levels(self) -> List<Level> { @stops.filter_map(stop => stop.level) }
