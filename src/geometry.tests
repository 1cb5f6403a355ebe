import ./helpers { Stroke, at, is_near }

test "a segment's direction and length lead from one end to the other" (stroke: Stroke) {
  line = stroke.segment()
  angle = F64(45 * line.direction()).to_radians()
  length = line.length().to_float()
  expect length > 0.0
  expect is_near(line.to.minus(line.from), length * angle.cos(), length * angle.sin())
}

test "only multiples of 45° have a direction" {
  expect at(0, 0).direction_to(at(2, 1)) is none
  expect at(1, 1).direction_to(at(1, 1)) is none

  // These two differ by less than a millionth.
  expect origin.direction_to(Point { x: Surd(665857, 0), y: Surd(0, 470832) }) is none
}

test "turned lines cross at an exact point" (a: Stroke, b: Stroke, eighths: Direction) {
  first = a.segment().track()
  Segment { from, to } = b.segment()
  second = Segment { from: from.turned(eighths), to: to.turned(eighths) }.track()
  if first.axis == second.axis { return }
  point = first.crossing(second)
  expect first.has(point) and second.has(point) and point.turned(3).turned(5) == point
}

test "a segment has its ends and what's between them" {
  line = Segment { from: at(2, 0), to: at(0, 2) }
  expect line.has(at(2, 0)) and line.has(at(1, 1)) and line.has(at(0, 2))
  expect not line.has(at(3, -1)) and not line.has(at(-1, 3)) and not line.has(at(1, 0))
}

expect [left_turn(7, 1), left_turn(1, 7), left_turn(2, 2), left_turn(1, 5)] == [2, -2, 0, -4]
