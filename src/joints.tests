import ./helpers { at }

fn joint(top: [Direction], under: [Direction]) -> Joint {
  Joint { point: at(0, 0), half_width: Surd(1, 0), top, under }
}

// The corners from an arm's left edge to its right one.
fn Joint.tip(self, arm: Direction) -> Text {
  var corners = @corners(arm, :left) + @corners(arm, :right).reversed()
  corners.dedup()
  corners.map(corner => "{corner}").join(" ")
}

test "an end is cut square" {
  expect joint([0], []).tip(0) == "(0, 1) (0, -1)"
  expect joint([1], []).tip(1) == "(-√2/2, √2/2) (√2/2, -√2/2)"
}

test "a bend is mitered to a point, however sharp it is" {
  expect joint([0, 2], []).tip(0) == "(1, 1) (-1, -1)"
  expect joint([0, 1], []).tip(0) == "(1+√2, 1) (-1-√2, -1)"
}

test "a strap stops against a straight band" {
  expect joint([0, 4], [2, 6]).tip(2) == "(-1, 1) (0, 1) (1, 1)"
  expect joint([0, 4], [1, 5]).tip(1) == "(1-√2, 1) (0, 1) (1+√2, 1)"
}

test "a strap is pointed inside a bend that's above it, and notched outside" {
  expect joint([0, 2], [1, 5]).tip(1) == "(1, 1+√2) (1, 1) (1+√2, 1)"
  expect joint([0, 2], [1, 5]).tip(5) == "(-1+√2, -1) (-1, -1) (-1, -1+√2)"
}

test "a strap that misses the miter above it stops against one side" {
  expect joint([0, 2], [1, 4]).tip(4) == "(-1, -1) (-1, 1)"
  expect joint([0, 2], [1, 3]).tip(3) == "(-1, 1-√2) (-1, 1+√2)"
}

test "an edge that's on top shows from where the strap beside it leaves" {
  expect joint([0, 4], [1, 5]).edge_start(0, :left) == Surd(1, 1)
  expect joint([0, 4], [1, 5]).edge_start(0, :right) == Surd(-1, 1)
  expect joint([0, 2], [1, each(3, 4)]).edge_start(0, :right) == Surd(-1, 0)
}
