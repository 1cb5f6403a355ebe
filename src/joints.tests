import ./helpers { at }

fn joint(top: [Direction], under: [Direction]) -> Joint {
  Joint { point: at(0, 0), half_width: Surd(1, 0), top, under }
}

// The corners from an arm's left edge to its right one.
fn Joint.tip(self, arm: Direction) -> Text {
  var corners = @corners(arm, :left) + @corners(arm, :right).reversed()
  corners.dedup()
  corners.map(corner => "{corner}").join(" ")
}

test "an end is cut square" {
  expect joint([0], []).tip(0) == "(0, 1) (0, -1)"
  expect joint([1], []).tip(1) == "(-√2/2, √2/2) (√2/2, -√2/2)"
}

test "a bend is mitered to a point, however sharp it is" {
  expect joint([0, 2], []).tip(0) == "(1, 1) (-1, -1)"
  expect joint([0, 1], []).tip(0) == "(1+√2, 1) (-1-√2, -1)"
}

test "a strap stops against a straight band" {
  expect joint([0, 4], [2, 6]).tip(2) == "(-1, 1) (0, 1) (1, 1)"
  expect joint([0, 4], [1, 5]).tip(1) == "(1-√2, 1) (0, 1) (1+√2, 1)"
}

test "a strap is pointed inside a bend that's above it, and notched outside" {
  expect joint([0, 2], [1, 5]).tip(1) == "(1, 1+√2) (1, 1) (1+√2, 1)"
  expect joint([0, 2], [1, 5]).tip(5) == "(-1+√2, -1) (-1, -1) (-1, -1+√2)"
}

test "a strap that misses the miter above it stops against one side" {
  expect joint([0, 2], [1, 4]).tip(4) == "(-1, -1) (-1, 1)"
  expect joint([0, 2], [1, 3]).tip(3) == "(-1, 1-√2) (-1, 1+√2)"
}

test "an edge that's on top shows from where the strap beside it leaves" {
  expect joint([0, 4], [1, 5]).edge_start(0, :left) == Surd(1, 1)
  expect joint([0, 4], [1, 5]).edge_start(0, :right) == Surd(-1, 1)
  expect joint([0, 2], [1, each(3, 4)]).edge_start(0, :right) == Surd(-1, 0)
}

fn joint_on_border(top: [Direction], under: [Direction], borders: [Direction]) -> Joint {
  Joint { ..joint(top, under), borders }
}

test "an end is cut flush with a border, or pointed to fit its corner" {
  expect joint_on_border([1], [], [0, 4]).tip(1) == "(-√2, 0) (0, 0) (√2, 0)"
  expect joint_on_border([1], [], [0, 2, 5]).tip(1) == "(0, √2) (0, 0) (√2, 0)"
  expect joint_on_border([2], [], [0, 3]).tip(2) == "(-1, 1) (0, 0) (1, 0)"
}

test "a bend that turns back from a border loses its miter" {
  expect joint_on_border([1, 3], [], [0, 4]).tip(1) == "(0, √2) (0, 0) (√2, 0)"
  expect joint_on_border([1, 2], [], [0, 4]).tip(2) == "(-1, 0) (0, 0) (1, 1+√2)"
}

test "a border trims nothing if it's run along, is passed, stops, or leaves over 180°" {
  (top, borders): (List<Direction>, List<Direction>) = each(
    ([0], [0, 4]),
    ([1], [0, 1, 2]),
    ([0, 2], [0, 4]),
    ([2, 4], [0, 4]),
    ([1, 6], [0, 4]),
    ([1, 3], [0, 2, 4]),
    ([2], [0]),
    ([2], [0, 5]),
    ([1, 3], [0, 5]),
  )

  for arm in top {
    expect joint_on_border(top, [], borders).tip(arm) == joint(top, []).tip(arm)
  }
}

test "a ribbon that turns back at a crossing is cut flush, whether it's over or under" {
  over = joint_on_border([1, 3], [2, 6], [0, 4])
  expect over.tip(1) == "(0, √2) (0, 0) (√2, 0)" and over.tip(6) == "(1, 0) (-1, 0)"
  expect joint_on_border([1, 3], [2, 7], [0, 4]).tip(7) == "(√2, 0) (-√2, 0)"
  expect joint_on_border([2, 6], [1, 3], [0, 4]).tip(1) == "(1, 1+√2) (1, 0) (√2, 0)"
}

test "a ribbon that turns back at a crossing keeps its miter for a strap along the border" {
  for arm in [0, 1, 2, 3] {
    expect joint_on_border([1, 3], [0, 2], [0, 4]).tip(arm) == joint([1, 3], [0, 2]).tip(arm)
  }
}

test "a flush cut has a tip on each side, unless the band above hides one" {
  (top, under, borders, tips): (List<Direction>, List<Direction>, List<Direction>, Str) = each(
    ([1], [], [0, 4], "(-√2, 0) (√2, 0)"),
    ([1], [], [0, 2], "(0, √2) (√2, 0)"),
    ([1, 2], [], [0, 4], "(-1, 0) (√2, 0)"),
    ([2, 6], [1, 3], [0, 4], "(-√2, 0) (√2, 0)"),
    ([2, 7], [1, 3], [0, 4], "(-√2, 0)"),
    ([1, 3], [0, 2], [0, 4], ""),
    ([0], [], [0, 4], ""),
  )
  expect joint_on_border(top, under, borders).flush_tips().map(tip => "{tip}").join(" ") == tips
}
