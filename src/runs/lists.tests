// The lists of designs that have no width, whose sizes are on the ribbons' center lines.
import server/scenarios { run_command }
import ../main { expect_list, star, with_design }

test "the star is listed as two ribbons, eight straps and nine pieces" with scenarios {
  expect_list(star.utf8_lossy(), """
    Crossings: 8

    Ribbons: 2
    count  length  about  form
        2  8       8.000  closed

    Straps to cut: 8
    count  length  about  legs and angles
        8  2       2.000  √2, 90°, 2-√2

    Pieces to cut: 9
    piece  count  area    about  sides and angles
    A          1  -8+8√2  3.314  8 × (-2+2√2, 135°)
    B          8  3-2√2   0.172  2-√2, 45°, -2+2√2, 45°, 2-√2, 90°
    """)
}

test "lines on a mirror axis are counted once" with scenarios {
  expect_list(
    "turns 4\nribbon (0 0, 0 0) (3 0, 0 0)",
    """
      Crossings: 1

      Ribbons: 2
      count  length  about  form
          2  6       6.000  open

      Straps to cut: 3
      count  length  about  legs and angles
          1  6       6.000  6
          2  3       3.000  3

      Pieces to cut: none
      """,
  )
}

test "a ring inside a border is a loop, and a hole in the piece around it" with scenarios {
  expect_list(
    "turns 4\nribbon (1 0, 0 0) (1 0, 1 0)\nborder (2 0, 0 0) (2 0, 2 0)",
    """
      Crossings: 0

      Ribbons: 1
      count  length  about  form
          1  8       8.000  closed

      Straps to cut: 1
      count  length  about  legs and angles
          1  8       8.000  loop of 4 × (2, 90°)

      Pieces to cut: 2
      piece  count  area   about  sides and angles
      A          1  12    12.000  from (-2, -2) heading 0°: 4 × (4, 90°); hole from (-1, -1) heading 90°: 4 × (2, 270°)
      B          1  4      4.000  4 × (2, 90°)
      """,
  )
}

test "a piece may have both slits and a hole" with scenarios {
  design = """
    turns 4
    ribbon (3 0, 0 0) (3 0, 3 0)
    border (7 0, 0 0) (7 0, 7 0)
    ribbon (5 0, 0 0) (7 0, 0 0)
    """
  expect_list(design, """
    Crossings: 0

    Ribbons: 5
    count  length   about  form
        1  24      24.000  closed
        4  2        2.000  open

    Straps to cut: 5
    count  length   about  legs and angles
        1  24      24.000  loop of 4 × (6, 90°)
        4  2        2.000  2

    Pieces to cut: 2
    piece  count  area    about  sides and angles
    A          1  160   160.000  from (-7, -7) heading 0°: 4 × (7, 90°, 2, 360°, 2, 90°, 7, 90°); hole from (-3, -3) heading 90°: 4 × (6, 270°)
    B          1  36     36.000  4 × (6, 90°)
    """)
}

test "mirror images name each other" with scenarios {
  with_design("turns 4\nribbon (5 0, 1 0) (7 0, 1 0) (8 0, 2 0) (6 0, 2 0) (5 0, 1 0)", () => {
    list = run_command("design").stdout
    expect list.contains("A          4  2     2.000  2 × (2, 135°, √2, 45°); mirror image of B\n")
    expect list.contains("B          4  2     2.000  2 × (2, 45°, √2, 135°); mirror image of A\n")
  })
}
