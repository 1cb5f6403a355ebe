// Designs that are refused as too wide, and those that just escape it.
import server/scenarios { run_command }
import ../main { expect_list, expect_refusal, star, with_design }

fn expect_too_wide(design: Str, reason: Str, place: Str) {
  expect_refusal(design, "the ribbons are too wide: {reason}\nThe trouble is near {place}.")
}

test "a width that leaves an edge no length is refused" with scenarios {
  expect_refusal(
    "width 6 -4\n{star.utf8_lossy()}",
    """
      the ribbons are too wide: an edge of a band would shrink to nothing
      The trouble is near (0, -1), or about (0.000, -1.000).
      """,
  )
}

test "a near miss is refused, but only with a width" with scenarios {
  design = "turns 4\nribbon (10 0, 0 0) (10 0, 10 0)\nribbon (0 7, 0 0) (0 0, 0 7)"
  with_design(design, () => { expect run_command("design").exit_code == 0 })
  expect_refusal(
    "width 1 0\n{design}",
    """
      the ribbons are too wide: bands would overlap or touch away from a crossing
      The trouble is near ((21-15√2)/2, -21/2), or about (-0.107, -10.500).
      """,
  )
}

test "a ribbon or a frame that stops just short of a border is refused" with scenarios {
  (lines, place) = each(
    (
      "border (17 0, 0 0) (17 0, 17 0)\nribbon (5 0, 0 0) (5 0, 0 12)",
      "(50, 120√2), or about (50.000, 169.706)",
    ),
    (
      "border (17 0, 0 0) (17 0, 0 12)\nribbon (5 0, 0 0) (5 0, 17 0)",
      "(170, 120√2), or about (170.000, 169.706)",
    ),
  )
  expect_too_wide(
    "turns 4\nscale 10\nwidth 4 0\n{lines}",
    "a loose end nearly meets a border",
    place,
  )
  with_design("turns 4\nscale 10\n{lines}", () => { expect run_command("design").exit_code == 0 })
}

test "a loose end may be exactly half the width from a border" with scenarios {
  design = """
    turns 4
    width 4 0
    border (30 0, 0 0) (30 0, 30 0)
    ribbon (10 0, 0 0) (10 0, 32 0)
    """
  expect_list(design, """
    Crossings: 4
    Width: 4 mm

    Ribbons: 4
    count  length   about  form
        4  64      64.000  open

    Straps to cut: 8
    strap  count  area    about  sides and angles
    S1         4  160   160.000  2 × (4, 90°, 40, 90°)
    S2         4  80     80.000  2 × (4, 90°, 20, 90°)

    Pieces to cut: 9
    piece  count  area    about  sides and angles
    A          4  324   324.000  4 × (18, 90°)
    B          4  288   288.000  2 × (16, 90°, 18, 90°)
    C          1  256   256.000  4 × (16, 90°)
    """)
}

test "a flush cut that runs past the frame's corner is refused" with scenarios {
  design = """
    turns 4
    width 8 0
    border (100 0, 0 0) (100 0, 40 0) (40 0, 40 0)
    ribbon (62 0, 0 0) (100 0, 38 0)
    """
  expect_too_wide(
    design,
    "a border would turn away or stop before a flush cut ends",
    "(-38-4√2, -100), or about (-43.657, -100.000)",
  )
}

test "a flush cut may end exactly at the corner" with scenarios {
  design = """
    turns 4
    width 0 4
    border (100 0, 0 0) (100 0, 40 0) (40 0, 40 0)
    ribbon (64 0, 0 0) (100 0, 36 0)
    """
  expect_list(design, """
    Crossings: 0
    Width: 4√2 mm

    Ribbons: 4
    count  length    about  form
        4  72√2    101.823  open

    Straps to cut: 4
    strap  count  area    about  sides and angles
    S1         4  576   576.000  8, 135°, 32√2, 270°, 32√2, 135°, 8, 45°, 40√2, 90°, 40√2, 45°

    Pieces to cut: 5
    piece  count  area       about  sides and angles
    A          1  19200  19200.000  4 × (40√2, 270°, 40√2, 45°, 60, 270°, 60, 45°)
    B          4  1024    1024.000  64, 45°, 32√2, 90°, 32√2, 45°
    """)
}

test "a piece that vanishes is reported before a loose end near a border" with scenarios {
  design = """
    turns 4
    width 4 0
    border (10 0, 0 0) (10 0, 10 0)
    ribbon (8 0, 0 0) (8 0, 8 0)
    border (11 0, 0 0) (15 0, 0 0)
    """
  expect_refusal(design, """
    the ribbons are too wide: a piece would vanish
    The trouble is near (-10, -10), or about (-10.000, -10.000).
    """)
}

test "a loose end near a border is reported before a flush cut that overhangs" with scenarios {
  design = """
    turns 4
    width 8 0
    border (100 0, 0 0) (100 0, 40 0) (40 0, 40 0)
    ribbon (62 0, 0 0) (100 0, 38 0)
    border (103 0, 0 0) (120 0, 0 0)
    """
  expect_refusal(design, """
    the ribbons are too wide: a loose end nearly meets a border
    The trouble is near (103, 0), or about (103.000, 0.000).
    """)
}
