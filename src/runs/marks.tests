// The lists of designs whose marks choose the weave.
import server/scenarios
import ../main { expect_list }

test "a mark through a crossing gives the star's usual weave" with scenarios {
  design = """
    ribbon (1 0, 0 0) (1 0, -1 1) (0 1, 0 0)
    over (1 0, 0 0) (1 0, 1 0)
    """
  expect_list(design, """
    Crossings: 8

    Ribbons: 2
    count  length  about  form
        2  8       8.000  closed

    Straps to cut: 8
    count  length  about  legs and angles
        8  2       2.000  √2, 90°, 2-√2

    Pieces to cut: 9
    piece  count  area    about  sides and angles
    A          1  -8+8√2  3.314  8 × (-2+2√2, 135°)
    B          8  3-2√2   0.172  2-√2, 45°, -2+2√2, 45°, 2-√2, 90°
    """)
}

test "a mark that starts at the crossing, on the other ribbon, bends the straps the other way"
    with scenarios {
  design = """
    ribbon (1 0, 0 0) (1 0, -1 1) (0 1, 0 0)
    over (1 0, -1 1) (0 1, 0 0)
    """
  expect_list(design, """
    Crossings: 8

    Ribbons: 2
    count  length  about  form
        2  8       8.000  closed

    Straps to cut: 8
    count  length  about  legs and angles
        8  2       2.000  2-√2, 90°, √2

    Pieces to cut: 9
    piece  count  area    about  sides and angles
    A          1  -8+8√2  3.314  8 × (-2+2√2, 135°)
    B          8  3-2√2   0.172  2-√2, 45°, -2+2√2, 45°, 2-√2, 90°
    """)
}

test "a mark may come first, lie outside the wedge and be scaled, and the cut straps follow it"
    with scenarios {
  design = """
    over (0 -1, 0 0) (-1 0, 1 -1)
    scale 60
    width 8 0
    ribbon (1 0, 0 0) (1 0, -1 1) (0 1, 0 0)
    """
  expect_list(design, """
    Crossings: 8
    Width: 8 mm

    Ribbons: 2
    count  length    about  form
        2  480     480.000  closed

    Straps to cut: 8
    strap  count  area        about  sides and angles
    S1         8  960-64√2  869.490  8√2, 45°, 128-64√2, 90°, 56√2, 135°, 8√2, 45°, 56√2, 270°, 112-64√2, 135°

    Pieces to cut: 9
    piece  count  area                about  sides and angles
    A          1  -25088+25088√2  10391.790  8 × (-112+112√2, 135°)
    B          8  10368-7168√2      230.917  112-64√2, 45°, -128+112√2, 45°, 112-64√2, 90°
    """)
}

test "a mark on one motif leaves another as it was" with scenarios {
  design = """
    turns 4
    scale 10
    width 2 0
    ribbon (3 0, 0 0) (3 0, 3 0)
    ribbon (4 0, 0 0) (2 0, 2 0)
    ribbon (9 0, 0 0) (9 0, 2 0) (14 0, 2 0) (14 0, 0 0)
    ribbon (7 0, 0 0) (8 0, 1 0) (11 0, 1 0) (11 0, 0 0)
    over (9 0, 0 0) (9 0, 2 0)
    """
  expect_list(design, """
    Crossings: 16
    Width: 2 mm

    Ribbons: 10
    count  length     about  form
        1  240      240.000  closed
        1  160√2    226.274  closed
        4  180      180.000  closed
        4  80+20√2  108.284  closed

    Straps to cut: 16
    strap  count  area        about  sides and angles
    S1         4  356       356.000  30, 90°, 2, 90°, 28, 270°, 48, 270°, 38, 270°, 48, 270°, 8, 90°, 2, 90°, 10, 90°, 52, 90°, 42, 90°, 52, 90°
    S2         4  156+40√2  212.569  9√2, 270°, 9√2, 225°, 10-√2, 90°, 2, 90°, 8+√2, 135°, 11√2, 90°, 11√2, 135°, 30+√2, 90°, 22, 90°, 20, 90°, 2, 90°, 18, 270°, 18, 270°, 30-√2, 225°
    S3         4  120-4√2   114.343  2√2, 135°, 40-√2, 90°, 22-√2, 45°, 2√2, 135°, 18-√2, 270°, 40-√2, 45°
    S4         4  76√2      107.480  2√2, 135°, -2+9√2, 270°, 29√2, 45°, 2√2, 135°, 29√2, 90°, 2+9√2, 45°

    Pieces to cut: 21
    piece  count  area          about  sides and angles
    A          1  2712-72√2  2610.177  4 × (22-2√2, 135°, 2+18√2, 135°)
    B          4  1384       1384.000  8, 90°, 20, 270°, 22, 270°, 20, 90°, 8, 90°, 48, 90°, 38, 90°, 48, 90°
    C          4  324         324.000  4 × (18, 90°)
    D          4  261-18√2    235.544  9√2, 90°, 9√2, 135°, 10-√2, 90°, 18, 90°, 10-√2, 135°
    E          4  163-18√2    137.544  18-√2, 45°, -2+18√2, 45°, 18-√2, 90°
    F          4  83-18√2      57.544  18-2√2, 45°, -2+9√2, 90°, -2+9√2, 45°
    """)
}

test "each motif may have its own mark" with scenarios {
  design = """
    turns 4
    scale 10
    width 2 0
    ribbon (3 0, 0 0) (3 0, 3 0)
    ribbon (4 0, 0 0) (2 0, 2 0)
    ribbon (9 0, 0 0) (9 0, 2 0) (14 0, 2 0) (14 0, 0 0)
    ribbon (7 0, 0 0) (8 0, 1 0) (11 0, 1 0) (11 0, 0 0)
    over (-1 0, 10 0) (-1 0, 8 0)
    over (4 0, 0 0) (3 0, 1 0)
    """
  expect_list(design, """
    Crossings: 16
    Width: 2 mm

    Ribbons: 10
    count  length     about  form
        1  240      240.000  closed
        1  160√2    226.274  closed
        4  180      180.000  closed
        4  80+20√2  108.284  closed

    Straps to cut: 16
    strap  count  area        about  sides and angles
    S1         4  356       356.000  10, 90°, 2, 90°, 8, 270°, 48, 270°, 38, 270°, 48, 270°, 28, 90°, 2, 90°, 30, 90°, 52, 90°, 42, 90°, 52, 90°
    S2         4  156+40√2  212.569  9√2, 270°, 9√2, 225°, 30-√2, 270°, 18, 270°, 18, 90°, 2, 90°, 20, 90°, 22, 90°, 30+√2, 135°, 11√2, 90°, 11√2, 135°, 8+√2, 90°, 2, 90°, 10-√2, 225°
    S3         4  120-4√2   114.343  2√2, 45°, 40-√2, 270°, 18-√2, 135°, 2√2, 45°, 22-√2, 90°, 40-√2, 135°
    S4         4  76√2      107.480  29√2, 270°, -2+9√2, 135°, 2√2, 45°, 2+9√2, 90°, 29√2, 135°, 2√2, 45°

    Pieces to cut: 21
    piece  count  area          about  sides and angles
    A          1  2712-72√2  2610.177  4 × (22-2√2, 135°, 2+18√2, 135°)
    B          4  1384       1384.000  8, 90°, 20, 270°, 22, 270°, 20, 90°, 8, 90°, 48, 90°, 38, 90°, 48, 90°
    C          4  324         324.000  4 × (18, 90°)
    D          4  261-18√2    235.544  9√2, 90°, 9√2, 135°, 10-√2, 90°, 18, 90°, 10-√2, 135°
    E          4  163-18√2    137.544  18-√2, 45°, -2+18√2, 45°, 18-√2, 90°
    F          4  83-18√2      57.544  18-2√2, 45°, -2+9√2, 90°, -2+9√2, 45°
    """)
}
