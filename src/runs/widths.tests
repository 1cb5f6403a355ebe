// The lists of designs that have a width, and the warning of tiles that are too small to cut.
import server/scenarios { CommandResult, run_command }
import ../design { Design }
import ../helpers { Breadth, Sketch, cells, read_int, read_measure, typed }
import ../main { expect_list, star_ribbon, with_design }

const star_and_cross: [u8] = embed "../../examples/star-and-cross.txt"

test "a star with a width lists its straps and pieces as they're cut" with scenarios {
  design = """
    scale 60
    width 8 0
    ribbon (1 0, 0 0) (1 0, -1 1) (0 1, 0 0)
    """
  expect_list(design, """
    Crossings: 8
    Width: 8 mm

    Ribbons: 2
    count  length    about  form
        2  480     480.000  closed

    Straps to cut: 8
    strap  count  area        about  sides and angles
    S1         8  960-64√2  869.490  8√2, 135°, 112-64√2, 270°, 56√2, 45°, 8√2, 135°, 56√2, 90°, 128-64√2, 45°

    Pieces to cut: 9
    piece  count  area                about  sides and angles
    A          1  -25088+25088√2  10391.790  8 × (-112+112√2, 135°)
    B          8  10368-7168√2      230.917  112-64√2, 45°, -128+112√2, 45°, 112-64√2, 90°
    """)
}

test "a width may be in √2, and free ends are cut square" with scenarios {
  design = """
    width 0 2
    ribbon (20 0, 0 0) (20 0, 30 0)
    """
  expect_list(design, """
    Crossings: 16
    Width: 2√2 mm

    Ribbons: 8
    count  length   about  form
        8  60      60.000  open

    Straps to cut: 24
    strap  count  area       about  sides and angles
    S1         8  76-4√2    70.343  2√2, 90°, -2+18√2, 135°, 4, 45°, -2+20√2, 90°
    S2         8  -80+96√2  55.765  4, 45°, 48-19√2, 90°, 2√2, 90°, 48-21√2, 135°
    S3         8  -4+20√2   24.284  2 × (2√2, 90°, 10-√2, 90°)

    Pieces to cut: 9
    piece  count  area             about  sides and angles
    A          1  -3856+3536√2  1144.659  8 × (-44+42√2, 135°)
    B          8  1206-836√2      23.717  38-22√2, 45°, -44+38√2, 45°, 38-22√2, 90°
    """)
}

test "straps stop against a band that bends above them" with scenarios {
  design = """
    turns 4
    width 2 0
    ribbon (20 0, 0 0) (20 0, 20 0)
    ribbon (20 0, 0 0) (30 0, 10 0) (40 0, 0 0)
    """
  expect_list(design, """
    Crossings: 4
    Width: 2 mm

    Ribbons: 1
    count  length       about  form
        1  160+160√2  386.274  closed

    Straps to cut: 4
    strap  count  area       about  sides and angles
    S1         4  77+78√2  187.309  2, 135°, 2-√2, 90°, -2+10√2, 270°, -2+10√2, 270°, -2+10√2, 270°, 9√2, 225°, 22-√2, 90°, 20-√2, 135°, 2√2, 45°, 20-√2, 270°, 18+√2, 135°, 11√2, 90°, 2+10√2, 90°, 2+10√2, 90°, 9√2, 135°

    Pieces to cut: 5
    piece  count  area         about  sides and angles
    A          1  1444      1444.000  4 × (38, 90°)
    B          4  204-40√2   147.431  4 × (-2+10√2, 90°)
    """)
}

test "with a width, a loop is listed like a piece with a hole" with scenarios {
  expect_list(
    "turns 4\nwidth 2 0\nribbon (5 0, 0 0) (5 0, 5 0)\nborder (9 0, 0 0) (9 0, 9 0)",
    """
      Crossings: 0
      Width: 2 mm

      Ribbons: 1
      count  length   about  form
          1  40      40.000  closed

      Straps to cut: 1
      strap  count  area   about  sides and angles
      S1         1  80    80.000  from (-6, -6) heading 0°: 4 × (12, 90°); hole from (-4, -4) heading 90°: 4 × (8, 270°)

      Pieces to cut: 2
      piece  count  area    about  sides and angles
      A          1  180   180.000  from (-9, -9) heading 0°: 4 × (18, 90°); hole from (-6, -6) heading 90°: 4 × (12, 270°)
      B          1  64     64.000  4 × (8, 90°)
      """,
  )
}

test "ribbons that end square on a border are cut square" with scenarios {
  design = """
    turns 4
    width 4 0
    ribbon (10 0, 0 0) (10 0, 30 0)
    border (30 0, 0 0) (30 0, 30 0)
    """
  expect_list(design, """
    Crossings: 4
    Width: 4 mm

    Ribbons: 4
    count  length   about  form
        4  60      60.000  open

    Straps to cut: 8
    strap  count  area    about  sides and angles
    S1         4  152   152.000  2 × (4, 90°, 38, 90°)
    S2         4  72     72.000  2 × (4, 90°, 18, 90°)

    Pieces to cut: 9
    piece  count  area    about  sides and angles
    A          4  324   324.000  4 × (18, 90°)
    B          4  288   288.000  2 × (16, 90°, 18, 90°)
    C          1  256   256.000  4 × (16, 90°)
    """)
}

test "ribbons that end on a border at a slant are cut flush" with scenarios {
  design = """
    turns 4
    width 4 0
    ribbon (0 0, 20 0) (40 0, 60 0)
    ribbon (0 0, 20 0) (20 0, 0 0)
    border (60 0, 0 0) (60 0, 60 0)
    """
  expect_list(design, """
    Crossings: 4
    Width: 4 mm

    Ribbons: 4
    count  length    about  form
        4  100√2   141.421  open

    Straps to cut: 8
    strap  count  area        about  sides and angles
    S1         4  -8+240√2  331.411  -4+60√2, 135°, 4√2, 45°, 60√2, 90°, 4, 90°
    S2         4  -8+160√2  218.274  -4+40√2, 90°, 4, 90°, 40√2, 45°, 4√2, 135°

    Pieces to cut: 9
    piece  count  area           about  sides and angles
    A          4  1804-200√2  1521.157  40√2, 135°, 20-2√2, 90°, 20-2√2, 135°, 40√2, 90°, -4+20√2, 90°
    B          4  1608-160√2  1381.726  80-4√2, 45°, -4+40√2, 90°, -4+40√2, 45°
    C          1  816-160√2    589.726  4 × (-4+20√2, 90°)
    """)
}

test "bends that turn back from a border are cut flush" with scenarios {
  expect_list(
    "scale 40\nwidth 6 0\n{star_and_cross.utf8_lossy()}",
    """
      Crossings: 12
      Width: 6 mm

      Ribbons: 3
      count  length          about  form
          3  3840-1920√2  1124.710  closed

      Straps to cut: 12
      strap  count  area            about  sides and angles
      S1         4  7608-3840√2  2177.420  74-37√2, 135°, 160-80√2, 225°, 86-43√2, 90°, 86-43√2, 225°, 80-43√2, 135°, 6√2, 135°, 80-43√2, 225°, 86-43√2, 90°, 86-43√2, 225°, 80-43√2, 135°, 6√2, 135°, 80-43√2, 225°, 86-43√2, 90°, 86-43√2, 225°, 80-43√2, 90°, 6, 90°, 74-37√2, 135°, 74-37√2, 270°, 74-37√2, 135°, 74-37√2, 270°, 74-37√2, 135°, 74-37√2, 270°, 74-37√2, 135°, 74-37√2, 270°, 74-37√2, 135°, 74-37√2, 270°, 74-37√2, 135°, 160-80√2, 225°, 86-43√2, 90°, 86-43√2, 225°, 80-43√2, 90°, 6, 90°, 74-37√2, 135°, 74-37√2, 270°
      S2         4  5706-2880√2  1633.065  74-37√2, 135°, 160-80√2, 225°, 86-43√2, 90°, 86-43√2, 225°, 80-43√2, 135°, 6√2, 135°, 80-43√2, 225°, 86-43√2, 90°, 86-43√2, 225°, 80-43√2, 90°, 6, 90°, 74-37√2, 135°, 74-37√2, 270°, 74-37√2, 135°, 74-37√2, 270°, 74-37√2, 135°, 74-37√2, 270°, 74-37√2, 135°, 160-80√2, 225°, 86-43√2, 90°, 86-43√2, 225°, 80-43√2, 90°, 6, 90°, 74-37√2, 135°, 74-37√2, 270°
      S3         4  3804-1920√2  1088.710  2 × (74-37√2, 135°, 160-80√2, 225°, 86-43√2, 90°, 86-43√2, 225°, 80-43√2, 90°, 6, 90°, 74-37√2, 135°, 74-37√2, 270°)

      Pieces to cut: 25
      piece  count  area               about  sides and angles
      A          9  21904-10952√2   6415.533  8 × (74-37√2, 225°, 74-37√2, 90°)
      B          4  -16712+14792√2  4207.047  4 × (86-43√2, 135°, 80-43√2, 90°, 80-43√2, 135°, 86-43√2, 270°)
      C          8  -8356+7396√2    2103.524  86-43√2, 270°, 86-43√2, 135°, 80-43√2, 90°, 80-43√2, 135°, 86-43√2, 270°, 86-43√2, 135°, 80-43√2, 45°, 74√2, 45°, 80-43√2, 135°
      D          4  -4178+3698√2    1051.762  86-43√2, 135°, 80-43√2, 45°, 37√2, 90°, 37√2, 45°, 80-43√2, 135°, 86-43√2, 270°
      """,
  )
}

test "a ribbon that turns back from a border under a marked one is cut flush" with scenarios {
  design = """
    turns 4
    width 0 2
    border (30 0, 0 0) (30 0, 30 0)
    ribbon (20 0, 10 0) (30 0, 0 0)
    ribbon (10 0, 0 0) (40 0, 0 0)
    over (30 0, 0 0) (40 0, 0 0)
    """
  expect_list(design, """
    Crossings: 4
    Width: 2√2 mm

    Ribbons: 8
    count  length   about  form
        4  30      30.000  open
        4  20√2    28.284  open

    Straps to cut: 12
    strap  count  area     about  sides and angles
    S1         4  60√2    84.853  2 × (2√2, 90°, 30, 90°)
    S2         4  37-2√2  34.172  -2+9√2, 135°, 2+√2, 90°, 2-√2, 135°, 9√2, 90°, 2√2, 90°; mirror image of S3
    S3         4  37-2√2  34.172  -2+9√2, 90°, 2√2, 90°, 9√2, 135°, 2-√2, 90°, 2+√2, 135°; mirror image of S2

    Pieces to cut: 1
    piece  count  area           about  sides and angles
    A          1  3304-144√2  3100.353  4 × (18-√2, 270°, 2√2, 270°, 18-√2, 45°, -2+9√2, 270°, 2√2, 270°, 9√2, 45°, 28, 90°, 28, 45°, 9√2, 270°, 2√2, 270°, -2+9√2, 45°)
    """)
}

test "specks are listed, with a warning" with scenarios {
  list = """
    Crossings: 8
    Width: 12 mm

    Ribbons: 2
    count  length    about  form
        2  280     280.000  closed

    Straps to cut: 8
    strap  count  area         about  sides and angles
    S1         8  840-144√2  636.353  12√2, 135°, 58-41√2, 270°, 29√2, 45°, 12√2, 135°, 29√2, 90°, 82-41√2, 45°

    Pieces to cut: 9
    piece  count  area             about  sides and angles
    A          1  -6728+6728√2  2786.829  8 × (-58+58√2, 135°)
    B          8  3363-2378√2      0.000  58-41√2, 45°, -82+58√2, 45°, 58-41√2, 90°

    """
  with_design("scale 35\nwidth 12 0\n{star_ribbon}", () => {
    expect run_command(each("design", "design -d star.svg"))
      == CommandResult { stdout: list, stderr: "strapwork: too small to cut: B\n" }
  })
}

test "a thin loop is listed, with a warning" with scenarios {
  design = """
    turns 4
    width -1 1
    ribbon (20 0, 0 0) (20 0, 20 0)
    border (30 0, 0 0) (30 0, 30 0)
    """
  list = """
    Crossings: 0
    Width: -1+√2 mm

    Ribbons: 1
    count  length    about  form
        1  160     160.000  closed

    Straps to cut: 1
    strap  count  area         about  sides and angles
    S1         1  -160+160√2  66.274  from ((-39-√2)/2, (-39-√2)/2) heading 0°: 4 × (39+√2, 90°); hole from ((-41+√2)/2, (-41+√2)/2) heading 90°: 4 × (41-√2, 270°)

    Pieces to cut: 2
    piece  count  area          about  sides and angles
    A          1  2077-78√2  1966.691  from (-30, -30) heading 0°: 4 × (60, 90°); hole from ((-39-√2)/2, (-39-√2)/2) heading 90°: 4 × (39+√2, 270°)
    B          1  1683-82√2  1567.034  4 × (41-√2, 90°)
    """
  with_design(design, () => {
    expect run_command("design")
      == CommandResult { stdout: "{list}\n", stderr: "strapwork: too small to cut: S1\n" }
  })
}

// Adds up the sides in a printed row, as in "from (1, 2) heading 0°: 4 × (2, 90°); hole from …".
fn listed_sides(description: Str) -> F64 {
  rings = description.split_text("; ").filter(part => not part.starts_with("mirror"))
  rings.sum(ring => {
    (before, after) = ring.cut_text(": ")
    (times, repeated) = (after else before).cut_text(" × (")
    words = (repeated?.strip_suffix(")") else times).split_text(", ")
    once = words.filter(word => not word.ends_with("°")).sum(word => read_measure(word).to_float())
    if repeated is none { once } else { once * F64(read_int(times)) }
  })
}

test "the warning names just the rows whose area is under a quarter of their sides" (
  sketch: Sketch,
  breadth: Breadth,
) with scenarios {
  with_design(typed(Design { ..sketch.design(), width: breadth.width() }), () => {
    result = run_command("design")
    if result.exit_code == 1 and result.stderr.contains("too wide") { return }
    labels = result.stdout.lines().filter_map(line => {
      [label, count, area, _, description] = cells(line) else return none
      if count == "count" { return none }
      is_small = read_measure(area).to_float() < listed_sides(description) / 4.0 - 1e-9
      if is_small { label } else { none }
    })

    warning = if labels.is_empty() {
      ""
    } else {
      "strapwork: too small to cut: {labels.join(", ")}\n"
    }

    expect result.exit_code == 0 and result.stderr == warning
  })
}
