// These tests run the real main on a simulated machine.
import server/scenarios { CommandResult, read_file, run_command, start_command }

const star: [u8] = embed "../examples/star.txt"

fn with_design(design: Str, scene: fn()) {
  scenarios.run(main, autostart: false, files: [("design", design)], scene)
}

fn with_star(scene: fn()) { with_design(star.utf8_lossy(), scene) }

fn expect_list(design: Str, list: Str) {
  with_design(design, () => {
    expect run_command("design") == CommandResult { stdout: "{list}\n" }
  })
}

fn expect_refusal(design: Str, message: Str) {
  with_design(design, () => {
    expect run_command("design") == CommandResult { exit_code: 1, stderr: "strapwork: {message}\n" }
  })
}

test "the star's list" with scenarios {
  expect_list(star.utf8_lossy(), """
    Crossings: 8

    Ribbons: 2
    count  length  about  form
        2  8       8.000  closed

    Straps to cut: 8
    count  length  about  legs and angles
        8  2       2.000  √2, 90°, 2-√2

    Pieces to cut: 9
    piece  count  area    about  sides and angles
    A          1  -8+8√2  3.314  8 × (-2+2√2, 135°)
    B          8  3-2√2   0.172  2-√2, 45°, -2+2√2, 45°, 2-√2, 90°
    """)
}

test "lines on a mirror axis are counted once" with scenarios {
  expect_list(
    "turns 4\nribbon (0 0, 0 0) (3 0, 0 0)",
    """
      Crossings: 1

      Ribbons: 2
      count  length  about  form
          2  6       6.000  open

      Straps to cut: 3
      count  length  about  legs and angles
          1  6       6.000  6
          2  3       3.000  3

      Pieces to cut: none
      """,
  )
}

test "a ring inside a border is a loop, and a hole in the piece around it" with scenarios {
  expect_list(
    "turns 4\nribbon (1 0, 0 0) (1 0, 1 0)\nborder (2 0, 0 0) (2 0, 2 0)",
    """
      Crossings: 0

      Ribbons: 1
      count  length  about  form
          1  8       8.000  closed

      Straps to cut: 1
      count  length  about  legs and angles
          1  8       8.000  loop of 4 × (2, 90°)

      Pieces to cut: 2
      piece  count  area   about  sides and angles
      A          1  12    12.000  from (-2, -2) heading 0°: 4 × (4, 90°); hole from (-1, -1) heading 90°: 4 × (2, 270°)
      B          1  4      4.000  4 × (2, 90°)
      """,
  )
}

test "mirror images name each other" with scenarios {
  with_design("turns 4\nribbon (5 0, 1 0) (7 0, 1 0) (8 0, 2 0) (6 0, 2 0) (5 0, 1 0)", () => {
    list = run_command("design").stdout
    expect list.contains("A          4  2     2.000  2 × (2, 135°, √2, 45°); mirror image of B\n")
    expect list.contains("B          4  2     2.000  2 × (2, 45°, √2, 135°); mirror image of A\n")
  })
}

test "a junction of three arms is shown" with scenarios {
  expect_refusal(
    "turns 4\nribbon (0 2, 0 0) (0 2, 0 2)\nribbon (0 2, 1 0) (1 2, 2 0)",
    """
      the ribbons can't alternate at the junction (2√2, 1)
            | /
            o
            |
      3 arms meet there, and a crossing needs exactly 4.
      The junction is near (2.828, 1.000), and comes from lines 2, 3 of the design.
      """,
  )
}

test "a junction of eight arms is shown" with scenarios {
  expect_refusal(
    "ribbon (0 0, 0 0) (1 0, 0 0)",
    """
      the ribbons can't alternate at the junction (0, 0)
          \\ | /
          --o--
          / | \\
      8 arms meet there, and a crossing needs exactly 4.
      The junction is near (0.000, 0.000), and comes from line 1 of the design.
      """,
  )
}

test "a ribbon that stops inside a piece is shown" with scenarios {
  design =
    "turns 4\nribbon (4 0, 0 0) (4 0, 1 0) (6 0, 1 0) (6 0, 0 0)\nribbon (5 0, 0 0) (7 0, 0 0)"
  expect_refusal(design, """
    the ribbons can't alternate at the junction (6, 0)
          |
        --o--
          |
    A ribbon leaves it and stops at (5, 0), inside a piece that has an odd number of such ends.
    The junction is near (6.000, 0.000), and comes from lines 2, 3 of the design.
    """)
}

test "the drawing is saved beside the same list" with scenarios {
  with_star(() => {
    expect run_command("design --drawing star.svg") == run_command("design")
    expect read_file("star.svg") is some(svg) and svg.contains(">B × 8</text>")
  })
}

test "a refused design's drawing shows the junction" with scenarios {
  with_design("ribbon (0 0, 0 0) (1 0, 0 0)", () => {
    expect run_command("design -d spokes.svg") == run_command("design")
    expect read_file("spokes.svg") is some(svg) and svg.contains("Refused at the junction (0, 0)")
    unsaved = run_command("design -d missing/spokes.svg")
    expect unsaved.exit_code == 1 and unsaved.stderr.contains("The drawing of it wasn't saved")
  })
}

test "a refusal replaces an earlier drawing, and a mistyped design leaves it alone" with scenarios {
  with_star(() => {
    expect run_command("design -d panel.svg").exit_code == 0
    earlier = read_file("panel.svg")
    scenarios.write_file("design", "ribbon (0 0, 0 0)")
    expect run_command("design -d panel.svg").exit_code == 1 and read_file("panel.svg") == earlier
    scenarios.write_file("design", "ribbon (0 0, 0 0) (1 0, 0 0)")
    expect run_command("design -d panel.svg").exit_code == 1
    expect read_file("panel.svg") is some(svg) and svg.contains("Refused at the junction")
  })
}

test "the drawing never replaces the design" with scenarios {
  with_star(() => {
    expect run_command("design --drawing {each("design", "./design")}")
      == CommandResult { exit_code: 2, stderr: "strapwork: the drawing would replace the design\n" }
    expect read_file("design") == star.utf8()
  })
}

test "a drawing that can't be saved exits with 3" with scenarios {
  with_star(() => {
    result = run_command("design --drawing missing/star.svg")
    expect result.exit_code == 3 and result.stderr.contains("the drawing wasn't saved")
  })
}

test "a mistake in the file is refused" with scenarios {
  expect_refusal("\nribbon (0 0, 0 0)", "line 2: a line needs at least two points")
}

test "a wrong command line or a missing file exits with 2" with scenarios {
  with_star(() => {
    expect run_command("x")
      == CommandResult { exit_code: 2, stderr: "strapwork: \"x\": no such file or folder\n" }
    expect run_command("").exit_code == 2
    expect run_command("--help").stdout.contains("usage")
  })
}

test "a reader that goes away ends the tool with 141" with scenarios {
  with_star(() => {
    process = start_command("design")
    process.close_output()
    expect process.wait_for_exit(1m) == 141
  })
}

// Changes one byte of a valid design, or truncates the design there.
test "a damaged design is listed or refused" (position: u16, new_byte: u8?) {
  var input = copy """
    turns 4
    border (8 0, 0 0) (8 0, 8 0)
    ribbon (4 0, 0 0) (4 0, 0 1) (6 0, 0 1) (6 0, 0 0)
    ribbon (3 0, 0 0) (5 0, 0 0)  # Without the next line, this stops inside the box.
    ribbon (5 0, 0 0) (7 0, 0 0)
    """.bytes
  index = Int(position) % input.size
  if new_byte is some(byte) { input[index] = byte } else { input.truncate(index) }
  wedge = design.parse(input.utf8_lossy()) catch _ { return }
  ribbons = weave.weave(wedge) catch junction {
    expect report.refusal_text(wedge, junction).contains("junction")
    return
  }

  expect report.cut_list_text(CutList.of(wedge, ribbons)).contains("Pieces to cut")
}
