// Where the drawing is saved, and which files it may replace. test/files.sh tries real links, pipes
// and streams.
import server/scenarios { CommandResult, read_file, run_command }
import ../main { star, star_ribbon, with_design, with_star }

test "the drawing is saved beside the same list" with scenarios {
  with_star(() => {
    expect run_command("design --drawing star.svg") == run_command("design")
    expect read_file("star.svg") is some(svg) and svg.contains(">B × 8</text>")
  })
}

test "a refused design's drawing shows the junction" with scenarios {
  with_design("ribbon (0 0, 0 0) (1 0, 0 0)", () => {
    expect run_command("design -d spokes.svg") == run_command("design")
    expect read_file("spokes.svg") is some(svg) and svg.contains("Refused at the junction (0, 0)")
    unsaved = run_command("design -d missing/spokes.svg")
    expect unsaved.exit_code == 1 and unsaved.stderr.contains("The drawing of it wasn't saved")
  })
}

test "with a width the drawing is at full size, or rings the trouble" with scenarios {
  with_design("scale 60\nwidth 8 0\n{star.utf8_lossy()}", () => {
    expect run_command("design -d star.svg") == run_command("design")
    expect read_file("star.svg") is some(svg)
      and svg.contains("mm' ")
      and svg.contains(">S1 × 8</text>")
    scenarios.write_file("design", "width 8 0\n{star.utf8_lossy()}")
    expect run_command("design -d star.svg") == run_command("design")
    expect read_file("star.svg") is some(svg) and svg.contains("Refused as too wide")
    unsaved = run_command("design -d missing/star.svg")
    expect unsaved.exit_code == 1 and unsaved.stderr.contains("The drawing of it wasn't saved")
  })
}

test "a drawing that can't be saved exits with 3" with scenarios {
  with_star(() => {
    result = run_command("design --drawing missing/star.svg")
    expect result.exit_code == 3 and result.stderr.contains("the drawing wasn't saved")
  })
}

test "a design whose lines end with CR is listed, and its drawing replaces an old one"
    with scenarios {
  rows = [
    "turns 4",
    "# A slanted loop and its mirror image.",
    "ribbon (9 0, 1 0) (12 0, 1 0) (14 0, 3 0) (11 0, 3 0) (9 0, 1 0)",
  ]

  list = """
    Crossings: 0

    Ribbons: 8
    count  length   about  form
        8  6+4√2   11.657  closed

    Straps to cut: 8
    count  length   about  legs and angles
        4  6+4√2   11.657  loop of 2 × (3, 135°, 2√2, 45°)
        4  6+4√2   11.657  loop of 2 × (3, 45°, 2√2, 135°)

    Pieces to cut: 8
    piece  count  area  about  sides and angles
    A          4  6     6.000  2 × (3, 135°, 2√2, 45°); mirror image of B
    B          4  6     6.000  2 × (3, 45°, 2√2, 135°); mirror image of A
    """
  with_design("{rows.join("\r")}\r", () => {
    scenarios.write_file("old.svg", "<svg/>\n")
    expect run_command("design -d old.svg") == CommandResult { stdout: "{list}\n" }
    expect run_command("design -d new.svg").exit_code == 0
    expect read_file("old.svg") is some(svg) and svg.contains(">B × 4</text>")
    expect read_file("old.svg") == read_file("new.svg")
  })
}

test "a refusal replaces an earlier drawing, and a mistyped design leaves it alone" with scenarios {
  with_star(() => {
    expect run_command("design -d panel.svg").exit_code == 0
    earlier = read_file("panel.svg")
    scenarios.write_file("design", "ribbon (0 0, 0 0)")
    expect run_command("design -d panel.svg").exit_code == 1 and read_file("panel.svg") == earlier
    scenarios.write_file("design", "ribbon (0 0, 0 0) (1 0, 0 0)")
    expect run_command("design -d panel.svg").exit_code == 1
    expect read_file("panel.svg") is some(svg) and svg.contains("Refused at the junction")
  })
}

test "a misplaced mark leaves the drawing alone, and one that can't be met is ringed"
    with scenarios {
  with_star(() => {
    expect run_command("design -d panel.svg").exit_code == 0
    earlier = read_file("panel.svg")
    scenarios.write_file("design", "{star_ribbon}\nover (1 0, 0 0) (1 0, 2 0)")
    expect run_command("design -d panel.svg").exit_code == 1 and read_file("panel.svg") == earlier
    scenarios.write_file("design", "{star_ribbon}\nover (1 0, -1 0) (1 0, 1 0)")
    expect run_command("design -d panel.svg").exit_code == 1
    expect read_file("panel.svg") is some(svg) and svg.contains("at the junction (1, -1+√2)")
  })
}

test "the drawing never replaces the design" with scenarios {
  with_star(() => {
    expect run_command("design --drawing {each("design", "./design")}")
      == CommandResult { exit_code: 2, stderr: "strapwork: the drawing would replace the design\n" }
    expect read_file("design") == star.utf8()
  })
}

test "the drawing never replaces another design" with scenarios {
  with_design("scale 2\n{star_ribbon}", () => {
    scenarios.write_file("a.txt", star_ribbon)
    expect run_command("-d a.txt design") == CommandResult {
      exit_code: 2,
      stderr: "strapwork: the drawing would replace a.txt, which isn't a drawing\n",
    }

    expect read_file("a.txt") == star_ribbon
  })
}

// A design for each way that a run can end.
table Outcome | design: Str                               | exit_code: Int {
  listed      | "ribbon (1 0, 0 0) (1 0, 1 0)"            | 0
  mistyped    | "ribbon (1 0, 0 0)"                       | 1
  unwoven     | "ribbon (0 0, 0 0) (1 0, 0 0)"            | 1
  too_wide    | "width 9 0\nribbon (1 0, 0 0) (1 0, 1 0)" | 1
}

test "whatever the design, a file is replaced only if it's empty or a drawing" (
  outcome: Outcome,
  rest: List<u8>,
) with scenarios {
  contents = concat([each("", "<sv", "<svg", " <svg", "<SVG"), rest])
  with_design(outcome.design, () => {
    fresh = run_command("design -d fresh")
    expect fresh.exit_code == outcome.exit_code
    scenarios.write_file("taken", contents)
    result = run_command("design -d taken")
    if contents.is_empty() or contents.starts_with("<svg") {
      expect result == fresh
      expect scenarios.read_file_bytes("taken")
        == (scenarios.read_file_bytes("fresh") else contents)
    } else {
      expect result.exit_code == 2 and result.stdout == ""
      expect result.stderr.contains("would replace") and result.stderr.lines().size == 1
      expect scenarios.read_file_bytes("taken") == contents
    }
  })
}
