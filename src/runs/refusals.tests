// Designs that are mistyped or can't be woven, and which fault is reported if there are several.
import server/scenarios { read_file, run_command }
import ../main { expect_refusal, star_ribbon, with_design }

test "a mistake in the file is refused" with scenarios {
  expect_refusal("\nribbon (0 0, 0 0)", "line 2: a line needs at least two points")
}

test "a misplaced mark is a mistake on its line" with scenarios {
  (rest, message) = each(
    ("over (1 0, 0 0) (1 0, 2 0)", "line 2: the marked stretch doesn't lie wholly along ribbons"),
    (
      "# Beyond the crossing.\nover (1 0, 1 0) (1 0, 2 -1)",
      "line 3: the marked stretch meets no crossing",
    ),
    (
      "over (1 0, 0 0) (2 0, 2 0)\nwidth 9 0",
      "line 2: the line from (1, 0) to (2, 2) isn't at a multiple of 45°",
    ),
  )
  expect_refusal("{star_ribbon}\n{rest}", message)
}

test "a junction of three arms is shown" with scenarios {
  expect_refusal(
    "turns 4\nribbon (0 2, 0 0) (0 2, 0 2)\nribbon (0 2, 1 0) (1 2, 2 0)",
    """
      the ribbons can't alternate at the junction (2√2, 1)
            | /
            o
            |
      3 arms meet there, and a crossing needs exactly 4.
      The junction is near (2.828, 1.000), and comes from lines 2, 3 of the design.
      """,
  )
}

test "a junction of eight arms is shown" with scenarios {
  expect_refusal(
    "ribbon (0 0, 0 0) (1 0, 0 0)",
    """
      the ribbons can't alternate at the junction (0, 0)
          \\ | /
          --o--
          / | \\
      8 arms meet there, and a crossing needs exactly 4.
      The junction is near (0.000, 0.000), and comes from line 1 of the design.
      """,
  )
}

test "a ribbon that stops inside a piece is shown" with scenarios {
  design =
    "turns 4\nribbon (4 0, 0 0) (4 0, 1 0) (6 0, 1 0) (6 0, 0 0)\nribbon (5 0, 0 0) (7 0, 0 0)"
  expect_refusal(design, """
    the ribbons can't alternate at the junction (6, 0)
          |
        --o--
          |
    A ribbon leaves it and stops at (5, 0), inside a piece that has an odd number of such ends.
    The junction is near (6.000, 0.000), and comes from lines 2, 3 of the design.
    """)
}

test "a ribbon that stops in the middle of a piece is shown where it came in" with scenarios {
  design = """
    turns 4
    ribbon (4 0, 0 0) (4 0, 2 0) (8 0, 2 0) (8 0, 0 0)
    ribbon (6 0, 0 0) (10 0, 0 0)
    """
  expect_refusal(design, """
    the ribbons can't alternate at the junction (8, 0)
          |
        --o--
          |
    A ribbon leaves it and stops at (6, 0), inside a piece that has an odd number of such ends.
    The junction is near (8.000, 0.000), and comes from lines 2, 3 of the design.
    """)
}

test "marks that disagree are refused with the junction shown" with scenarios {
  expect_refusal(
    "{star_ribbon}\nover (1 0, 0 0) (1 0, 1 0)\nover (1 0, 0 0) (1 0, -1 0)",
    """
      the ribbons can't alternate at the junction (1, 1-√2)
            | /
            o
          / |
      The mark on line 3 puts a ribbon on top there, and the mark on line 2 puts it under.
      The junction is near (1.000, -0.414), and comes from line 1 of the design.
      """,
  )
}

test "a mark through two crossings is refused with the junction shown" with scenarios {
  expect_refusal(
    "{star_ribbon}\nover (1 0, -1 0) (1 0, 1 0)",
    """
      the ribbons can't alternate at the junction (1, -1+√2)
          \\ |
            o
            | \\
      The mark on line 2 would be on top twice in a row, or on both ribbons of a crossing.
      The junction is near (1.000, 0.414), and comes from line 1 of the design.
      """,
  )
}

test "a mark that a turn lays on the other ribbon is refused with the junction shown"
    with scenarios {
  expect_refusal(
    "turns 4\nribbon (0 0, 0 0) (3 0, 0 0)\nover (0 0, 0 0) (3 0, 0 0)",
    """
      the ribbons can't alternate at the junction (0, 0)
            |
          --o--
            |
      The mark on line 3 disagrees with its turned copy, since a turn swaps this motif's overs and unders.
      The junction is near (0.000, 0.000), and comes from line 2 of the design.
      """,
  )
}

test "a bad junction is refused in the same way, wherever the marks lie" with scenarios {
  ribbons = each(
    "ribbon (0 0, 0 0) (1 0, 0 0)",
    "turns 4\nribbon (4 0, 0 0) (4 0, 1 0) (6 0, 1 0) (6 0, 0 0)\nribbon (5 0, 0 0) (7 0, 0 0)",
  )
  stretch = each("(5 0, 0 0) (6 0, 0 0)", "(0 0, 0 0) (1 0, 0 0)", "(0 0, 0 0) (99 0, 1 0)")
  with_design("\n{ribbons}", () => {
    unmarked = run_command("design -d unmarked.svg")
    expect unmarked.exit_code == 1 and unmarked.stderr.contains("junction")
    scenarios.write_file("design", "over {stretch}\n{ribbons}")
    expect run_command("design -d marked.svg") == unmarked
    expect read_file("marked.svg") == read_file("unmarked.svg")
  })
}

test "a design that can't alternate is refused for that, however wide it is" with scenarios {
  with_design("width 99 0\nribbon (0 0, 0 0) (1 0, 0 0)", () => {
    result = run_command("design")
    expect result.stderr.contains("can't alternate") and not result.stderr.contains("too wide")
  })
}

test "marks that disagree are reported before a width that's too great" with scenarios {
  design = """
    ribbon (1 0, 0 0) (1 0, -1 1) (0 1, 0 0)
    over (1 0, 0 0) (1 0, 1 0)
    over (1 0, -1 1) (0 1, 0 0)
    width 9 0
    """
  expect_refusal(design, """
    the ribbons can't alternate at the junction (1, -1+√2)
        \\ |
          o
          | \\
    The mark on line 3 puts a ribbon on top there, and the mark on line 2 puts it under.
    The junction is near (1.000, 0.414), and comes from line 1 of the design.
    """)
}
