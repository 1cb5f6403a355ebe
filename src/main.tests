// Runs the real main on a simulated machine. This file has the tests of the command itself, and the
// helpers for those in runs/, which has a file for each subject.
import server/scenarios { CommandResult, run_command, start_command }

pub const star: [u8] = embed "../examples/star.txt"
pub const star_ribbon = "ribbon (1 0, 0 0) (1 0, -1 1) (0 1, 0 0)"

pub fn with_design(design: Str, scene: fn()) {
  scenarios.run(main, autostart: false, files: [("design", design)], scene)
}

pub fn with_star(scene: fn()) { with_design(star.utf8_lossy(), scene) }

pub fn expect_list(design: Str, list: Str) {
  with_design(design, () => {
    expect run_command("design") == CommandResult { stdout: "{list}\n" }
  })
}

pub fn expect_refusal(design: Str, message: Str) {
  with_design(design, () => {
    expect run_command("design") == CommandResult { exit_code: 1, stderr: "strapwork: {message}\n" }
  })
}

test "a wrong command line or a missing file exits with 2" with scenarios {
  with_star(() => {
    expect run_command("x")
      == CommandResult { exit_code: 2, stderr: "strapwork: \"x\": no such file or folder\n" }
    expect run_command("").exit_code == 2
    expect run_command("--help").stdout.contains("usage")
  })
}

test "a reader that goes away ends the tool with 141" with scenarios {
  with_star(() => {
    process = start_command("design")
    process.close_output()
    expect process.wait_for_exit(1m) == 141
  })
}

// Changes one byte of a valid design, or truncates the design there.
test "a damaged design is listed or refused" (position: u16, new_byte: u8?) {
  var input = copy """
    turns 4
    border (8 0, 0 0) (8 0, 8 0)
    ribbon (4 0, 0 0) (4 0, 0 1) (6 0, 0 1) (6 0, 0 0)
    ribbon (3 0, 0 0) (5 0, 0 0)  # Without the next line, this stops inside the box.
    ribbon (5 0, 0 0) (7 0, 0 0)
    """.bytes
  index = Int(position) % input.size
  if new_byte is some(byte) { input[index] = byte } else { input.truncate(index) }
  wedge = design.parse(input.utf8_lossy()) catch _ { return }
  ribbons = weave.weave(wedge) catch BadJunction(junction) {
    expect report.refusal_text(wedge, :bad_junction(junction)).contains("junction")
    return
  }

  expect report.cut_list_text(CutList.of(wedge, ribbons)).contains("Pieces to cut")
}
