// Decides which files the drawing may replace. It only reads them, and main.stet claims that no
// save skips these checks.
import error
import file_details
import io

pub const standard_output: Path = "/dev/stdout"

const stream_names: List<Text> = [
  "/dev/stdout", "/dev/fd/1", "/proc/self/fd/1", "/dev/stderr", "/dev/fd/2", "/proc/self/fd/2",
]

// Fails if the drawing would replace the design, the list, or an ordinary file that has anything
// but a drawing in it.
pub fn refuse_to_destroy(path: Path, design_path: Path) {
  if io.is_same_file(design_path, path) { fail error.other("the drawing would replace the design") }
  if not is_ordinary_file(path) { return }
  if io.is_same_file(path, standard_output) {
    fail error.other("the drawing would replace the list")
  }

  may_replace = is_empty_or_drawing(path) catch e {
    fail error.other("the drawing would replace a file that can't be read: {e}")
  }

  if not may_replace {
    fail error.other("the drawing would replace {path}, which isn't a drawing")
  }
}

// A standard stream isn't an ordinary file, even if it's redirected to one, since it's only added
// to.
fn is_ordinary_file(path: Path) -> Bool {
  if io.stat(path)?.kind != :file or stream_names.has(path.display()) { return false }

  // This fails if the path isn't a link, or is a descriptor's name, such as /dev/fd/3.
  target = file_details.link_target(path) catch _ { return true }
  not stream_names.has(target.utf8_lossy())
}

fn is_empty_or_drawing(path: Path) -> Bool {
  io.stat(path)?.size == 0 or io.open(path).read_exact(0, 4) == "<svg".bytes
}
