// strapwork DESIGN
//
// Exits with 1 if the design is refused, 2 if the command line is wrong or the design can't be
// read, and 3 if output was lost.
import cli
import io
import ./cut_list { CutList }
import ./design
import ./report
import ./weave

// Mirrors and turns a drawn wedge into a panel, weaves its ribbons, and lists what to cut.
data Options {
  design: cli.File,  // the wedge, with lines such as: ribbon (1 0, 0 0) (1 0, -1 1)
}

Options is cli.Cli { design as "DESIGN" }

type Failure = refused(Text) | cannot_start(Text) | output_lost(Text)

fn run(options: Options) {
  text = io.read_text(options.design.path()) catch e { fail Failure.cannot_start("{e}") }
  wedge = design.parse(text) catch e { fail Failure.refused(e.message()) }
  ribbons = weave.weave(wedge) catch junction {
    fail Failure.refused(report.refusal_text(wedge, junction))
  }

  list = CutList.of(wedge, ribbons)
  io.with_stdout(print => print(report.cut_list_text(list))) catch e {
    fail Failure.output_lost("the list is incomplete: {e}")
  }
}

fn main() -> u8 {
  options = cli.read<Options>("strapwork") catch e { return cli.report(e) }
  run(options) catch failure {
    (exit_code, message) = match failure {
      :refused(message) => (1, message)
      :cannot_start(message) => (2, message)
      :output_lost(message) => (3, message)
    }

    io.print_error("strapwork: {message}")
    return u8(exit_code)
  }

  0
}
