// strapwork DESIGN [--drawing FILE]
//
// Exits with 1 if the design is refused, 2 if the command line is wrong, the design can't be read
// or the drawing would destroy a file, and 3 if output was lost.
import cli
import io
import ./cut_list { CutList }
import ./design { Design, DesignError }
import ./drawing
import ./junctions { BadJunction }
import ./overwriting
import ./refusal { Refusal }
import ./report
import ./weave

// Mirrors and turns a drawn wedge into a panel, weaves its ribbons, and lists what to cut.
data Options {
  design: cli.File,    // the wedge, with lines such as: ribbon (1 0, 0 0) (1 0, -1 1)
  drawing: cli.File?,  // where to save the panel as an SVG picture
}

Options is cli.Cli { design as "DESIGN", drawing as "-d --drawing FILE" }

type Failure = refused(Text) | cannot_start(Text) | output_lost(Text)

// There's no list to cut from unless the ribbons were woven.
claim before report.cut_list_text(_) { weave.weave returned _ }

// Each stage is given just what the one before it returned. So the list and the drawing are both
// of one weave, which is that of the design that was read.
claim before design.parse(text) {
  any io.read_text(_, _) returned read { read == text }
}

claim before weave.weave(wedge) {
  any design.parse(_) returned parsed { parsed == wedge }
}

claim before CutList.of(wedge, ribbons) {
  any weave.weave(source) returned woven { source == wedge and woven == ribbons }
}

claim before report.cut_list_text(list) {
  any CutList.of(_, _) returned made { made == list }
}

claim before print_list(text) {
  any report.cut_list_text(_) returned worded { worded == text }
}

claim before drawing.panel(wedge, ribbons, list) {
  any CutList.of(source, woven) returned made {
    source == wedge and woven == ribbons and made == list
  }
}

// A refusal that's worded or drawn is just what a stage failed with, for that design.
spec fn was_found(wedge: Design, refusal: Refusal) -> Bool {
  match refusal {
    :bad_junction(junction) => any weave.weave(source) failed BadJunction(found) {
      source == wedge and found == junction
    }
    :too_wide(too_wide) => any CutList.of(source, _) failed found {
      source == wedge and found == too_wide
    }
  }
}

claim before report.refusal_text(wedge, refusal) { was_found(wedge, refusal) }
claim before drawing.refusal(wedge, refusal) { was_found(wedge, refusal) }

claim before save_drawing(_, svg) {
  any drawing.panel(_, _, _) returned drawn { drawn == svg }
    or any drawing.refusal(_, _) returned drawn { drawn == svg }
}

// Nothing is saved but the drawing, and only to a file that was found not to be the design.
claim before save_drawing(path, _) {
  any io.read_text(source, _) returned _ { io.is_same_file(source, path) returned false }
}

// An ordinary file was also found not to be the list's, and to be empty or a drawing.
claim before save_drawing(path, _) {
  overwriting.is_ordinary_file(path) returned false
    or (io.is_same_file(path, overwriting.standard_output) returned false
      and overwriting.is_empty_or_drawing(path) returned true)
}

claim never uses files except [files.read, save_drawing]

fn run(options: Options) {
  claim before io.read_text(source, _) { source == options.design.path() }
  claim weave.weave.calls.size <= 1
  claim never uses Stdout except [print_list, save_drawing]

  // A run that succeeds has printed the list, and has saved the drawing if one was asked for.
  claim if succeeds { print_list returned _ }
  claim if succeeds and options.drawing is some(file) { save_drawing(path: file.path()) returned _ }

  if options.drawing is some(file) {
    overwriting.refuse_to_destroy(file.path(), options.design.path()) catch e {
      fail Failure.cannot_start("{e}")
    }
  }

  text = io.read_text(options.design.path()) catch e { fail Failure.cannot_start("{e}") }
  wedge = design.parse(text) catch e { fail Failure.refused(e.message()) }
  ribbons = weave.weave(wedge) catch problem {
    match problem {
      DesignError(mistake) => fail Failure.refused(mistake.message())
      BadJunction(junction) => fail refuse(options, wedge, :bad_junction(junction))
    }
  }

  list = CutList.of(wedge, ribbons) catch e { fail refuse(options, wedge, :too_wide(e)) }
  if options.drawing is some(file) {
    save_drawing(file.path(), drawing.panel(wedge, ribbons, list)) catch e {
      fail Failure.output_lost("the drawing wasn't saved: {e}")
    }
  }

  print_list(report.cut_list_text(list)) catch e {
    fail Failure.output_lost("the list is incomplete: {e}")
  }

  if report.warning_text(list) is some(warning) { io.print_error("strapwork: {warning}") }
}

// Words a refusal, and saves its drawing if one was asked for.
fn refuse(options: Options, wedge: Design, refusal: Refusal) -> Failure {
  message = report.refusal_text(wedge, refusal)
  if options.drawing is some(file) {
    save_drawing(file.path(), drawing.refusal(wedge, refusal)) catch e {
      return :refused("{message}\nThe drawing of it wasn't saved: {e}")
    }
  }

  :refused(message)
}

fn print_list(text: Str) {
  claim if succeeds { io.printed() == text.bytes }

  io.with_stdout(print => print(text))
}

fn save_drawing(path: Path, svg: Str) {
  claim if succeeds { io.save_or_print returned _ }
  claim before io.save_or_print(out, _) { out == path }
  claim never uses files except [io.save_or_print]

  io.save_or_print(path, add => add(svg))
}

fn main() -> u8 {
  // Exit code 0 means that the run succeeded, unless it ended at the command line, as with --help.
  claim if result == 0 { run returned _ or cli.read failed _ }

  options = cli.read<Options>("strapwork") catch e { return cli.report(e) }
  run(options) catch failure {
    (exit_code, message) = match failure {
      :refused(message) => (1, message)
      :cannot_start(message) => (2, message)
      :output_lost(message) => (3, message)
    }

    io.print_error("strapwork: {message}")
    return u8(exit_code)
  }

  0
}
