// Reads a design file. README.md describes the format.
import scan
import ./exact { Surd }
import ./geometry { Point, Segment, max_part }
import ./symmetry { Symmetry }

// A border closes off pieces at the panel's edge, and isn't woven.
pub type Role = ribbon | border

pub data Line { segment: Segment, role: Role, line_number: Int }
  where segment.from.can_end_line() and segment.to.can_end_line()

// The stretch between these points is on top where it meets a crossing. It may not lie along any
// ribbon, or even at a multiple of 45°, since a bad junction is reported before that.
pub data Mark { from: Point, to: Point, line_number: Int }
  where from != to and from.can_end_line() and to.can_end_line()

pub type Width = Surd where it.sign() > 0

// With a width, all sizes are in millimeters.
pub data Design {
  symmetry: Symmetry,
  lines: List<Line>,
  width: Width? = none,
  marks: List<Mark> = [],
}

// What each point's numbers are multiplied by.
type Factor = Int where 1 <= it <= max_part
data Scale { factor: Factor, line_number: Int }

pub type Mistake =
  | unknown_word
  | bad_turns
  | turns_twice
  | bad_scale
  | scale_twice
  | bad_width
  | no_width
  | width_twice
  | bad_point
  | too_large
  | scaled_too_large(scale_line: Int)
  | too_few_points
  | no_length(Point)
  | bad_angle(from: Point, to: Point)
  | bad_mark
  | mark_off_ribbons
  | mark_meets_no_crossing

pub type DesignError = on_line(line_number: Int, Mistake) | no_ribbons

fn Mistake.message(self) -> Text {
  limit = "a number has to be within {max_part.with_commas()} of zero"
  match self {
    :unknown_word => "expected `ribbon`, `border`, `over`, `turns`, `scale` or `width`"
    :bad_turns => "expected `turns 8` or `turns 4`"
    :turns_twice => "`turns` is given twice"
    :bad_scale => "expected `scale` and one whole number, which is at least 1"
    :scale_twice => "`scale` is given twice"
    :bad_width => "expected a width such as `width 1 2`, which is 1+2√2"
    :no_width => "the width has to be above zero"
    :width_twice => "`width` is given twice"
    :bad_point => "expected a point such as (1 2, 3 0), which is x = 1+2√2 and y = 3"
    :too_large => limit
    :scaled_too_large(scale_line) => "{limit}, even after the `scale` on line {scale_line}"
    :too_few_points => "a line needs at least two points"
    :no_length(point) => "the point {point} is given twice in a row"
    :bad_angle(from, to) => "the line from {from} to {to} isn't at a multiple of 45°"
    :bad_mark => "a mark needs exactly two different points"
    :mark_off_ribbons => "the marked stretch doesn't lie wholly along ribbons"
    :mark_meets_no_crossing => "the marked stretch meets no crossing"
  }
}

pub fn DesignError.message(self) -> Text {
  match self {
    :on_line(line_number, mistake) => "line {line_number}: {mistake.message()}"
    :no_ribbons => "the design has no ribbons"
  }
}

const number_characters = ascii_set("+-0123456789")
const letters = ascii_set_where(c => c is 'a'..='z')

// `malformed` is the mistake to report if no whole number comes next.
fn parse_number(edit scanner: scan.Scanner, malformed: Mistake) -> Int {
  word = scanner.eat_word(number_characters)
  digits = word.strip_prefix("-") else word.trim_prefix("+")
  if digits.is_empty() or not digits.bytes.all(c => c.is_digit()) { fail malformed }
  if word.to_int() is some(part) and -max_part <= part <= max_part { return part }
  fail Mistake.too_large
}

fn parse_part(edit scanner: scan.Scanner, scale: Scale?) -> Int {
  part = parse_number(edit scanner, :bad_point)
  some(Scale { factor, line_number }) = scale else return part
  if (part * factor).abs() > max_part { fail Mistake.scaled_too_large(line_number) }
  part * factor
}

fn parse_coordinate(edit scanner: scan.Scanner, before: Str, scale: Scale?) -> Surd {
  if not scanner.eat_token(before) { fail Mistake.bad_point }
  whole = parse_part(edit scanner, scale)
  root = parse_part(edit scanner, scale)
  Surd(whole, root)
}

fn parse_point(edit scanner: scan.Scanner, scale: Scale?) -> Point {
  claim never panics
  claim if succeeds {
    result.can_end_line() and 8 * result.reach() <= geometry.max_reach
  }

  x = parse_coordinate(edit scanner, "(", scale)
  y = parse_coordinate(edit scanner, ",", scale)
  if not scanner.eat_token(")") { fail Mistake.bad_point }
  Point { x, y }
}

// Reads the rest of the line.
fn parse_points(edit scanner: scan.Scanner, scale: Scale?) -> List<Point> {
  claim never panics
  claim if succeeds {
    every point in result { point.can_end_line() }
  }

  var points = List<Point>()
  while scanner.skip_to_token() is not none { points.push(parse_point(edit scanner, scale)) }

  points
}

// Reads the rest of the line as points, and joins each to the next.
fn parse_segments(edit scanner: scan.Scanner, scale: Scale?) -> List<Segment> {
  claim never panics
  claim if succeeds {
    every segment in result { segment.is_within_limit() }
  }

  points = parse_points(edit scanner, scale)
  if points.size < 2 { fail Mistake.too_few_points }
  var segments = List<Segment>()
  for index in 1..points.size {
    (from, to) = (points[index - 1], points[index])
    if from == to { fail Mistake.no_length(from) }
    if from.direction_to(to) is none { fail Mistake.bad_angle(from, to) }
    segments.push(Segment { from, to })
  }

  segments
}

fn parse_mark(edit scanner: scan.Scanner, scale: Scale?, line_number: Int) -> Mark {
  [from, to] = parse_points(edit scanner, scale) else fail Mistake.bad_mark
  if from == to { fail Mistake.bad_mark }
  Mark { from, to, line_number }
}

fn parse_turns(edit scanner: scan.Scanner) -> Symmetry {
  turns = scanner.eat_word(number_characters).to_int() else fail Mistake.bad_turns
  if scanner.skip_to_token() is not none { fail Mistake.bad_turns }
  Symmetry.all.first_where(symmetry => symmetry.turns == turns) else fail Mistake.bad_turns
}

fn parse_factor(edit scanner: scan.Scanner) -> Factor {
  factor = parse_number(edit scanner, :bad_scale)
  if scanner.skip_to_token() is not none { fail Mistake.bad_scale }
  Factor.of(factor) else fail Mistake.bad_scale
}

fn parse_width(edit scanner: scan.Scanner) -> Width {
  whole = parse_number(edit scanner, :bad_width)
  root = parse_number(edit scanner, :bad_width)
  if scanner.skip_to_token() is not none { fail Mistake.bad_width }
  Width.of(Surd(whole, root)) else fail Mistake.no_width
}

// The scale applies to the points above it too, so it's looked for first. A mistake in it is left
// to be reported in its turn.
fn find_scale(rows: [Str]) -> Scale? {
  for index, row in rows {
    var scanner = scan.new(row, scan.Comments { line: "#" })
    if scanner.eat_word(letters) != "scale" { continue }
    factor = parse_factor(edit scanner) catch _ { return none }
    return Scale { factor, line_number: index + 1 }
  }

  none
}

// Unicode's other line breaks. CR LF comes before CR, so that it counts once.
const line_breaks: List<Text> = ["\r\n", "\r", "\u{b}", "\u{c}", "\u{85}", "\u{2028}", "\u{2029}"]

// A comment would run on past a break that wasn't noticed, and hide the lines after it.
fn with_plain_breaks(text: Str) -> Text {
  var plain = Text(text)
  for line_break in line_breaks { plain = plain.replace(line_break, "\n") }
  plain
}

pub fn parse(text: Str) -> Design {
  claim never panics

  var symmetry: Symmetry? = none, width: Width? = none, lines = List<Line>(), marks = List<Mark>()

  // Some editors begin a file with a byte-order mark.
  plain = with_plain_breaks(text.trim_prefix("\u{feff}"))
  rows = plain.lines()
  scale = find_scale(rows)
  for index, row in rows {
    line_number = index + 1
    var scanner = scan.new(row, scan.Comments { line: "#" })
    if scanner.skip_to_token() is none { continue }
    word = scanner.eat_word(letters)
    {
      if word == "turns" {
        if symmetry is not none { fail Mistake.turns_twice }
        symmetry = parse_turns(edit scanner)
      } else if word == "scale" {
        if scale is some(first) and first.line_number < line_number { fail Mistake.scale_twice }
        _ = parse_factor(edit scanner)
      } else if word == "width" {
        if width is not none { fail Mistake.width_twice }
        width = parse_width(edit scanner)
      } else if word == "over" {
        marks.push(parse_mark(edit scanner, scale, line_number))
      } else {
        role = Role.from_name(word) else fail Mistake.unknown_word
        for segment in parse_segments(edit scanner, scale) {
          lines.push(Line { segment, role, line_number })
        }
      }
    } catch mistake {
      fail DesignError.on_line(line_number, mistake)
    }
  }

  if not lines.any(line => line.role is :ribbon) { fail DesignError.no_ribbons }
  Design { symmetry: symmetry else :eightfold, lines, width, marks }
}

// The panel's lines that have this role, with any repeats.
pub fn Design.panel_lines(self, role: Role) -> List<Segment> {
  claim never panics
  claim every line in result { line.is_within_limit() }

  // The panel is the wedge's mirrors and turns, with nothing lost and nothing added.
  claim every image: Segment {
    result.has(image) == any line in @lines {
      line.role == role and @symmetry.is_image(line.segment, image)
    }
  }

  var segments = List<Segment>()
  for line in @lines {
    if line.role == role { segments += @symmetry.images(line.segment) }
  }

  segments
}

// Where the file draws the ribbons that meet at a point of the panel.
pub fn Design.line_numbers_at(self, point: Point) -> List<Int> {
  var numbers = @lines
    .filter(line => line.role is :ribbon)
    .filter(line => @symmetry.images(line.segment).any(image => image.has(point)))
    .map(line => line.line_number)
  numbers.dedup()
  numbers
}
