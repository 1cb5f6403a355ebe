import ./helpers { Stroke, at, written }

fn complaint(text: Str) -> Text {
  _ = parse(text) catch e { return e.message() }
  "accepted"
}

test "a design may have comments, blank lines and loose spacing" {
  design = parse("\u{feff}# A star\r\n\r\nribbon(1 0,0 0) ( +1 0 , 1 0 )\t(0 0, 2 0) # bent\r\n")
  expect design.symmetry == :eightfold
  expect design.lines == [
    Line { segment: Segment { from: at(1, 0), to: at(1, 1) }, role: :ribbon, line_number: 3 },
    Line { segment: Segment { from: at(1, 1), to: at(0, 2) }, role: :ribbon, line_number: 3 },
  ]
}

test "what's written reads back the same" (stroke: Stroke, symmetry: Symmetry) {
  segment = stroke.segment()
  points = written(segment)
  expect parse("ribbon {points}\nturns {symmetry.turns}\nborder {points}") == Design {
    symmetry,
    lines: [
      Line { segment, role: :ribbon, line_number: 1 },
      Line { segment, role: :border, line_number: 3 },
    ],
  }
}

test "each mistake is named, with its line" {
  expect complaint("") == "the design has no ribbons"
  expect complaint("border (0 0, 0 0) (1 0, 0 0)") == "the design has no ribbons"
  expect complaint("\nstrap")
    == "line 2: expected `ribbon`, `border`, `over`, `turns`, `scale` or `width`"
  expect complaint(each("turns", "turns 6", "turns 4 4"))
    == "line 1: expected `turns 8` or `turns 4`"
  expect complaint("turns 4\nturns 4") == "line 2: `turns` is given twice"
  expect complaint("ribbon (0 0, 0 0)") == "line 1: a line needs at least two points"
  expect complaint("ribbon (0 1, 0 0) (0 1, 0 0)")
    == "line 1: the point (√2, 0) is given twice in a row"
  expect complaint("ribbon (0 0, 0 0) (99 0, 0 70)")
    == "line 1: the line from (0, 0) to (99, 70√2) isn't at a multiple of 45°"
}

test "a point needs four whole numbers" {
  point =
    each("(1, 0)", "(1.5 0, 0 0)", "(1 0 0 0)", "(1 0, 0 0", "(1-1 0, 0 0)", "(- 0, 0 0)", "x")
  expect parse("ribbon (0 0, 0 0) {point}") fails :on_line(1, :bad_point)
}

test "a number may be up to a billion" {
  expect complaint("ribbon (0 0, 0 0) (1000000000 -1000000000, 0 0)") == "accepted"
  part = each("1000000001", "-1000000001", "99999999999999999999")
  expect complaint("ribbon (0 0, 0 0) ({part} 0, 0 0)")
    == "line 1: a number has to be within 1,000,000,000 of zero"
}

test "a point of the panel leads back to the ribbons that were drawn through it" {
  design = parse("""
    ribbon (1 0, 0 0) (3 0, 0 0) (3 0, 1 0)
    ribbon (5 0, 0 0) (5 0, 1 0)
    ribbon (3 0, 0 0) (4 0, 1 0)
    border (3 0, 0 0) (3 0, 1 0)
    """)
  expect design.line_numbers_at(at(0, -3)) == [1, 3]
  expect design.panel_lines(:ribbon).size == 64 and design.panel_lines(:border).size == 16
}

test "a comment ends with its line, in a file whose lines end with CR alone" {
  design = parse("ribbon (1 0, 0 0) (1 0, 1 0)  # inner\rribbon (3 0, 0 0) (3 0, 3 0)  # outer\r")
  expect design.lines.map(line => line.line_number) == [1, 2]
}

// All that Unicode says has to start a new line.
table Ending    | text: Str {
  lf            | "\n"
  cr_lf         | "\r\n"
  cr            | "\r"
  vertical_tab  | "\u{b}"
  form_feed     | "\u{c}"
  next_line     | "\u{85}"
  line_break    | "\u{2028}"
  new_paragraph | "\u{2029}"
}

data Row { stroke: Stroke?, has_comment: Bool, ending: Ending }

test "each line that an editor shows is read, whatever ends the one before it" (rows: List<Row>) {
  diagonal = Stroke { x: (0, 0), y: (0, 0), step: (1, 1), reach: (1, 0) }
  var text = "", lines = List<Line>()
  for index, row in rows + [Row { stroke: diagonal, has_comment: false, ending: :lf }] {
    if row.stroke is some(stroke) {
      text += "ribbon {written(stroke.segment())}"
      lines.push(Line { segment: stroke.segment(), role: :ribbon, line_number: index + 1 })
    }

    text += if row.has_comment { " # étoile … نجمة" } else { " " }
    text += row.ending.text
  }

  expect parse(text).lines == lines
}

type Times = Int where 1 <= it <= 100_000_000

test "a scale, before or after the points, is the same as typing the products" (
  stroke: Stroke,
  times: Times,
) {
  Segment { from, to } = stroke.segment()
  ends = [from, to].map(end => Point { x: end.x.times(times), y: end.y.times(times) })
  products = written(Segment { from: ends[0], to: ends[1] })
  points = written(stroke.segment())
  typed = parse("\nribbon {products}\nborder {products}")
  expect parse(" scale {times} # mm\nribbon {points}\nborder {points}") == typed
  expect parse("# scale 7\nribbon {points}\nborder {points}\nscale {times}") == typed
}

test "each mistake in a scale is named, with its line" {
  ribbon = "ribbon (0 0, 0 0) (2 0, 0 0)"
  expect complaint("{ribbon}\nscale {each("", "0", "-1", "1.5", "2 2", "two")}")
    == "line 2: expected `scale` and one whole number, which is at least 1"
  expect complaint("scale 2\n{ribbon}\nscale 2") == "line 3: `scale` is given twice"
  expect complaint("{ribbon}\nscale 1000000001")
    == "line 2: a number has to be within 1,000,000,000 of zero"
  expect complaint("ribbon\nscale 0") == "line 1: a line needs at least two points"
}

test "the limit on numbers applies to a scale's products" {
  ribbon = "ribbon (0 0, 0 0) ({each("2 0, 0 0", "0 -2, 0 0", "0 0, -2 0", "0 0, 0 2")})"
  expect complaint("{ribbon}\nscale 500000000") == "accepted"
  expect complaint("{ribbon}\nscale 500000001")
    == "line 1: a number has to be within 1,000,000,000 of zero, even after the `scale` on line 2"
}

test "a width may come anywhere, and isn't scaled" {
  ribbon = "ribbon (0 0, 0 0) (2 0, 0 0)"
  expect parse(ribbon).width is none
  expect parse("width 3 -2 # mm\nscale 5\n{ribbon}").width == Surd(3, -2)
  expect parse("scale 5\n{ribbon}\nwidth 768398401 -543339720").width == Surd(768398401, -543339720)
}

test "each mistake in a width is named, with its line" {
  expect complaint("\nwidth {each("", "8", "1.5 0", "1 2 3", "8 mm")}")
    == "line 2: expected a width such as `width 1 2`, which is 1+2√2"
  expect complaint("width {each("0 0", "-1 0", "1 -1", "-768398401 543339720")}")
    == "line 1: the width has to be above zero"
  expect complaint("width 1 0\nwidth 1 0") == "line 2: `width` is given twice"
  expect complaint("width 0 1000000001")
    == "line 1: a number has to be within 1,000,000,000 of zero"
}

test "marks may come anywhere, are scaled, and add no line" {
  ribbon = "ribbon (0 0, 0 0) (2 0, 0 0)"
  design = parse("over (1 0, 0 0) (-1 0, 0 0)\n{ribbon}\nover(0 0,0 0)(1 0,2 0) # askew\nscale 5")
  expect design.lines == parse("scale 5\n{ribbon}").lines
  expect design.marks == [
    Mark { from: at(5, 0), to: at(-5, 0), line_number: 1 },
    Mark { from: at(0, 0), to: at(5, 10), line_number: 3 },
  ]
}

test "each mistake in a mark's points is named, with its line" {
  (a, b) = ("(0 0, 0 0)", "(2 0, 0 0)")
  expect complaint("\nover {each("", "{a}", "{a} {a}", "{a} {b} {a}", "{a} {b} {b}")}")
    == "line 2: a mark needs exactly two different points"
  expect parse("over {a} (2, 0)") fails :on_line(1, :bad_point)
  expect parse("over {a} {b}\nscale 500000001") fails :on_line(1, :scaled_too_large(2))
  expect complaint("over {a} {b}") == "the design has no ribbons"
}
