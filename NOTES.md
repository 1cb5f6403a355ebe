# Notes

## Open questions
SPEC.md is a short brief. These were decided without the workshop, and each changes what gets cut.

1. **How wide is a ribbon?** SPEC.md gives no width, so every size is measured on the ribbons' center
   lines. The cutter has to take half a ribbon's width off each side of a piece.
2. **Is a "ribbon length" a whole ribbon, or the part that shows?** Both are counted: whole ribbons,
   and the straps that lie between one under and the next.
3. **May a piece be flipped over?** Tiles are glazed on one side, so no. A shape and its mirror image
   are counted apart.
4. **Is a bend at a crossing allowed?** Yes. Wherever four arms meet, each ribbon leaves by the arm
   that is second around from the one it came by. So a corner that touches a straight line makes a
   crossing of two bent ribbons.
5. **How wide is the wedge?** It's 22.5° and turned eight times, unless the design asks for 45° and
   four turns, as a square panel needs.
6. **Should a near miss be pointed out?** It isn't. A corner at 7√2 (9.899) doesn't touch a ribbon
   at 10, so the list has no crossing there, and one piece runs through the gap. But the drawing
   shows the two ribbons fused and the piece cut in two. The command could warn of any gap that's
   narrower than a ribbon, given a ribbon's width (question 1).
7. **Should a border trim the panel?** It doesn't. A ribbon that runs past it is listed at its full
   length, and so are any pieces that ribbons enclose outside it. They could be left out or refused.

## Rules that must always hold
1. Two points are the same only if their whole-number parts agree exactly, however close they lie.
2. The panel is the wedge, mirrored and turned, with nothing lost and nothing added.
3. A line is counted once, even if it lies on a mirror axis or is drawn twice.
4. Every ribbon goes over and under by turns, and each crossing has one ribbon over and one under.
5. A design that can't be woven is refused with the junction shown, and gives no list to cut from.
   One that can be woven is never refused.
6. The listed pieces fill the enclosed background exactly, and pieces that are counted together can
   stand in for each other.
7. The drawing never replaces the design.

## Other rules
- Each whole number in a design has to be within 1,000,000,000 of zero, which keeps the arithmetic
  inside machine integers. A design needs at least one ribbon.
- A design is UTF-8 text, whose lines may end with LF, CR LF, CR or any other Unicode line break.
- A line may run outside the wedge. It's mirrored and turned like any other.
- Lines that meet end to end are one ribbon, even if they were entered apart.
- A border plays no part in a refusal.
- A refusal shows one junction, in or next to the wedge, even if there are others.
- Each connected motif that has a crossing has two weaves, with every over and under swapped, so a
  panel of n such motifs has 2ⁿ. The one that's chosen decides which way the straps bend. It doesn't
  depend on the order of the design's lines, but a change to the panel may swap any motif's. The
  weave looks the same after a turn, if any weave of that panel does.
- Straps are counted together if their center lines match. How their ends are mitered is ignored.
- A closed ribbon that crosses nothing is one strap, listed as a loop.
- A ribbon that ends inside a piece is a slit in it, with an angle of 360° at its tip.
- Lines that lie inside a piece without touching its sides make a hole in it. Such a piece is listed
  with the panel coordinates of one of its copies.
- Each part of the list has its largest kind first. The `about` column is the nearest thousandth.
- The drawing chooses a ribbon width that keeps neighboring crossings apart and leaves some of every
  piece showing. But the ribbons are never thinner than a twentieth of a typical edge or 3 of the
  page's 1,000 pixels, whichever is less. If that may cover a detail, the drawing says so.
- In the drawing, mirror-image pieces share a color, and colors repeat after nine. The key has one
  scale, but enlarges what would be a speck.
- A refusal at a junction replaces the drawing. A mistyped design leaves it alone.
