# Notes

## Rules that must always hold
1. Two points are the same only if their whole-number parts agree exactly, however close they lie.
2. The panel is the wedge, mirrored and turned, with nothing lost and nothing added. Each line is
   counted once, even if it lies on a mirror axis or is drawn twice.
3. Every ribbon goes over and under by turns, and each crossing has one ribbon over and one under.
   Each marked ribbon is on top at its mark, in the straps and the drawing.
4. Neither a mark nor a width adds, removes or moves a crossing. A mark never changes the Ribbons
   table, and a width never changes which ribbon is over.
5. A design that can't be woven, or not as it's marked, is refused with the junction shown, and gives
   no list to cut from. Any other is refused only if it's mistyped, or has a width and is too wide.
6. The listed pieces fill the enclosed background exactly. With a width, the straps and pieces, cut
   as listed, fit together with no gap or overlap. Every flush cut lies along a border, and no loose
   end nearly meets one.
7. Tiles that are counted together can stand in for each other. They're glazed on one side, so a
   shape and its mirror image are counted apart.
8. The drawing never destroys a design or the list.

## Other rules

### Reading a design
- A design is UTF-8 text, whose lines may end with LF, CR LF, CR or any other Unicode line break. It
  needs at least one ribbon.
- Each whole number has to be within 1,000,000,000 of zero, which keeps the arithmetic inside machine
  integers. That holds for a `scale`, a `width` and each scaled number too. A product that's too
  large is reported on its point's line, and names the `scale` line as well.
- A line may run outside the wedge. It's mirrored and turned like any other.

### Weaving
- Lines that meet end to end are one ribbon, even if they were entered apart.
- A bend at a crossing is allowed. Wherever four arms meet, each ribbon leaves by the arm that is
  second around from the one it came by.
- A border plays no part in whether a design can alternate. What lies outside it is still listed.
- The weave that the program chooses for a motif with no mark doesn't depend on the order of the
  design's lines, or on another motif's marks, but a change to the panel may swap it. The weave looks
  the same after a turn, if any weave of that panel does.
- A motif whose overs and unders are swapped by a turn can't be marked, but its two weaves need the
  same tiles.

### Cutting to a width
- A border trims a ribbon that turns back from it at a crossing, whether it's over or under there,
  and the ribbon that passes through the border stops against the flush cut. But a band isn't
  trimmed if the one under it leaves along that border.
- A flush cut goes straight on, along the arms that the border has at the ribbon's own point. The
  border has to be unbroken from there to the cut's end, even where a band above hides it. That's
  so for a ribbon that meets it at a right angle too.
- A band that's over has to reach clear across the one under it. Its edges are measured from where
  the other band leaves them, so an end or a bend before that is too wide.
- A band that reaches a border isn't a fault in itself, unless a piece then vanishes, comes apart
  or is closed off. Parts that meet only at a point are apart.
- An end isn't loose if a ribbon and a border stop there together, so that point may be any distance
  from the next border.
- A straight run of border goes on as far as the panel's border does, however it's typed. The run
  before a border's last corner is another one, so a loose last leg of under half the width is too
  wide.

### Refusals
- A design with several faults is refused for the first of these:
  1. a mistake that shows as the file is read, such as a mark without two different points;
  2. a junction of three arms or more than four, and then an odd number of ends inside a piece;
  3. a misplaced mark, even one at a wrong angle, and then marks that no weave can meet;
  4. a trouble with the bands, then with the pieces, then a loose end near a border, and last a
     flush cut that runs past one.
- A refusal shows one junction, even if there are others. It's in or next to the wedge, or else on
  the first mark that can't be followed, or a turned copy of that. A design that's too wide is shown
  one trouble, which may be anywhere in the panel.

### The list
- Each part of the list has its largest kind first. The `about` column is the nearest thousandth,
  and a half rounds up.
- Without a width, straps are counted together if their center lines match.
- A closed ribbon that crosses nothing is one strap. It's listed as a loop, or with a width as an
  outline with a hole. A strap that stops against its own side has one outline, and is cut there.
- A border that ends inside a piece is a slit in it, with an angle of 360° at its tip. So is a
  ribbon that has no width.
- Lines that lie inside a piece without touching its sides make a hole in it. Such a piece is listed
  with the panel coordinates of one of its copies.
- The warning of tiles that are too small comes only once the whole list has been printed.

### The drawing
- Without a width, the drawing chooses one that keeps neighboring crossings apart and leaves some of
  every piece showing. But the ribbons are never thinner than a twentieth of a typical edge or 3 of
  the page's 1,000 pixels, whichever is less. If that may cover a detail, the drawing says so. Its
  key has one scale, but enlarges what would be a speck.
- Mirror-image pieces share a color, and colors repeat after nine.
- A refusal replaces the drawing with the center lines, fitted to the page and not at full size. A
  mistyped design leaves it alone.
- The drawing's file is looked at once, before the design is read, and links are followed. One that
  can't be read isn't replaced, unless it's empty. Standard output or error may be a file if the
  drawing names it as a stream, such as /dev/stdout or /dev/fd/2, or by a link straight to that name.
