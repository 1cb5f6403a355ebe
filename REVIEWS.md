# Reviews

## 2027-01-07, of 7137403, after marks were added
**No bug found.**

Tried, on the built program:
- 32,000 random designs with borders and marks, against a model written for this review. They agreed
  on which can be woven and which marks are refused. For the 9,000 that were listed, they agreed on
  the numbers of crossings and pieces, and where every motif was marked, on the straps. Marked
  ribbons were on top in the drawing. None was too wide for a hairline ribbon.
- With a width, 6,000 of those: the list's rows close up, and match the drawn tiles and templates.
  Points sampled around the joints showed no gap or overlap.
- 67,000 crowded designs whose bands may just touch each other or a border. None stopped on an
  internal error.
- Odd numbers, spacing and comments, a design given twice or cut short, the list piped back in, a
  drawing that's a link to the design, a full disk, and panels of up to a million crossings.

The drawings were read back as numbers. None was rendered or printed.

### For the owner to decide
1. **Some panels can't be marked at all** (NOTES.md, question 2). It takes only two ribbons crossing
   at the center, or eight spokes through a ring, as below. This is refused as one that "can't
   alternate", though it's listed without the mark. To match a wall, turn the drawing instead.

       ribbon (2 0, 0 0) (2 0, -2 2)
       ribbon (1 0, 0 0) (3 0, 0 0)
       over (1 0, 0 0) (3 0, 0 0)

2. **A mark leaves a separate mirror image unmarked, and nothing says so.** That's as the ticket
   asks, but half of the copies may then be woven the other way. This lists 4 straps of length 4,
   12 of 2 and 8 of 1. With all eight short ribbons on top, it would be 24 of length 2.

       turns 4
       ribbon (8 0, 5 0) (12 0, 5 0)
       ribbon (10 0, 4 0) (10 0, 6 0)
       over (10 0, 5 0) (10 0, 6 0)

3. **The drawing replaces any file but the design that was read.** `strapwork -d a.txt b.txt`, as
   from `strapwork -d *.txt`, overwrites the design a.txt and exits with 0. `-d out > out` loses
   the list, and also exits with 0.
4. **A mistyped design or mark leaves the last drawing in place,** as NOTES.md says. Someone who
   misses the message could trace templates for the old weave.
5. **Thousands of rings, one inside another, take minutes with a width.** These 40,000 crossings
   took 122 seconds, or 11 without the width, where the ticket on widths asked for seconds. A fifth
   as many took 5. It isn't counted as a bug, since the panel would be 100 meters across.

       printf 'scale 10\nwidth 4 0\nribbon (1 0, 0 0) (5002 0, 0 0)\n'
       for x in $(seq 2 5001); do echo "ribbon ($x 0, 0 0) ($x 0, -$x $x)"; done

## 2027-01-07, of f633337, looking where the review above didn't
**No bug found.**

Tried, on the built program:
- 5,700 random designs without a width, 800 of them with holes, against an exact model written for
  this review. They agreed on the Ribbons table, and on each piece's shape, holes, count, area,
  rounding, order and "mirror image of". Splitting, shuffling, mirroring or turning the design's
  lines left the list the same.
- The same designs on builds from before `width` and before `over`. The lists and drawings were the
  same, byte for byte.
- 1,600 designs, each widened until it was refused, or to 1,023 mm. No narrower width that was tried
  was refused, and points sampled at the widest showed no gap or overlap.
- 11,000 designs scaled to the limit on numbers, many by factors whose parts nearly cancel, and with
  their widths to match. Each was listed or refused as before, with the same counts.
- Panels of 40,000 crossings with a width: an uneven plaid, a long chain, and separate crosses on an
  oblong lattice in one frame. The slowest took 7 seconds.
- The design on standard input, the drawing on standard output, a closed output, and odd paths.
- About 35 drawings were viewed, through a small renderer written for this review that leaves out
  text. None was opened in a real viewer or printed.

### For the owner to decide
These are in addition to the five above. Each exits with 0 and gives no warning.

6. **A width doesn't catch a near miss at a border.** This has 9 pieces. With the ribbon's last
   point typed as `(5 0, 0 12)`, it stops 0.3 mm short, and the eight outer pieces are listed as one
   tile, 340 mm across. With the border's typed as `(17 0, 0 12)`, the frame doesn't quite close,
   and the four corner pieces are left off the list. Both follow from the rule on exact points, but
   "a near miss is caught only with a width" may lead someone to count on a refusal.

       turns 4
       scale 10
       width 4 0
       border (17 0, 0 0) (17 0, 17 0)
       ribbon (5 0, 0 0) (5 0, 17 0)

7. **A strap can stick out of the frame.** NOTES.md has a flush cut go straight on past a border's
   corner. Here the ribbon ends 2 mm from one, and eight tips reach 3.7 mm beyond the frame. The
   drawing has no border line to show it against. A ribbon that runs along the border also overhangs
   it by half its width, as the ticket on widths asks.

       turns 4
       width 8 0
       border (100 0, 0 0) (100 0, 40 0) (40 0, 40 0)
       ribbon (62 0, 0 0) (100 0, 38 0)

8. **No tile is too small to be listed.** examples/star.txt with `scale 35` and `width 12 0` asks for
   eight triangles of area "0.000", with sides of about 0.02 mm. A piece is refused only once
   nothing at all is left of it.
