#!/bin/sh
# Runs the built program, $PROGRAM, on a very large panel and on the largest numbers.
set -eu

expect_line() {
  grep -qxF -- "$1" out || { echo "expected the line '$1' in: $(cut -c 1-100 out | head -30)"; exit 1; }
}

# A plain weave of 500 ribbons each way, in a frame.
{
  echo 'turns 4'
  echo 'border (500 0, 0 0) (500 0, 500 0)'
  for x in $(seq 1 2 499); do echo "ribbon ($x 0, 0 0) ($x 0, 500 0)"; done
} > grid
"$PROGRAM" grid --drawing grid.svg > out
expect_line 'Crossings: 250000'
expect_line 'Ribbons: 1000'
expect_line 'Straps to cut: 251000'
expect_line 'Pieces to cut: 251001'
tail -n 1 grid.svg | grep -qxF '</svg>'

# The star of two squares, scaled by 10⁹ + 10⁹√2. Its octagon's area is 8·10¹⁸ (1 + √2).
b=1000000000
echo "ribbon ($b $b, 0 0) ($b $b, $b $b)" > huge
"$PROGRAM" huge --drawing huge.svg > out
expect_line 'Pieces to cut: 9'
grep -qF '8000000000000000000+8000000000000000000√2  19313708498984760390.414' out

# The same star, scaled to less than a billionth by parts that nearly cancel.
tiny='768398401 -543339720'
echo "ribbon ($tiny, 0 0) ($tiny, $tiny)" > tiny
"$PROGRAM" tiny --drawing tiny.svg > out
expect_line 'Pieces to cut: 9'

# Above their keys, the two drawings are the same.
head -n 9 huge.svg > expected
head -n 9 tiny.svg | diff expected -

# Diagonals at the limit, in the largest frame, crossed by lines that are a billionth apart.
{
  echo 'turns 4'
  echo "border ($b $b, 0 0) ($b $b, $b $b)"
  echo "ribbon ($b $b, -$b $b) (-$b $b, $b $b)"
  echo "ribbon ($b $b, $b -$b) ($b -$b, $b $b)"
  echo "ribbon ($b $b, $tiny) (-$b -$b, $tiny)"
} > extremes
"$PROGRAM" extremes --drawing extremes.svg > out
expect_line 'Crossings: 24'
expect_line 'Straps to cut: 28'
expect_line 'Pieces to cut: 37'

# Those lines cut off a triangle that's too small even for ribbons under a billionth wide.
echo "width $tiny" | cat - extremes > wide_extremes
code=0
"$PROGRAM" wide_extremes --drawing extremes.svg 2> out || code=$?
[ "$code" = 1 ]
expect_line 'strapwork: the ribbons are too wide: an edge of a band would shrink to nothing'

# The largest square, with the widest ribbon.
printf 'turns 4\nwidth %s %s\nribbon (%s %s, 0 0) (%s %s, %s %s)\n' $b $b $b $b $b $b $b $b > widest
"$PROGRAM" widest --drawing widest.svg > out
grep -qF 'S1         1  24000000000000000000+16000000000000000000√2' out

# A plain weave of 200 ribbons each way, with a width.
{
  printf 'turns 4\nscale 10\nwidth 4 0\n'
  echo 'border (200 0, 0 0) (200 0, 200 0)'
  for x in $(seq 1 2 199); do echo "ribbon ($x 0, 0 0) ($x 0, 200 0)"; done
} > tiled
"$PROGRAM" tiled --drawing tiled.svg > out
expect_line 'Crossings: 40000'
expect_line 'S1     39600  144   144.000  2 × (4, 90°, 36, 90°)'
expect_line 'A      39601  256   256.000  4 × (16, 90°)'
expect_line 'Straps to cut: 40400'
expect_line 'Pieces to cut: 40401'
tail -n 1 tiled.svg | grep -qxF '</svg>'

# The largest star, with a mark that bends its straps each way.
for mark in "($b $b, 0 0) ($b $b, $b $b)" "($b $b, 0 0) ($b $b, -$b -$b)"; do
  echo "over $mark" | cat huge - > marked
  "$PROGRAM" marked
done > out
grep -qF '  2000000000+1000000000√2, 90°, 1000000000√2' out
grep -qF '  1000000000√2, 90°, 2000000000+1000000000√2' out

# 39,600 separate crosses, each with a long arm on top, by a mark for every four turned copies.
awk 'BEGIN {
  print "turns 4"
  for (x = 10; x < 1000; x += 10) for (y = 5; y < x; y += 10) {
    printf "ribbon (%d 0, %d 0) (%d 0, %d 0)\n", x - 2, y, x + 2, y
    printf "ribbon (%d 0, %d 0) (%d 0, %d 0)\n", x, y - 1, x, y + 1
    printf "over (%d 0, %d 0) (%d 0, %d 0)\n", x, y, x + 1, y
    printf "over (%d 0, %d 0) (%d 0, %d 0)\n", x, -y, x + 1, -y
  }
}' > crosses
"$PROGRAM" crosses > out
expect_line 'Crossings: 39600'
expect_line 'Straps to cut: 118800'
expect_line '39600  4       4.000  4'
expect_line '79200  1       1.000  1'
