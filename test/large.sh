#!/bin/sh
# Runs the built program, $PROGRAM, on a very large panel and on the largest numbers.
set -eu

expect_line() {
  grep -qxF -- "$1" out || { echo "expected the line '$1' in: $(cut -c 1-100 out | head -30)"; exit 1; }
}

# A plain weave of 500 ribbons each way, in a frame.
{
  echo 'turns 4'
  echo 'border (500 0, 0 0) (500 0, 500 0)'
  for x in $(seq 1 2 499); do echo "ribbon ($x 0, 0 0) ($x 0, 500 0)"; done
} > grid
"$PROGRAM" grid --drawing grid.svg > out
expect_line 'Crossings: 250000'
expect_line 'Ribbons: 1000'
expect_line 'Straps to cut: 251000'
expect_line 'Pieces to cut: 251001'
tail -n 1 grid.svg | grep -qxF '</svg>'

# The star of two squares, scaled by 10⁹ + 10⁹√2. Its octagon's area is 8·10¹⁸ (1 + √2).
b=1000000000
echo "ribbon ($b $b, 0 0) ($b $b, $b $b)" > huge
"$PROGRAM" huge --drawing huge.svg > out
expect_line 'Pieces to cut: 9'
grep -qF '8000000000000000000+8000000000000000000√2  19313708498984760390.414' out

# The same star, scaled to less than a billionth by parts that nearly cancel.
tiny='768398401 -543339720'
echo "ribbon ($tiny, 0 0) ($tiny, $tiny)" > tiny
"$PROGRAM" tiny --drawing tiny.svg > out
expect_line 'Pieces to cut: 9'

# Above their keys, the two drawings are the same.
head -n 9 huge.svg > expected
head -n 9 tiny.svg | diff expected -

# Diagonals at the limit, in the largest frame, crossed by lines that are a billionth apart.
{
  echo 'turns 4'
  echo "border ($b $b, 0 0) ($b $b, $b $b)"
  echo "ribbon ($b $b, -$b $b) (-$b $b, $b $b)"
  echo "ribbon ($b $b, $b -$b) ($b -$b, $b $b)"
  echo "ribbon ($b $b, $tiny) (-$b -$b, $tiny)"
} > extremes
"$PROGRAM" extremes --drawing extremes.svg > out
expect_line 'Crossings: 24'
expect_line 'Straps to cut: 28'
expect_line 'Pieces to cut: 37'
