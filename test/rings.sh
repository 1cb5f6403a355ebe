#!/bin/sh
# Runs the built program, $PROGRAM, on thousands of rings inside one another.
set -eu

# Each run gets 20 seconds of the processor's time, and needs only a few.
ulimit -t 20

# Lists the design that's on standard input, and checks its numbers of crossings and pieces.
expect_counts() {
  { printf 'scale 10\nwidth 4 0\n'; cat; } > design
  "$PROGRAM" design > out || { echo "$1: failed, or took too long"; exit 1; }
  grep -qxF "Crossings: $2" out && grep -qxF "Pieces to cut: $3" out ||
    { echo "$1: $(grep -E '^(Crossings|Pieces)' out)"; exit 1; }
}

octagons() { for n in $(seq 2 5001); do echo "$1 ($n 0, 0 0) ($n 0, -$n $n)"; done; }
spoke() { echo "ribbon (1 0, 0 0) ($1 0, 0 0)"; }

{ spoke 5002; octagons ribbon; } | expect_counts 'octagons on spokes' 40000 39993

# The time has to follow the size of the panel, whatever the rings' shape, role or place, and
# whether or not anything joins them.
squares() { echo 'turns 4'; for n in $(seq 2 10001); do echo "ribbon ($n 0, 0 0) ($n 0, $n 0)"; done; }

# Eight nests, so that each track has rings on both sides of others.
nests() {
  echo 'turns 4'
  for n in $(seq 1 1500); do
    w=$((12500 - n)) e=$((12500 + n)) s=$((5000 - n)) t=$((5000 + n))
    echo "ribbon ($w 0, $s 0) ($e 0, $s 0) ($e 0, $t 0) ($w 0, $t 0) ($w 0, $s 0)"
  done
}

octagons ribbon | expect_counts 'separate octagons' 0 5000
{ spoke 5002; octagons border; } | expect_counts 'borders on spokes' 0 39993
{ spoke 10002; squares; } | expect_counts 'squares on spokes' 40000 39997
squares | expect_counts 'separate squares' 0 10000
nests | expect_counts 'separate nests' 0 12000
{ nests; echo 'ribbon (10999 0, 5000 0) (14001 0, 5000 0)'; } |
  expect_counts 'pierced nests' 24000 24000
