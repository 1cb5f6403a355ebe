#!/bin/sh
# Runs the built program, $PROGRAM, on thousands of rings inside one another.
set -eu

# Each run gets 20 seconds of the processor's time, and needs only a few.
ulimit -t 20

# Lists the design that's on standard input, and checks its numbers of crossings and pieces.
expect_counts() {
  { printf 'scale 10\nwidth 4 0\n'; cat; } > design
  "$PROGRAM" design > out || { echo "$1: failed, or took too long"; exit 1; }
  grep -qxF "Crossings: $2" out && grep -qxF "Pieces to cut: $3" out ||
    { echo "$1: $(grep -E '^(Crossings|Pieces)' out)"; exit 1; }
}

octagons() { seq 2 5001 | awk -v role="$1" '{ printf "%s (%d 0, 0 0) (%d 0, -%d %d)\n", role, $1, $1, $1, $1 }'; }
spoke() { echo "ribbon (1 0, 0 0) ($1 0, 0 0)"; }

{ spoke 5002; octagons ribbon; } | expect_counts 'octagons on spokes' 40000 39993
