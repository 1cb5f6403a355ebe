#!/bin/sh
# Sends the drawing of the built program, $PROGRAM, to real files, links, pipes and streams.
set -eu

fail() { echo "$1"; exit 1; }

echo 'ribbon (1 0, 0 0) (1 0, 1 0)' > star
echo 'ribbon (0 0, 0 0) (1 0, 0 0)' > spokes
"$PROGRAM" star -d star.svg > list

: > file
ln -s file soft
ln -s soft softer
ln file hard

# Runs a command line that has to leave `file` as it was, and say only why, in words that
# end with $2.
expect_refusal() {
  cp file before
  code=0
  sh -c "$1" > out 2> err || code=$?
  [ "$code" = 2 ] || fail "$1: expected exit code 2, but got $code"
  cmp -s file before || fail "$1: the file was changed"
  [ ! -s out ] && [ "$(wc -l < err)" = 1 ] && grep -q "the drawing would replace.* $2\$" err ||
    fail "$1: printed $(cat out err)"
}

for name in file ./file "$PWD/file" soft softer hard; do
  for design in star spokes; do
    # Any name for the design is still the design.
    cat "$design" > file
    expect_refusal "'$PROGRAM' file -d '$name'" 'the design'

    for contents in star list; do
      cat "$contents" > file
      expect_refusal "'$PROGRAM' $design -d '$name'" "which isn't a drawing"
    done

    # The list's file is spared even if it could otherwise be replaced.
    for contents in /dev/null star.svg; do
      cat "$contents" > file
      expect_refusal "'$PROGRAM' $design -d '$name' >> file" 'the list'
    done
  done
done

for name in file soft softer; do
  for contents in '' '<svg/>'; do
    printf %s "$contents" > file
    "$PROGRAM" star -d "$name" > out
    cmp file star.svg
    cmp out list
  done
done

# A stream is added to, so it loses nothing, even if it's redirected to a file.
ln -s /dev/stdout stream
for name in /dev/stdout /dev/fd/1 stream; do
  "$PROGRAM" star -d "$name" | cat > out
  cat star.svg list | cmp - out
  "$PROGRAM" star -d "$name" > out
  cat star.svg list | cmp - out
  cat list > out
  "$PROGRAM" star -d "$name" >> out
  cat list star.svg list | cmp - out
done

cat list > err
"$PROGRAM" star -d /dev/stderr > out 2>> err
cat list star.svg | cmp - err

"$PROGRAM" star -d /dev/null > /dev/null

"$PROGRAM" star -d /dev/fd/3 > out 3> file
cmp file star.svg

mkfifo pipe
timeout 60 cat pipe > piped &
"$PROGRAM" star -d pipe > out
wait
cmp piped star.svg
