#!/bin/sh
# Runs the built program, $PROGRAM, on real files and pipes. It starts in an empty folder.
set -eu

expect_exit() {
  expected=$1
  shift
  code=0
  "$@" > out 2> err || code=$?
  [ "$code" = "$expected" ] || { echo "$*: expected exit code $expected, but got $code: $(cat err)"; exit 1; }
}

layer() { echo "Layer $1: limit $2 xs $3, annual aggregate limit USD 50m, reinstatements 1"; }
{ layer 1 'USD 5m' 'USD 5m'; layer 2 'USD 10m' 'USD 10m'; } > clean
{ layer 1 'USD 5m' 'USD 5m'; layer 2 'USD 10m' 'USD 9,999,999.99'; } > overlapping

expect_exit 0 "$PROGRAM" clean
grep -q 'stacks cleanly' out
expect_exit 1 sh -c 'cat overlapping | "$PROGRAM" -'
grep -qx 'Overlap of USD 0.01 between Layer 1 and Layer 2' out

# Without its phrase, the attachment is missing.
"$PROGRAM" --show-phrases | grep -v ': xs$' > phrases
expect_exit 1 "$PROGRAM" --phrases phrases clean
grep -qx 'Layer 1 is missing its attachment' out

expect_exit 2 "$PROGRAM" none
expect_exit 2 "$PROGRAM" --phrases none clean
[ ! -c /dev/full ] || expect_exit 2 sh -c '"$PROGRAM" clean > /dev/full'
