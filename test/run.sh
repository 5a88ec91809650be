#!/bin/sh
# Runs the built program, $PROGRAM, on the examples.
set -eu

examples=$(dirname "$0")/../examples
for name in south kinds; do
  "$PROGRAM" "$examples/$name.json" > out
  diff "$examples/$name.txt" out
done

# Output that's lost to a full disk ends the tool with 3, on a system that can show that.
if [ -c /dev/full ]; then
  for argument in "$examples/south.json" --help; do
    status=0
    "$PROGRAM" "$argument" > /dev/full 2> errors || status=$?
    test "$status" = 3
    grep -q 'the output is incomplete' errors
  done
fi
