#!/bin/sh
# Runs the built program, $PROGRAM, on the example.
set -eu

examples=$(dirname "$0")/../examples
"$PROGRAM" "$examples/south.json" > out
diff "$examples/south.txt" out

# Output that's lost to a full disk ends the tool with 3, on a system that can show that.
if [ -c /dev/full ]; then
  for argument in "$examples/south.json" --help; do
    status=0
    "$PROGRAM" "$argument" > /dev/full 2> errors || status=$?
    test "$status" = 3
    grep -q 'the output is incomplete' errors
  done
fi
