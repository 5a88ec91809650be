#!/bin/sh
# Runs the built program, $PROGRAM, on the example.
set -eu

examples=$(dirname "$0")/../examples
"$PROGRAM" "$examples/south.json" > out
diff "$examples/south.txt" out
