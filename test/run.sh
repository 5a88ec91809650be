#!/bin/sh
# Runs the built program, $PROGRAM, on the examples.
set -eu

project=$(dirname "$0")/..
examples=$project/examples
for name in small south kinds; do
  "$PROGRAM" "$examples/$name.json" > out
  diff "$examples/$name.txt" out
done

# Prints README.md's block of code in the language $1.
readme_block() {
  sed -n '/^```'"$1"'$/,/^```$/p' "$project/README.md" | grep -v '^```'
}

# README.md's first run shows the small example as it is.
readme_block json | diff "$examples/small.json" -
readme_block text | diff "$examples/small.txt" -

# Output that's lost to a full disk ends the tool with 3, on a system that can show that.
if [ -c /dev/full ]; then
  for argument in "$examples/south.json" --help; do
    status=0
    "$PROGRAM" "$argument" > /dev/full 2> errors || status=$?
    test "$status" = 3
    grep -q 'the output is incomplete' errors
  done
fi
