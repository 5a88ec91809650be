#!/bin/sh
# Adds the library to a new project, as a user would, and runs README.md's example there.
set -eu

project=$(cd "$(dirname "$0")/.." && pwd)
stet new caller tool empty > /dev/null
cd caller
stet add "$project" grocer/depot_jobs

cp "$project/examples/south.json" src/
sed -n '/^```stet$/,/^```$/p' "$project/README.md" | grep -v '^```' > src/main.stet
stet run src/main.stet > out
diff - out <<'END'
ann: north-driver, plus 64.50
bob: north-picker, plus 135.50
cho: east-driver, plus 0.00
eva: east-loader, plus 0.00
["ann", "bob", "eva"]
END
