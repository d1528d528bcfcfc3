#!/bin/sh
# Runs README.md's grid job just as it's shown.
set -eu

project=$(cd "$(dirname "$0")/.." && pwd)
mkdir tmp example
ln -s "$PROGRAM" tmp/main

# Prints README.md's block of this kind.
shown() { sed -n "/^\`\`\`$1\$/,/^\`\`\`\$/p" "$project/README.md" | sed '1d;$d'; }

for grid in chart-grid sheet-grid; do
  shown "$grid" > "example/$grid.csv"
  diff "example/$grid.csv" "$project/example/$grid.csv"
done

shown form > expected
"$PROGRAM" "$project/example/chart.json" "$project/example/sheet.csv" >> expected || test $? = 1

code=0
shown grid-job | sh -e > printed || code=$?
test "$code" = 1
diff expected printed
