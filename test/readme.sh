#!/bin/sh
# Runs README.md's commands just as they're shown. add.sh runs its example of the library.
set -eu

project=$(cd "$(dirname "$0")/.." && pwd)
mkdir tmp example
ln -s "$PROGRAM" tmp/main

# Prints README.md's block of this kind.
shown() { sed -n "/^\`\`\`$1\$/,/^\`\`\`\$/p" "$project/README.md" | sed '1d;$d'; }

for grid in chart-grid sheet-grid; do
  shown "$grid" > "example/$grid.csv"
  diff "example/$grid.csv" "$project/example/$grid.csv"
done

cp "$project/example/chart.json" "$project/example/sheet.csv" example

# The command in block $1 prints block $2, and exits with $3.
prints() {
  code=0
  shown "$1" | sh -e > printed || code=$?
  test "$code" = "$3"
  test -s printed
  shown "$2" | diff - printed
}

prints job report 1
prints long-job report 1
prints form-job form 0
