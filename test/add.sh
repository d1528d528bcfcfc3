#!/bin/sh
# Adds the library to a new project, and runs README.md's caller there, both just as it shows.
set -eu

project=$(cd "$(dirname "$0")/.." && pwd)
ln -s "$project" samples

# Prints README.md's block of this kind.
shown() { sed -n "/^\`\`\`$1\$/,/^\`\`\`\$/p" "$project/README.md" | sed '1d;$d'; }

eval "$(shown sh)"
shown stet > src/main.stet
stet run > printed
shown text | diff - printed

# The command has to work there too, with no code but its main and what the library lets others use.
# It may read the files that it's given, and the library is still granted nothing.
sed 's|^import samples|import room/samples|' "$project/src/main.stet" > src/main.stet
sed 's/may run nothing/may read args/' package.stet > limits && mv limits package.stet
stet build --dev -o factory

# Both exit with $1 and say the same, once the sed script $2 has changed the example's files.
agree() {
  sed "$2" "$project/example/chart.json" > chart.json
  sed "$2" "$project/example/sheet.csv" > sheet.csv
  ours=0 theirs=0
  "$PROGRAM" chart.json sheet.csv > ours 2>&1 || ours=$?
  ./factory chart.json sheet.csv > theirs 2>&1 || theirs=$?
  test "$ours $theirs" = "$1 $1"
  diff ours theirs
}

agree 0 's|"minus": "1/4"|"minus": "1/2"|'  # approve
agree 1 ''                                  # correct
agree 1 's|28 3/4|28|'                      # remake
agree 2 's|"base_size": "M"|"base_size": "38"|'
agree 2 's|^L,1,Chest|L,2,Chest|'
