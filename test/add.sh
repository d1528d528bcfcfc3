#!/bin/sh
# Adds the library to a new project, and runs README.md's caller there, both just as it shows.
set -eu

project=$(cd "$(dirname "$0")/.." && pwd)
ln -s "$project" samples

# Prints README.md's block of this kind.
shown() { sed -n "/^\`\`\`$1\$/,/^\`\`\`\$/p" "$project/README.md" | sed '1d;$d'; }

eval "$(shown sh)"
shown stet > src/main.stet
stet run > printed
shown text | diff - printed
