#!/bin/sh
# Releases README.md's caller from a new project. That proves the library's claims again, without
# the proofs that are saved here, so run this after changing a claim or a proof.
set -eu

project=$(cd "$(dirname "$0")/.." && pwd)
folder=$(mktemp -d)
trap 'rm -rf "$folder"' EXIT
cd "$folder"

stet new factory tool empty
cd factory
stet add "$project" room/samples
sed -n '/^```stet$/,/^```$/p' "$project/README.md" | sed '1d;$d' > src/main.stet
stet prove
stet release
