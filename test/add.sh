#!/bin/sh
# Adds the library to a new project, and runs README.md's caller there, both just as it shows.
set -eu

project=$(cd "$(dirname "$0")/.." && pwd)
ln -s "$project" samples

# Prints README.md's block of this kind.
shown() { sed -n "/^\`\`\`$1\$/,/^\`\`\`\$/p" "$project/README.md" | sed '1d;$d'; }

eval "$(shown sh)"
shown stet > src/main.stet
stet run > printed
shown text | diff - printed

# A `proved require` on a `pub fn` would have to be proved again there, so the library's are all on
# internal or private functions.
stet release
out/main | diff - printed

in_factory() { sed 's|^import samples|import room/samples|' "$project/$1" > src/main.stet; }

# Plain records get the report that the command gives for the same chart and sheet.
cat > chart.json <<'END'
{
  "style": "Tee", "sizes": ["S", "M", "L"], "base_size": "M",
  "criteria": { "sewing_variation": "1/8", "step_tolerance": "1/2", "max_adjustment": "1" },
  "points": [{
    "name": "Chest", "basis": "flat", "max_shrinkage_percent": 5,
    "unwashed": { "base": "20", "increases": ["1"], "plus": "1/2", "minus": "1/2" }
  }]
}
END
cat > sheet.csv <<'END'
size,sample,point,stage,basis,inches
M,1,Chest,unwashed,flat,19 1/2
M,2,Chest,unwashed,flat,19 1/2
L,1,Chest,unwashed,flat,20 1/4
L,2,Chest,unwashed,flat,20 1/4
M,1,Chest,washed,flat,18
END
cat > expected <<'END'
remake, as it shrinks more than it may
fault: L sample 1 measures 20 1/4
fault: L sample 2 measures 20 1/4
fault: M sample 1 lost 7.70%
cause: M is off by -1/2
cause: L is off by -3/4
cause: S goes by M
cause: shrinkage in M sample 1
cut: S +1/2
cut: M +1/2
cut: L +3/4

END
"$PROGRAM" chart.json sheet.csv >> expected || test $? = 1
in_factory example/records.stet
stet run > printed
diff expected printed

# They can set an adjustment unit, and then get the amounts that the report gives.
sed 's|"max_adjustment"|"adjustment_unit": "3/8", &|' chart.json > marked.json
sed -e '/^$/q' -e 's|^\(cut: .\) +1/2|\1 +3/8|' expected > marked
"$PROGRAM" marked.json sheet.csv >> marked || test $? = 1
sed 's|max_adjustment:|adjustment_unit: Extent(eighths(3)), &|' src/main.stet > records
mv records src/main.stet
stet run > printed
diff marked printed

# The command has to work there too, with no code but its main and what the library lets others use.
# It may read the files that it's given, and the library is still granted nothing.
in_factory src/main.stet
sed 's/may run nothing/may read args/' package.stet > limits && mv limits package.stet
stet build --dev -o factory

# Both exit with $1 and say the same, for the other arguments.
agree_on() {
  expected=$1 ours=0 theirs=0
  shift
  "$PROGRAM" "$@" > ours 2>&1 || ours=$?
  ./factory "$@" > theirs 2>&1 || theirs=$?
  test "$ours $theirs" = "$expected $expected"
  diff ours theirs
}

# The same, once the sed script $2 has changed the example's files.
agree() {
  sed "$2" "$project/example/chart.json" > chart.json
  sed "$2" "$project/example/sheet.csv" > sheet.csv
  agree_on "$1" chart.json sheet.csv
}

agree 0 's|"minus": "1/4"|"minus": "1/2"|'  # approve
agree 1 ''                                  # correct
agree 1 's|28 3/4|28|'                      # remake
agree 2 's|"base_size": "M"|"base_size": "38"|'
agree 2 's|^L,1,Chest|L,2,Chest|'

cp "$project"/example/*-grid.csv .
agree_on 1 chart-grid.csv sheet-grid.csv
agree_on 0 chart-grid.csv --form 2
agree_on 2 chart-grid.csv chart-grid.csv
