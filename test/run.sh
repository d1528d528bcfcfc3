#!/bin/sh
# Runs the built program, $PROGRAM, on far more samples than a room would sew: 20 sizes of 25
# samples, at 50 points, before and after washing. The last point's pattern is 3/4 too large.
set -eu

awk 'BEGIN {
  printf "{\"style\": \"Big\", \"base_size\": \"1\", \"sizes\": [\"1\""
  for (size = 2; size <= 20; size++) printf ", \"%d\"", size
  printf "], \"criteria\": {\"sewing_variation\": \"1/8\", \"step_tolerance\": \"1/4\","
  printf "\"max_adjustment\": 1}, \"points\": ["
  rest = "\"increases\": [1], \"plus\": \"1/2\", \"minus\": \"1/4\"}"
  for (point = 1; point <= 50; point++) {
    printf "%s{\"name\": \"P%d\", \"basis\": \"flat\",", (point > 1 ? "," : ""), point
    printf "\"unwashed\": {\"base\": 21, %s, \"washed\": {\"base\": 20, %s}", rest, rest
  }
  print "]}"
}' > chart.json

awk 'BEGIN {
  print "size,sample,point,stage,basis,inches"
  for (size = 1; size <= 20; size++) for (sample = 1; sample <= 25; sample++)
    for (point = 1; point <= 50; point++) {
      off = (sample % 3 - 1) / 8 + (point == 50 ? 0.75 : 0)
      printf "%d,%d,P%d,unwashed,flat,%.3f\n", size, sample, point, 20 + size + off
      printf "%d,%d,P%d,washed,full,%.3f\n", size, sample, point, 2 * (19 + size + off)
    }
}' > sheet.csv

code=0
"$PROGRAM" chart.json sheet.csv > report || code=$?
test "$code" = 1
test "$(head -n 1 report)" = "Big: CORRECT"
test "$(grep -c '(flat): approve' report)" = 49
test "$(grep -c 'pattern error: every size is off by +3/4$' report)" = 1
test "$(grep -c -e '-3/4  *-1 1/2$' report)" = 20

# The same job as grids gets the same report. Its unwashed readings are differences.
awk 'BEGIN {
  for (size = 1; size <= 20; size++) sizes = sizes "," size
  print "style,Big\nbase_size,1\nsizes" sizes
  print "sewing_variation,1/8\nstep_tolerance,1/4\nmax_adjustment,1"
  print "point,stage,basis,plus,minus" sizes
  for (point = 1; point <= 50; point++) for (washed = 0; washed <= 1; washed++) {
    printf "P%d,%s,flat,1/2,-1/4", point, (washed ? "washed" : "unwashed")
    for (size = 1; size <= 20; size++) printf ",%d", 20 + size - washed
    print ""
  }
}' > chart.csv

# Prints the form for $1 samples of each size, filled in.
filled_form() {
  "$PROGRAM" chart.csv --form "$1" | awk -F, -v OFS=, -v count="$1" 'NR > 1 {
    for (at = 4; at <= NF; at++) {
      size = int((at - 4) / count) + 1
      off = (((at - 4) % count + 1) % 3 - 1) / 8 + ($1 == "P50" ? 0.75 : 0)
      $at = $2 == "washed" ? sprintf("%.3f", 19 + size + off) : sprintf("%+.3f", off)
    }
  } { print }'
}

filled_form 25 > grid.csv
code=0
"$PROGRAM" chart.csv grid.csv > grid_report || code=$?
test "$code" = 1
cmp report grid_report

# In half inches, the cut of -3/4 is a tie.
{ echo adjustment_unit,1/2; cat chart.csv; } > marked.csv
code=0
"$PROGRAM" marked.csv grid.csv > marked_report || code=$?
test "$code" = 1
sed 's|-3/4           -1 1/2$|-1/2           -1|' report | cmp - marked_report
test "$(grep -c -e '-1/2  *-1$' marked_report)" = 20

# The largest form for this chart has 198,000 readings.
filled_form 99 > grid.csv
code=0
"$PROGRAM" chart.csv grid.csv > grid_report || code=$?
test "$code" = 1
test "$(head -n 1 grid_report)" = "Big: CORRECT"
test "$(grep -c 'washed ' grid_report)" = 198000
