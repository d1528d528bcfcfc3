// Whole grid jobs, word for word.
import server/scenarios { CommandResult, run_command }
import ./main

fn run_job(chart: Str, sheet: Str, arguments: Str, expected: CommandResult) {
  files = [("chart.csv", chart), ("chart.json", chart), ("sheet.csv", sheet)]
  scenarios.run(main.main, autostart: false, files: files.map(x => (x.0, x.1.bytes)), () => {
    expect run_command(arguments) == expected
  })
}

fn expect_report(chart: Str, sheet: Str, exit_code: u8, stdout: Str) {
  run_job(chart, sheet, "chart.csv sheet.csv", CommandResult { exit_code, stdout })
}

fn expect_refusal(chart: Str, sheet: Str, message: Str) {
  refused = CommandResult { exit_code: 2, stderr: "samples: {message}\n" }
  run_job(chart, sheet, "chart.csv sheet.csv", refused)
}

const polo = """
  style,Polo
  sizes,S,M,L
  base_size,M
  sewing_variation,1/8
  step_tolerance,3/8
  max_adjustment,1
  point,stage,basis,plus,minus,S,M,L,max_shrinkage_percent
  Chest,unwashed,flat,1/2,1/4,19 1/2,20 1/2,22,4
  Sleeve,unwashed,straight,1/4,1/4,8 3/4,9,9 1/4,
  Chest,washed,flat,1/2,-1/4,19,20,21 1/2,

  """

const jeans = """
  style,Jeans
  sizes,30/32,32/32
  base_size,32/32
  sewing_variation,1/8
  step_tolerance,3/8
  max_adjustment,1
  min_samples,2
  point,stage,basis,plus,minus,30/32,32/32,max_shrinkage_percent
  "Waist, relaxed",washed,full,1/2,1/2,31,33,
  Inseam,unwashed,straight,1/2,1/4,33,33,4
  Fly,unwashed,straight,1/8,1/8,6,6 1/4,

  """

test "a chart grid goes with a sheet grid" with scenarios {
  sheet = """
    point,stage,basis,S,M,L
    Chest,unwashed,flat,19,20,21 1/2
    Chest,washed,full,,39,
    Sleeve,unwashed,straight,8 3/4,9 1/8,9 1/4

    """
  expected = """
    Polo: CORRECT

    Chest (flat): correct, as adjusting the pattern would clear every fault
      Size  Sample  Stage     Measured  Target  Tolerance  Off by
      S     1       unwashed  19        19 1/2  +1/2 -1/4  -1/2    OUT
      M     1       unwashed  20        20 1/2  +1/2 -1/4  -1/2    OUT
      L     1       unwashed  21 1/2    22      +1/2 -1/4  -1/2    OUT
      M     1       washed    19 1/2    20      +1/2 -1/4  -1/2    OUT
      Likely causes:
        pattern error: every size is off by -1/2
      Adjustments:
        Size  Pattern, flat  Pattern, full
        S     +1/2           +1
        M     +1/2           +1
        L     +1/2           +1

    Sleeve (straight): approve, as it meets the chart
      Size  Sample  Stage     Measured  Target  Tolerance  Off by
      S     1       unwashed  8 3/4     8 3/4   +1/4 -1/4  0
      M     1       unwashed  9 1/8     9       +1/4 -1/4  +1/8
      L     1       unwashed  9 1/4     9 1/4   +1/4 -1/4  0

    """
  expect_report(polo, sheet, 1, expected)
}

test "a JSON chart goes with a grid of differences" with scenarios {
  chart = """
    \{"style": "Polo", "sizes": ["S", "M", "L"], "base_size": "M",
     "criteria": \{"sewing_variation": "1/8", "step_tolerance": "3/8", "max_adjustment": "1"},
     "points": [\{"name": "Chest", "basis": "flat",
     "unwashed": \{"base": "20 1/2", "increases": ["1", "1 1/2"], "plus": "1/2", "minus": "1/4"},
     "washed": \{"base": "20", "increases": ["1", "1 1/2"], "plus": "1/2", "minus": "1/4"},
     "max_shrinkage_percent": 4},
     \{"name": "Sleeve", "basis": "straight",
     "unwashed": \{"base": "9", "increases": ["1/4"], "plus": "1/4", "minus": "1/4"}}]}
    """
  sheet = """
    Point,Stage,Basis,S,M #B,M #A,L #1,Note
    chest,Unwashed,Full,-1/2,+1/4,OK,,round the body
    chest,Washed,Flat,,-1/8,0,,
    Sleeve,Unwashed,Straight,ok,"+1/4""\",9

    """
  expected = """
    Polo: APPROVE
    Not sampled: L

    Chest (flat): approve, as it meets the chart
      Size  Sample  Stage     Measured  Target  Tolerance  Off by
      S     1       unwashed  19 1/4    19 1/2  +1/2 -1/4  -1/4
      M     B       unwashed  20 5/8    20 1/2  +1/2 -1/4  +1/8
      M     A       unwashed  20 1/2    20 1/2  +1/2 -1/4  0
      M     B       washed    19 7/8    20      +1/2 -1/4  -1/8
      M     A       washed    20        20      +1/2 -1/4  0

    Sleeve (straight): approve, as it meets the chart
      Size  Sample  Stage     Measured  Target  Tolerance  Off by
      S     1       unwashed  8 3/4     8 3/4   +1/4 -1/4  0
      M     B       unwashed  9 1/4     9       +1/4 -1/4  +1/4
      M     A       unwashed  9         9       +1/4 -1/4  0

    """
  run_job(chart, sheet, "chart.json sheet.csv", CommandResult { exit_code: 0, stdout: expected })
}

test "a chart as a spreadsheet saves it goes with a row for each reading" with scenarios {
  chart = """
    Sizes,S,M,L,,,,,,,
    Style,Polo,,,,,,,,,
    Max_Adjustment,"1""\",,,,,,,,,
    Base_Size,m,,,,,,,,,
    Sewing_Variation,1/8,,,,,,,,,
    Step_Tolerance,3/8,,,,,,,,,
    ,,,,,,,,,,
    Point,Note,L,M,S,Stage,Basis,Minus,Plus,Step_Tolerance,Max_Shrinkage_Percent
    Waist,"at the seam, relaxed","41""\","39""\","37""\",Unwashed,Full,-1/2,+1,,
    Cuff,,6 1/4, 6 ,5 3/4,Unwashed,Flat,-1/4,+1/4,1/2,
    waist,,40,38,36,Washed,Full,-1/2,+1,,5

    """
  sheet = """
    size,sample,point,stage,basis,inches
    S,1,Cuff,unwashed,flat,6
    M,1,Cuff,unwashed,flat,5 7/8
    L,1,Cuff,unwashed,flat,6 1/4
    S,1,Waist,unwashed,flat,18 1/2
    M,1,Waist,unwashed,flat,19 1/2
    L,1,Waist,unwashed,flat,20 1/2
    M,1,Waist,washed,flat,18

    """
  expected = """
    Polo: REMAKE

    Waist (full): remake, as it shrinks more than it may
      Size  Sample  Stage     Measured  Target  Tolerance  Off by
      S     1       unwashed  37        37      +1 -1/2    0
      M     1       unwashed  39        39      +1 -1/2    0
      L     1       unwashed  41        41      +1 -1/2    0
      M     1       washed    36        38      +1 -1/2    -2      OUT
      Other faults:
        M sample 1 shrank from 39 to 36: 7.70%, where the limit is 5.00%
      Likely causes:
        shrinkage: M sample 1

    Cuff (flat): remake, as a larger size measures smaller
      Size  Sample  Stage     Measured  Target  Tolerance  Off by
      S     1       unwashed  6         5 3/4   +1/4 -1/4  +1/4
      M     1       unwashed  5 7/8     6       +1/4 -1/4  -1/8
      L     1       unwashed  6 1/4     6 1/4   +1/4 -1/4  0
      Other faults:
        reversed from S sample 1 to M sample 1, unwashed: -1/8, where it should grow
      Likely causes:
        uneven sewing: S sample 1

    """
  expect_report("\u{feff}" + chart.replace("\n", "\r\n"), sheet, 1, expected)
}

test "a difference with no target is refused" with scenarios {
  sheet = """
    point,stage,basis,M #1,M #2
    Chest,unwashed,flat,ok,ok
    Chest,washed,flat,ok,ok
    Sleeve,unwashed,straight,ok,ok
    Sleeve,washed,straight,8 7/8,-1/8

    """
  message = "sheet.csv: line 5 (Sleeve), under M #2: '-1/8' needs a target, and the chart has none "
    + "for this point at this stage"
  expect_refusal(polo, sheet, message)
}

test "an empty cell isn't on target" with scenarios {
  sheet = """
    point,stage,basis,S,M,L
    Chest,unwashed,flat,ok,ok,ok
    Chest,washed,flat,ok,ok,ok
    Sleeve,unwashed,straight,ok,,ok

    """
  expect_refusal(polo, sheet, "sheet.csv: M sample 1 has no unwashed Sleeve")
}

test "a misspelled heading is refused" with scenarios {
  sheet = """
    point,stage,basis,M
    Chest,unwashed,flat,ok
    Chest,washed,flat,ok
    Sleeve,unwashed,straight,ok

    """
  message = "chart.csv: line 7 (point), cell 9: 'max_shrink_pct' isn't a known heading, or one of "
    + "the chart's sizes"
  expect_refusal(polo.replace("max_shrinkage_percent", "max_shrink_pct"), sheet, message)
}

test "the form has every row that the chart calls for" with scenarios {
  expected = """
    point,stage,basis,30/32 #1,30/32 #2,32/32 #1,32/32 #2
    "Waist, relaxed",unwashed,full,,,,
    "Waist, relaxed",washed,full,,,,
    Inseam,unwashed,straight,,,,
    Inseam,washed,straight,,,,
    Fly,unwashed,straight,,,,

    """
  run_job(jeans, "", "chart.csv --form 2", CommandResult { exit_code: 0, stdout: expected })
}

test "a form's empty columns are no samples" with scenarios {
  sheet = """
    point,stage,basis,30/32 #1,30/32 #2,32/32 #1,32/32 #2
    "Waist, relaxed",unwashed,full,,,34,34
    "Waist, relaxed",washed,full,,,ok,+1/8
    Inseam,unwashed,straight,,,-1/2,-1/2
    Inseam,washed,straight,,,31 1/2,
    Fly,unwashed,straight,,,0,-1/8

    """
  expected = """
    Jeans: CORRECT
    Not sampled: 30/32

    Waist, relaxed (full): approve, as it meets the chart
      Size   Sample  Stage     Measured  Target  Tolerance  Off by
      32/32  1       unwashed  34        none
      32/32  2       unwashed  34        none
      32/32  1       washed    33        33      +1/2 -1/2  0
      32/32  2       washed    33 1/8    33      +1/2 -1/2  +1/8

    Inseam (straight): correct, as adjusting the pattern would clear every fault
      Size   Sample  Stage     Measured  Target  Tolerance  Off by
      32/32  1       unwashed  32 1/2    33      +1/2 -1/4  -1/2    OUT
      32/32  2       unwashed  32 1/2    33      +1/2 -1/4  -1/2    OUT
      32/32  1       washed    31 1/2    none
      Likely causes:
        pattern error: the base size 32/32 is off by -1/2, and the other sizes are graded from it
      Adjustments:
        Size   Pattern
        30/32  +1/2
        32/32  +1/2

    Fly (straight): approve, as it meets the chart
      Size   Sample  Stage     Measured  Target  Tolerance  Off by
      32/32  1       unwashed  6 1/4     6 1/4   +1/8 -1/8  0
      32/32  2       unwashed  6 1/8     6 1/4   +1/8 -1/8  -1/8

    """
  expect_report(jeans, sheet, 1, expected)
}

const marked_tee = """
  style,Tee
  sizes,S,M,L
  base_size,M
  Adjustment_unit,"1/8\"\"\"
  sewing_variation,1/8
  step_tolerance,3/8
  max_adjustment,1 1/2
  point,stage,basis,plus,minus,S,M,L,max_shrinkage_percent
  Chest,unwashed,flat,1/2,1/2,19,20,21,4
  Chest,washed,flat,1/2,1/2,18 1/2,19 1/2,20 1/2,

  """

test "a chart grid's adjustment unit rounds the adjustments shown with a remake" with scenarios {
  sheet = """
    point,stage,basis,S,M,L
    Chest,unwashed,flat,-23/32,-23/32,-23/32
    Chest,washed,flat,,18,

    """
  expected = """
    Tee: REMAKE

    Chest (flat): remake, as it shrinks more than it may
      Size  Sample  Stage     Measured  Target  Tolerance  Off by
      S     1       unwashed  18 9/32   19      +1/2 -1/2  -23/32  OUT
      M     1       unwashed  19 9/32   20      +1/2 -1/2  -23/32  OUT
      L     1       unwashed  20 9/32   21      +1/2 -1/2  -23/32  OUT
      M     1       washed    18        19 1/2  +1/2 -1/2  -1 1/2  OUT
      Other faults:
        M sample 1 shrank from 19 9/32 to 18: 6.65%, where the limit is 4.00%
      Likely causes:
        pattern error: every size is off by -23/32
        shrinkage: M sample 1
      Adjustments:
        Size  Pattern, flat  Pattern, full
        S     +3/4           +1 1/2
        M     +3/4           +1 1/2
        L     +3/4           +1 1/2

    """
  expect_report(marked_tee, sheet, 1, expected)
}

test "a chart grid's adjustment unit of 0 is refused by name" with scenarios {
  expect_refusal(
    "adjustment_unit,0\n" + polo,
    "",
    "chart.csv: line 1 (adjustment_unit), cell 2: '0' must come to above 0 and at most 10,000 inches",
  )
}

// The settings that the next charts begin with.
const tee = """
  style,Tee
  sizes,S,M,L
  base_size,M
  sewing_variation,1/8
  step_tolerance,3/8

  """

test "fabric that's past the chest's limit doesn't alter a waist that has none" with scenarios {
  chart = """
    max_adjustment,1
    point,stage,basis,plus,minus,S,M,L,max_shrinkage_percent
    Chest,washed,flat,1/2,1/2,19,20,21,4
    Waist,washed,flat,1/2,1/2,9,10,11,

    """
  sheet = """
    point,stage,basis,M #1,M #2
    Chest,unwashed,flat,20 1/2,20 1/2
    Chest,washed,flat,18 3/4,18 3/4
    Waist,unwashed,flat,10 1/4,10 1/4
    Waist,washed,flat,9 3/8,9 3/8

    """
  expected = """
    Tee: REMAKE
    Not sampled: S, L

    Chest (flat): remake, as it shrinks more than it may
      Size  Sample  Stage     Measured  Target  Tolerance  Off by
      M     1       unwashed  20 1/2    none
      M     2       unwashed  20 1/2    none
      M     1       washed    18 3/4    20      +1/2 -1/2  -1 1/4  OUT
      M     2       washed    18 3/4    20      +1/2 -1/2  -1 1/4  OUT
      Other faults:
        M sample 1 shrank from 20 1/2 to 18 3/4: 8.54%, where the limit is 4.00%
        M sample 2 shrank from 20 1/2 to 18 3/4: 8.54%, where the limit is 4.00%
      Likely causes:
        shrinkage: M sample 1, M sample 2

    Waist (flat): remake, as the samples don't show that the pattern accounts for every fault
      Size  Sample  Stage     Measured  Target  Tolerance  Off by
      M     1       unwashed  10 1/4    none
      M     2       unwashed  10 1/4    none
      M     1       washed    9 3/8     10      +1/2 -1/2  -5/8    OUT
      M     2       washed    9 3/8     10      +1/2 -1/2  -5/8    OUT
      Likely causes:
        shrinkage: M sample 1, M sample 2

    """
  expect_report(tee + chart, sheet, 1, expected)
}

test "a point with no limit goes by the good fabric, and one with a limit by that alone"
    with scenarios {
  chart = """
    max_adjustment,1
    point,stage,basis,plus,minus,S,M,L,max_shrinkage_percent
    Chest,washed,flat,1/2,1/2,19,20,21,4
    Waist,washed,flat,1/2,1/2,9,10,11,
    Length,washed,straight,1/2,1/2,24,25,26,5

    """
  sheet = """
    point,stage,basis,M #1,M #2,M #3,M #4,M #5
    Chest,unwashed,flat,20 1/2,20 1/2,20 1/2,20 1/2,20 1/2
    Chest,washed,flat,20,20,18 3/4,18 3/4,18 3/4
    Waist,unwashed,flat,9 1/2,9 1/2,9 1/2,9 1/2,9 1/2
    Waist,washed,flat,9 1/4,9 1/4,8 11/16,8 11/16,8 11/16
    Length,unwashed,straight,25,25,25,25,25
    Length,washed,straight,24 3/4,24 3/4,24 1/4,24 1/4,24 1/4

    """
  expected = """
    Tee: REMAKE
    Not sampled: S, L

    Chest (flat): remake, as it shrinks more than it may
      Size  Sample  Stage     Measured  Target  Tolerance  Off by
      M     1       unwashed  20 1/2    none
      M     2       unwashed  20 1/2    none
      M     3       unwashed  20 1/2    none
      M     4       unwashed  20 1/2    none
      M     5       unwashed  20 1/2    none
      M     1       washed    20        20      +1/2 -1/2  0
      M     2       washed    20        20      +1/2 -1/2  0
      M     3       washed    18 3/4    20      +1/2 -1/2  -1 1/4  OUT
      M     4       washed    18 3/4    20      +1/2 -1/2  -1 1/4  OUT
      M     5       washed    18 3/4    20      +1/2 -1/2  -1 1/4  OUT
      Other faults:
        M sample 3 shrank from 20 1/2 to 18 3/4: 8.54%, where the limit is 4.00%
        M sample 4 shrank from 20 1/2 to 18 3/4: 8.54%, where the limit is 4.00%
        M sample 5 shrank from 20 1/2 to 18 3/4: 8.54%, where the limit is 4.00%
      Likely causes:
        shrinkage: M sample 3, M sample 4, M sample 5

    Waist (flat): remake, as the samples don't show that the pattern accounts for every fault
      Size  Sample  Stage     Measured  Target  Tolerance  Off by
      M     1       unwashed  9 1/2     none
      M     2       unwashed  9 1/2     none
      M     3       unwashed  9 1/2     none
      M     4       unwashed  9 1/2     none
      M     5       unwashed  9 1/2     none
      M     1       washed    9 1/4     10      +1/2 -1/2  -3/4     OUT
      M     2       washed    9 1/4     10      +1/2 -1/2  -3/4     OUT
      M     3       washed    8 11/16   10      +1/2 -1/2  -1 5/16  OUT
      M     4       washed    8 11/16   10      +1/2 -1/2  -1 5/16  OUT
      M     5       washed    8 11/16   10      +1/2 -1/2  -1 5/16  OUT
      Likely causes:
        pattern error: the base size M is off by -3/4, and the other sizes are graded from it
        shrinkage: M sample 3, M sample 4, M sample 5
      Adjustments:
        Size  Pattern, flat  Pattern, full  Left after washing, flat
        S     +57/74         +1 20/37       +3/4
        M     +57/74         +1 20/37       +3/4
        L     +57/74         +1 20/37       +3/4

    Length (straight): correct, as adjusting the pattern would clear every fault
      Size  Sample  Stage     Measured  Target  Tolerance  Off by
      M     1       unwashed  25        none
      M     2       unwashed  25        none
      M     3       unwashed  25        none
      M     4       unwashed  25        none
      M     5       unwashed  25        none
      M     1       washed    24 3/4    25      +1/2 -1/2  -1/4
      M     2       washed    24 3/4    25      +1/2 -1/2  -1/4
      M     3       washed    24 1/4    25      +1/2 -1/2  -3/4    OUT
      M     4       washed    24 1/4    25      +1/2 -1/2  -3/4    OUT
      M     5       washed    24 1/4    25      +1/2 -1/2  -3/4    OUT
      Likely causes:
        pattern error: the base size M is off by -3/4, and the other sizes are graded from it
      Adjustments:
        Size  Pattern  Left after washing, straight
        S     +75/97   +3/4
        M     +75/97   +3/4
        L     +75/97   +3/4

    """
  expect_report(tee + chart, sheet, 1, expected)
}

test "a target with its difference beside it is refused, and quoted" with scenarios {
  chart = """
    max_adjustment,1
    point,stage,basis,plus,minus,S,M,L
    Chest,unwashed,flat,1/2,1/4,19,20,21

    """
  expect_refusal(
    tee + chart,
    "point,stage,basis,M\nChest,unwashed,flat,20 -1/2\n",
    "sheet.csv: line 2 (Chest), under M: '20 -1/2' must be inches, such as 20, 20 1/2, 3/8 or "
      + "20.25, that can be kept exactly",
  )
}

test "a label that's written two ways is one garment, and is held to the shrinkage limit"
    with scenarios {
  chart = """
    max_adjustment,1
    point,stage,basis,plus,minus,S,M,L,max_shrinkage_percent
    Chest,unwashed,flat,1/2,1/2,19 1/2,20 1/2,21 1/2,4
    Chest,washed,flat,1/2,1/2,19,20,21

    """
  sheet = """
    size,sample,point,stage,basis,inches
    M,1,Chest,unwashed,flat,20 1/2
    M,2,Chest,unwashed,flat,21
    M,03,Chest,unwashed,flat,20 3/4
    M,1,Chest,washed,flat,20
    M,২,Chest,washed,flat,19 1/2
    M,3,Chest,washed,flat,19 3/4

    """
  expected = """
    Tee: REMAKE
    Not sampled: S, L

    Chest (flat): remake, as it shrinks more than it may
      Size  Sample  Stage     Measured  Target  Tolerance  Off by
      M     1       unwashed  20 1/2    20 1/2  +1/2 -1/2  0
      M     2       unwashed  21        20 1/2  +1/2 -1/2  +1/2
      M     03      unwashed  20 3/4    20 1/2  +1/2 -1/2  +1/4
      M     1       washed    20        20      +1/2 -1/2  0
      M     2       washed    19 1/2    20      +1/2 -1/2  -1/2
      M     03      washed    19 3/4    20      +1/2 -1/2  -1/4
      Other faults:
        M sample 2 shrank from 21 to 19 1/2: 7.15%, where the limit is 4.00%
        M sample 03 shrank from 20 3/4 to 19 3/4: 4.82%, where the limit is 4.00%
      Likely causes:
        shrinkage: M sample 2, M sample 03

    """
  expect_report(tee + chart, sheet, 1, expected)
}

test "with only washed targets, bad sewing isn't blamed on shrinkage" with scenarios {
  chart = """
    max_adjustment,1
    point,stage,basis,plus,minus,S,M,L,max_shrinkage_percent
    Chest,washed,flat,1/2,1/2,19,20,21,8

    """
  sheet = """
    point,stage,basis,M #1,M #2,M #3,M #4,M #5
    Chest,unwashed,flat,20 1/2,20 1/2,19,21 3/4,20 1/2
    Chest,washed,flat,20,20,19,21,19 1/4

    """
  expected = """
    Tee: REMAKE
    Not sampled: S, L

    Chest (flat): remake, as the samples don't show that the pattern accounts for every fault
      Size  Sample  Stage     Measured  Target  Tolerance  Off by
      M     1       unwashed  20 1/2    none
      M     2       unwashed  20 1/2    none
      M     3       unwashed  19        none
      M     4       unwashed  21 3/4    none
      M     5       unwashed  20 1/2    none
      M     1       washed    20        20      +1/2 -1/2  0
      M     2       washed    20        20      +1/2 -1/2  0
      M     3       washed    19        20      +1/2 -1/2  -1      OUT
      M     4       washed    21        20      +1/2 -1/2  +1      OUT
      M     5       washed    19 1/4    20      +1/2 -1/2  -3/4    OUT
      Likely causes:
        uneven sewing: M sample 3, M sample 4
        shrinkage: M sample 5

    """
  expect_report(tee + chart, sheet, 1, expected)
}

test "with targets at both stages, bad sewing isn't blamed on shrinkage" with scenarios {
  chart = """
    max_adjustment,1
    point,stage,basis,plus,minus,S,M,L,max_shrinkage_percent
    Chest,unwashed,flat,1/2,1/2,19 1/2,20 1/2,21 1/2,4
    Chest,washed,flat,1/4,1/4,19,20,21

    """
  sheet = """
    point,stage,basis,M #1,M #2,M #3
    Chest,unwashed,flat,20 1/2,20 1/2,20
    Chest,washed,flat,20,20,19 11/16

    """
  expected = """
    Tee: REMAKE
    Not sampled: S, L

    Chest (flat): remake, as the samples don't show that the pattern accounts for every fault
      Size  Sample  Stage     Measured  Target  Tolerance  Off by
      M     1       unwashed  20 1/2    20 1/2  +1/2 -1/2  0
      M     2       unwashed  20 1/2    20 1/2  +1/2 -1/2  0
      M     3       unwashed  20        20 1/2  +1/2 -1/2  -1/2
      M     1       washed    20        20      +1/4 -1/4  0
      M     2       washed    20        20      +1/4 -1/4  0
      M     3       washed    19 11/16  20      +1/4 -1/4  -5/16   OUT
      Likely causes:
        uneven sewing: M sample 3

    """
  expect_report(tee + chart, sheet, 1, expected)
}

test "if the nearest amounts wouldn't do, they're rounded up" with scenarios {
  chart = """
    max_adjustment,1
    adjustment_unit,1/8
    point,stage,basis,plus,minus,S,M,L
    Chest,unwashed,flat,1/2,0,19,20,21

    """
  sheet = """
    point,stage,basis,S,M,L
    Chest,unwashed,flat,-11/16,-11/16,-11/16

    """
  expected = """
    Tee: CORRECT

    Chest (flat): correct, as adjusting the pattern would clear every fault
      Size  Sample  Stage     Measured  Target  Tolerance  Off by
      S     1       unwashed  18 5/16   19      +1/2 -0    -11/16  OUT
      M     1       unwashed  19 5/16   20      +1/2 -0    -11/16  OUT
      L     1       unwashed  20 5/16   21      +1/2 -0    -11/16  OUT
      Likely causes:
        pattern error: every size is off by -11/16
      Adjustments:
        Size  Pattern, flat  Pattern, full
        S     +3/4           +1 1/2
        M     +3/4           +1 1/2
        L     +3/4           +1 1/2

    """
  expect_report(tee + chart, sheet, 1, expected)
}

test "if rounding up wouldn't do either, or is over the limit, they're rounded down"
    with scenarios {
  chart = """
    max_adjustment,15/16
    adjustment_unit,1/4
    point,stage,basis,plus,minus,S,M,L
    Chest,unwashed,flat,0,1/2,19,20,21
    Waist,unwashed,flat,1/2,1/2,17,18,19

    """
  sheet = """
    point,stage,basis,S,M,L
    Chest,unwashed,flat,+9/16,+9/16,+9/16
    Waist,unwashed,flat,-29/32,-29/32,-29/32

    """
  expected = """
    Tee: CORRECT

    Chest (flat): correct, as adjusting the pattern would clear every fault
      Size  Sample  Stage     Measured  Target  Tolerance  Off by
      S     1       unwashed  19 9/16   19      +0 -1/2    +9/16   OUT
      M     1       unwashed  20 9/16   20      +0 -1/2    +9/16   OUT
      L     1       unwashed  21 9/16   21      +0 -1/2    +9/16   OUT
      Likely causes:
        pattern error: every size is off by +9/16
      Adjustments:
        Size  Pattern, flat  Pattern, full
        S     -3/4           -1 1/2
        M     -3/4           -1 1/2
        L     -3/4           -1 1/2

    Waist (flat): correct, as adjusting the pattern would clear every fault
      Size  Sample  Stage     Measured  Target  Tolerance  Off by
      S     1       unwashed  16 3/32   17      +1/2 -1/2  -29/32  OUT
      M     1       unwashed  17 3/32   18      +1/2 -1/2  -29/32  OUT
      L     1       unwashed  18 3/32   19      +1/2 -1/2  -29/32  OUT
      Likely causes:
        pattern error: every size is off by -29/32
      Adjustments:
        Size  Pattern, flat  Pattern, full
        S     +3/4           +1 1/2
        M     +3/4           +1 1/2
        L     +3/4           +1 1/2

    """
  expect_report(tee + chart, sheet, 1, expected)
}
