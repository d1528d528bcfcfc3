// Whole jobs that show how grids are read, word for word.
import server/scenarios { CommandResult }
import ./command { expect_refusal, expect_report, run_job, tee_settings }

const polo = """
  style,Polo
  sizes,S,M,L
  base_size,M
  sewing_variation,1/8
  step_tolerance,3/8
  max_adjustment,1
  point,stage,basis,plus,minus,S,M,L,max_shrinkage_percent
  Chest,unwashed,flat,1/2,1/4,19 1/2,20 1/2,22,4
  Sleeve,unwashed,straight,1/4,1/4,8 3/4,9,9 1/4,
  Chest,washed,flat,1/2,-1/4,19,20,21 1/2,

  """

const jeans = """
  style,Jeans
  sizes,30/32,32/32
  base_size,32/32
  sewing_variation,1/8
  step_tolerance,3/8
  max_adjustment,1
  min_samples,2
  point,stage,basis,plus,minus,30/32,32/32,max_shrinkage_percent
  "Waist, relaxed",washed,full,1/2,1/2,31,33,
  Inseam,unwashed,straight,1/2,1/4,33,33,4
  Fly,unwashed,straight,1/8,1/8,6,6 1/4,

  """

test "a chart grid goes with a sheet grid" with scenarios {
  sheet = """
    point,stage,basis,S,M,L
    Chest,unwashed,flat,19,20,21 1/2
    Chest,washed,full,,39,
    Sleeve,unwashed,straight,8 3/4,9 1/8,9 1/4

    """
  expected = """
    Polo: CORRECT

    Chest (flat): correct, as adjusting the pattern would clear every fault
      Size  Sample  Stage     Measured  Target  Tolerance  Off by
      S     1       unwashed  19        19 1/2  +1/2 -1/4  -1/2    OUT
      M     1       unwashed  20        20 1/2  +1/2 -1/4  -1/2    OUT
      L     1       unwashed  21 1/2    22      +1/2 -1/4  -1/2    OUT
      M     1       washed    19 1/2    20      +1/2 -1/4  -1/2    OUT
      Likely causes:
        pattern error: every size is off by -1/2
      Adjustments:
        Size  Pattern, flat  Pattern, full
        S     +1/2           +1
        M     +1/2           +1
        L     +1/2           +1

    Sleeve (straight): approve, as it meets the chart
      Size  Sample  Stage     Measured  Target  Tolerance  Off by
      S     1       unwashed  8 3/4     8 3/4   +1/4 -1/4  0
      M     1       unwashed  9 1/8     9       +1/4 -1/4  +1/8
      L     1       unwashed  9 1/4     9 1/4   +1/4 -1/4  0

    """
  expect_report(polo, sheet, 1, expected)
}

test "a JSON chart goes with a grid of differences" with scenarios {
  chart = """
    \{"style": "Polo", "sizes": ["S", "M", "L"], "base_size": "M",
     "criteria": \{"sewing_variation": "1/8", "step_tolerance": "3/8", "max_adjustment": "1"},
     "points": [\{"name": "Chest", "basis": "flat",
     "unwashed": \{"base": "20 1/2", "increases": ["1", "1 1/2"], "plus": "1/2", "minus": "1/4"},
     "washed": \{"base": "20", "increases": ["1", "1 1/2"], "plus": "1/2", "minus": "1/4"},
     "max_shrinkage_percent": 4},
     \{"name": "Sleeve", "basis": "straight",
     "unwashed": \{"base": "9", "increases": ["1/4"], "plus": "1/4", "minus": "1/4"}}]}
    """
  sheet = """
    Point,Stage,Basis,S,M #B,M #A,L #1,Note
    chest,Unwashed,Full,-1/2,+1/4,OK,,round the body
    chest,Washed,Flat,,-1/8,0,,
    Sleeve,Unwashed,Straight,ok,"+1/4""\",9

    """
  expected = """
    Polo: APPROVE
    Not sampled: L

    Chest (flat): approve, as it meets the chart
      Size  Sample  Stage     Measured  Target  Tolerance  Off by
      S     1       unwashed  19 1/4    19 1/2  +1/2 -1/4  -1/4
      M     B       unwashed  20 5/8    20 1/2  +1/2 -1/4  +1/8
      M     A       unwashed  20 1/2    20 1/2  +1/2 -1/4  0
      M     B       washed    19 7/8    20      +1/2 -1/4  -1/8
      M     A       washed    20        20      +1/2 -1/4  0

    Sleeve (straight): approve, as it meets the chart
      Size  Sample  Stage     Measured  Target  Tolerance  Off by
      S     1       unwashed  8 3/4     8 3/4   +1/4 -1/4  0
      M     B       unwashed  9 1/4     9       +1/4 -1/4  +1/4
      M     A       unwashed  9         9       +1/4 -1/4  0

    """
  run_job(chart, sheet, "chart.json sheet.csv", CommandResult { exit_code: 0, stdout: expected })
}

test "a chart as a spreadsheet saves it goes with a row for each reading" with scenarios {
  chart = """
    Sizes,S,M,L,,,,,,,
    Style,Polo,,,,,,,,,
    Max_Adjustment,"1""\",,,,,,,,,
    Base_Size,m,,,,,,,,,
    Sewing_Variation,1/8,,,,,,,,,
    Step_Tolerance,3/8,,,,,,,,,
    ,,,,,,,,,,
    Point,Note,L,M,S,Stage,Basis,Minus,Plus,Step_Tolerance,Max_Shrinkage_Percent
    Waist,"at the seam, relaxed","41""\","39""\","37""\",Unwashed,Full,-1/2,+1,,
    Cuff,,6 1/4, 6 ,5 3/4,Unwashed,Flat,-1/4,+1/4,1/2,
    waist,,40,38,36,Washed,Full,-1/2,+1,,5

    """
  sheet = """
    size,sample,point,stage,basis,inches
    S,1,Cuff,unwashed,flat,6
    M,1,Cuff,unwashed,flat,5 7/8
    L,1,Cuff,unwashed,flat,6 1/4
    S,1,Waist,unwashed,flat,18 1/2
    M,1,Waist,unwashed,flat,19 1/2
    L,1,Waist,unwashed,flat,20 1/2
    M,1,Waist,washed,flat,18

    """
  expected = """
    Polo: REMAKE

    Waist (full): remake, as it shrinks more than it may
      Size  Sample  Stage     Measured  Target  Tolerance  Off by
      S     1       unwashed  37        37      +1 -1/2    0
      M     1       unwashed  39        39      +1 -1/2    0
      L     1       unwashed  41        41      +1 -1/2    0
      M     1       washed    36        38      +1 -1/2    -2      OUT
      Other faults:
        M sample 1 shrank from 39 to 36: 7.70%, where the limit is 5.00%
      Likely causes:
        shrinkage: M sample 1

    Cuff (flat): remake, as a larger size measures smaller
      Size  Sample  Stage     Measured  Target  Tolerance  Off by
      S     1       unwashed  6         5 3/4   +1/4 -1/4  +1/4
      M     1       unwashed  5 7/8     6       +1/4 -1/4  -1/8
      L     1       unwashed  6 1/4     6 1/4   +1/4 -1/4  0
      Other faults:
        reversed from S sample 1 to M sample 1, unwashed: -1/8, where it should grow
      Likely causes:
        uneven sewing: S sample 1

    """
  expect_report("\u{feff}" + chart.replace("\n", "\r\n"), sheet, 1, expected)
}

test "a difference with no target is refused" with scenarios {
  sheet = """
    point,stage,basis,M #1,M #2
    Chest,unwashed,flat,ok,ok
    Chest,washed,flat,ok,ok
    Sleeve,unwashed,straight,ok,ok
    Sleeve,washed,straight,8 7/8,-1/8

    """
  message = "sheet.csv: line 5 (Sleeve), under M #2: '-1/8' needs a target, and the chart has none "
    + "for this point at this stage"
  expect_refusal(polo, sheet, message)
}

test "an empty cell isn't on target" with scenarios {
  sheet = """
    point,stage,basis,S,M,L
    Chest,unwashed,flat,ok,ok,ok
    Chest,washed,flat,ok,ok,ok
    Sleeve,unwashed,straight,ok,,ok

    """
  expect_refusal(polo, sheet, "sheet.csv: M sample 1 has no unwashed Sleeve")
}

test "a misspelled heading is refused" with scenarios {
  sheet = """
    point,stage,basis,M
    Chest,unwashed,flat,ok
    Chest,washed,flat,ok
    Sleeve,unwashed,straight,ok

    """
  message = "chart.csv: line 7 (point), cell 9: 'max_shrink_pct' isn't a known heading, or one of "
    + "the chart's sizes"
  expect_refusal(polo.replace("max_shrinkage_percent", "max_shrink_pct"), sheet, message)
}

test "the form has every row that the chart calls for" with scenarios {
  expected = """
    point,stage,basis,30/32 #1,30/32 #2,32/32 #1,32/32 #2
    "Waist, relaxed",unwashed,full,,,,
    "Waist, relaxed",washed,full,,,,
    Inseam,unwashed,straight,,,,
    Inseam,washed,straight,,,,
    Fly,unwashed,straight,,,,

    """
  run_job(jeans, "", "chart.csv --form 2", CommandResult { exit_code: 0, stdout: expected })
}

test "a form's empty columns are no samples" with scenarios {
  sheet = """
    point,stage,basis,30/32 #1,30/32 #2,32/32 #1,32/32 #2
    "Waist, relaxed",unwashed,full,,,34,34
    "Waist, relaxed",washed,full,,,ok,+1/8
    Inseam,unwashed,straight,,,-1/2,-1/2
    Inseam,washed,straight,,,31 1/2,
    Fly,unwashed,straight,,,0,-1/8

    """
  expected = """
    Jeans: CORRECT
    Not sampled: 30/32

    Waist, relaxed (full): approve, as it meets the chart
      Size   Sample  Stage     Measured  Target  Tolerance  Off by
      32/32  1       unwashed  34        none
      32/32  2       unwashed  34        none
      32/32  1       washed    33        33      +1/2 -1/2  0
      32/32  2       washed    33 1/8    33      +1/2 -1/2  +1/8

    Inseam (straight): correct, as adjusting the pattern would clear every fault
      Size   Sample  Stage     Measured  Target  Tolerance  Off by
      32/32  1       unwashed  32 1/2    33      +1/2 -1/4  -1/2    OUT
      32/32  2       unwashed  32 1/2    33      +1/2 -1/4  -1/2    OUT
      32/32  1       washed    31 1/2    none
      Likely causes:
        pattern error: the base size 32/32 is off by -1/2, and the other sizes are graded from it
      Adjustments:
        Size   Pattern
        30/32  +1/2
        32/32  +1/2

    Fly (straight): approve, as it meets the chart
      Size   Sample  Stage     Measured  Target  Tolerance  Off by
      32/32  1       unwashed  6 1/4     6 1/4   +1/8 -1/8  0
      32/32  2       unwashed  6 1/8     6 1/4   +1/8 -1/8  -1/8

    """
  expect_report(jeans, sheet, 1, expected)
}

test "a chart grid's adjustment unit of 0 is refused by name" with scenarios {
  expect_refusal(
    "adjustment_unit,0\n" + polo,
    "",
    "chart.csv: line 1 (adjustment_unit), cell 2: '0' must come to above 0 and at most 10,000 inches",
  )
}

test "a target with its difference beside it is refused, and quoted" with scenarios {
  chart = """
    max_adjustment,1
    point,stage,basis,plus,minus,S,M,L
    Chest,unwashed,flat,1/2,1/4,19,20,21

    """
  expect_refusal(
    tee_settings + chart,
    "point,stage,basis,M\nChest,unwashed,flat,20 -1/2\n",
    "sheet.csv: line 2 (Chest), under M: '20 -1/2' must be inches, such as 20, 20 1/2, 3/8 or "
      + "20.25, that can be kept exactly",
  )
}
