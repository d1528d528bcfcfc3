// How cuts are rounded to a chart's `adjustment_unit`.
import server/scenarios
import ./chart { Chart, ChartSpec, PointSpec }
import ./command { expect_report, tee_settings }
import ./fixtures {
  after_wash, chart_spec, chest, chest_within, inch, measured, readings, report_on, report_on_rows,
  stage_spec, tee, washed_chest,
}
import ./form { form }
import ./length { Extent, Margin }

fn marked_tee(points: [PointSpec], unit: Str = "1/8") -> ChartSpec {
  var written = tee(points, max_adjustment: "1 1/2")
  written.criteria.adjustment_unit = Extent(inch(unit))
  written
}

test "what's left after washing is exactly what the rounded cut leaves" {
  in_eighths = """
    Tee: CORRECT
    Not sampled: S, L, XL

    Chest (flat): correct, as adjusting the pattern would clear every fault
      Size  Sample  Stage     Measured  Target  Tolerance  Off by
      M     1       unwashed  20 1/2    none
      M     2       unwashed  20 1/2    none
      M     1       washed    19 1/4    20      +1/2 -1/2  -3/4    OUT
      M     2       washed    19 1/4    20      +1/2 -1/2  -3/4    OUT
      Likely causes:
        pattern error: the base size M is off by -3/4, and the other sizes are graded from it
      Adjustments:
        Size  Pattern, flat  Pattern, full  Left after washing, flat
        S     +3/4           +1 1/2         +231/328
        M     +3/4           +1 1/2         +231/328
        L     +3/4           +1 1/2         +231/328
        XL    +3/4           +1 1/2         +231/328

    """
  point = after_wash("20", "1")
  rows = measured(point, "M 20 1/2, M 20 1/2", "M 19 1/4, M 19 1/4")
  expect report_on_rows(marked_tee([point]), rows) == in_eighths
  expect report_on_rows(marked_tee([point], "1/16"), rows) == in_eighths.replace(
    "+3/4           +1 1/2         +231/328",
    "+13/16         +1 5/8         +1001/1312",
  )
}

test "a tie goes to the smaller change" {
  expected = """
    Tee: CORRECT

    Chest (flat): correct, as adjusting the pattern would clear every fault
      Size  Sample  Stage     Measured  Target  Tolerance  Off by
      S     1       unwashed  18 5/16   19      +1/2 -1/2  -11/16  OUT
      M     1       unwashed  19 5/16   20      +1/2 -1/2  -11/16  OUT
      L     1       unwashed  20 5/16   21      +1/2 -1/2  -11/16  OUT
      Likely causes:
        pattern error: every size is off by -11/16
      Adjustments:
        Size  Pattern, flat  Pattern, full
        S     +5/8           +1 1/4
        M     +5/8           +1 1/4
        L     +5/8           +1 1/4

    Body length (straight): correct, as adjusting the pattern would clear every fault
      Size  Sample  Stage     Measured  Target  Tolerance  Off by
      S     1       unwashed  28 1/16   27 1/4  +1/2 -1/2  +13/16  OUT
      M     1       unwashed  28 13/16  28      +1/2 -1/2  +13/16  OUT
      L     1       unwashed  29 9/16   28 3/4  +1/2 -1/2  +13/16  OUT
      Likely causes:
        pattern error: every size is off by +13/16
      Adjustments:
        Size  Pattern
        S     -3/4
        M     -3/4
        L     -3/4

    """
  width = chest_within("1/2")
  length = PointSpec {
    name: "Body length",
    basis: :straight,
    unwashed: stage_spec("28", "3/4", "1/2", "1/2"),
  }

  rows = measured(width, "S 18 5/16, M 19 5/16, L 20 5/16")
    + measured(length, "S 28 1/16, M 28 13/16, L 29 9/16")
  expect report_on_rows(ChartSpec { ..marked_tee([width, length]), sizes: ["S", "M", "L"] }, rows)
    == expected
}

test "a full width is rounded on its flat figure" {
  expected = """
    Tee: CORRECT

    Waist (full): correct, as adjusting the pattern would clear every fault
      Size  Sample  Stage     Measured  Target  Tolerance  Off by
      S     1       unwashed  31 3/16   30      +1 -1      +1 3/16  OUT
      M     1       unwashed  33 3/16   32      +1 -1      +1 3/16  OUT
      L     1       unwashed  35 3/16   34      +1 -1      +1 3/16  OUT
      Likely causes:
        pattern error: every size is off by +1 3/16
      Adjustments:
        Size  Pattern, flat  Pattern, full
        S     -5/8           -1 1/4
        M     -5/8           -1 1/4
        L     -5/8           -1 1/4

    """
  waist = PointSpec { name: "Waist", basis: :full, unwashed: stage_spec("32", "2", "1", "1") }
  var written = ChartSpec { ..marked_tee([waist]), sizes: ["S", "M", "L"] }
  written.criteria.max_adjustment = Margin(inch("2"))
  expect report_on(written, "S 31 3/16, M 33 3/16, L 35 3/16") == expected
}

test "each size is rounded by itself, and one that comes to 0 gets no row" {
  expected = """
    Tee: CORRECT

    Chest (flat): correct, as adjusting the pattern would clear every fault
      Size  Sample  Stage     Measured  Target  Tolerance  Off by
      S     1       unwashed  18 7/8    19      +1/2 -1/2  -1/8
      M     1       unwashed  20 1/16   20      +1/2 -1/2  +1/16
      L     1       unwashed  21 1/4    21      +1/2 -1/2  +1/4
      XL    1       unwashed  22 7/16   22      +1/2 -1/2  +7/16
      XXL   1       unwashed  23 5/8    23      +1/2 -1/2  +5/8    OUT
      Likely causes:
        pattern error: every increase is off by +3/16
      Adjustments:
        Size  Pattern, flat  Pattern, full
        S     +1/8           +1/4
        L     -1/8           -1/4
        XL    -3/8           -3/4
        XXL   -1/2           -1

    """
  var written = ChartSpec {
    ..marked_tee([chest_within("1/2")]),
    sizes: ["S", "M", "L", "XL", "XXL"],
  }

  written.criteria.sewing_variation = Margin(inch("1/16"))
  rows = readings(:unwashed, "S 18 7/8, M 20 1/16, L 21 1/4, XL 22 7/16, XXL 23 5/8")
  expect report_on_rows(written, rows) == expected
}

test "if every size comes to 0, a line says so" {
  expected = """
    Tee: APPROVE

    Cuff (flat): approve, as it meets the chart
      Size  Sample  Stage     Measured  Target  Tolerance  Off by
      S     1       unwashed  3 13/16   3 3/4   +1/4 -1/4  +1/16
      M     1       unwashed  4 1/16    4       +1/4 -1/4  +1/16
      L     1       unwashed  4 5/16    4 1/4   +1/4 -1/4  +1/16
      Likely causes:
        pattern error: every size is off by +1/16
      Advised adjustments:
        none, as they'd be too small to mark

    """
  cuff = PointSpec { name: "Cuff", basis: :flat, unwashed: stage_spec("4", "1/4", "1/4", "1/4") }
  var written = ChartSpec { ..marked_tee([cuff]), sizes: ["S", "M", "L"] }
  written.criteria.sewing_variation = Margin(inch("1/32"))
  expect report_on(written, "S 3 13/16, M 4 1/16, L 4 5/16") == expected
}

// Two samples of M measure `length`, where the target is 20.
fn limited_to(most: Str, tolerance: Str, length: Str) -> Text {
  var written = marked_tee([chest_within(tolerance)])
  written.criteria.max_adjustment = Margin(inch(most))
  report_on(written, "M {length}, M {length}")
}

test "a cut that's rounded past the largest adjustment allowed isn't offered" {
  expect limited_to("23/32", "1/2", "19 9/32").ends_with("XL    +5/8           +1 1/4\n")
  expect limited_to("23/32", "1/16", "19 9/32")
    .contains("remake, as the pattern needs more than the largest adjustment allowed")
  expect limited_to("23/32", "1", "19 9/32")
    .ends_with("none, as they'd be more than the largest adjustment allowed\n")
}

test "a cut that's rounded to within the largest adjustment allowed is offered" {
  (tolerance, verdict) = each(("1/2", "CORRECT"), ("1", "APPROVE"))
  text = limited_to("3/4", tolerance, "19 7/32")
  expect text.starts_with("Tee: {verdict}\n") and text.ends_with("XL    +3/4           +1 1/2\n")
}

test "if the exact cut is over the largest adjustment allowed, no other rounding is tried" {
  text = limited_to("11/16", "1/2", "19 9/32")
  expect text.starts_with("Tee: REMAKE\n") and text.ends_with("XL    +3/4           +1 1/2\n")
}

test "if rounding up and rounding down would both do, the cuts are rounded up" {
  // The nearest are +1/2 and +3/4, which would leave the step 3/16 too large.
  var written = ChartSpec { ..marked_tee([chest_within("1/2")], "1/4"), sizes: ["M", "L"] }
  written.criteria.step_tolerance = Margin(inch("1/8"))
  text = report_on(written, "M 19 13/32, M 19 13/32, L 20 11/32, L 20 11/32")
  expect text.starts_with("Tee: CORRECT\n")
  expect text.ends_with("M     +3/4           +1 1/2\n    L     +3/4           +1 1/2\n")
}

const too_coarse =
  "remake, as the nearest adjustments that can be marked wouldn't clear every fault\n"

test "a fault that rounding would leave means a remake, and no sample is blamed for it" {
  expected = """
      Likely causes:
        pattern error: every size is off by -11/16
      Adjustments:
        Size  Pattern, flat  Pattern, full
        S     +5/8           +1 1/4
        M     +5/8           +1 1/4
        L     +5/8           +1 1/4
        XL    +5/8           +1 1/4

    """
  rows = readings(:unwashed, "S 18 5/16, M 19 5/16, L 20 5/16")
  text = report_on_rows(marked_tee([chest_within("1/32")]), rows)
  expect text.contains(too_coarse) and text.ends_with(expected)

  // These would end just on their limit.
  expect report_on_rows(marked_tee([chest_within("1/16")]), rows).starts_with("Tee: CORRECT\n")
}

test "a fault that's too small to mark means a remake" {
  text = report_on(marked_tee([chest_within("1/32")]), "M 20 1/16, M 20 1/16")
  expect text.contains(too_coarse)
  expect text.ends_with("from it\n  Adjustments:\n    none, as they'd be too small to mark\n")
}

test "a step that rounding would leave wrong means a remake" {
  var written = marked_tee([chest_within("1/2")], "1/2")
  written.criteria.step_tolerance = Margin(inch("1/8"))
  rows = readings(:unwashed, "S 18 11/16, M 20, L 21 5/16, XL 22 5/8")
  expect report_on_rows(written, rows).contains(too_coarse)
}

test "a remake for one bad sample blames no other for what rounding would leave" {
  rows = readings(:unwashed, "S 18 5/16, M 19 5/16, L 20 5/16, XL 22")
  text = report_on_rows(marked_tee([chest_within("1/32")]), rows)
  expect text.contains("remake, as the samples don't show that the pattern accounts for every")
  expect text.contains("off by -11/16\n    uneven sewing: XL sample 1\n  Adjustments:")
}

test "a rounded cut that happens to clear every fault is offered" {
  // The exact cut of +23/32 would leave XL 1/32 under its limit.
  rows = readings(:unwashed, "S 18 9/32, M 19 9/32, L 20 9/32, XL 21")
  expect report_on_rows(marked_tee([chest_within("1/4")], "1/32"), rows)
    .starts_with("Tee: REMAKE\n")
  text = report_on_rows(marked_tee([chest_within("1/4")]), rows)
  expect text.starts_with("Tee: CORRECT\n") and text.contains("off by -23/32\n  Adjustments:")
}

test "advice that rounding would make harmful gives the error, and says why there's none" {
  expected = """
      Likely causes:
        pattern error: the base size M is off by +3/16, and the other sizes are graded from it
      Advised adjustments:
        none, as the nearest that can be marked would make the samples fail

    """
  no_less = PointSpec { ..chest(), unwashed: stage_spec("20", "1", "1/2", "0") }
  text = report_on(marked_tee([no_less], "1/4"), "M 20 3/16, M 20 3/16")
  expect text.starts_with("Tee: APPROVE\n") and text.ends_with(expected)
}

test "where exact advice would be harmful, a unit brings none" {
  // The extra is what brings the washed sample to its target.
  rows = readings(:unwashed, "S 19 3/8, M 20 3/8, L 21 3/8") + readings(:washed, "M 19 1/2")
  expect report_on_rows(marked_tee([washed_chest()], each("1/8", "1/4", "1")), rows)
    == report_on_rows(chart_spec([washed_chest()]), rows)
}

test "the largest cut that a sheet can call for is rounded without overflow" {
  (before, after) = each(("9999.9999", "0.0001"), ("0.0001", "9999.9999"))
  stage = stage_spec(each("9999.9997", "1 1/13"), "0")
  point = PointSpec { name: "Chest", basis: :full, washed: stage }
  rows = readings(:unwashed, "M {before}, M {before}") + readings(:washed, "M {after}, M {after}")
  expect report_on_rows(marked_tee([point], each("0.0001", "1/11", "10000")), rows)
    .contains("Adjustments:")
}

test "a unit doesn't change the form" {
  expect form(Chart.new(marked_tee([washed_chest()])), 2)
    == form(Chart.new(chart_spec([washed_chest()])), 2)
}

test "if the nearest amounts wouldn't do, they're rounded up" with scenarios {
  chart = """
    max_adjustment,1
    adjustment_unit,1/8
    point,stage,basis,plus,minus,S,M,L
    Chest,unwashed,flat,1/2,0,19,20,21

    """
  sheet = """
    point,stage,basis,S,M,L
    Chest,unwashed,flat,-11/16,-11/16,-11/16

    """
  expected = """
    Tee: CORRECT

    Chest (flat): correct, as adjusting the pattern would clear every fault
      Size  Sample  Stage     Measured  Target  Tolerance  Off by
      S     1       unwashed  18 5/16   19      +1/2 -0    -11/16  OUT
      M     1       unwashed  19 5/16   20      +1/2 -0    -11/16  OUT
      L     1       unwashed  20 5/16   21      +1/2 -0    -11/16  OUT
      Likely causes:
        pattern error: every size is off by -11/16
      Adjustments:
        Size  Pattern, flat  Pattern, full
        S     +3/4           +1 1/2
        M     +3/4           +1 1/2
        L     +3/4           +1 1/2

    """
  expect_report(tee_settings + chart, sheet, 1, expected)
}

test "if rounding up wouldn't do either, or is over the limit, they're rounded down"
    with scenarios {
  chart = """
    max_adjustment,15/16
    adjustment_unit,1/4
    point,stage,basis,plus,minus,S,M,L
    Chest,unwashed,flat,0,1/2,19,20,21
    Waist,unwashed,flat,1/2,1/2,17,18,19

    """
  sheet = """
    point,stage,basis,S,M,L
    Chest,unwashed,flat,+9/16,+9/16,+9/16
    Waist,unwashed,flat,-29/32,-29/32,-29/32

    """
  expected = """
    Tee: CORRECT

    Chest (flat): correct, as adjusting the pattern would clear every fault
      Size  Sample  Stage     Measured  Target  Tolerance  Off by
      S     1       unwashed  19 9/16   19      +0 -1/2    +9/16   OUT
      M     1       unwashed  20 9/16   20      +0 -1/2    +9/16   OUT
      L     1       unwashed  21 9/16   21      +0 -1/2    +9/16   OUT
      Likely causes:
        pattern error: every size is off by +9/16
      Adjustments:
        Size  Pattern, flat  Pattern, full
        S     -3/4           -1 1/2
        M     -3/4           -1 1/2
        L     -3/4           -1 1/2

    Waist (flat): correct, as adjusting the pattern would clear every fault
      Size  Sample  Stage     Measured  Target  Tolerance  Off by
      S     1       unwashed  16 3/32   17      +1/2 -1/2  -29/32  OUT
      M     1       unwashed  17 3/32   18      +1/2 -1/2  -29/32  OUT
      L     1       unwashed  18 3/32   19      +1/2 -1/2  -29/32  OUT
      Likely causes:
        pattern error: every size is off by -29/32
      Adjustments:
        Size  Pattern, flat  Pattern, full
        S     +3/4           +1 1/2
        M     +3/4           +1 1/2
        L     +3/4           +1 1/2

    """
  expect_report(tee_settings + chart, sheet, 1, expected)
}

const marked_grid = """
  style,Tee
  sizes,S,M,L
  base_size,M
  Adjustment_unit,"1/8\"\"\"
  sewing_variation,1/8
  step_tolerance,3/8
  max_adjustment,1 1/2
  point,stage,basis,plus,minus,S,M,L,max_shrinkage_percent
  Chest,unwashed,flat,1/2,1/2,19,20,21,4
  Chest,washed,flat,1/2,1/2,18 1/2,19 1/2,20 1/2,

  """

test "a chart grid's adjustment unit rounds the adjustments shown with a remake" with scenarios {
  sheet = """
    point,stage,basis,S,M,L
    Chest,unwashed,flat,-23/32,-23/32,-23/32
    Chest,washed,flat,,18,

    """
  expected = """
    Tee: REMAKE

    Chest (flat): remake, as it shrinks more than it may
      Size  Sample  Stage     Measured  Target  Tolerance  Off by
      S     1       unwashed  18 9/32   19      +1/2 -1/2  -23/32  OUT
      M     1       unwashed  19 9/32   20      +1/2 -1/2  -23/32  OUT
      L     1       unwashed  20 9/32   21      +1/2 -1/2  -23/32  OUT
      M     1       washed    18        19 1/2  +1/2 -1/2  -1 1/2  OUT
      Other faults:
        M sample 1 shrank from 19 9/32 to 18: 6.65%, where the limit is 4.00%
      Likely causes:
        pattern error: every size is off by -23/32
        shrinkage: M sample 1
      Adjustments:
        Size  Pattern, flat  Pattern, full
        S     +3/4           +1 1/2
        M     +3/4           +1 1/2
        L     +3/4           +1 1/2

    """
  expect_report(marked_grid, sheet, 1, expected)
}

test "if no rounding would do, the point is remade with the nearest amounts" with scenarios {
  chart = """
    max_adjustment,1
    adjustment_unit,1/8
    point,stage,basis,plus,minus,S,M,L
    Chest,unwashed,flat,1/32,1/32,19,20,21

    """
  sheet = """
    point,stage,basis,S,M,L
    Chest,unwashed,flat,-11/16,-11/16,-11/16

    """
  expected = """
    Tee: REMAKE

    Chest (flat): remake, as the nearest adjustments that can be marked wouldn't clear every fault
      Size  Sample  Stage     Measured  Target  Tolerance    Off by
      S     1       unwashed  18 5/16   19      +1/32 -1/32  -11/16  OUT
      M     1       unwashed  19 5/16   20      +1/32 -1/32  -11/16  OUT
      L     1       unwashed  20 5/16   21      +1/32 -1/32  -11/16  OUT
      Likely causes:
        pattern error: every size is off by -11/16
      Adjustments:
        Size  Pattern, flat  Pattern, full
        S     +5/8           +1 1/4
        M     +5/8           +1 1/4
        L     +5/8           +1 1/4

    """
  expect_report(tee_settings + chart, sheet, 1, expected)
}

test "one badly sewn sample may decide which way a real error's cut is rounded" with scenarios {
  chart = """
    style,Tee
    sizes,S,M,L,XL
    base_size,M
    sewing_variation,1/8
    step_tolerance,1/2
    max_adjustment,1
    adjustment_unit,1/8
    point,stage,basis,plus,minus,S,M,L,XL
    Chest,unwashed,flat,1/2,1/2,19,20,21,22

    """
  sheet = """
    point,stage,basis,S,M,L,XL
    Chest,unwashed,flat,-11/16,-11/16,-11/16,-1 3/16

    """
  expected = """
    Tee: CORRECT

    Chest (flat): correct, as adjusting the pattern would clear every fault
      Size  Sample  Stage     Measured  Target  Tolerance  Off by
      S     1       unwashed  18 5/16   19      +1/2 -1/2  -11/16   OUT
      M     1       unwashed  19 5/16   20      +1/2 -1/2  -11/16   OUT
      L     1       unwashed  20 5/16   21      +1/2 -1/2  -11/16   OUT
      XL    1       unwashed  20 13/16  22      +1/2 -1/2  -1 3/16  OUT
      Likely causes:
        pattern error: every size is off by -11/16
      Adjustments:
        Size  Pattern, flat  Pattern, full
        S     +3/4           +1 1/2
        M     +3/4           +1 1/2
        L     +3/4           +1 1/2
        XL    +3/4           +1 1/2

    """
  expect_report(chart, sheet, 1, expected)
}
