// Whole reports, word for word as the pattern master asked for them.
import ./chart { Chart, PointSpec }
import ./fixtures { chart_spec, chest, inch, readings, stage_spec }
import ./judge { judge }
import ./length { Margin }
import ./report { report }

// The sizes are S, M, L and XL, graded from M, and the largest adjustment allowed is 1.
fn reported(point: PointSpec, unwashed: Str, washed: Str = "") -> Text {
  var written = chart_spec([point])
  written.criteria.step_tolerance = Margin(inch("3/8"))
  written.criteria.max_adjustment = Margin(inch("1"))
  chart = Chart.new(written)
  report(chart, judge(chart, readings(:unwashed, unwashed) + readings(:washed, washed)))
}

fn before_wash(base: Str, increase: Str) -> PointSpec {
  PointSpec { ..chest(), unwashed: stage_spec(base, increase, "1/2", "1/2") }
}

test "samples of the base size alone correct every size" {
  expected = """
    Tee: CORRECT
    Not sampled: S, L, XL

    Chest (flat): correct, as adjusting the pattern would clear every fault
      Size  Sample  Stage     Measured  Target  Tolerance  Off by
      M     1       unwashed  19 1/4    20      +1/2 -1/2  -3/4    OUT
      M     2       unwashed  19 1/4    20      +1/2 -1/2  -3/4    OUT
      M     3       unwashed  19 1/4    20      +1/2 -1/2  -3/4    OUT
      Likely causes:
        pattern error: the base size M is off by -3/4, and the other sizes are graded from it
      Adjustments:
        Size  Pattern, flat  Pattern, full
        S     +3/4           +1 1/2
        M     +3/4           +1 1/2
        L     +3/4           +1 1/2
        XL    +3/4           +1 1/2

    """
  expect reported(before_wash("20", "1/2"), "M 19 1/4, M 19 1/4, M 19 1/4") == expected
}

test "approved samples of the base size alone get advice for every size" {
  expected = """
    Tee: APPROVE
    Not sampled: S, L, XL

    Chest (flat): approve, as it meets the chart
      Size  Sample  Stage     Measured  Target  Tolerance  Off by
      M     1       unwashed  20 3/8    20      +1/2 -1/2  +3/8
      M     2       unwashed  20 3/8    20      +1/2 -1/2  +3/8
      Likely causes:
        pattern error: the base size M is off by +3/8, and the other sizes are graded from it
      Advised adjustments:
        Size  Pattern, flat  Pattern, full
        S     -3/8           -3/4
        M     -3/8           -3/4
        L     -3/8           -3/4
        XL    -3/8           -3/4

    """
  expect reported(before_wash("20", "1/2"), "M 20 3/8, M 20 3/8") == expected
}

test "samples of another size alone correct just that size" {
  expected = """
    Tee: CORRECT
    Not sampled: S, M, XL

    Chest (flat): correct, as adjusting the pattern would clear every fault
      Size  Sample  Stage     Measured  Target  Tolerance  Off by
      L     1       unwashed  19 3/4    20 1/2  +1/2 -1/2  -3/4    OUT
      L     2       unwashed  19 3/4    20 1/2  +1/2 -1/2  -3/4    OUT
      Likely causes:
        pattern error: L has an error of its own, of -3/4
      Adjustments:
        Size  Pattern, flat  Pattern, full
        L     +3/4           +1 1/2

    """
  expect reported(before_wash("20", "1/2"), "L 19 3/4, L 19 3/4") == expected
}
