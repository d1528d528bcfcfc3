// Which adjustments reach the sizes that weren't sampled.
import ./chart { ChartSpec }
import ./fixtures { after_wash, chest_within, report_on, tee }

test "samples of the base size alone correct every size" {
  expected = """
    Tee: CORRECT
    Not sampled: S, L, XL

    Chest (flat): correct, as adjusting the pattern would clear every fault
      Size  Sample  Stage     Measured  Target  Tolerance  Off by
      M     1       unwashed  19 1/4    20      +1/2 -1/2  -3/4    OUT
      M     2       unwashed  19 1/4    20      +1/2 -1/2  -3/4    OUT
      M     3       unwashed  19 1/4    20      +1/2 -1/2  -3/4    OUT
      Likely causes:
        pattern error: the base size M is off by -3/4, and the other sizes are graded from it
      Adjustments:
        Size  Pattern, flat  Pattern, full
        S     +3/4           +1 1/2
        M     +3/4           +1 1/2
        L     +3/4           +1 1/2
        XL    +3/4           +1 1/2

    """
  expect report_on(tee([chest_within("1/2", increase: "1/2")]), "M 19 1/4, M 19 1/4, M 19 1/4")
    == expected
}

test "approved samples of the base size alone get advice for every size" {
  expected = """
    Tee: APPROVE
    Not sampled: S, L, XL

    Chest (flat): approve, as it meets the chart
      Size  Sample  Stage     Measured  Target  Tolerance  Off by
      M     1       unwashed  20 3/8    20      +1/2 -1/2  +3/8
      M     2       unwashed  20 3/8    20      +1/2 -1/2  +3/8
      Likely causes:
        pattern error: the base size M is off by +3/8, and the other sizes are graded from it
      Advised adjustments:
        Size  Pattern, flat  Pattern, full
        S     -3/8           -3/4
        M     -3/8           -3/4
        L     -3/8           -3/4
        XL    -3/8           -3/4

    """
  expect report_on(tee([chest_within("1/2", increase: "1/2")]), "M 20 3/8, M 20 3/8") == expected
}

test "samples of another size alone correct just that size" {
  expected = """
    Tee: CORRECT
    Not sampled: S, M, XL

    Chest (flat): correct, as adjusting the pattern would clear every fault
      Size  Sample  Stage     Measured  Target  Tolerance  Off by
      L     1       unwashed  19 3/4    20 1/2  +1/2 -1/2  -3/4    OUT
      L     2       unwashed  19 3/4    20 1/2  +1/2 -1/2  -3/4    OUT
      Likely causes:
        pattern error: L has an error of its own, of -3/4
      Adjustments:
        Size  Pattern, flat  Pattern, full
        L     +3/4           +1 1/2

    """
  expect report_on(tee([chest_within("1/2", increase: "1/2")]), "L 19 3/4, L 19 3/4") == expected
}

fn wide_limit() -> ChartSpec { tee([chest_within("1/2")], max_adjustment: "1 1/2") }

test "a second size that bears out the base size's error leaves no size uncorrected" {
  expected = """
    Tee: CORRECT
    Not sampled: S, L

    Chest (flat): correct, as adjusting the pattern would clear every fault
      Size  Sample  Stage     Measured  Target  Tolerance  Off by
      M     1       unwashed  18 3/4    20      +1/2 -1/2  -1 1/4  OUT
      M     2       unwashed  18 3/4    20      +1/2 -1/2  -1 1/4  OUT
      XL    1       unwashed  20 3/4    22      +1/2 -1/2  -1 1/4  OUT
      XL    2       unwashed  20 3/4    22      +1/2 -1/2  -1 1/4  OUT
      Likely causes:
        pattern error: M has an error of its own, of -1 1/4
        pattern error: XL has an error of its own, of -1 1/4
        pattern error: S wasn't sampled, and is taken to be off like M
        pattern error: L wasn't sampled, and is taken to be off like M
      Adjustments:
        Size  Pattern, flat  Pattern, full
        S     +1 1/4         +2 1/2
        M     +1 1/4         +2 1/2
        L     +1 1/4         +2 1/2
        XL    +1 1/4         +2 1/2

    """
  expect report_on(wide_limit(), "M 18 3/4, M 18 3/4, XL 20 3/4, XL 20 3/4") == expected
}

test "an unsampled size goes by the first sampled size on its way to the base size" {
  expected = """
    Tee: CORRECT
    Not sampled: S, XL

    Chest (flat): correct, as adjusting the pattern would clear every fault
      Size  Sample  Stage     Measured  Target  Tolerance  Off by
      M     1       unwashed  19 1/4    20      +1/2 -1/2  -3/4    OUT
      M     2       unwashed  19 1/4    20      +1/2 -1/2  -3/4    OUT
      L     1       unwashed  20        21      +1/2 -1/2  -1      OUT
      L     2       unwashed  20        21      +1/2 -1/2  -1      OUT
      Likely causes:
        pattern error: M has an error of its own, of -3/4
        pattern error: L has an error of its own, of -1
        pattern error: S wasn't sampled, and is taken to be off like M
        pattern error: XL wasn't sampled, and is taken to be off like L
      Adjustments:
        Size  Pattern, flat  Pattern, full
        S     +3/4           +1 1/2
        M     +3/4           +1 1/2
        L     +1             +2
        XL    +1             +2

    """
  expect report_on(wide_limit(), "M 19 1/4, M 19 1/4, L 20, L 20") == expected
}

test "advice reaches the unsampled sizes too" {
  expected = """
    Tee: APPROVE
    Not sampled: XXS, S, L

    Chest (flat): approve, as it meets the chart
      Size  Sample  Stage     Measured  Target  Tolerance  Off by
      XS    1       unwashed  18 1/2    18      +1/2 -1/2  +1/2
      XS    2       unwashed  18 1/2    18      +1/2 -1/2  +1/2
      M     1       unwashed  20 3/8    20      +1/2 -1/2  +3/8
      M     2       unwashed  20 3/8    20      +1/2 -1/2  +3/8
      Likely causes:
        pattern error: XS has an error of its own, of +1/2
        pattern error: M has an error of its own, of +3/8
        pattern error: XXS wasn't sampled, and is taken to be off like XS
        pattern error: S wasn't sampled, and is taken to be off like M
        pattern error: L wasn't sampled, and is taken to be off like M
      Advised adjustments:
        Size  Pattern, flat  Pattern, full
        XXS   -1/2           -1
        XS    -1/2           -1
        S     -3/8           -3/4
        M     -3/8           -3/4
        L     -3/8           -3/4

    """
  written = ChartSpec { ..tee([chest_within("1/2")]), sizes: ["XXS", "XS", "S", "M", "L"] }
  expect report_on(written, "XS 18 1/2, XS 18 1/2, M 20 3/8, M 20 3/8") == expected
}

test "an unsampled size's cut allows for the wash, like the one that it goes by" {
  expected = """
    Tee: CORRECT
    Not sampled: S, XL

    Chest (flat): correct, as adjusting the pattern would clear every fault
      Size  Sample  Stage     Measured  Target    Tolerance  Off by
      M     1       unwashed  20        none
      M     2       unwashed  20        none
      L     1       unwashed  21        none
      L     2       unwashed  21        none
      M     1       washed    19        19 19/20  +1/2 -1/2  -19/20  OUT
      M     2       washed    19        19 19/20  +1/2 -1/2  -19/20  OUT
      L     1       washed    19 19/20  20 9/10   +1/2 -1/2  -19/20  OUT
      L     2       washed    19 19/20  20 9/10   +1/2 -1/2  -19/20  OUT
      Likely causes:
        pattern error: M has an error of its own, of -19/20
        pattern error: L has an error of its own, of -19/20
        pattern error: S wasn't sampled, and is taken to be off like M
        pattern error: XL wasn't sampled, and is taken to be off like L
      Adjustments:
        Size  Pattern, flat  Pattern, full  Left after washing, flat
        S     +1             +2             +19/20
        M     +1             +2             +19/20
        L     +1             +2             +19/20
        XL    +1             +2             +19/20

    """
  written = tee([after_wash("19.95", "0.95")], max_adjustment: "1 1/2")
  expect report_on(written, "M 20, M 20, L 21, L 21", "M 19, M 19, L 19.95, L 19.95") == expected
}

test "unsampled sizes are left alone when a sampled size is right" {
  expected = """
    Tee: CORRECT
    Not sampled: S, XL

    Chest (flat): correct, as adjusting the pattern would clear every fault
      Size  Sample  Stage     Measured  Target  Tolerance  Off by
      M     1       unwashed  19 1/4    20      +1/2 -1/2  -3/4    OUT
      M     2       unwashed  19 1/4    20      +1/2 -1/2  -3/4    OUT
      L     1       unwashed  21        21      +1/2 -1/2  0
      Other faults:
        wrong step from M sample 1 to L sample 1, unwashed: +1 3/4, where the chart has +1
        wrong step from M sample 2 to L sample 1, unwashed: +1 3/4, where the chart has +1
      Likely causes:
        pattern error: M has an error of its own, of -3/4
      Adjustments:
        Size  Pattern, flat  Pattern, full
        M     +3/4           +1 1/2

    """
  expect report_on(wide_limit(), "M 19 1/4, M 19 1/4, L 21") == expected
}

test "one sample of a second size adjusts no unsampled size" {
  expected = """
    Tee: REMAKE
    Not sampled: S, XL

    Chest (flat): remake, as the samples don't show that the pattern accounts for every fault
      Size  Sample  Stage     Measured  Target  Tolerance  Off by
      M     1       unwashed  18 3/4    20      +1/2 -1/2  -1 1/4  OUT
      M     2       unwashed  18 3/4    20      +1/2 -1/2  -1 1/4  OUT
      L     1       unwashed  19 3/4    21      +1/2 -1/2  -1 1/4  OUT
      Likely causes:
        pattern error: M has an error of its own, of -1 1/4
        pattern or sewing (measure more samples to tell): L sample 1
      Adjustments:
        Size  Pattern, flat  Pattern, full
        M     +1 1/4         +2 1/2

    """
  expect report_on(wide_limit(), "M 18 3/4, M 18 3/4, L 19 3/4") == expected
}

test "unsampled sizes are left alone when the base size is one of them" {
  expected = """
    Tee: CORRECT
    Not sampled: M, L

    Chest (flat): correct, as adjusting the pattern would clear every fault
      Size  Sample  Stage     Measured  Target  Tolerance  Off by
      S     1       unwashed  18 1/4    19      +1/2 -1/2  -3/4    OUT
      S     2       unwashed  18 1/4    19      +1/2 -1/2  -3/4    OUT
      XL    1       unwashed  22 3/4    22      +1/2 -1/2  +3/4    OUT
      XL    2       unwashed  22 3/4    22      +1/2 -1/2  +3/4    OUT
      Other faults:
        wrong step from S sample 1 to XL sample 1, unwashed: +4 1/2, where the chart has +3
        wrong step from S sample 1 to XL sample 2, unwashed: +4 1/2, where the chart has +3
        wrong step from S sample 2 to XL sample 1, unwashed: +4 1/2, where the chart has +3
      Likely causes:
        pattern error: S has an error of its own, of -3/4
        pattern error: XL has an error of its own, of +3/4
      Adjustments:
        Size  Pattern, flat  Pattern, full
        S     +3/4           +1 1/2
        XL    -3/4           -1 1/2

    """
  expect report_on(wide_limit(), "S 18 1/4, S 18 1/4, XL 22 3/4, XL 22 3/4") == expected
}
