import ./chart { PointSpec }
import ./fixtures { chest_within, report_on, stage_spec, tee }

test "a forecast that's out by less than a tape can show is a remake" {
  expected = """
    Tee: REMAKE
    Not sampled: S, L, XL

    Chest (flat): remake, as the samples don't show that the pattern accounts for every fault
      Size  Sample  Stage     Measured  Target  Tolerance  Off by
      M     1       unwashed  19        20      +1/2 -1/2  -1      OUT
      M     2       unwashed  19        20      +1/2 -1/2  -1      OUT
      M     1       washed    18 1/4    19 1/2  +1/2 -1/4  -1 1/4  OUT
      M     2       washed    18 1/4    19 1/2  +1/2 -1/4  -1 1/4  OUT
      Likely causes:
        pattern error: the base size M is off by -1, and the other sizes are graded from it
        shrinkage: M sample 1, M sample 2
      Adjustments:
        Size  Pattern, flat  Pattern, full
        S     +1             +2
        M     +1             +2
        L     +1             +2
        XL    +1             +2

    """
  point = PointSpec { ..chest_within("1/2"), washed: stage_spec("19 1/2", "1") }
  expect report_on(tee([point]), "M 19, M 19", "M 18 1/4, M 18 1/4") == expected
}
