// The largest adjustment allowed is compared with the cut, and not with what the wash leaves of it.
import ./fixtures { after_wash, report_on, tee }

test "adding more than the limit is a remake, though the wash leaves only the limit" {
  expected = """
    Tee: REMAKE
    Not sampled: XL

    Chest (flat): remake, as the pattern needs more than the largest adjustment allowed
      Size  Sample  Stage     Measured  Target  Tolerance  Off by
      S     1       unwashed  20        none
      M     1       unwashed  21        none
      L     1       unwashed  22        none
      S     1       washed    18        19      +1/2 -1/2  -1      OUT
      M     1       washed    19        20      +1/2 -1/2  -1      OUT
      L     1       washed    20        21      +1/2 -1/2  -1      OUT
      Likely causes:
        pattern error: every size is off by -1
      Adjustments:
        Size  Pattern, flat  Pattern, full  Left after washing, flat
        S     +1 2/19        +2 4/19        +1
        M     +1 2/19        +2 4/19        +1
        L     +1 2/19        +2 4/19        +1
        XL    +1 2/19        +2 4/19        +1

    """
  expect report_on(tee([after_wash("20", "1")]), "S 20, M 21, L 22", "S 18, M 19, L 20") == expected
}

test "adding exactly the limit is allowed" {
  expected = """
    Tee: CORRECT
    Not sampled: XL

    Chest (flat): correct, as adjusting the pattern would clear every fault
      Size  Sample  Stage     Measured  Target    Tolerance  Off by
      S     1       unwashed  19        none
      M     1       unwashed  20        none
      L     1       unwashed  21        none
      S     1       washed    17 3/4    18 11/16  +1/2 -1/2  -15/16  OUT
      M     1       washed    18 3/4    19 11/16  +1/2 -1/2  -15/16  OUT
      L     1       washed    19 3/4    20 11/16  +1/2 -1/2  -15/16  OUT
      Likely causes:
        pattern error: every size is off by -15/16
      Adjustments:
        Size  Pattern, flat  Pattern, full  Left after washing, flat
        S     +1             +2             +15/16
        M     +1             +2             +15/16
        L     +1             +2             +15/16
        XL    +1             +2             +15/16

    """
  expect report_on(
    tee([after_wash("19 11/16", "1")]),
    "S 19, M 20, L 21",
    "S 17 3/4, M 18 3/4, L 19 3/4",
  ) == expected
}

test "taking away more than the limit is a remake" {
  expected = """
    Tee: REMAKE
    Not sampled: S, L, XL

    Chest (flat): remake, as the pattern needs more than the largest adjustment allowed
      Size  Sample  Stage     Measured  Target  Tolerance  Off by
      M     1       unwashed  22        none
      M     2       unwashed  22        none
      M     1       washed    21        20      +1/2 -1/2  +1      OUT
      M     2       washed    21        20      +1/2 -1/2  +1      OUT
      Likely causes:
        pattern error: the base size M is off by +1, and the other sizes are graded from it
      Adjustments:
        Size  Pattern, flat  Pattern, full  Left after washing, flat
        S     -1 1/21        -2 2/21        -1
        M     -1 1/21        -2 2/21        -1
        L     -1 1/21        -2 2/21        -1
        XL    -1 1/21        -2 2/21        -1

    """
  expect report_on(tee([after_wash("20", "1")]), "M 22, M 22", "M 21, M 21") == expected
}

test "fabric that grows in the wash may gain more than the limit, from a cut that's within it" {
  text = report_on(tee([after_wash("22 1/20", "1")]), "M 20, M 20", "M 21, M 21")
  expect text.starts_with("Tee: CORRECT\n")
  expect text.ends_with("XL    +1             +2             +1 1/20\n")
}
