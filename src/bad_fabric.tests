// Garments that shrank past a limit, and what they count for at each point.
import server/scenarios
import ./command { expect_report, tee_settings }

test "fabric that's past the chest's limit doesn't alter a waist that has none" with scenarios {
  chart = """
    max_adjustment,1
    point,stage,basis,plus,minus,S,M,L,max_shrinkage_percent
    Chest,washed,flat,1/2,1/2,19,20,21,4
    Waist,washed,flat,1/2,1/2,9,10,11,

    """
  sheet = """
    point,stage,basis,M #1,M #2
    Chest,unwashed,flat,20 1/2,20 1/2
    Chest,washed,flat,18 3/4,18 3/4
    Waist,unwashed,flat,10 1/4,10 1/4
    Waist,washed,flat,9 3/8,9 3/8

    """
  expected = """
    Tee: REMAKE
    Not sampled: S, L

    Chest (flat): remake, as it shrinks more than it may
      Size  Sample  Stage     Measured  Target  Tolerance  Off by
      M     1       unwashed  20 1/2    none
      M     2       unwashed  20 1/2    none
      M     1       washed    18 3/4    20      +1/2 -1/2  -1 1/4  OUT
      M     2       washed    18 3/4    20      +1/2 -1/2  -1 1/4  OUT
      Other faults:
        M sample 1 shrank from 20 1/2 to 18 3/4: 8.54%, where the limit is 4.00%
        M sample 2 shrank from 20 1/2 to 18 3/4: 8.54%, where the limit is 4.00%
      Likely causes:
        shrinkage: M sample 1, M sample 2

    Waist (flat): remake, as the samples don't show that the pattern accounts for every fault
      Size  Sample  Stage     Measured  Target  Tolerance  Off by
      M     1       unwashed  10 1/4    none
      M     2       unwashed  10 1/4    none
      M     1       washed    9 3/8     10      +1/2 -1/2  -5/8    OUT
      M     2       washed    9 3/8     10      +1/2 -1/2  -5/8    OUT
      Likely causes:
        shrinkage: M sample 1, M sample 2

    """
  expect_report(tee_settings + chart, sheet, 1, expected)
}

test "a point with no limit goes by the good fabric, and one with a limit by that alone"
    with scenarios {
  chart = """
    max_adjustment,1
    point,stage,basis,plus,minus,S,M,L,max_shrinkage_percent
    Chest,washed,flat,1/2,1/2,19,20,21,4
    Waist,washed,flat,1/2,1/2,9,10,11,
    Length,washed,straight,1/2,1/2,24,25,26,5

    """
  sheet = """
    point,stage,basis,M #1,M #2,M #3,M #4,M #5
    Chest,unwashed,flat,20 1/2,20 1/2,20 1/2,20 1/2,20 1/2
    Chest,washed,flat,20,20,18 3/4,18 3/4,18 3/4
    Waist,unwashed,flat,9 1/2,9 1/2,9 1/2,9 1/2,9 1/2
    Waist,washed,flat,9 1/4,9 1/4,8 11/16,8 11/16,8 11/16
    Length,unwashed,straight,25,25,25,25,25
    Length,washed,straight,24 3/4,24 3/4,24 1/4,24 1/4,24 1/4

    """
  expected = """
    Tee: REMAKE
    Not sampled: S, L

    Chest (flat): remake, as it shrinks more than it may
      Size  Sample  Stage     Measured  Target  Tolerance  Off by
      M     1       unwashed  20 1/2    none
      M     2       unwashed  20 1/2    none
      M     3       unwashed  20 1/2    none
      M     4       unwashed  20 1/2    none
      M     5       unwashed  20 1/2    none
      M     1       washed    20        20      +1/2 -1/2  0
      M     2       washed    20        20      +1/2 -1/2  0
      M     3       washed    18 3/4    20      +1/2 -1/2  -1 1/4  OUT
      M     4       washed    18 3/4    20      +1/2 -1/2  -1 1/4  OUT
      M     5       washed    18 3/4    20      +1/2 -1/2  -1 1/4  OUT
      Other faults:
        M sample 3 shrank from 20 1/2 to 18 3/4: 8.54%, where the limit is 4.00%
        M sample 4 shrank from 20 1/2 to 18 3/4: 8.54%, where the limit is 4.00%
        M sample 5 shrank from 20 1/2 to 18 3/4: 8.54%, where the limit is 4.00%
      Likely causes:
        shrinkage: M sample 3, M sample 4, M sample 5

    Waist (flat): remake, as the samples don't show that the pattern accounts for every fault
      Size  Sample  Stage     Measured  Target  Tolerance  Off by
      M     1       unwashed  9 1/2     none
      M     2       unwashed  9 1/2     none
      M     3       unwashed  9 1/2     none
      M     4       unwashed  9 1/2     none
      M     5       unwashed  9 1/2     none
      M     1       washed    9 1/4     10      +1/2 -1/2  -3/4     OUT
      M     2       washed    9 1/4     10      +1/2 -1/2  -3/4     OUT
      M     3       washed    8 11/16   10      +1/2 -1/2  -1 5/16  OUT
      M     4       washed    8 11/16   10      +1/2 -1/2  -1 5/16  OUT
      M     5       washed    8 11/16   10      +1/2 -1/2  -1 5/16  OUT
      Likely causes:
        pattern error: the base size M is off by -3/4, and the other sizes are graded from it
        shrinkage: M sample 3, M sample 4, M sample 5
      Adjustments:
        Size  Pattern, flat  Pattern, full  Left after washing, flat
        S     +57/74         +1 20/37       +3/4
        M     +57/74         +1 20/37       +3/4
        L     +57/74         +1 20/37       +3/4

    Length (straight): correct, as adjusting the pattern would clear every fault
      Size  Sample  Stage     Measured  Target  Tolerance  Off by
      M     1       unwashed  25        none
      M     2       unwashed  25        none
      M     3       unwashed  25        none
      M     4       unwashed  25        none
      M     5       unwashed  25        none
      M     1       washed    24 3/4    25      +1/2 -1/2  -1/4
      M     2       washed    24 3/4    25      +1/2 -1/2  -1/4
      M     3       washed    24 1/4    25      +1/2 -1/2  -3/4    OUT
      M     4       washed    24 1/4    25      +1/2 -1/2  -3/4    OUT
      M     5       washed    24 1/4    25      +1/2 -1/2  -3/4    OUT
      Likely causes:
        pattern error: the base size M is off by -3/4, and the other sizes are graded from it
      Adjustments:
        Size  Pattern  Left after washing, straight
        S     +75/97   +3/4
        M     +75/97   +3/4
        L     +75/97   +3/4

    """
  expect_report(tee_settings + chart, sheet, 1, expected)
}
