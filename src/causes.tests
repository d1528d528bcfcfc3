import server/scenarios
import ./chart { PointSpec }
import ./command { expect_report, tee_settings }
import ./faults { find_faults }
import ./fixtures {
  chart_of, chest, chest_within, measures_of, report_on, stage_spec, tee, washed_chest,
  washed_only_chest,
}

// Lists each cause with its sample, as in "shrinkage M1".
fn causes(written: PointSpec, unwashed: Str, washed: Str = "") -> Text {
  chart = chart_of(written)
  (point, measures) = (chart.points[0], measures_of(chart, unwashed, washed))
  find_causes(point, measures, find_faults(point, measures), Shrinkage.new(point, measures, Set()))
    .map(blame => "{blame.cause.name} {chart.sizes[blame.sample.size]}{blame.sample.label}")
    .join(", ")
}

test "a sample that stands out from the others was sewn unevenly" {
  expect causes(chest(), "S 19, M 20 3/4, L 21") == "uneven_sewing M1"
  expect causes(chest(), "M 20, M 19") == "uneven_sewing M2"
}

test "too few samples can't tell the pattern from the sewing" {
  expect causes(chest(), "M 21") == "too_few_samples M1"
  expect causes(chest(), "M 21, L 22") == "too_few_samples M1, too_few_samples L1"
  expect causes(chest(), "M 21, M 21") == "too_few_samples M1, too_few_samples M2"
}

test "sewing isn't named for samples that are all off the same way" {
  unwashed = each("M 21, M 21 1/4", "M 21, L 22 1/2", "S 20, M 21 1/2, L 22 1/4")
  expect not causes(chest(), unwashed).contains("uneven_sewing")
  expect causes(chest(), "S 19, M 21, L 22") == "too_few_samples M1, too_few_samples L1"
}

test "of two sizes out of step, the one further from its target is blamed" {
  expect causes(chest(), "S 18 7/8, M 20 1/2, L 21") == "uneven_sewing M1"
  close = PointSpec { ..chest(), unwashed: stage_spec("20", "1/8") }
  expect causes(close, "M 20 1/8, L 20") == "uneven_sewing M1, uneven_sewing L1"
}

test "every sample that's out of step is blamed, and not just the first on the sheet" {
  expect causes(chest(), "M 20 1/2, M 20 1/2, M 20, L 20 7/8")
    == "uneven_sewing M1, uneven_sewing M2"
}

test "a sample that was right until it was washed has shrunk" {
  expect causes(washed_chest(), "M 20, L 21", "M 19, L 20") == "shrinkage M1, shrinkage L1"
  limited = PointSpec { ..chest(), max_shrinkage_percent: 3 }
  expect causes(limited, "M 20, L 21", "M 19, L 20 1/2") == "shrinkage M1"
}

test "a sample that was sewn small and shrank as expected isn't blamed on the wash" {
  expect causes(washed_chest(), "S 19, M 19 1/2, L 21", "M 19") == "uneven_sewing M1"
  expect causes(washed_chest(), "S 19, M 19 1/2, L 21", "M 18") == "uneven_sewing M1, shrinkage M1"
}

test "a washed fault has no known cause without the same sample's unwashed measure" {
  expect causes(washed_chest(), "S 19", "M 19") == "unknown_wash M1"
}

test "a washed reversal is shrinkage unless it was there already" {
  expect causes(chest(), "M 20, L 21", "M 19, L 18") == "shrinkage M1, shrinkage L1"
  expect causes(chest(), "S 19, M 20, L 19", "M 19, L 18") == "uneven_sewing L1"
}

test "in a reversal at a stage with no targets, the sample that's right isn't blamed" {
  expect causes(chest(), "S 19, M 20, L 21", "S 18 1/2, M 19 1/2, L 18") == "shrinkage L1"
  expect causes(washed_only_chest(), "S 19, M 22, L 21", "S 18, M 21, L 20") == "uneven_sewing M1"
}

test "with only washed targets, a sample's shrinkage is compared with the others'" {
  washed = "S 18, M 18 1/2, L 20"
  expect causes(washed_only_chest(), "S 18 1/4, M 18 3/4, L 20 1/4", washed) == "uneven_sewing M1"
  expect causes(washed_only_chest(), "S 18 1/4, M 19 1/4, L 20 1/4", washed) == "shrinkage M1"
}

test "sewing isn't named by comparing with a sample whose shrinkage is odd or unknown" {
  expect causes(washed_only_chest(), "M 19, M 19", "M 18, M 17")
    == "shrinkage M2, too_few_samples M1"
  expect causes(washed_only_chest(), "M 19", "S 18, M 18, L 20") == "too_few_samples M1"
}

test "if the making and the wash take a sample equally far, the wash is blamed" {
  expect causes(washed_chest(), "M 20, M 19 3/4", "M 19 1/2, M 19") == "shrinkage M2"
  expect causes(washed_chest(), "M 20, M 19 3/4", "M 19 1/2, M 19.0001") == "uneven_sewing M2"

  // At the median of 5%, this would have come to 18.05.
  (unlimited, unwashed) =
    (PointSpec { ..washed_only_chest(), max_shrinkage_percent: none }, "M 20, M 20, M 19")
  expect causes(unlimited, unwashed, "M 19, M 19, M 17.1") == "shrinkage M3"
  expect causes(unlimited, unwashed, "M 19, M 19, M 17.1001") == "uneven_sewing M3"
}

test "a badly sewn sample that's past the limit is named for both" {
  expect causes(washed_only_chest(), "M 20, M 20, M 18", "M 19, M 19, M 16 1/2")
    == "uneven_sewing M3, shrinkage M3"
}

test "with no median, the making's part is how far off the sample was before it shrank" {
  expect causes(washed_only_chest(), "M 17", "M 15 1/2") == "shrinkage M1, too_few_samples M1"
  expect causes(washed_only_chest(), "M 17", "M 15") == "shrinkage M1"
}

test "with only washed targets, bad sewing isn't blamed on shrinkage" with scenarios {
  chart = """
    max_adjustment,1
    point,stage,basis,plus,minus,S,M,L,max_shrinkage_percent
    Chest,washed,flat,1/2,1/2,19,20,21,8

    """
  sheet = """
    point,stage,basis,M #1,M #2,M #3,M #4,M #5
    Chest,unwashed,flat,20 1/2,20 1/2,19,21 3/4,20 1/2
    Chest,washed,flat,20,20,19,21,19 1/4

    """
  expected = """
    Tee: REMAKE
    Not sampled: S, L

    Chest (flat): remake, as the samples don't show that the pattern accounts for every fault
      Size  Sample  Stage     Measured  Target  Tolerance  Off by
      M     1       unwashed  20 1/2    none
      M     2       unwashed  20 1/2    none
      M     3       unwashed  19        none
      M     4       unwashed  21 3/4    none
      M     5       unwashed  20 1/2    none
      M     1       washed    20        20      +1/2 -1/2  0
      M     2       washed    20        20      +1/2 -1/2  0
      M     3       washed    19        20      +1/2 -1/2  -1      OUT
      M     4       washed    21        20      +1/2 -1/2  +1      OUT
      M     5       washed    19 1/4    20      +1/2 -1/2  -3/4    OUT
      Likely causes:
        uneven sewing: M sample 3, M sample 4
        shrinkage: M sample 5

    """
  expect_report(tee_settings + chart, sheet, 1, expected)
}

test "with targets at both stages, bad sewing isn't blamed on shrinkage" with scenarios {
  chart = """
    max_adjustment,1
    point,stage,basis,plus,minus,S,M,L,max_shrinkage_percent
    Chest,unwashed,flat,1/2,1/2,19 1/2,20 1/2,21 1/2,4
    Chest,washed,flat,1/4,1/4,19,20,21

    """
  sheet = """
    point,stage,basis,M #1,M #2,M #3
    Chest,unwashed,flat,20 1/2,20 1/2,20
    Chest,washed,flat,20,20,19 11/16

    """
  expected = """
    Tee: REMAKE
    Not sampled: S, L

    Chest (flat): remake, as the samples don't show that the pattern accounts for every fault
      Size  Sample  Stage     Measured  Target  Tolerance  Off by
      M     1       unwashed  20 1/2    20 1/2  +1/2 -1/2  0
      M     2       unwashed  20 1/2    20 1/2  +1/2 -1/2  0
      M     3       unwashed  20        20 1/2  +1/2 -1/2  -1/2
      M     1       washed    20        20      +1/4 -1/4  0
      M     2       washed    20        20      +1/4 -1/4  0
      M     3       washed    19 11/16  20      +1/4 -1/4  -5/16   OUT
      Likely causes:
        uneven sewing: M sample 3

    """
  expect_report(tee_settings + chart, sheet, 1, expected)
}

test "one stray sample is remade without clearing the pattern" {
  expected = """
    Tee: REMAKE
    Not sampled: S, L, XL

    Chest (flat): remake, as the samples don't show that the pattern accounts for every fault
      Size  Sample  Stage     Measured  Target  Tolerance  Off by
      M     1       unwashed  19        20      +1/2 -1/2  -1      OUT
      Likely causes:
        pattern or sewing (measure more samples to tell): M sample 1

    """
  expect report_on(tee([chest_within("1/2")]), "M 19") == expected
}

test "one badly sewn sample among good ones is remade, and the pattern left alone" {
  expected = """
    Tee: REMAKE
    Not sampled: S, L, XL

    Chest (flat): remake, as the samples don't show that the pattern accounts for every fault
      Size  Sample  Stage     Measured  Target  Tolerance  Off by
      M     1       unwashed  20        20      +1/2 -1/2  0
      M     2       unwashed  19 1/4    20      +1/2 -1/2  -3/4    OUT
      M     3       unwashed  20        20      +1/2 -1/2  0
      Likely causes:
        uneven sewing: M sample 2

    """
  expect report_on(tee([chest_within("1/2", increase: "1/2")]), "M 20, M 19 1/4, M 20") == expected
}

test "with no unwashed target and no median, a garment is judged as if it hadn't shrunk"
    with scenarios {
  chart = """
    max_adjustment,1
    point,stage,basis,plus,minus,S,M,L,max_shrinkage_percent
    Chest,washed,flat,1/2,1/2,19,20,21,4

    """
  sheet = """
    point,stage,basis,M #1,M #2
    Chest,unwashed,flat,18,
    Chest,washed,flat,17,19

    """
  expected = """
    Tee: REMAKE
    Not sampled: S, L

    Chest (flat): remake, as it shrinks more than it may
      Size  Sample  Stage     Measured  Target  Tolerance  Off by
      M     1       unwashed  18        none
      M     1       washed    17        20      +1/2 -1/2  -3      OUT
      M     2       washed    19        20      +1/2 -1/2  -1      OUT
      Other faults:
        M sample 1 shrank from 18 to 17: 5.56%, where the limit is 4.00%
      Likely causes:
        shrinkage: M sample 1
        pattern or sewing (measure more samples to tell): M sample 1
        pattern, sewing or shrinkage (measure before washing to tell): M sample 2

    """
  expect_report(tee_settings + chart, sheet, 1, expected)
}

test "a washed reversal with no targets is blamed on the one garment that shrank oddly"
    with scenarios {
  chart = """
    max_adjustment,1
    point,stage,basis,plus,minus,S,M,L
    Chest,unwashed,flat,1/2,1/2,19,20,21

    """
  sheet = """
    point,stage,basis,S,M,L
    Chest,unwashed,flat,ok,ok,ok
    Chest,washed,flat,18 1/2,19 1/2,19 1/4

    """
  expected = """
    Tee: REMAKE

    Chest (flat): remake, as a larger size measures smaller
      Size  Sample  Stage     Measured  Target  Tolerance  Off by
      S     1       unwashed  19        19      +1/2 -1/2  0
      M     1       unwashed  20        20      +1/2 -1/2  0
      L     1       unwashed  21        21      +1/2 -1/2  0
      S     1       washed    18 1/2    none
      M     1       washed    19 1/2    none
      L     1       washed    19 1/4    none
      Other faults:
        reversed from M sample 1 to L sample 1, washed: -1/4, where it should grow
      Likely causes:
        shrinkage: L sample 1

    """
  expect_report(tee_settings + chart, sheet, 1, expected)
}
