import server/scenarios
import ./answers { in_eighths }
import ./chart { PointSpec }
import ./command { expect_report }
import ./fixtures {
  chart_of, chest, inch, measures_of, stage_spec, washed_chest, washed_only_chest,
}
import ./jobs { Flaws, Row, each_job, judged }
import ./plain { Ratio }

// What to add to the pattern of S, M, L and XL.
fn to_cut(written: PointSpec, unwashed: Str, washed: Str = "") -> Text {
  chart = chart_of(written)
  (point, measures) = (chart.points[0], measures_of(chart, unwashed, washed))
  shrinkage = Shrinkage.new(point, measures, Set())
  errors = find_pattern_errors(chart, point, measures, shrinkage)
  adjustments = adjustments_for(chart, point, errors, shrinkage.share_kept(point, chart.base_size))
  adjustments.map(each => "{each.to_cut}").join(", ")
}

test "an adjustment undoes the error, in sizes that weren't sampled too" {
  expect to_cut(chest(), "S 19 3/4, M 20 3/4, L 21 3/4") == "-3/4, -3/4, -3/4, -3/4"
  expect to_cut(chest(), "S 19 1/3, M 20, L 20 2/3") == "-1/3, 0, 1/3, 2/3"
  expect to_cut(chest(), "S 18, M 19, L 19 1/2, L 19 1/2, XL 21") == "1, 1, 1 1/2, 1"
}

test "the base size's error stays its own if another size on the sheet isn't blamed" {
  expect to_cut(chest(), "M 19, M 19") == "1, 1, 1, 1"
  expect to_cut(chest(), "M 19, M 19, L 21") == "0, 1, 0, 0"

  // L says nothing of the pattern, as it wasn't measured before washing, but it's on the sheet.
  expect to_cut(washed_only_chest(), "M 19, M 19", "M 18, M 18, L 19") == "0, 1 1/18, 0, 0"
}

test "one badly sewn sample of the base size adjusts no size" {
  expect to_cut(chest(), each("M 19", "M 19, M 20", "M 20, M 19, M 20", "M 19, M 21"))
    == "0, 0, 0, 0"
}

test "one badly sewn sample of a second size carries no error to the unsampled" (botch: i8) {
  botched = "L {inch("21") + inch("1/16") * botch}"
  expect to_cut(chest(), "M 19, M 19, " + botched + each("", ", L 21", ", L 21, L 21"))
    == "0, 1, 0, 0"
}

test "an error beyond a tight tolerance is found, though sewing may vary by more" {
  tight = PointSpec { ..chest(), unwashed: stage_spec("20", "1", "1/16", "1/16") }
  expect to_cut(tight, "S 19 1/8, M 20 1/8, L 21 1/8") == "-1/8, -1/8, -1/8, -1/8"
}

test "samples that were right before the wash leave the pattern alone" {
  expect to_cut(washed_chest(), "S 19, M 20, L 21", "S 17, M 18, L 19") == "0, 0, 0, 0"
}

test "with only washed targets, the adjustment allows for normal shrinkage" {
  // Each is 19/40 short after losing about 5%.
  expect to_cut(washed_only_chest(), "S 18 1/2, M 19 1/2, L 20 1/2", "S 17.525, M 18.525, L 19.525")
    == "1/2, 1/2, 1/2, 1/2"
}

test "with only washed targets, shrinkage that's excessive or unknown leaves the pattern alone" {
  unwashed = each("S 19, M 20, L 21", "")
  expect to_cut(washed_only_chest(), unwashed, "S 17, M 18, L 19") == "0, 0, 0, 0"
}

test "a true pattern isn't altered for one botched sample, or for the wash" (seed: u64, botch: i8) {
  var job = each_job(seed, Flaws { pattern: false, sewing: false })
  for edit point in job.points {
    for edit row in point.rows {
      if row.garment == 0 { row.eighths += Int(botch) % 32 }
    }
  }

  for at, finding in judged(job).findings {
    if job.points[at].unwashed is none { continue }
    expect finding.adjustments.all(adjustment => adjustment.change.numerator == 0)
  }
}

test "an error in every size or every increase is found, and undone exactly" (seed: u64) {
  (offset, slope) = each((9, 0), (-9, 0), (0, 5), (-9, 5))
  var job = each_job(seed, Flaws { pattern: false, sewing: false })
  for edit point in job.points {
    point.sewing_variation = 4
    point.max_shrinkage = none
    point.rows = point.rows.map(row => {
      error = offset + slope * (row.size - point.base_size)
      if point.unwashed is not none {
        return Row { ..row, eighths: point.intended(row.stage, row.size) + error }
      }

      // Only garments that shrank alike show the pattern here, so each loses about 5%.
      washed = point.intended(:washed, row.size) + error
      Row { ..row, eighths: if row.stage is :washed { washed } else { washed * 20 / 19 } }
    })
  }

  for at, finding in judged(job).findings {
    point = job.points[at]
    shown = Set.of(point.rows.filter(row => row.stage is :unwashed).map(row => row.size))
    strays = shown.count(size => (offset + slope * (size - point.base_size)).abs() > 4)
    if shown.size < max(job.min_sizes, 3) or strays < 2 { continue }
    for size, adjustment in finding.adjustments {
      error = offset + slope * (size - point.base_size)
      expect in_eighths(adjustment.change).equals(Ratio { top: -error })
    }

    if slope != 0 { continue }

    // With both targets, the error was planted whole after washing, where the cut shrinks.
    is_cleared = point.unwashed is none
      or point.washed is none
      or plain.is_cleared_by(job, point, List.filled(job.size_count, Ratio { top: -offset }))
    expect (finding.reason is :adjustable | :too_far_off) == is_cleared
  }
}

test "one wrong increase and a wrong grade are each undone, size by size" with scenarios {
  chart = """
    style,Tee
    sizes,S,M,L,XL,2XL
    base_size,M
    sewing_variation,1/8
    step_tolerance,3/8
    max_adjustment,1 1/2
    point,stage,basis,plus,minus,S,M,L,XL,2XL
    Chest,unwashed,flat,1/2,1/2,18,20,22,24,26
    Hem,unwashed,flat,1/2,1/2,17,19,21,23,25

    """
  sheet = """
    point,stage,basis,S,M,L,XL,2XL
    Chest,unwashed,flat,ok,ok,ok,-1,-1
    Hem,unwashed,flat,+1/4,+1/2,+3/4,+1,+1 1/4

    """
  expected = """
    Tee: CORRECT

    Chest (flat): correct, as adjusting the pattern would clear every fault
      Size  Sample  Stage     Measured  Target  Tolerance  Off by
      S     1       unwashed  18        18      +1/2 -1/2  0
      M     1       unwashed  20        20      +1/2 -1/2  0
      L     1       unwashed  22        22      +1/2 -1/2  0
      XL    1       unwashed  23        24      +1/2 -1/2  -1      OUT
      2XL   1       unwashed  25        26      +1/2 -1/2  -1      OUT
      Other faults:
        wrong step from L sample 1 to XL sample 1, unwashed: +1, where the chart has +2
      Likely causes:
        pattern error: one wrong increase leaves XL to 2XL off by -1
      Adjustments:
        Size  Pattern, flat  Pattern, full
        XL    +1             +2
        2XL   +1             +2

    Hem (flat): correct, as adjusting the pattern would clear every fault
      Size  Sample  Stage     Measured  Target  Tolerance  Off by
      S     1       unwashed  17 1/4    17      +1/2 -1/2  +1/4
      M     1       unwashed  19 1/2    19      +1/2 -1/2  +1/2
      L     1       unwashed  21 3/4    21      +1/2 -1/2  +3/4    OUT
      XL    1       unwashed  24        23      +1/2 -1/2  +1      OUT
      2XL   1       unwashed  26 1/4    25      +1/2 -1/2  +1 1/4  OUT
      Likely causes:
        pattern error: every increase is off by +1/4, and M by +1/2
      Adjustments:
        Size  Pattern, flat  Pattern, full
        S     -1/4           -1/2
        M     -1/2           -1
        L     -3/4           -1 1/2
        XL    -1             -2
        2XL   -1 1/4         -2 1/2

    """
  expect_report(chart, sheet, 1, expected)
}
