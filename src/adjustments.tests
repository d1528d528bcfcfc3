import ./answers { in_eighths }
import ./chart { PointSpec }
import ./fixtures {
  chart_of, chest, inch, measures_of, stage_spec, washed_chest, washed_only_chest,
}
import ./jobs { Flaws, Row, each_job, judged }
import ./plain { Ratio }
import ./wash { share_kept }

// What to add to the pattern of S, M, L and XL.
fn to_cut(written: PointSpec, unwashed: Str, washed: Str = "") -> Text {
  chart = chart_of(written)
  (point, measures) = (chart.points[0], measures_of(chart, unwashed, washed))
  errors = find_pattern_errors(chart, point, measures, Set())
  adjustments =
    adjustments_for(chart, point, errors, share_kept(point, chart.base_size, measures, Set()))
  adjustments.map(each => "{each.to_cut}").join(", ")
}

test "an adjustment undoes the error, in sizes that weren't sampled too" {
  expect to_cut(chest(), "S 19 3/4, M 20 3/4, L 21 3/4") == "-3/4, -3/4, -3/4, -3/4"
  expect to_cut(chest(), "S 19 1/3, M 20, L 20 2/3") == "-1/3, 0, 1/3, 2/3"
  expect to_cut(chest(), "S 18, M 19, L 19 1/2, L 19 1/2, XL 21") == "1, 1, 1 1/2, 1"
}

test "the base size's error stays its own if another size on the sheet isn't blamed" {
  expect to_cut(chest(), "M 19, M 19") == "1, 1, 1, 1"
  expect to_cut(chest(), "M 19, M 19, L 21") == "0, 1, 0, 0"

  // L says nothing of the pattern, as it wasn't measured before washing, but it's on the sheet.
  expect to_cut(washed_only_chest(), "M 19, M 19", "M 18, M 18, L 19") == "0, 1 1/18, 0, 0"
}

test "one badly sewn sample of the base size adjusts no size" {
  expect to_cut(chest(), each("M 19", "M 19, M 20", "M 20, M 19, M 20", "M 19, M 21"))
    == "0, 0, 0, 0"
}

test "one badly sewn sample of a second size carries no error to the unsampled" (botch: i8) {
  botched = "L {inch("21") + inch("1/16") * botch}"
  expect to_cut(chest(), "M 19, M 19, " + botched + each("", ", L 21", ", L 21, L 21"))
    == "0, 1, 0, 0"
}

test "an error beyond a tight tolerance is found, though sewing may vary by more" {
  tight = PointSpec { ..chest(), unwashed: stage_spec("20", "1", "1/16", "1/16") }
  expect to_cut(tight, "S 19 1/8, M 20 1/8, L 21 1/8") == "-1/8, -1/8, -1/8, -1/8"
}

test "samples that were right before the wash leave the pattern alone" {
  expect to_cut(washed_chest(), "S 19, M 20, L 21", "S 17, M 18, L 19") == "0, 0, 0, 0"
}

test "with only washed targets, the adjustment allows for normal shrinkage" {
  // Each is 19/40 short after losing about 5%.
  expect to_cut(washed_only_chest(), "S 18 1/2, M 19 1/2, L 20 1/2", "S 17.525, M 18.525, L 19.525")
    == "1/2, 1/2, 1/2, 1/2"
}

test "with only washed targets, shrinkage that's excessive or unknown leaves the pattern alone" {
  unwashed = each("S 19, M 20, L 21", "")
  expect to_cut(washed_only_chest(), unwashed, "S 17, M 18, L 19") == "0, 0, 0, 0"
}

test "a true pattern isn't altered for one botched sample, or for the wash" (seed: u64, botch: i8) {
  var job = each_job(seed, Flaws { pattern: false, sewing: false })
  for edit point in job.points {
    for edit row in point.rows {
      if row.garment == 0 { row.eighths += Int(botch) % 32 }
    }
  }

  for at, finding in judged(job).findings {
    if job.points[at].unwashed is none { continue }
    expect finding.adjustments.all(adjustment => adjustment.change.numerator == 0)
  }
}

test "an error in every size or every increase is found, and undone exactly" (seed: u64) {
  (offset, slope) = each((9, 0), (-9, 0), (0, 5), (-9, 5))
  var job = each_job(seed, Flaws { pattern: false, sewing: false })
  for edit point in job.points {
    point.sewing_variation = 4
    point.max_shrinkage = none
    point.rows = point.rows.map(row => {
      error = offset + slope * (row.size - point.base_size)
      if point.unwashed is not none {
        return Row { ..row, eighths: point.intended(row.stage, row.size) + error }
      }

      // Only garments that shrank alike show the pattern here, so each loses about 5%.
      washed = point.intended(:washed, row.size) + error
      Row { ..row, eighths: if row.stage is :washed { washed } else { washed * 20 / 19 } }
    })
  }

  for at, finding in judged(job).findings {
    point = job.points[at]
    shown = Set.of(point.rows.filter(row => row.stage is :unwashed).map(row => row.size))
    strays = shown.count(size => (offset + slope * (size - point.base_size)).abs() > 4)
    if shown.size < max(job.min_sizes, 3) or strays < 2 { continue }
    for size, adjustment in finding.adjustments {
      error = offset + slope * (size - point.base_size)
      expect in_eighths(adjustment.change).equals(Ratio { top: -error })
    }

    if slope != 0 { continue }

    // With both targets, the error was planted whole after washing, where the cut shrinks.
    is_cleared = point.unwashed is none
      or point.washed is none
      or plain.is_cleared_by(job, point, List.filled(job.size_count, Ratio { top: -offset }))
    expect (finding.reason is :adjustable | :too_far_off) == is_cleared
  }
}
