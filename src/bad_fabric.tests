// Garments that shrank past a limit, and what they count for at each point.
import server/scenarios
import ./command { expect_report, tee_settings }
import ./jobs { Flaws, Job, Row, each_job, judged }
import ./plain

test "fabric that's past the chest's limit doesn't alter a waist that has none" with scenarios {
  chart = """
    max_adjustment,1
    point,stage,basis,plus,minus,S,M,L,max_shrinkage_percent
    Chest,washed,flat,1/2,1/2,19,20,21,4
    Waist,washed,flat,1/2,1/2,9,10,11,

    """
  sheet = """
    point,stage,basis,M #1,M #2
    Chest,unwashed,flat,20 1/2,20 1/2
    Chest,washed,flat,18 3/4,18 3/4
    Waist,unwashed,flat,10 1/4,10 1/4
    Waist,washed,flat,9 3/8,9 3/8

    """
  expected = """
    Tee: REMAKE
    Not sampled: S, L

    Chest (flat): remake, as it shrinks more than it may
      Size  Sample  Stage     Measured  Target  Tolerance  Off by
      M     1       unwashed  20 1/2    none
      M     2       unwashed  20 1/2    none
      M     1       washed    18 3/4    20      +1/2 -1/2  -1 1/4  OUT
      M     2       washed    18 3/4    20      +1/2 -1/2  -1 1/4  OUT
      Other faults:
        M sample 1 shrank from 20 1/2 to 18 3/4: 8.54%, where the limit is 4.00%
        M sample 2 shrank from 20 1/2 to 18 3/4: 8.54%, where the limit is 4.00%
      Likely causes:
        shrinkage: M sample 1, M sample 2

    Waist (flat): remake, as the samples don't show that the pattern accounts for every fault
      Size  Sample  Stage     Measured  Target  Tolerance  Off by
      M     1       unwashed  10 1/4    none
      M     2       unwashed  10 1/4    none
      M     1       washed    9 3/8     10      +1/2 -1/2  -5/8    OUT
      M     2       washed    9 3/8     10      +1/2 -1/2  -5/8    OUT
      Likely causes:
        shrinkage: M sample 1, M sample 2

    """
  expect_report(tee_settings + chart, sheet, 1, expected)
}

test "a point with no limit goes by the good fabric, and one with a limit by that alone"
    with scenarios {
  chart = """
    max_adjustment,1
    point,stage,basis,plus,minus,S,M,L,max_shrinkage_percent
    Chest,washed,flat,1/2,1/2,19,20,21,4
    Waist,washed,flat,1/2,1/2,9,10,11,
    Length,washed,straight,1/2,1/2,24,25,26,5

    """
  sheet = """
    point,stage,basis,M #1,M #2,M #3,M #4,M #5
    Chest,unwashed,flat,20 1/2,20 1/2,20 1/2,20 1/2,20 1/2
    Chest,washed,flat,20,20,18 3/4,18 3/4,18 3/4
    Waist,unwashed,flat,9 1/2,9 1/2,9 1/2,9 1/2,9 1/2
    Waist,washed,flat,9 1/4,9 1/4,8 11/16,8 11/16,8 11/16
    Length,unwashed,straight,25,25,25,25,25
    Length,washed,straight,24 3/4,24 3/4,24 1/4,24 1/4,24 1/4

    """
  expected = """
    Tee: REMAKE
    Not sampled: S, L

    Chest (flat): remake, as it shrinks more than it may
      Size  Sample  Stage     Measured  Target  Tolerance  Off by
      M     1       unwashed  20 1/2    none
      M     2       unwashed  20 1/2    none
      M     3       unwashed  20 1/2    none
      M     4       unwashed  20 1/2    none
      M     5       unwashed  20 1/2    none
      M     1       washed    20        20      +1/2 -1/2  0
      M     2       washed    20        20      +1/2 -1/2  0
      M     3       washed    18 3/4    20      +1/2 -1/2  -1 1/4  OUT
      M     4       washed    18 3/4    20      +1/2 -1/2  -1 1/4  OUT
      M     5       washed    18 3/4    20      +1/2 -1/2  -1 1/4  OUT
      Other faults:
        M sample 3 shrank from 20 1/2 to 18 3/4: 8.54%, where the limit is 4.00%
        M sample 4 shrank from 20 1/2 to 18 3/4: 8.54%, where the limit is 4.00%
        M sample 5 shrank from 20 1/2 to 18 3/4: 8.54%, where the limit is 4.00%
      Likely causes:
        shrinkage: M sample 3, M sample 4, M sample 5

    Waist (flat): remake, as the samples don't show that the pattern accounts for every fault
      Size  Sample  Stage     Measured  Target  Tolerance  Off by
      M     1       unwashed  9 1/2     none
      M     2       unwashed  9 1/2     none
      M     3       unwashed  9 1/2     none
      M     4       unwashed  9 1/2     none
      M     5       unwashed  9 1/2     none
      M     1       washed    9 1/4     10      +1/2 -1/2  -3/4     OUT
      M     2       washed    9 1/4     10      +1/2 -1/2  -3/4     OUT
      M     3       washed    8 11/16   10      +1/2 -1/2  -1 5/16  OUT
      M     4       washed    8 11/16   10      +1/2 -1/2  -1 5/16  OUT
      M     5       washed    8 11/16   10      +1/2 -1/2  -1 5/16  OUT
      Likely causes:
        pattern error: the base size M is off by -3/4, and the other sizes are graded from it
        shrinkage: M sample 3, M sample 4, M sample 5
      Adjustments:
        Size  Pattern, flat  Pattern, full  Left after washing, flat
        S     +57/74         +1 20/37       +3/4
        M     +57/74         +1 20/37       +3/4
        L     +57/74         +1 20/37       +3/4

    Length (straight): correct, as adjusting the pattern would clear every fault
      Size  Sample  Stage     Measured  Target  Tolerance  Off by
      M     1       unwashed  25        none
      M     2       unwashed  25        none
      M     3       unwashed  25        none
      M     4       unwashed  25        none
      M     5       unwashed  25        none
      M     1       washed    24 3/4    25      +1/2 -1/2  -1/4
      M     2       washed    24 3/4    25      +1/2 -1/2  -1/4
      M     3       washed    24 1/4    25      +1/2 -1/2  -3/4    OUT
      M     4       washed    24 1/4    25      +1/2 -1/2  -3/4    OUT
      M     5       washed    24 1/4    25      +1/2 -1/2  -3/4    OUT
      Likely causes:
        pattern error: the base size M is off by -3/4, and the other sizes are graded from it
      Adjustments:
        Size  Pattern  Left after washing, straight
        S     +75/97   +3/4
        M     +75/97   +3/4
        L     +75/97   +3/4

    """
  expect_report(tee_settings + chart, sheet, 1, expected)
}

test "but for bad fabric, a point is judged the same whatever the others measure" (seed: u64) {
  job = each_job(seed)
  for at, finding in judged(job).findings {
    point = job.points[at]
    alone = judged(Job { ..job, points: [point] }).findings[0]
    if not point.rows.any(row => plain.is_left_out(job, point, row)) {
      expect alone.reason == finding.reason and alone.adjustments == finding.adjustments
    } else if point.unwashed is not none and not plain.passes(point) {
      expect alone.adjustments == finding.adjustments
    }
  }
}

// Just the first point has a limit, and the garments that `bad_fabric` picks are far past it. They
// lose 2 inches more than they did, at every point.
fn with_bad_fabric(take job: Job, bad_fabric: u16) -> Job {
  first = copy job.points[0].rows
  for at, edit point in job.points {
    point.max_shrinkage = if at == 0 { 10 } else { none }
    for edit row in point.rows {
      is_known = first.count(other => other.garment == row.garment) == 2
      if row.stage is :washed and is_known and (bad_fabric >> row.garment) & 1 == 1 {
        row.eighths -= 16
      }
    }
  }

  job
}

test "a true pattern isn't altered for bad fabric, even at a point with no limit" (
  seed: u64,
  bad_fabric: u16,
) {
  var job = each_job(seed, Flaws { pattern: false, sewing: false })
  for edit point in job.points {
    point.rows = point.rows.map(row => Row { ..row, eighths: point.intended(row.stage, row.size) })
  }

  for finding in judged(with_bad_fabric(job, bad_fabric)).findings {
    expect finding.adjustments.all(adjustment => adjustment.to_cut.numerator == 0)
  }
}

test "what bad fabric measures after washing sways no cut at a point with no limit" (
  seed: u64,
  bad_fabric: u16,
  change: i8,
) {
  job = with_bad_fabric(each_job(seed), bad_fabric)
  var changed = copy job
  for at, point in job.points {
    changed.points[at].rows = point.rows.map(row => {
      is_left_out = plain.is_left_out(job, point, row)
      Row { ..row, eighths: row.eighths + if is_left_out { Int(change) % 24 } else { 0 } }
    })
  }

  others = judged(changed).findings
  for at, finding in judged(job).findings {
    expect finding.kept == others[at].kept

    // The reading is still judged, and samples that pass get no advice that would make it fail.
    if plain.passes(job.points[at]) or plain.passes(changed.points[at]) { continue }
    expect finding.pattern_errors == others[at].pattern_errors
    expect finding.adjustments == others[at].adjustments
  }
}

test "a true pattern isn't altered for fabric that shrank too much, and one botched sample" (
  seed: u64,
  botch: i8,
  bad_fabric: u16,
) {
  var job = each_job(seed, Flaws { pattern: false, sewing: false })
  for edit point in job.points {
    // A faultless garment loses less than this, and one of bad fabric more.
    point.max_shrinkage = 10
    point.rows = point.rows.map(row => {
      is_shrunk = row.stage is :washed and (bad_fabric >> row.garment) & 1 == 1
      sewing = if row.garment == 0 { Int(botch) % 16 } else { 0 }
      Row {
        ..row,
        eighths: point.intended(row.stage, row.size) + sewing - if is_shrunk { 16 } else { 0 },
      }
    })
  }

  for finding in judged(job).findings {
    expect finding.adjustments.all(adjustment => adjustment.to_cut.numerator == 0)
  }
}
