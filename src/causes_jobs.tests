// Tries on generated jobs what's put down to sewing and to shrinkage.
import random
import ./answers { in_eighths, is_garment }
import ./causes { Cause }
import ./chart { Stage }
import ./jobs { Flaws, Job, Row, each_job, in_base_size, job_from, judged }
import ./judge { Finding }
import ./plain { as_measured }

test "samples that aren't approved are given a cause" (seed: u64) {
  job = each_job(seed).with_and_without_unit()
  for at, finding in judged(job).findings {
    if plain.passes(job.points[at]) { continue }
    expect finding.pattern_errors.size + finding.other_causes.size > 0
  }
}

test "where the pattern isn't blamed, each wrong step has a sample that is" (seed: u64) {
  job = each_job(seed, Flaws { pattern: false })
  for at, finding in judged(job).findings {
    if not finding.pattern_errors.is_empty() { continue }
    for (a, b) in plain.wrong_steps(job.points[at], as_measured(job.points[at])) {
      expect finding.other_causes.any(
        blame => is_garment(blame.sample, a.garment) or is_garment(blame.sample, b.garment)
      )
    }
  }
}

test "when one garment is botched or shrinks oddly, no other is blamed" (seed: u64, amount: i8) {
  is_from_wash = each(false, true)
  var job = each_job(seed, Flaws { pattern: false, sewing: false })
  for edit point in job.points {
    // Every other garment loses an inch, which is near enough the same share in any size.
    point.sewing_variation = 4
    point.max_shrinkage = none
    off = Int(amount) % 16 + if amount < 0 { -16 } else { 16 }
    point.rows = point.rows.map(row => {
      is_off = row.garment == 0 and (row.stage is :washed or not is_from_wash)
      Row { ..row, eighths: point.intended(row.stage, row.size) + if is_off { off } else { 0 } }
    })
  }

  for at, finding in judged(job).findings {
    // Only garments that were measured twice can be shown blameless, and it takes three to show the
    // odd one.
    rows = job.points[at].rows
    if rows.size < 6 or rows.size < 2 * Set.of(rows.map(row => row.garment)).size { continue }
    expect finding.other_causes.all(blame => is_garment(blame.sample, 0))
  }
}

fn blames_sewing(finding: Finding) -> Bool {
  finding.other_causes.any(blame => blame.cause is :uneven_sewing)
}

test "a pattern that's far off in every sample is never let off by blaming sewing" (seed: u64) {
  var job = each_job(seed, Flaws { pattern: false })
  offset = each(24, -24)
  for edit point in job.points {
    for edit row in point.rows { row.eighths += offset }
  }

  for finding in judged(job).findings {
    // A reversal at a stage with no targets says nothing of how far off the pattern is.
    if finding.faults.reversals.any(pair => pair.larger.target is none) { continue }
    expect not blames_sewing(finding) or not finding.pattern_errors.is_empty()
  }
}

test "garments that were sewn exactly alike are never called unevenly sewn" (
  seed: u64,
  odd_fabric: u16,
) {
  var job = in_base_size(each_job(seed))
  offset = each(16, -16)
  for edit point in job.points {
    point.rows = point.rows.map(row => {
      // The odd fabric happens to hide the pattern's error.
      is_hidden = row.stage is :washed and (odd_fabric >> row.garment) & 1 == 1
      Row {
        ..row,
        eighths: point.intended(row.stage, row.size) + if is_hidden { 0 } else { offset },
      }
    })
  }

  expect not judged(job).findings.any(blames_sewing)
}

fn is_blamed(finding: Finding, garment: Int, cause: Cause) -> Bool {
  finding.other_causes.any(blame => blame.cause == cause and is_garment(blame.sample, garment))
}

// Each garment is sewn up to an inch further off, and shrinks by up to 3/8 more or less.
fn with_uneven_making(take job: Job) -> Job {
  var rng = random.new(job.seed)
  sewing = List.filled_by(10, _ => if rng.chance(0.3) { rng.between(-8, 8) } else { 0 })
  for edit point in job.points {
    for edit row in point.rows {
      row.eighths += sewing[row.garment] + if row.stage is :washed { rng.between(-3, 3) } else { 0 }
    }
  }

  job
}

test "what's mostly off in the making is blamed on shrinkage just if it's past the limit" (
  seed: u64,
) {
  job = with_uneven_making(each_job(seed))
  for at, finding in judged(job).findings {
    point = job.points[at]
    for row in point.rows.filter(row => row.stage is :washed) {
      error = in_eighths(finding.pattern_errors.sum(error => error.at(row.size)).as_fraction())
      if plain.is_mostly_making(job, point, row, error) != true { continue }
      expect is_blamed(finding, row.garment, :shrinkage) == plain.is_past_limit(point, row.garment)
    }
  }
}

test "one odd garment among faultless ones is blamed on whatever took it further out" (seed: u64) {
  // The others are faultless, and all of one size, so their loss of an inch is the median.
  var job = in_base_size(job_from(seed, 0, Flaws { pattern: false, sewing: false }))
  (sewn, washed) = (each(-16, -8, 0, 8, 16), each(-24, -12, -6, 6, 12, 24))
  for edit point in job.points {
    point.max_shrinkage = none
    point.rows = List
      .filled_by(4, garment => Stage.all.map(stage => {
        off = if garment > 0 { 0 } else if stage is :washed { washed } else { sewn }
        size = point.base_size
        Row { garment, size, stage, eighths: point.intended(stage, size) + off, basis: point.basis }
      }))
      .join([])
  }

  for at, finding in judged(job).findings {
    if job.points[at].washed is none { continue }
    is_from_wash = (washed - sewn) * washed.sign() >= sewn * washed.sign()
    expect is_blamed(finding, 0, :shrinkage) == is_from_wash
    if not is_from_wash { expect is_blamed(finding, 0, :uneven_sewing) }
  }
}
