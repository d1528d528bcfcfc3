// Tries the whole library on generated jobs, against a plain model.
import ./chart { PointSpec, Stage, StageSpec }
import ./fixtures { chart_of }
import ./jobs { Flaws, Job, JobPoint, Row, each_job, job_from }
import ./judge { Finding, Judgment, Reason, Verdict, judge }
import ./length { Extent, Margin, ticks_per_inch }
import ./plain { Ratio, Sewn, as_measured }
import ./report { report }
import ./sheet { Reading }

fn judged(job: Job) -> Judgment { judge(job.chart(), job.readings()) }

test "the generated jobs reach every verdict, reason and stage of measuring" {
  jobs = List.filled_by(300, number => job_from(0, number))
  judgments = jobs.map(judged)
  findings = judgments.flat_map(judgment => judgment.findings)
  for verdict in Verdict.all {
    expect judgments.any(judgment => judgment.verdict == verdict and judgment.findings.size > 1)
  }

  for reason in Reason.all {
    expect findings.count(finding => finding.reason == reason) >= 10
  }

  for stage in Stage.all {
    expect jobs.any(job => job.points.any(point => point.rows.any(row => {
      row.stage == stage and point.rows.count(other => other.garment == row.garment) == 1
    })))
  }
}

test "samples are approved just when the model passes them" (seed: u64) {
  job = each_job(seed)
  judgment = judged(job)
  expect (judgment.verdict is :approve) == job.points.all(plain.passes)
  for at, point in job.points {
    (faults, garments) = (judgment.findings[at].faults, as_measured(point))
    expect faults.out_of_tolerance.is_empty() != plain.is_out_of_tolerance(point, garments)
    expect faults.reversals.is_empty() != plain.is_reversed(point, garments)
    expect faults.wrong_steps.is_empty() != plain.has_wrong_step(point, garments)
    expect faults.over_shrunk.is_empty() != plain.is_over_shrunk(point)
    if plain.is_reversed(point, garments) { expect judgment.verdict == :remake }
  }
}

// Whether the garments would pass if they were made again with the adjustments given.
fn is_cleared_by(point: JobPoint, finding: Finding) -> Bool {
  again = as_measured(point).map(sewn => {
    change = Ratio { top: Int(finding.adjustments[sewn.size].change) * 8, bottom: ticks_per_inch }
    Sewn { ..sewn, length: sewn.length.plus(change) }
  })

  plain.fits(point, again) and not plain.is_over_shrunk(point)
}

test "unless told to remake, samples from the adjusted pattern pass" (seed: u64) {
  job = each_job(seed)
  for at, finding in judged(job).findings {
    if finding.reason.verdict is not :remake { expect is_cleared_by(job.points[at], finding) }
  }
}

test "samples that aren't approved are given a cause" (seed: u64) {
  job = each_job(seed)
  for at, finding in judged(job).findings {
    if plain.passes(job.points[at]) { continue }
    expect finding.pattern_errors.size + finding.other_causes.size > 0
  }
}

// The words are taken from the report, so that a new or reworded reason has to be given a meaning.
test "the reason in a point's heading is true of its samples" (seed: u64) {
  job = each_job(seed)
  judgment = judged(job)
  reasons = report(job.chart(), judgment).lines().filter_map(line => line.cut_text(", as ").1)
  expect reasons.size == job.points.size
  for at, point in job.points {
    finding = judgment.findings[at]
    is_too_far = finding.adjustments.any(adjustment => {
      cut = adjustment.to_cut
      max(cut.numerator, -cut.numerator) * 8 > cut.denominator * job.max_adjustment
    })

    expect match reasons[at] {
      "it meets the chart" => plain.passes(point)
      "a larger size measures smaller" => plain.is_reversed(point, as_measured(point))
      "it shrinks more than it may" => plain.is_over_shrunk(point)
      "the samples don't show that the pattern accounts for every fault" =>
        not plain.passes(point) and not is_cleared_by(point, finding)
      "the pattern needs more than the largest adjustment allowed" =>
        is_too_far and is_cleared_by(point, finding)
      "adjusting the pattern would clear every fault" =>
        not is_too_far and is_cleared_by(point, finding)
      else => false
    }
  }
}

test "the order of the rows doesn't change the verdict or the adjustments" (seed: u64) {
  job = each_job(seed)
  (forward, backward) = (judged(job), judge(job.chart(), job.readings().reversed()))
  expect forward.verdict == backward.verdict
  expect forward.findings.map(finding => finding.adjustments)
    == backward.findings.map(finding => finding.adjustments)
}

test "a point is judged the same, whatever the other points measure" (seed: u64) {
  job = each_job(seed)
  for at, finding in judged(job).findings {
    alone = judged(Job { ..job, points: [job.points[at]] }).findings[0]
    expect alone.reason == finding.reason and alone.adjustments == finding.adjustments
  }
}

test "a true pattern isn't altered for one botched sample, or for the wash" (seed: u64, botch: i8) {
  var job = each_job(seed, Flaws { pattern: false, sewing: false })
  for edit point in job.points {
    for edit row in point.rows {
      if row.garment == 0 { row.eighths += Int(botch) % 32 }
    }
  }

  for at, finding in judged(job).findings {
    if job.points[at].unwashed is none { continue }
    expect finding.adjustments.all(adjustment => adjustment.change == 0)
  }
}

// The same garments, as if each had been sewn in the base size.
fn in_base_size(take job: Job) -> Job {
  for edit point in job.points {
    point.rows = point.rows.map(row => {
      off = row.eighths - point.intended(row.stage, row.size)
      Row {
        ..row,
        size: point.base_size,
        eighths: point.intended(row.stage, point.base_size) + off,
      }
    })
  }

  job
}

test "from the base size alone, every size gets what it would get as the only size" (seed: u64) {
  job = in_base_size(each_job(seed))
  var one_size = Job { ..job, size_count: 1, base_size: 0 }
  for edit point in one_size.points {
    if edit point.unwashed is some(grade) { grade.increases = [] }
    if edit point.washed is some(grade) { grade.increases = [] }
    for edit row in point.rows { row.size = 0 }
  }

  graded = judged(job).findings
  for at, alone in judged(one_size).findings {
    expect graded[at].adjustments == List.filled(job.size_count, alone.adjustments[0])
    expect graded[at].reason == alone.reason
    expect alone.pattern_errors.all(error => error is :size(_))
  }
}

test "with any other size sampled, only an error across sizes reaches the unsampled" (seed: u64) {
  job = each_job(seed)
  for at, finding in judged(job).findings {
    rows = job.points[at].rows
    if rows.all(row => row.size == job.base_size) { continue }
    if finding.pattern_errors.any(error => error is :shared(_) | :grade(_) | :step(_)) { continue }
    for size, adjustment in finding.adjustments {
      expect adjustment.change == 0 or rows.any(row => row.size == size)
    }
  }
}

type SizeAt = Int where 0 <= it <= 3

test "lengths of any size are judged without overflow" (
  base: Extent,
  tolerance: Margin,
  is_washed: Bool,
  garments: List<(SizeAt, Extent, Extent)>,
) {
  if garments.is_empty() { return }
  stage = StageSpec { base, increases: [0], plus: tolerance, minus: tolerance }
  point = PointSpec { name: "Chest", basis: :full, washed: stage, max_shrinkage_percent: 50 }
  chart = chart_of(if is_washed { point } else { PointSpec { ..point, unwashed: stage } })
  var rows = List<Reading>()
  for at, (size, before, after) in garments {
    row = Reading {
      size: chart.sizes[size],
      sample: "{at}",
      point: "Chest",
      stage: :unwashed,
      basis: :flat,
      inches: before,
    }

    rows += [row, Reading { ..row, stage: :washed, inches: after }]
  }

  expect report(chart, judge(chart, rows)).starts_with("Tee: ")
}
