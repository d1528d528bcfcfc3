// Tries the verdicts and their reasons on generated jobs, against the plain model.
import ./answers { blames_in, printed_cuts, sections }
import ./chart { Chart, PointSpec, Stage, StageSpec }
import ./fixtures { chart_spec }
import ./jobs { Job, each_job, job_from, judged }
import ./judge { Reason, Verdict, judge }
import ./length { Extent, Margin }
import ./plain { as_measured }
import ./report { report }
import ./sheet { Reading }

test "the generated jobs reach every verdict, reason and stage of measuring" {
  jobs = List.filled_by(300, number => job_from(0, number))
  judgments = jobs.map(judged)
  findings = judgments.flat_map(judgment => judgment.findings)
  for verdict in Verdict.all {
    expect judgments.any(judgment => judgment.verdict == verdict and judgment.findings.size > 1)
  }

  marked = jobs.flat_map(job => judged(job.with_unit()).findings)
  for reason in Reason.all {
    count = findings.count(finding => finding.reason == reason)
    expect if reason is :too_coarse { count == 0 } else { count >= 10 }
    expect marked.count(finding => finding.reason == reason) >= 10
  }

  for stage in Stage.all {
    expect jobs.any(job => job.points.any(point => point.rows.any(row => {
      row.stage == stage and point.rows.count(other => other.garment == row.garment) == 1
    })))
  }
}

test "samples are approved just when the model passes them" (seed: u64) {
  job = each_job(seed).with_and_without_unit()
  judgment = judged(job)
  expect (judgment.verdict is :approve) == job.points.all(plain.passes)
  for at, point in job.points {
    (faults, garments) = (judgment.findings[at].faults, as_measured(point))
    expect faults.out_of_tolerance.is_empty() != plain.is_out_of_tolerance(point, garments)
    expect faults.reversals.is_empty() != plain.is_reversed(point, garments)
    expect faults.wrong_steps.is_empty() != plain.has_wrong_step(point, garments)
    expect faults.over_shrunk.is_empty() != plain.is_over_shrunk(point)
    if plain.is_reversed(point, garments) { expect judgment.verdict == :remake }
  }
}

test "unless told to remake, samples pass when sewn again from the cuts in the report" (seed: u64) {
  job = each_job(seed).with_and_without_unit()
  for at, section in sections(job) {
    point = job.points[at]
    if section.contains("): remake") { continue }
    expect plain.is_cleared_by(job, point, printed_cuts(job, point, section))
  }
}

// The words are taken from the report, so that a new or reworded reason has to be given a meaning.
test "the reason in a point's heading is true of its samples" (seed: u64) {
  job = each_job(seed).with_and_without_unit()
  exact_sections = sections(Job { ..job, unit_sixteenths: none })
  for at, section in sections(job) {
    point = job.points[at]
    cuts = printed_cuts(job, point, section)
    exact_cuts = printed_cuts(job, point, exact_sections[at])
    is_too_far = cuts.any(cut => not cut.is_within(-job.max_adjustment, job.max_adjustment))
    expect match section.lines()[0].cut_text(", as ").1 else "" {
      "it meets the chart" => plain.passes(point)
      "a larger size measures smaller" => plain.is_reversed(point, as_measured(point))
      "it shrinks more than it may" => plain.is_over_shrunk(point)
      "the samples don't show that the pattern accounts for every fault" => not plain.passes(point)
        and not plain.is_cleared_by(job, point, cuts)
        and not plain.is_cleared_by(job, point, exact_cuts)
      "the nearest adjustments that can be marked wouldn't clear every fault" => not plain.passes(
        point
      )
        and not plain.is_cleared_by(job, point, cuts)
        and plain.is_cleared_by(job, point, exact_cuts)
      "the pattern needs more than the largest adjustment allowed" =>
        is_too_far and plain.is_cleared_by(job, point, cuts)
      "adjusting the pattern would clear every fault" =>
        not is_too_far and plain.is_cleared_by(job, point, cuts)
      else => false
    }
  }
}

test "the order of the rows doesn't change the verdict, the causes or the adjustments" (seed: u64) {
  job = each_job(seed).with_and_without_unit()
  (forward, backward) = (judged(job), judge(job.chart(), job.readings().reversed()))
  expect forward.verdict == backward.verdict
  expect forward.findings.map(blames_in) == backward.findings.map(blames_in)
  expect forward.findings.map(finding => finding.adjustments)
    == backward.findings.map(finding => finding.adjustments)
}

type SizeAt = Int where 0 <= it <= 3

test "lengths of any size are judged without overflow" (
  base: Extent,
  tolerance: Margin,
  is_washed: Bool,
  unit: Extent,
  garments: List<(SizeAt, Extent, Extent)>,
) {
  if garments.is_empty() { return }
  stage = StageSpec { base, increases: [0], plus: tolerance, minus: tolerance }
  point = PointSpec { name: "Chest", basis: :full, washed: stage, max_shrinkage_percent: 50 }
  var written = chart_spec([if is_washed { point } else { PointSpec { ..point, unwashed: stage } }])
  if each(false, true) { written.criteria.adjustment_unit = unit }
  chart = Chart.new(written)
  var rows = List<Reading>()
  for at, (size, before, after) in garments {
    row = Reading {
      size: chart.sizes[size],
      sample: "{at}",
      point: "Chest",
      stage: :unwashed,
      basis: :flat,
      inches: before,
    }

    rows += [row, Reading { ..row, stage: :washed, inches: after }]
  }

  expect report(chart, judge(chart, rows)).starts_with("Tee: ")
}
