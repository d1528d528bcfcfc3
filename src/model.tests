// Tries the whole library on generated jobs, against a plain model.
import random
import ./answers { blames_in, in_eighths, is_garment, printed_cuts, printed_row, sections }
import ./chart { Chart, PointSpec, Stage, StageSpec }
import ./coverage { Gap }
import ./faults { SizePair }
import ./fixtures { chart_spec }
import ./jobs { Flaws, Job, Row, each_job, job_from, judged }
import ./judge { Reason, Verdict, judge }
import ./length { Extent, Margin }
import ./plain { Ratio, Sewn, as_measured }
import ./report { report }
import ./sheet { Measure, Reading }

test "the generated jobs reach every verdict, reason and stage of measuring" {
  jobs = List.filled_by(300, number => job_from(0, number))
  judgments = jobs.map(judged)
  findings = judgments.flat_map(judgment => judgment.findings)
  for verdict in Verdict.all {
    expect judgments.any(judgment => judgment.verdict == verdict and judgment.findings.size > 1)
  }

  marked = jobs.flat_map(job => judged(job.with_unit()).findings)
  for reason in Reason.all {
    count = findings.count(finding => finding.reason == reason)
    expect if reason is :too_coarse { count == 0 } else { count >= 10 }
    expect marked.count(finding => finding.reason == reason) >= 10
  }

  for stage in Stage.all {
    expect jobs.any(job => job.points.any(point => point.rows.any(row => {
      row.stage == stage and point.rows.count(other => other.garment == row.garment) == 1
    })))
  }
}

test "samples are approved just when the model passes them" (seed: u64) {
  job = each_job(seed).with_and_without_unit()
  judgment = judged(job)
  expect (judgment.verdict is :approve) == job.points.all(plain.passes)
  for at, point in job.points {
    (faults, garments) = (judgment.findings[at].faults, as_measured(point))
    expect faults.out_of_tolerance.is_empty() != plain.is_out_of_tolerance(point, garments)
    expect faults.reversals.is_empty() != plain.is_reversed(point, garments)
    expect faults.wrong_steps.is_empty() != plain.has_wrong_step(point, garments)
    expect faults.over_shrunk.is_empty() != plain.is_over_shrunk(point)
    if plain.is_reversed(point, garments) { expect judgment.verdict == :remake }
  }
}

fn Measure.is_of(self, sewn: Sewn) -> Bool {
  is_garment(@sample, sewn.garment) and @stage == sewn.stage
}

fn names_all(listed: [SizePair], faulty: [(Sewn, Sewn)]) -> Bool {
  listed.all(pair => faulty.any(((a, b)) => pair.smaller.is_of(a) and pair.larger.is_of(b)))
    and faulty.all(((a, b)) => {
      listed.any(pair => pair.smaller.is_of(a)) and listed.any(pair => pair.larger.is_of(b))
    })
}

test "just the samples that are reversed or out of step are listed so" (seed: u64) {
  job = each_job(seed)
  for at, finding in judged(job).findings {
    point = job.points[at]
    expect names_all(finding.faults.reversals, plain.reversals(point, as_measured(point)))
    expect names_all(finding.faults.wrong_steps, plain.wrong_steps(point, as_measured(point)))
  }
}

test "a sheet with rows left out is refused just when the model needs them" (
  seed: u64,
  dropped: List<(u8, u8)>,
) {
  var job = each_job(seed)
  for (point_at, row_at) in dropped.first_items(3) {
    edit rows = job.points[Int(point_at) % job.points.size].rows
    if not rows.is_empty() { rows.remove(Int(row_at) % rows.size) }
  }

  if plain.is_complete(job) {
    expect (judged(job).verdict is :approve) == job.points.all(plain.passes)
  } else {
    expect judged(job) fails Gap(_)
  }
}

test "unless told to remake, samples pass when sewn again from the cuts in the report" (seed: u64) {
  job = each_job(seed).with_and_without_unit()
  for at, section in sections(job) {
    point = job.points[at]
    if section.contains("): remake") { continue }
    expect plain.is_cleared_by(job, point, printed_cuts(job, point, section))
  }
}

test "a report's cuts agree in both bases, and with what's left after washing" (seed: u64) {
  job = each_job(seed).with_and_without_unit()
  findings = judged(job).findings
  for at, section in sections(job) {
    point = job.points[at]
    for size, cut in printed_cuts(job, point, section) {
      change = in_eighths(findings[at].adjustments[size].change)
      gain = if point.unwashed is none {
        cut.times(plain.share_of_cut_left(job, point))
      } else {
        cut
      }

      expect gain.equals(change)
      cells = printed_row(section, size) else continue
      if point.basis is not :straight { expect cells[1].equals(cells[0].plus(cells[0])) }
      if point.unwashed is none { expect cells[cells.size - 1].equals(change) }
    }
  }
}

// The words are taken from the report, so that a new or reworded reason has to be given a meaning.
test "the reason in a point's heading is true of its samples" (seed: u64) {
  job = each_job(seed).with_and_without_unit()
  exact_sections = sections(Job { ..job, unit_sixteenths: none })
  for at, section in sections(job) {
    point = job.points[at]
    cuts = printed_cuts(job, point, section)
    exact_cuts = printed_cuts(job, point, exact_sections[at])
    is_too_far = cuts.any(cut => not cut.is_within(-job.max_adjustment, job.max_adjustment))
    expect match section.lines()[0].cut_text(", as ").1 else "" {
      "it meets the chart" => plain.passes(point)
      "a larger size measures smaller" => plain.is_reversed(point, as_measured(point))
      "it shrinks more than it may" => plain.is_over_shrunk(point)
      "the samples don't show that the pattern accounts for every fault" => not plain.passes(point)
        and not plain.is_cleared_by(job, point, cuts)
        and not plain.is_cleared_by(job, point, exact_cuts)
      "the nearest adjustments that can be marked wouldn't clear every fault" => not plain.passes(
        point
      )
        and not plain.is_cleared_by(job, point, cuts)
        and plain.is_cleared_by(job, point, exact_cuts)
      "the pattern needs more than the largest adjustment allowed" =>
        is_too_far and plain.is_cleared_by(job, point, cuts)
      "adjusting the pattern would clear every fault" =>
        not is_too_far and plain.is_cleared_by(job, point, cuts)
      else => false
    }
  }
}

test "the order of the rows doesn't change the verdict, the causes or the adjustments" (seed: u64) {
  job = each_job(seed).with_and_without_unit()
  (forward, backward) = (judged(job), judge(job.chart(), job.readings().reversed()))
  expect forward.verdict == backward.verdict
  expect forward.findings.map(blames_in) == backward.findings.map(blames_in)
  expect forward.findings.map(finding => finding.adjustments)
    == backward.findings.map(finding => finding.adjustments)
}

// Writes the number in English or Bengali digits, after up to two zeros.
fn spelled_anyhow(edit rng: random.Rng, number: Str) -> Text {
  var label = ""
  for digit in ("0".repeat(rng.below(3)) + number).chars {
    label.push_char(
      if rng.chance(0.5) { digit } else { "০১২৩৪৫৬৭৮৯".char_list()[Int(digit) - Int('0')] }
    )
  }

  label
}

test "however each row spells its label, the report differs only in showing the first" (seed: u64) {
  var rng = random.new(seed), firsts = Map<Text, Text>()
  job = each_job(seed)
  numbered = job.readings().map(row => Reading { ..row, sample: Text(row.sample[4..]) })
  var mixed = copy numbered
  for edit row in mixed {
    label = spelled_anyhow(edit rng, row.sample)
    _ = firsts.get_or_insert(row.sample, label)
    row.sample = label
  }

  (plainly, anyhow) = (judge(job.chart(), numbered), judge(job.chart(), mixed))
  expect anyhow.measures.map(measure => measure.sample.label)
    == numbered.map(row => firsts[row.sample])
  numbers = Map.of(firsts.keys(), number => (firsts[number], number))
  expect words_of(report(job.chart(), anyhow), numbers)
    == words_of(report(job.chart(), plainly), numbers)
}

// A report's words, with each label in `numbers` put back as its number.
fn words_of(text: Str, numbers: Map<Text, Text>) -> List<Text> {
  text.replace(",", " ,").words().map(word => Text(numbers.get(word) else word))
}

test "a true pattern isn't altered for one botched sample, or for the wash" (seed: u64, botch: i8) {
  var job = each_job(seed, Flaws { pattern: false, sewing: false })
  for edit point in job.points {
    for edit row in point.rows {
      if row.garment == 0 { row.eighths += Int(botch) % 32 }
    }
  }

  for at, finding in judged(job).findings {
    if job.points[at].unwashed is none { continue }
    expect finding.adjustments.all(adjustment => adjustment.change.numerator == 0)
  }
}

test "an error in every size or every increase is found, and undone exactly" (seed: u64) {
  (offset, slope) = each((9, 0), (-9, 0), (0, 5), (-9, 5))
  var job = each_job(seed, Flaws { pattern: false, sewing: false })
  for edit point in job.points {
    point.sewing_variation = 4
    point.max_shrinkage = none
    point.rows = point.rows.map(row => {
      error = offset + slope * (row.size - point.base_size)
      if point.unwashed is not none {
        return Row { ..row, eighths: point.intended(row.stage, row.size) + error }
      }

      // Only garments that shrank alike show the pattern here, so each loses about 5%.
      washed = point.intended(:washed, row.size) + error
      Row { ..row, eighths: if row.stage is :washed { washed } else { washed * 20 / 19 } }
    })
  }

  for at, finding in judged(job).findings {
    point = job.points[at]
    shown = Set.of(point.rows.filter(row => row.stage is :unwashed).map(row => row.size))
    strays = shown.count(size => (offset + slope * (size - point.base_size)).abs() > 4)
    if shown.size < max(job.min_sizes, 3) or strays < 2 { continue }
    for size, adjustment in finding.adjustments {
      error = offset + slope * (size - point.base_size)
      expect in_eighths(adjustment.change).equals(Ratio { top: -error })
    }

    if slope != 0 { continue }

    // With both targets, the error was planted whole after washing, where the cut shrinks.
    is_cleared = point.unwashed is none
      or point.washed is none
      or plain.is_cleared_by(job, point, List.filled(job.size_count, Ratio { top: -offset }))
    expect (finding.reason is :adjustable | :too_far_off) == is_cleared
  }
}

type SizeAt = Int where 0 <= it <= 3

test "lengths of any size are judged without overflow" (
  base: Extent,
  tolerance: Margin,
  is_washed: Bool,
  unit: Extent,
  garments: List<(SizeAt, Extent, Extent)>,
) {
  if garments.is_empty() { return }
  stage = StageSpec { base, increases: [0], plus: tolerance, minus: tolerance }
  point = PointSpec { name: "Chest", basis: :full, washed: stage, max_shrinkage_percent: 50 }
  var written = chart_spec([if is_washed { point } else { PointSpec { ..point, unwashed: stage } }])
  if each(false, true) { written.criteria.adjustment_unit = unit }
  chart = Chart.new(written)
  var rows = List<Reading>()
  for at, (size, before, after) in garments {
    row = Reading {
      size: chart.sizes[size],
      sample: "{at}",
      point: "Chest",
      stage: :unwashed,
      basis: :flat,
      inches: before,
    }

    rows += [row, Reading { ..row, stage: :washed, inches: after }]
  }

  expect report(chart, judge(chart, rows)).starts_with("Tee: ")
}
