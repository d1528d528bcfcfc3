// Tries the whole library on generated jobs, against a plain model.
import random
import ./answers { blames_in, in_eighths, is_garment, printed_cuts, printed_row, sections }
import ./causes { Cause }
import ./chart { Chart, PointSpec, Stage, StageSpec }
import ./coverage { Gap }
import ./faults { SizePair }
import ./fixtures { chart_spec }
import ./jobs { Flaws, Job, Row, each_job, in_base_size, job_from, judged }
import ./judge { Finding, Reason, Verdict, judge }
import ./length { Extent, Margin }
import ./plain { Ratio, Sewn, as_measured }
import ./report { report }
import ./sheet { Measure, Reading }

test "the generated jobs reach every verdict, reason and stage of measuring" {
  jobs = List.filled_by(300, number => job_from(0, number))
  judgments = jobs.map(judged)
  findings = judgments.flat_map(judgment => judgment.findings)
  for verdict in Verdict.all {
    expect judgments.any(judgment => judgment.verdict == verdict and judgment.findings.size > 1)
  }

  marked = jobs.flat_map(job => judged(job.with_unit()).findings)
  for reason in Reason.all {
    count = findings.count(finding => finding.reason == reason)
    expect if reason is :too_coarse { count == 0 } else { count >= 10 }
    expect marked.count(finding => finding.reason == reason) >= 10
  }

  for stage in Stage.all {
    expect jobs.any(job => job.points.any(point => point.rows.any(row => {
      row.stage == stage and point.rows.count(other => other.garment == row.garment) == 1
    })))
  }
}

test "samples are approved just when the model passes them" (seed: u64) {
  job = each_job(seed).with_and_without_unit()
  judgment = judged(job)
  expect (judgment.verdict is :approve) == job.points.all(plain.passes)
  for at, point in job.points {
    (faults, garments) = (judgment.findings[at].faults, as_measured(point))
    expect faults.out_of_tolerance.is_empty() != plain.is_out_of_tolerance(point, garments)
    expect faults.reversals.is_empty() != plain.is_reversed(point, garments)
    expect faults.wrong_steps.is_empty() != plain.has_wrong_step(point, garments)
    expect faults.over_shrunk.is_empty() != plain.is_over_shrunk(point)
    if plain.is_reversed(point, garments) { expect judgment.verdict == :remake }
  }
}

fn Measure.is_of(self, sewn: Sewn) -> Bool {
  is_garment(@sample, sewn.garment) and @stage == sewn.stage
}

fn names_all(listed: [SizePair], faulty: [(Sewn, Sewn)]) -> Bool {
  listed.all(pair => faulty.any(((a, b)) => pair.smaller.is_of(a) and pair.larger.is_of(b)))
    and faulty.all(((a, b)) => {
      listed.any(pair => pair.smaller.is_of(a)) and listed.any(pair => pair.larger.is_of(b))
    })
}

test "just the samples that are reversed or out of step are listed so" (seed: u64) {
  job = each_job(seed)
  for at, finding in judged(job).findings {
    point = job.points[at]
    expect names_all(finding.faults.reversals, plain.reversals(point, as_measured(point)))
    expect names_all(finding.faults.wrong_steps, plain.wrong_steps(point, as_measured(point)))
  }
}

test "where the pattern isn't blamed, each wrong step has a sample that is" (seed: u64) {
  job = each_job(seed, Flaws { pattern: false })
  for at, finding in judged(job).findings {
    if not finding.pattern_errors.is_empty() { continue }
    for (a, b) in plain.wrong_steps(job.points[at], as_measured(job.points[at])) {
      expect finding.other_causes.any(
        blame => is_garment(blame.sample, a.garment) or is_garment(blame.sample, b.garment)
      )
    }
  }
}

test "a sheet with rows left out is refused just when the model needs them" (
  seed: u64,
  dropped: List<(u8, u8)>,
) {
  var job = each_job(seed)
  for (point_at, row_at) in dropped.first_items(3) {
    edit rows = job.points[Int(point_at) % job.points.size].rows
    if not rows.is_empty() { rows.remove(Int(row_at) % rows.size) }
  }

  if plain.is_complete(job) {
    expect (judged(job).verdict is :approve) == job.points.all(plain.passes)
  } else {
    expect judged(job) fails Gap(_)
  }
}

test "unless told to remake, samples pass when sewn again from the cuts in the report" (seed: u64) {
  job = each_job(seed).with_and_without_unit()
  for at, section in sections(job) {
    point = job.points[at]
    if section.contains("): remake") { continue }
    expect plain.is_cleared_by(job, point, printed_cuts(job, point, section))
  }
}

test "a report's cuts agree in both bases, and with what's left after washing" (seed: u64) {
  job = each_job(seed).with_and_without_unit()
  findings = judged(job).findings
  for at, section in sections(job) {
    point = job.points[at]
    for size, cut in printed_cuts(job, point, section) {
      change = in_eighths(findings[at].adjustments[size].change)
      gain = if point.unwashed is none {
        cut.times(plain.share_of_cut_left(job, point))
      } else {
        cut
      }

      expect gain.equals(change)
      cells = printed_row(section, size) else continue
      if point.basis is not :straight { expect cells[1].equals(cells[0].plus(cells[0])) }
      if point.unwashed is none { expect cells[cells.size - 1].equals(change) }
    }
  }
}

test "samples that aren't approved are given a cause" (seed: u64) {
  job = each_job(seed).with_and_without_unit()
  for at, finding in judged(job).findings {
    if plain.passes(job.points[at]) { continue }
    expect finding.pattern_errors.size + finding.other_causes.size > 0
  }
}

// The words are taken from the report, so that a new or reworded reason has to be given a meaning.
test "the reason in a point's heading is true of its samples" (seed: u64) {
  job = each_job(seed).with_and_without_unit()
  exact_sections = sections(Job { ..job, unit_sixteenths: none })
  for at, section in sections(job) {
    point = job.points[at]
    cuts = printed_cuts(job, point, section)
    exact_cuts = printed_cuts(job, point, exact_sections[at])
    is_too_far = cuts.any(cut => not cut.is_within(-job.max_adjustment, job.max_adjustment))
    expect match section.lines()[0].cut_text(", as ").1 else "" {
      "it meets the chart" => plain.passes(point)
      "a larger size measures smaller" => plain.is_reversed(point, as_measured(point))
      "it shrinks more than it may" => plain.is_over_shrunk(point)
      "the samples don't show that the pattern accounts for every fault" => not plain.passes(point)
        and not plain.is_cleared_by(job, point, cuts)
        and not plain.is_cleared_by(job, point, exact_cuts)
      "the nearest adjustments that can be marked wouldn't clear every fault" => not plain.passes(
        point
      )
        and not plain.is_cleared_by(job, point, cuts)
        and plain.is_cleared_by(job, point, exact_cuts)
      "the pattern needs more than the largest adjustment allowed" =>
        is_too_far and plain.is_cleared_by(job, point, cuts)
      "adjusting the pattern would clear every fault" =>
        not is_too_far and plain.is_cleared_by(job, point, cuts)
      else => false
    }
  }
}

test "the order of the rows doesn't change the verdict, the causes or the adjustments" (seed: u64) {
  job = each_job(seed).with_and_without_unit()
  (forward, backward) = (judged(job), judge(job.chart(), job.readings().reversed()))
  expect forward.verdict == backward.verdict
  expect forward.findings.map(blames_in) == backward.findings.map(blames_in)
  expect forward.findings.map(finding => finding.adjustments)
    == backward.findings.map(finding => finding.adjustments)
}

// Writes the number in English or Bengali digits, after up to two zeros.
fn spelled_anyhow(edit rng: random.Rng, number: Str) -> Text {
  var label = ""
  for digit in ("0".repeat(rng.below(3)) + number).chars {
    label.push_char(
      if rng.chance(0.5) { digit } else { "০১২৩৪৫৬৭৮৯".char_list()[Int(digit) - Int('0')] }
    )
  }

  label
}

test "however each row spells its label, the report differs only in showing the first" (seed: u64) {
  var rng = random.new(seed), firsts = Map<Text, Text>()
  job = each_job(seed)
  numbered = job.readings().map(row => Reading { ..row, sample: Text(row.sample[4..]) })
  var mixed = copy numbered
  for edit row in mixed {
    label = spelled_anyhow(edit rng, row.sample)
    _ = firsts.get_or_insert(row.sample, label)
    row.sample = label
  }

  (plainly, anyhow) = (judge(job.chart(), numbered), judge(job.chart(), mixed))
  expect anyhow.measures.map(measure => measure.sample.label)
    == numbered.map(row => firsts[row.sample])
  numbers = Map.of(firsts.keys(), number => (firsts[number], number))
  expect words_of(report(job.chart(), anyhow), numbers)
    == words_of(report(job.chart(), plainly), numbers)
}

// A report's words, with each label in `numbers` put back as its number.
fn words_of(text: Str, numbers: Map<Text, Text>) -> List<Text> {
  text.replace(",", " ,").words().map(word => Text(numbers.get(word) else word))
}

test "but for bad fabric, a point is judged the same whatever the others measure" (seed: u64) {
  job = each_job(seed)
  for at, finding in judged(job).findings {
    point = job.points[at]
    alone = judged(Job { ..job, points: [point] }).findings[0]
    if not point.rows.any(row => plain.is_left_out(job, point, row)) {
      expect alone.reason == finding.reason and alone.adjustments == finding.adjustments
    } else if point.unwashed is not none and not plain.passes(point) {
      expect alone.adjustments == finding.adjustments
    }
  }
}

// Just the first point has a limit, and the garments that `bad_fabric` picks are far past it. They
// lose 2 inches more than they did, at every point.
fn with_bad_fabric(take job: Job, bad_fabric: u16) -> Job {
  first = copy job.points[0].rows
  for at, edit point in job.points {
    point.max_shrinkage = if at == 0 { 10 } else { none }
    for edit row in point.rows {
      is_known = first.count(other => other.garment == row.garment) == 2
      if row.stage is :washed and is_known and (bad_fabric >> row.garment) & 1 == 1 {
        row.eighths -= 16
      }
    }
  }

  job
}

test "a true pattern isn't altered for bad fabric, even at a point with no limit" (
  seed: u64,
  bad_fabric: u16,
) {
  var job = each_job(seed, Flaws { pattern: false, sewing: false })
  for edit point in job.points {
    point.rows = point.rows.map(row => Row { ..row, eighths: point.intended(row.stage, row.size) })
  }

  for finding in judged(with_bad_fabric(job, bad_fabric)).findings {
    expect finding.adjustments.all(adjustment => adjustment.to_cut.numerator == 0)
  }
}

test "what bad fabric measures after washing sways no cut at a point with no limit" (
  seed: u64,
  bad_fabric: u16,
  change: i8,
) {
  job = with_bad_fabric(each_job(seed), bad_fabric)
  var changed = copy job
  for at, point in job.points {
    changed.points[at].rows = point.rows.map(row => {
      is_left_out = plain.is_left_out(job, point, row)
      Row { ..row, eighths: row.eighths + if is_left_out { Int(change) % 24 } else { 0 } }
    })
  }

  others = judged(changed).findings
  for at, finding in judged(job).findings {
    expect finding.kept == others[at].kept

    // The reading is still judged, and samples that pass get no advice that would make it fail.
    if plain.passes(job.points[at]) or plain.passes(changed.points[at]) { continue }
    expect finding.pattern_errors == others[at].pattern_errors
    expect finding.adjustments == others[at].adjustments
  }
}

test "a true pattern isn't altered for one botched sample, or for the wash" (seed: u64, botch: i8) {
  var job = each_job(seed, Flaws { pattern: false, sewing: false })
  for edit point in job.points {
    for edit row in point.rows {
      if row.garment == 0 { row.eighths += Int(botch) % 32 }
    }
  }

  for at, finding in judged(job).findings {
    if job.points[at].unwashed is none { continue }
    expect finding.adjustments.all(adjustment => adjustment.change.numerator == 0)
  }
}

test "when one garment is botched or shrinks oddly, no other is blamed" (seed: u64, amount: i8) {
  is_from_wash = each(false, true)
  var job = each_job(seed, Flaws { pattern: false, sewing: false })
  for edit point in job.points {
    // Every other garment loses an inch, which is near enough the same share in any size.
    point.sewing_variation = 4
    point.max_shrinkage = none
    off = Int(amount) % 16 + if amount < 0 { -16 } else { 16 }
    point.rows = point.rows.map(row => {
      is_off = row.garment == 0 and (row.stage is :washed or not is_from_wash)
      Row { ..row, eighths: point.intended(row.stage, row.size) + if is_off { off } else { 0 } }
    })
  }

  for at, finding in judged(job).findings {
    // Only garments that were measured twice can be cleared, and it takes three to show the odd
    // one.
    rows = job.points[at].rows
    if rows.size < 6 or rows.size < 2 * Set.of(rows.map(row => row.garment)).size { continue }
    expect finding.other_causes.all(blame => is_garment(blame.sample, 0))
  }
}

test "a true pattern isn't altered for fabric that shrank too much, and one botched sample" (
  seed: u64,
  botch: i8,
  bad_fabric: u16,
) {
  var job = each_job(seed, Flaws { pattern: false, sewing: false })
  for edit point in job.points {
    // A faultless garment loses less than this, and one of bad fabric more.
    point.max_shrinkage = 10
    point.rows = point.rows.map(row => {
      is_shrunk = row.stage is :washed and (bad_fabric >> row.garment) & 1 == 1
      sewing = if row.garment == 0 { Int(botch) % 16 } else { 0 }
      Row {
        ..row,
        eighths: point.intended(row.stage, row.size) + sewing - if is_shrunk { 16 } else { 0 },
      }
    })
  }

  for finding in judged(job).findings {
    expect finding.adjustments.all(adjustment => adjustment.to_cut.numerator == 0)
  }
}

test "an error in every size or every increase is found, and undone exactly" (seed: u64) {
  (offset, slope) = each((9, 0), (-9, 0), (0, 5), (-9, 5))
  var job = each_job(seed, Flaws { pattern: false, sewing: false })
  for edit point in job.points {
    point.sewing_variation = 4
    point.max_shrinkage = none
    point.rows = point.rows.map(row => {
      error = offset + slope * (row.size - point.base_size)
      if point.unwashed is not none {
        return Row { ..row, eighths: point.intended(row.stage, row.size) + error }
      }

      // Only garments that shrank alike show the pattern here, so each loses about 5%.
      washed = point.intended(:washed, row.size) + error
      Row { ..row, eighths: if row.stage is :washed { washed } else { washed * 20 / 19 } }
    })
  }

  for at, finding in judged(job).findings {
    point = job.points[at]
    shown = Set.of(point.rows.filter(row => row.stage is :unwashed).map(row => row.size))
    strays = shown.count(size => (offset + slope * (size - point.base_size)).abs() > 4)
    if shown.size < max(job.min_sizes, 3) or strays < 2 { continue }
    for size, adjustment in finding.adjustments {
      error = offset + slope * (size - point.base_size)
      expect in_eighths(adjustment.change).equals(Ratio { top: -error })
    }

    if slope != 0 { continue }

    // With both targets, the error was planted whole after washing, where the cut shrinks.
    is_cleared = point.unwashed is none
      or point.washed is none
      or plain.is_cleared_by(job, point, List.filled(job.size_count, Ratio { top: -offset }))
    expect (finding.reason is :adjustable | :too_far_off) == is_cleared
  }
}

fn blames_sewing(finding: Finding) -> Bool {
  finding.other_causes.any(blame => blame.cause is :uneven_sewing)
}

test "a pattern that's far off in every sample is never let off by blaming sewing" (seed: u64) {
  var job = each_job(seed, Flaws { pattern: false })
  offset = each(24, -24)
  for edit point in job.points {
    for edit row in point.rows { row.eighths += offset }
  }

  for finding in judged(job).findings {
    // A reversal at a stage with no targets says nothing of how far off the pattern is.
    if finding.faults.reversals.any(pair => pair.larger.target is none) { continue }
    expect not blames_sewing(finding) or not finding.pattern_errors.is_empty()
  }
}

test "garments that were sewn exactly alike are never called unevenly sewn" (
  seed: u64,
  odd_fabric: u16,
) {
  var job = in_base_size(each_job(seed))
  offset = each(16, -16)
  for edit point in job.points {
    point.rows = point.rows.map(row => {
      // The odd fabric happens to hide the pattern's error.
      is_hidden = row.stage is :washed and (odd_fabric >> row.garment) & 1 == 1
      Row {
        ..row,
        eighths: point.intended(row.stage, row.size) + if is_hidden { 0 } else { offset },
      }
    })
  }

  expect not judged(job).findings.any(blames_sewing)
}

fn is_blamed(finding: Finding, garment: Int, cause: Cause) -> Bool {
  finding.other_causes.any(blame => blame.cause == cause and is_garment(blame.sample, garment))
}

// Each garment is sewn up to an inch further off, and shrinks by up to 3/8 more or less.
fn with_uneven_making(take job: Job) -> Job {
  var rng = random.new(job.seed)
  sewing = List.filled_by(10, _ => if rng.chance(0.3) { rng.between(-8, 8) } else { 0 })
  for edit point in job.points {
    for edit row in point.rows {
      row.eighths += sewing[row.garment] + if row.stage is :washed { rng.between(-3, 3) } else { 0 }
    }
  }

  job
}

test "what's mostly off in the making is blamed on shrinkage just if it's past the limit" (
  seed: u64,
) {
  job = with_uneven_making(each_job(seed))
  for at, finding in judged(job).findings {
    point = job.points[at]
    for row in point.rows.filter(row => row.stage is :washed) {
      error = in_eighths(finding.pattern_errors.sum(error => error.at(row.size)).as_fraction())
      if plain.is_mostly_making(job, point, row, error) != true { continue }
      expect is_blamed(finding, row.garment, :shrinkage) == plain.is_past_limit(point, row.garment)
    }
  }
}

test "one odd garment among faultless ones is blamed on whatever took it further out" (seed: u64) {
  // The others are faultless, and all of one size, so their loss of an inch is the median.
  var job = in_base_size(job_from(seed, 0, Flaws { pattern: false, sewing: false }))
  (sewn, washed) = (each(-16, -8, 0, 8, 16), each(-24, -12, -6, 6, 12, 24))
  for edit point in job.points {
    point.max_shrinkage = none
    point.rows = List
      .filled_by(4, garment => Stage.all.map(stage => {
        off = if garment > 0 { 0 } else if stage is :washed { washed } else { sewn }
        size = point.base_size
        Row { garment, size, stage, eighths: point.intended(stage, size) + off, basis: point.basis }
      }))
      .join([])
  }

  for at, finding in judged(job).findings {
    if job.points[at].washed is none { continue }
    is_from_wash = (washed - sewn) * washed.sign() >= sewn * washed.sign()
    expect is_blamed(finding, 0, :shrinkage) == is_from_wash
    if not is_from_wash { expect is_blamed(finding, 0, :uneven_sewing) }
  }
}

type SizeAt = Int where 0 <= it <= 3

test "lengths of any size are judged without overflow" (
  base: Extent,
  tolerance: Margin,
  is_washed: Bool,
  unit: Extent,
  garments: List<(SizeAt, Extent, Extent)>,
) {
  if garments.is_empty() { return }
  stage = StageSpec { base, increases: [0], plus: tolerance, minus: tolerance }
  point = PointSpec { name: "Chest", basis: :full, washed: stage, max_shrinkage_percent: 50 }
  var written = chart_spec([if is_washed { point } else { PointSpec { ..point, unwashed: stage } }])
  if each(false, true) { written.criteria.adjustment_unit = unit }
  chart = Chart.new(written)
  var rows = List<Reading>()
  for at, (size, before, after) in garments {
    row = Reading {
      size: chart.sizes[size],
      sample: "{at}",
      point: "Chest",
      stage: :unwashed,
      basis: :flat,
      inches: before,
    }

    rows += [row, Reading { ..row, stage: :washed, inches: after }]
  }

  expect report(chart, judge(chart, rows)).starts_with("Tee: ")
}
