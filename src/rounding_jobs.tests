// Tries the rounding of cuts on generated jobs, against the plain model.
import ./answers { blames_in, in_eighths, printed_cuts, printed_row, sections }
import ./jobs { Flaws, Grade, Job, job_from, judged }
import ./judge { Withheld }
import ./plain { Ratio }

// Every garment is too large by the same amount, which the tolerance allows.
fn within_tolerance(seed: u64, number: Int) -> Job {
  var job = job_from(seed, number, Flaws { pattern: false, sewing: false })
  for edit point in job.points {
    point.sewing_variation = 0
    if edit point.unwashed is some(grade) { grade.plus = 8 }
    if edit point.washed is some(grade) { grade.plus = 8 }
    for edit row in point.rows { row.eighths += 1 + number % 7 }
  }

  job
}

test "the generated jobs have advice withheld for every reason" {
  jobs = List.filled_by(1000, number => within_tolerance(0, number).with_unit())
  findings = jobs.flat_map(job => judged(job).findings)
  for why in Withheld.all {
    expect findings.count(finding => finding.withheld == why) >= 10
  }
}

// Every garment is off by the same amount, and the tolerance is all on one side.
fn one_sided(seed: u64, number: Int) -> Job {
  var job = job_from(seed, number, Flaws { pattern: false, sewing: false })
  (plus, minus) = if number % 2 == 0 { (6, 0) } else { (0, 6) }
  for edit point in job.points {
    if edit point.unwashed is some(grade) { grade = Grade { ..grade, plus, minus } }
    if edit point.washed is some(grade) { grade = Grade { ..grade, plus, minus } }
    for edit row in point.rows { row.eighths += (1 + number % 5) * (minus - plus).sign() }
  }

  job
}

// A job with a unit. A third are likely to be approved, with advice, and a third to have cuts that
// mustn't fall short.
fn each_marked_job(seed: u64) -> Job {
  number = each(0..12)
  each(job_from(seed, number), within_tolerance(seed, number), one_sided(seed, number)).with_unit()
}

// Each point's cuts, with no unit, and no limit to withhold its advice.
fn unrounded_cuts(job: Job) -> List<List<Ratio>> {
  judged(Job { ..job, unit_sixteenths: none, max_adjustment: 80_000 }).findings
    .map(finding => finding.adjustments.map(adjustment => in_eighths(adjustment.to_cut)))
}

test "the generated jobs have cuts that are rounded each way" {
  var choices = List<Int>()
  for number in 0..1000 {
    job = one_sided(0, number).with_unit()
    for at, exact in unrounded_cuts(job) { choices.push(plain.choice(job, job.points[at], exact)) }
  }

  for choice in 0..3 { expect choices.count(each => each == choice) >= 10 }
}

test "rounding never sends back samples that all cuts rounded up, or down, would correct" (
  seed: u64,
) {
  job = each_marked_job(seed)
  findings = judged(job).findings
  for at, exact in unrounded_cuts(job) {
    point = job.points[at]
    if plain.corrects(job, point, exact) {
      expect (findings[at].reason.verdict is :correct)
        == plain.roundings(job, point, exact).any(cuts => plain.corrects(job, point, cuts))
    }
  }
}

test "a unit gives the cuts that the model rounds to, or says truly why not" (seed: u64) {
  job = each_marked_job(seed)

  // No limit withholds this job's advice.
  exact = Job { ..job, unit_sixteenths: none, max_adjustment: 80_000 }
  exact_sections = sections(exact)
  for at, section in sections(job) {
    point = job.points[at]
    unrounded = printed_cuts(exact, point, exact_sections[at])
    rounded = plain.roundings(job, point, unrounded)[plain.choice(job, point, unrounded)]
    is_too_far = rounded.any(cut => not cut.is_within(-job.max_adjustment, job.max_adjustment))
    why_none = if not exact_sections[at].contains("djustments:\n") {
      ""
    } else if rounded.all(cut => cut.top == 0) {
      "they'd be too small to mark"
    } else if plain.passes(point) and is_too_far {
      "they'd be more than the largest adjustment allowed"
    } else if plain.passes(point) and not plain.is_cleared_by(job, point, rounded) {
      "the nearest that can be marked would make the samples fail"
    } else {
      ""
    }

    expect (section.cut_text("none, as ").1 else "").trim() == why_none
    for size, cut in printed_cuts(job, point, section) {
      expect cut.equals(if why_none.is_empty() { rounded[size] } else { Ratio { top: 0 } })
      expect (printed_row(section, size) is none) == (cut.top == 0)
    }
  }
}

test "with a unit, every amount in the report can be marked, and is the library's" (seed: u64) {
  job = each_marked_job(seed)
  unit = job.unit_sixteenths else panic("the job has a unit")
  findings = judged(job).findings
  for at, section in sections(job) {
    point = job.points[at]
    for size, cut in printed_cuts(job, point, section) {
      expect in_eighths(findings[at].adjustments[size].to_cut).equals(cut)
      cells = printed_row(section, size) else continue
      for amount in cells[..if point.basis is :straight { 1 } else { 2 }] {
        expect amount.top * 2 % (amount.bottom * unit) == 0
      }
    }
  }
}

test "a unit changes no measure, fault or pattern error, and blames nobody else" (seed: u64) {
  job = each_marked_job(seed)
  exact = judged(Job { ..job, unit_sixteenths: none }).findings
  for at, finding in judged(job).findings {
    expect finding.measures == exact[at].measures and finding.faults == exact[at].faults
    expect finding.pattern_errors == exact[at].pattern_errors
    expect blames_in(exact[at]).has_all(blames_in(finding))
    if finding.reason is :not_in_pattern | :too_coarse {
      expect finding.other_causes == exact[at].other_causes
    }
  }
}
