// Tries on generated jobs which adjustments reach the sizes that weren't sampled.
import random
import ./answers { printed_cuts, sections }
import ./jobs { Job, JobPoint, Row, each_job, in_base_size, job_from, judged, size_names }
import ./judge { Finding, Verdict }
import ./pattern { PatternError }
import ./plain

test "from the base size alone, every size gets what it would get as the only size" (seed: u64) {
  job = in_base_size(each_job(seed)).with_and_without_unit()
  var one_size = Job { ..job, size_count: 1, base_size: 0 }
  for edit point in one_size.points {
    if edit point.unwashed is some(grade) { grade.increases = [] }
    if edit point.washed is some(grade) { grade.increases = [] }
    for edit row in point.rows { row.size = 0 }
  }

  graded = judged(job).findings
  for at, alone in judged(one_size).findings {
    expect graded[at].adjustments == List.filled(job.size_count, alone.adjustments[0])
    expect graded[at].reason == alone.reason
    expect alone.pattern_errors.all(error => error is :size(_))
  }
}

// Each garment is sewn three times over, from a pattern that's off by its own amount in each size.
fn with_own_errors(take job: Job) -> Job {
  var rng = random.new(job.seed)
  for edit point in job.points {
    errors = List.filled_by(job.size_count, _ => rng.between(-8, 8))
    point.rows = point.rows.flat_map(row => List.filled_by(3, twin => {
      Row { ..row, garment: row.garment * 3 + twin, eighths: row.eighths + errors[row.size] }
    }))
  }

  job
}

fn is_across_sizes(error: PatternError) -> Bool { error is :shared(_) | :grade(_) | :step(_) }

// No error across sizes is found, and the base size and every other that was sampled has its own.
fn is_each_blamed(point: JobPoint, finding: Finding) -> Bool {
  sampled = plain.sampled_sizes(point)
  errors = finding.pattern_errors
  not errors.any(is_across_sizes)
    and sampled.size >= 2
    and sampled.has(point.base_size)
    and sampled.all(size => errors.any(error => error is :size(own) and own.size == size))
}

test "the generated jobs take sizes to be off like others, under every verdict" {
  var verdicts = Set<Verdict>()
  for number in 0..300 {
    job = with_own_errors(job_from(0, number))
    for at, finding in judged(job).findings {
      point = job.points[at]
      if is_each_blamed(point, finding) and plain.sampled_sizes(point).size < job.size_count {
        verdicts.add(finding.reason.verdict)
      }
    }
  }

  expect verdicts == Set.of(Verdict.all)
}

test "an unsampled size is cut like a sampled one just when each of those is blamed" (seed: u64) {
  drawn = each_job(seed).with_and_without_unit()
  job = if each(false, true) { with_own_errors(drawn) } else { drawn }
  findings = judged(job).findings
  for at, section in sections(job) {
    (point, finding) = (job.points[at], findings[at])
    (sampled, cuts) = (plain.sampled_sizes(point), printed_cuts(job, point, section))

    // The base size alone, and an error across sizes, reach the others in their own ways.
    is_covered = sampled.keys() == [job.base_size] or finding.pattern_errors.any(is_across_sizes)
    var assumed = List<Text>()
    for size, adjustment in finding.adjustments {
      if sampled.has(size) or is_covered { continue }
      if not is_each_blamed(point, finding) {
        expect adjustment.change.numerator == 0 and cuts[size].top == 0
        continue
      }

      like = plain.first_sampled_toward_base(point, size)
      expect adjustment == finding.adjustments[like] and cuts[size].equals(cuts[like])
      assumed.push(
        "{size_names[size]} wasn't sampled, and is taken to be off like {size_names[like]}"
      )
    }

    errors = section.lines().filter_map(line => line.strip_prefix("    pattern error: "))
    expect errors.last_items(assumed.size).join("\n") == assumed.join("\n")
    expect errors.count(line => line.contains("wasn't sampled")) == assumed.size
  }
}
