// The library's entry point: judges a sheet of readings against a chart.
pub module

import ./adjustments {
  Adjustment, adjustments_for, cut_gives_change, is_allowance, find_allowance, find_pattern_errors,
  forecast, forecast_reversals,
}
import ./causes { Blame, find_causes }
import ./chart { Chart, Point }
import ./coverage { Gap, check_complete, is_complete }
import ./faults {
  Faults, all_in_order, all_steps_right, all_within_tolerance, find_faults, find_out_of_tolerance,
  find_wrong_steps, none_over_shrunk,
}
import ./length { ticks_per_inch }
import ./pattern { PatternError }
import ./sheet {
  BadReading, Measure, Reading, all_match_chart, has_no_doubles, is_reconciled, reconcile,
}
import ./wash { Shrinkage, Wash, is_unambiguous }

pub type Verdict = approve | correct | remake

pub table Reason | verdict: Verdict | text: Str {
  no_faults      | :approve         | "it meets the chart"
  reversed       | :remake          | "a larger size measures smaller"
  over_shrunk    | :remake          | "it shrinks more than it may"
  not_in_pattern | :remake          | "the samples don't show that the pattern accounts for every fault"
  too_far_off    | :remake          | "the pattern needs more than the largest adjustment allowed"
  adjustable     | :correct         | "adjusting the pattern would clear every fault"
}

// What was found at one point of measure. An approved point may still have pattern errors, as
// advice. `adjustments` has one for each size of the chart, which is zero if that size needs none.
// `allowance` is the wash that their cuts allow for, if the point has only washed targets.
pub data Finding {
  reason: Reason,
  measures: List<Measure>,
  faults: Faults,
  pattern_errors: List<PatternError>,
  adjustments: List<Adjustment>,
  allowance: Wash?,
  other_causes: List<Blame>,
}

// `measures` are in the order of the readings, and `findings` in that of the chart's points.
pub data Judgment { verdict: Verdict, measures: List<Measure>, findings: List<Finding> }

// With the adjustments made, every sample would be within tolerance.
spec fn would_fit(measures: [Measure], adjustments: [Adjustment]) -> Bool {
  every measure in measures {
    if measure.target is some(target) {
      adjustments.get(measure.sample.size) is some(adjustment)
        and -target.minus <= measure.length + adjustment.change - target.length <= target.plus
    }
  }
}

spec fn is_sound(point: Point, finding: Finding) -> Bool {
  match finding.reason.verdict {
    :approve => all_within_tolerance(finding.measures) and all_in_order(point, finding.measures)
    :correct =>
      would_fit(finding.measures, finding.adjustments) and all_in_order(point, finding.measures)
    :remake => true
  }
}

// Samples are approved just when they keep all four of the chart's rules.
spec fn is_fair(point: Point, finding: Finding) -> Bool {
  measures = finding.measures
  (finding.reason.verdict is :approve)
    == (all_within_tolerance(measures)
      and all_in_order(point, measures)
      and all_steps_right(point, measures)
      and none_over_shrunk(point, measures))
}

// What I'm told to cut is what gives each size its change.
spec fn cuts_right(chart: Chart, point: Point, finding: Finding) -> Bool {
  finding.adjustments.size == chart.sizes.size
    and is_allowance(point, finding.measures, finding.allowance)
    and every adjustment in finding.adjustments { cut_gives_change(adjustment, finding.allowance) }
}

// No size's pattern gains or loses more than the largest adjustment allowed.
spec fn is_allowed(point: Point, adjustments: [Adjustment]) -> Bool {
  every adjustment in adjustments {
    most = Int(point.criteria.max_adjustment) * adjustment.to_cut.denominator
    -most <= adjustment.to_cut.numerator * ticks_per_inch <= most
  }
}

// "Correct" stays within the limit, and the limit is blamed only when it's passed.
spec fn keeps_limit(point: Point, finding: Finding) -> Bool {
  if finding.reason.verdict is :correct {
    is_allowed(point, finding.adjustments)
  } else if finding.reason is :too_far_off {
    not is_allowed(point, finding.adjustments)
  }
}

// If only the base size was sampled, all sizes are adjusted alike, so no step between them changes.
spec fn keeps_steps(chart: Chart, finding: Finding) -> Bool {
  adjustments = finding.adjustments
  if every measure in finding.measures { measure.sample.size == chart.base_size } {
    adjustments.size == chart.sizes.size
      and every adjustment in adjustments { adjustment == adjustments[0] }
  }
}

pub fn judge(chart: Chart, readings: [Reading]) -> Judgment fails BadReading | Gap {
  // Every reading is judged, at its point, against the target of its own stage.
  claim if succeeds {
    result.measures.size == readings.size
      and every at, reading in readings { is_reconciled(chart, reading, result.measures[at]) }
  }

  // Nothing is judged with a measurement missing, and a sheet that's in order is never refused.
  claim if succeeds {
    is_complete(chart, result.measures) and has_no_doubles(result.measures)
  }

  claim if all_match_chart(chart, readings) { never fails BadReading }
  claim if reconcile(chart, readings) returns all { succeeds == is_complete(chart, all) }

  claim if succeeds {
    result.findings.size == chart.points.size and every at, finding in result.findings {
      finding.measures == result.measures.filter(measure => measure.point == at)
        and is_sound(chart.points[at], finding)
        and is_fair(chart.points[at], finding)
        and cuts_right(chart, chart.points[at], finding)
        and keeps_limit(chart.points[at], finding)
        and keeps_steps(chart, finding)
    }
  }

  // No point's failure is lost in the verdict for the whole.
  claim if succeeds {
    (result.verdict is :approve) == result.findings.all(each => each.reason.verdict is :approve)
      and (result.verdict is :remake) == result.findings.any(each => each.reason.verdict is :remake)
  }

  measures = reconcile(chart, readings)
  check_complete(chart, measures)
  var findings = List<Finding>()
  for at, point in chart.points {
    findings.push(judge_point(chart, point, measures.filter(measure => measure.point == at)))
  }

  Judgment { verdict: worst_verdict(findings), measures, findings }
}

fn worst_verdict(findings: [Finding]) -> Verdict {
  if findings.any(finding => finding.reason.verdict is :remake) { return :remake }
  if findings.any(finding => finding.reason.verdict is :correct) { :correct } else { :approve }
}

fn judge_point(chart: Chart, point: Point, take measures: List<Measure>) -> Finding {
  proved require is_unambiguous(measures)
  claim result.measures == old measures
  claim is_sound(point, result) and is_fair(point, result)
  claim cuts_right(chart, point, result)
  claim keeps_limit(point, result)
  claim keeps_steps(chart, result)

  faults = find_faults(point, measures)
  pattern_errors = find_pattern_errors(chart, point, measures)
  allowance = find_allowance(point, measures)
  adjustments = adjustments_for(chart, pattern_errors, allowance)
  adjusted = forecast(measures, adjustments)
  remaining = Faults {
    out_of_tolerance: find_out_of_tolerance(adjusted),
    reversals: forecast_reversals(point, measures, adjustments, allowance),
    wrong_steps: find_wrong_steps(point, adjusted),
    // A new pattern doesn't change the share that the fabric shrinks by.
    over_shrunk: faults.over_shrunk,
  }

  reason = decide(point, faults, adjustments, remaining)

  // Samples that pass get no advice that would make them fail.
  if faults.is_empty() and not remaining.is_empty() {
    unadjusted = adjustments_for(chart, [], allowance)
    return Finding {
      reason,
      measures,
      faults,
      pattern_errors: [],
      adjustments: unadjusted,
      allowance,
      other_causes: [],
    }
  }

  other_causes = find_causes(point, adjusted, remaining, Shrinkage.new(point, measures))
  Finding { reason, measures, faults, pattern_errors, adjustments, allowance, other_causes }
}

fn decide(point: Point, faults: Faults, adjustments: [Adjustment], remaining: Faults) -> Reason {
  if faults.is_empty() { return :no_faults }
  if not faults.reversals.is_empty() { return :reversed }
  if not faults.over_shrunk.is_empty() { return :over_shrunk }
  if not remaining.is_empty() { return :not_in_pattern }
  is_too_far = adjustments.any(each => each.to_cut.exceeds(point.criteria.max_adjustment))
  if is_too_far { :too_far_off } else { :adjustable }
}
