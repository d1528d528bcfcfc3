// Judges a sheet of readings against a chart.
import ./adjustments {
  Adjustment, adjustments_for, as_marked, belong_together, find_pattern_errors, shows_plain_error,
}
import ./causes { Blame, find_causes }
import ./chart { Chart, Point }
import ./coverage { Gap, check_complete, is_complete }
import ./faults { Faults, find_faults }
import ./forecast { Forecast, changed_lengths_fit, forecast, one_change_keeps_steps }
import ./length { Rounding }
import ./pattern { PatternError }
import ./promises {
  can_be_marked, carries_own_errors, cuts_right, falls_short, follows_errors, is_fair, is_sound,
  keeps_assumed_steps, keeps_limit, keeps_steps, spares_pattern, undoes_plain_error, would_correct,
}
import ./sheet {
  BadReading, Measure, Reading, Sample, all_match_chart, has_no_doubles, is_reconciled, reconcile,
}
import ./shrinkage { Shrinkage, find_bad_fabric, good_washes, is_bad_fabric }
import ./unsampled { error_in }
import ./wash { Share, is_unambiguous }

pub type Verdict = approve | correct | remake

pub table Reason | verdict: Verdict | text: Str {
  no_faults      | :approve         | "it meets the chart"
  reversed       | :remake          | "a larger size measures smaller"
  over_shrunk    | :remake          | "it shrinks more than it may"
  not_in_pattern | :remake          | "the samples don't show that the pattern accounts for every fault"
  too_coarse     | :remake          | "the nearest adjustments that can be marked wouldn't clear every fault"
  too_far_off    | :remake          | "the pattern needs more than the largest adjustment allowed"
  adjustable     | :correct         | "adjusting the pattern would clear every fault"
}

// Why approved samples get no advice for the pattern errors that they show.
pub table Withheld | text: Str {
  over_limit       | "they'd be more than the largest adjustment allowed"
  would_fail       | "the nearest that can be marked would make the samples fail"
}

// What was found at one point of measure. An approved point may still have pattern errors, as
// advice. `adjustments` has one for each size of the chart, which is zero if that size needs none,
// or too little to mark, or if the advice is `withheld`. `kept` is how much of a cut the wash
// should leave.
pub data Finding {
  reason: Reason,
  measures: List<Measure>,
  faults: Faults,
  pattern_errors: List<PatternError>,
  adjustments: List<Adjustment>,
  kept: Share,
  other_causes: List<Blame>,
  withheld: Withheld? = none,
}

// `measures` are in the order of the readings, and `findings` in that of the chart's points.
pub data Judgment { verdict: Verdict, measures: List<Measure>, findings: List<Finding> }

pub fn judge(chart: Chart, readings: [Reading]) -> Judgment fails BadReading | Gap {
  // Every reading is judged, at its point, against the target of its own stage.
  claim if succeeds {
    result.measures.size == readings.size
      and every at, reading in readings { is_reconciled(chart, reading, result.measures[at]) }
  }

  // Nothing is judged with a measurement missing, and a sheet that's in order is never refused.
  claim if succeeds {
    is_complete(chart, result.measures) and has_no_doubles(result.measures)
  }

  claim if all_match_chart(chart, readings) { never fails BadReading }
  claim if reconcile(chart, readings) returns all { succeeds == is_complete(chart, all) }

  claim if succeeds {
    result.findings.size == chart.points.size and every at, finding in result.findings {
      finding.measures == result.measures.filter(measure => measure.point == at)
        and is_sound(chart.points[at], finding)
        and is_fair(chart.points[at], finding)
        and can_be_marked(chart.points[at], finding)
        and follows_errors(chart.points[at], finding)
        and keeps_limit(chart.points[at], finding)
        and keeps_steps(chart, finding)
        and carries_own_errors(chart, finding)
        and keeps_assumed_steps(chart, finding)
        and undoes_plain_error(chart, chart.points[at], finding)
    }
  }

  // Fabric that's past a limit doesn't alter a pattern or size a cut, even at a point with no
  // limit.
  claim if succeeds {
    any bad_fabric: Set<Sample> {
      is_bad_fabric(chart.points, result.measures, bad_fabric)
        and every at, finding in result.findings {
          good = good_washes(chart.points[at], finding.measures, bad_fabric)
          spares_pattern(chart.points[at], good, finding)
            and cuts_right(chart, chart.points[at], good, finding)
        }
    }
  }

  // No point's failure is lost in the verdict for the whole.
  claim if succeeds {
    (result.verdict is :approve) == result.findings.all(each => each.reason.verdict is :approve)
      and (result.verdict is :remake) == result.findings.any(each => each.reason.verdict is :remake)
  }

  measures = reconcile(chart, readings)
  check_complete(chart, measures)
  bad_fabric = find_bad_fabric(chart.points, measures)
  var findings = List<Finding>()
  for at, point in chart.points {
    own = measures.filter(measure => measure.point == at)
    shrinkage = Shrinkage.new(point, own, bad_fabric)
    findings.push(judge_point(chart, point, own, shrinkage))
  }

  Judgment { verdict: worst_verdict(findings), measures, findings }
}

fn worst_verdict(findings: [Finding]) -> Verdict {
  if findings.any(finding => finding.reason.verdict is :remake) { return :remake }
  if findings.any(finding => finding.reason.verdict is :correct) { :correct } else { :approve }
}

fn judge_point(
  chart: Chart,
  point: Point,
  take measures: List<Measure>,
  shrinkage: Shrinkage,
) -> Finding {
  proved require is_unambiguous(measures)
  proved require belong_together(chart, point, measures)
  claim result.measures == old measures
  claim is_sound(point, result) and is_fair(point, result)
  claim cuts_right(chart, point, shrinkage.good, result)
  claim can_be_marked(point, result)
  claim follows_errors(point, result)
  claim keeps_limit(point, result)
  claim keeps_steps(chart, result)
  claim carries_own_errors(chart, result)
  claim keeps_assumed_steps(chart, result)
  claim spares_pattern(point, shrinkage.good, result)
  claim undoes_plain_error(chart, point, result)

  faults = find_faults(point, measures)
  pattern_errors = find_pattern_errors(chart, point, measures, shrinkage)
  prove if shows_plain_error(chart, point, measures) {
    every size: Size {
      error_in(pattern_errors, size) == Int(pattern_errors[0].at(size))
    }
  }

  kept = shrinkage.share_kept(point, chart.base_size)
  exact = adjustments_for(chart, point, pattern_errors, kept)
  undone = forecast(point, measures, pattern_errors, exact, kept)
  workable = if decide(point, faults, exact, undone, undone) is :adjustable {
    workable_rounding(point, measures, pattern_errors, exact, kept)
  } else {
    none
  }

  adjustments = as_marked(point, exact, kept, workable else :nearest)

  // All adjustments that clear every fault have the same forecast.
  adjusted = if workable is not none or adjustments == exact {
    undone
  } else {
    forecast(point, measures, pattern_errors, adjustments, kept)
  }

  reason = decide(point, faults, adjustments, adjusted, undone)
  proof if shows_plain_error(chart, point, measures)
      and every measure in measures { measure.stage is :unwashed } {
    one_change_keeps_steps(point, measures, exact, kept)
    changed_lengths_fit(point, measures, pattern_errors, exact, kept)
  }

  // Samples that pass get no advice that would make them fail, or would call for new ones.
  withheld = why_withheld(point, adjustments, adjusted)
  if faults.is_empty() and (not undone.is_clear() or withheld is not none) {
    unadjusted = adjustments_for(chart, point, [], kept)
    proof one_change_keeps_steps(point, measures, unadjusted, kept)
    proof changed_lengths_fit(point, measures, [], unadjusted, kept)
    return Finding {
      reason,
      measures,
      faults,
      pattern_errors: if undone.is_clear() { pattern_errors } else { [] },
      adjustments: unadjusted,
      kept,
      other_causes: [],
      withheld: if undone.is_clear() { withheld } else { none },
    }
  }

  // No sample is blamed for a fault that only rounding would leave.
  left = if adjusted.is_clear() { adjusted } else { undone }
  remaining = Faults {
    out_of_tolerance: left.out_of_tolerance,
    reversals: left.reversals,
    wrong_steps: left.wrong_steps,
    // A new pattern doesn't change the share that the fabric shrinks by.
    over_shrunk: faults.over_shrunk,
  }

  other_causes = find_causes(point, left.measures, remaining, shrinkage)
  Finding { reason, measures, faults, pattern_errors, adjustments, kept, other_causes }
}

// The `exact` adjustments would correct the samples. This is the first way to round them that would
// too, if there is one.
fn workable_rounding(
  point: Point,
  measures: [Measure],
  errors: [PatternError],
  exact: [Adjustment],
  kept: Share,
) -> Rounding? {
  proved require would_correct(point, measures, exact, kept)
  claim if result is some(rounding) {
    would_correct(point, measures, as_marked(point, exact, kept, rounding), kept)
  }

  claim every tried: Rounding {
    if result is none or (result is some(chosen) and Int(tried) < Int(chosen)) {
      falls_short(point, measures, exact, kept, tried)
    }
  }

  for at, rounding in Rounding.all {
    invariant every tried in Rounding.all[..at] { falls_short(point, measures, exact, kept, tried) }

    marked = as_marked(point, exact, kept, rounding)
    if marked == exact { return rounding }
    if not is_too_far(point, marked)
        and forecast(point, measures, errors, marked, kept).is_clear() {
      return rounding
    }
  }

  none
}

// `adjusted` is the forecast for the adjustments as they're given, and `undone` for the exact ones.
fn decide(
  point: Point,
  faults: Faults,
  adjustments: [Adjustment],
  adjusted: Forecast,
  undone: Forecast,
) -> Reason {
  if faults.is_empty() { return :no_faults }
  if not faults.reversals.is_empty() { return :reversed }
  if not faults.over_shrunk.is_empty() { return :over_shrunk }
  if not adjusted.is_clear() {
    return if undone.is_clear() { :too_coarse } else { :not_in_pattern }
  }

  if is_too_far(point, adjustments) { :too_far_off } else { :adjustable }
}

fn why_withheld(point: Point, advice: [Adjustment], adjusted: Forecast) -> Withheld? {
  if is_too_far(point, advice) { return :over_limit }
  if adjusted.is_clear() { none } else { :would_fail }
}

fn is_too_far(point: Point, adjustments: [Adjustment]) -> Bool {
  adjustments.any(each => each.to_cut.exceeds(point.criteria.max_adjustment))
}
