// Judges a sheet of readings against a chart.
import ./adjustments { Adjustment, adjustments_for, belong_together, shows_plain_error }
import ./causes { Blame, find_causes }
import ./chart { Chart, Point }
import ./coverage { Gap, check_complete, is_complete }
import ./evidence { Evidence }
import ./faults { Faults }
import ./forecast { changed_lengths_fit, one_change_keeps_steps }
import ./pattern { PatternError }
import ./plan { Plan, is_too_far, nearest_plan, plan_to_give }
import ./promises {
  can_be_marked, carries_own_errors, cuts_right, follows_errors, is_fair, is_sound,
  keeps_assumed_steps, keeps_limit, keeps_steps, spares_pattern, undoes_plain_error,
}
import ./sheet {
  BadReading, Measure, Reading, Sample, all_match_chart, has_no_doubles, is_reconciled, reconcile,
}
import ./shrinkage { Shrinkage, find_bad_fabric, good_washes, is_bad_fabric }
import ./unsampled { are_of_single_sizes, error_in, is_each_blamed, was_sampled }
import ./wash { Share, is_unambiguous }

pub type Verdict = approve | correct | remake

pub table Reason | verdict: Verdict | text: Str {
  no_faults      | :approve         | "it meets the chart"
  reversed       | :remake          | "a larger size measures smaller"
  over_shrunk    | :remake          | "it shrinks more than it may"
  not_in_pattern | :remake          | "the samples don't show that the pattern accounts for every fault"
  too_coarse     | :remake          | "the nearest adjustments that can be marked wouldn't clear every fault"
  too_far_off    | :remake          | "the pattern needs more than the largest adjustment allowed"
  adjustable     | :correct         | "adjusting the pattern would clear every fault"
}

// Why approved samples get no advice for the pattern errors that they show.
pub table Withheld | text: Str {
  over_limit       | "they'd be more than the largest adjustment allowed"
  would_fail       | "the nearest that can be marked would make the samples fail"
}

// What was found at one point of measure. An approved point may still have pattern errors, as
// advice. `adjustments` has one for each size of the chart, which is zero if that size needs none,
// or too little to mark, or if the advice is `withheld`. `kept` is how much of a cut the wash
// should leave.
pub data Finding {
  reason: Reason,
  measures: List<Measure>,
  faults: Faults,
  pattern_errors: List<PatternError>,
  adjustments: List<Adjustment>,
  kept: Share,
  other_causes: List<Blame>,
  withheld: Withheld? = none,
}

// `measures` are in the order of the readings, and `findings` in that of the chart's points.
pub data Judgment { verdict: Verdict, measures: List<Measure>, findings: List<Finding> }

pub fn judge(chart: Chart, readings: [Reading]) -> Judgment fails BadReading | Gap {
  // Every reading is judged, at its point, against the target of its own stage.
  claim if succeeds {
    result.measures.size == readings.size
      and every at, reading in readings { is_reconciled(chart, reading, result.measures[at]) }
  }

  // Nothing is judged with a measurement missing, and a sheet that's in order is never refused.
  claim if succeeds {
    is_complete(chart, result.measures) and has_no_doubles(result.measures)
  }

  claim if all_match_chart(chart, readings) { never fails BadReading }
  claim if reconcile(chart, readings) returns all { succeeds == is_complete(chart, all) }

  claim if succeeds {
    result.findings.size == chart.points.size and every at, finding in result.findings {
      finding.measures == result.measures.filter(measure => measure.point == at)
        and is_sound(chart.points[at], finding)
        and is_fair(chart.points[at], finding)
        and can_be_marked(chart.points[at], finding)
        and follows_errors(chart.points[at], finding)
        and keeps_limit(chart.points[at], finding)
        and keeps_steps(chart, finding)
        and carries_own_errors(chart, finding)
        and keeps_assumed_steps(chart, finding)
        and undoes_plain_error(chart, chart.points[at], finding)
    }
  }

  // Fabric that's past a limit doesn't alter a pattern or size a cut, even at a point with no
  // limit.
  claim if succeeds {
    any bad_fabric: Set<Sample> {
      is_bad_fabric(chart.points, result.measures, bad_fabric)
        and every at, finding in result.findings {
          good = good_washes(chart.points[at], finding.measures, bad_fabric)
          spares_pattern(chart.points[at], good, finding)
            and cuts_right(chart, chart.points[at], good, finding)
        }
    }
  }

  // No point's failure is lost in the verdict for the whole.
  claim if succeeds {
    (result.verdict is :approve) == result.findings.all(each => each.reason.verdict is :approve)
      and (result.verdict is :remake) == result.findings.any(each => each.reason.verdict is :remake)
  }

  measures = reconcile(chart, readings)
  check_complete(chart, measures)
  bad_fabric = find_bad_fabric(chart.points, measures)
  var findings = List<Finding>()
  for at, point in chart.points {
    invariant findings.size == at and every done, finding in findings {
      good = good_washes(chart.points[done], finding.measures, bad_fabric)
      spares_pattern(chart.points[done], good, finding)
        and cuts_right(chart, chart.points[done], good, finding)
    }

    own = measures.filter(measure => measure.point == at)
    shrinkage = Shrinkage.new(point, own, bad_fabric)
    findings.push(judge_point(chart, point, own, shrinkage))
  }

  Judgment { verdict: worst_verdict(findings), measures, findings }
}

fn worst_verdict(findings: [Finding]) -> Verdict {
  if findings.any(finding => finding.reason.verdict is :remake) { return :remake }
  if findings.any(finding => finding.reason.verdict is :correct) { :correct } else { :approve }
}

fn judge_point(
  chart: Chart,
  point: Point,
  take measures: List<Measure>,
  shrinkage: Shrinkage,
) -> Finding {
  proved require is_unambiguous(measures)
  proved require belong_together(chart, point, measures)
  claim result.measures == old measures
  claim is_sound(point, result) and is_fair(point, result)
  claim cuts_right(chart, point, shrinkage.good, result)
  claim can_be_marked(point, result)
  claim follows_errors(point, result)
  claim keeps_limit(point, result)
  claim keeps_steps(chart, result)
  claim carries_own_errors(chart, result)
  claim keeps_assumed_steps(chart, result)
  claim spares_pattern(point, shrinkage.good, result)
  claim undoes_plain_error(chart, point, result)

  evidence = Evidence.new(chart, point, measures, shrinkage)
  errors = evidence.pattern_errors
  prove if shows_plain_error(chart, point, evidence.measures) {
    every size: Size { error_in(errors, size) == Int(errors[0].at(size)) }
  }

  prove if are_of_single_sizes(errors) and not is_each_blamed(chart, evidence.measures, errors) {
    every size: Size {
      was_sampled(evidence.measures, size) or error_in(errors, size) == 0
    }
  }

  exact = Plan.new(evidence, adjustments_for(chart, point, errors, evidence.kept))
  proof if shows_plain_error(chart, point, evidence.measures)
      and every measure in evidence.measures { measure.stage is :unwashed } {
    one_change_keeps_steps(point, evidence.measures, exact.adjustments, evidence.kept)
    changed_lengths_fit(point, evidence.measures, errors, exact.adjustments, evidence.kept)
  }

  if evidence.faults.is_empty() {
    approve(chart, evidence, exact)
  } else {
    given = plan_to_give(evidence, exact)
    send_back(evidence, exact, given, shrinkage)
  }
}

// Samples that pass get no advice that would make them fail, or would call for new ones.
fn approve(chart: Chart, evidence: Evidence, exact: Plan) -> Finding {
  proved require evidence.is_consistent() and evidence.faults.is_empty()
  proved require belong_together(chart, evidence.point, evidence.measures)

  (point, measures, kept) = (evidence.point, evidence.measures, evidence.kept)
  unadjusted = adjustments_for(chart, point, [], kept)
  proof one_change_keeps_steps(point, measures, unadjusted, kept)
  proof changed_lengths_fit(point, measures, [], unadjusted, kept)
  no_advice = Finding {
    reason: :no_faults,
    measures,
    faults: evidence.faults,
    pattern_errors: [],
    adjustments: unadjusted,
    kept,
    other_causes: [],
  }

  // An error isn't even reported if undoing it exactly would make them fail.
  if not exact.clears_faults() { return no_advice }
  advice = nearest_plan(evidence, exact)
  if why_withheld(point, advice) is some(why) {
    return Finding { ..no_advice, pattern_errors: evidence.pattern_errors, withheld: why }
  }

  Finding { ..no_advice, pattern_errors: evidence.pattern_errors, adjustments: advice.adjustments }
}

fn why_withheld(point: Point, advice: Plan) -> Withheld? {
  if is_too_far(point, advice.adjustments) { return :over_limit }
  if advice.clears_faults() { none } else { :would_fail }
}

fn send_back(take evidence: Evidence, exact: Plan, given: Plan, shrinkage: Shrinkage) -> Finding {
  reason = why_sent_back(evidence, exact, given)
  other_causes = find_causes(
    evidence.point,
    evidence.with_errors_out(),
    faults_to_explain(exact, given),
    shrinkage,
  )
  Evidence { measures, faults, pattern_errors, kept, .. } = take evidence
  Finding {
    reason,
    measures,
    faults,
    pattern_errors,
    adjustments: given.adjustments,
    kept,
    other_causes,
  }
}

fn why_sent_back(evidence: Evidence, exact: Plan, given: Plan) -> Reason {
  if not evidence.faults.reversals.is_empty() { return :reversed }
  if not evidence.faults.over_shrunk.is_empty() { return :over_shrunk }
  if not given.clears_faults() {
    return if exact.clears_faults() { :too_coarse } else { :not_in_pattern }
  }

  if is_too_far(evidence.point, given.adjustments) { :too_far_off } else { :adjustable }
}

// No sample is blamed for a fault that only rounding would leave, or if the amounts that are given
// happen to make them all fit.
fn faults_to_explain(exact: Plan, given: Plan) -> read Faults {
  if given.faults_left.all_fit() { given.faults_left } else { exact.faults_left }
}
