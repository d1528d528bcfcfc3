// Chooses which way to round one point's adjustments, by what each way is forecast to do.
import ./adjustments { Adjustment, are_marked, as_marked, stand_in_for }
import ./chart { Point }
import ./evidence { Evidence }
import ./faults { Faults }
import ./forecast { forecast, would_be_in_order, would_fit, would_step_right }
import ./length { Rounding }
import ./promises { falls_short, would_correct }

// An adjustment for each size, and the faults that they'd leave.
pub data Plan { adjustments: List<Adjustment>, faults_left: Faults }

// The plan is left with a fault of each kind just if its adjustments would leave one.
spec fn is_forecast(evidence: Evidence, plan: Plan) -> Bool {
  (point, measures, kept) = (evidence.point, evidence.measures, evidence.kept)
  (cuts, left) = (plan.adjustments, plan.faults_left)
  left.out_of_tolerance.is_empty() == would_fit(measures, cuts, kept)
    and left.reversals.is_empty() == would_be_in_order(point, measures, cuts, kept)
    and left.wrong_steps.is_empty() == would_step_right(point, measures, cuts, kept)
    and left.over_shrunk == evidence.faults.over_shrunk
}

pub fn Plan.new(evidence: Evidence, take adjustments: List<Adjustment>) -> Plan {
  Plan { faults_left: forecast(evidence, adjustments), adjustments }
}

pub fn Plan.clears_faults(self) -> Bool { @faults_left.is_empty() }

pub fn is_too_far(point: Point, adjustments: [Adjustment]) -> Bool {
  adjustments.any(each => each.to_cut.exceeds(point.criteria.max_adjustment))
}

pub fn nearest_plan(evidence: Evidence, exact: Plan) -> Plan {
  plan_for(evidence, exact, as_marked(evidence.point, exact.adjustments, evidence.kept, :nearest))
}

// For samples that have a fault. It's the nearest, unless another way to round saves a remake.
internal fn plan_to_give(evidence: Evidence, exact: Plan) -> Plan {
  proved require evidence.is_consistent() and is_forecast(evidence, exact)

  is_correctable = evidence.faults.reversals.is_empty()
    and exact.clears_faults()
    and not is_too_far(evidence.point, exact.adjustments)
  if is_correctable and first_that_corrects(evidence, exact) is some((_, plan)) { return plan }
  nearest_plan(evidence, exact)
}

// Tries the nearest amounts, then all of them rounded up, and then all rounded down. The
// rounding is returned so that the claims can name it.
fn first_that_corrects(evidence: Evidence, exact: Plan) -> (Rounding, Plan)? {
  spec point = evidence.point
  spec measures = evidence.measures
  spec kept = evidence.kept
  proved require evidence.is_consistent() and is_forecast(evidence, exact)
  proved require would_correct(point, measures, exact.adjustments, kept)
  claim if result is some((chosen, plan)) {
    are_marked(point, exact.adjustments, plan.adjustments, chosen)
      and stand_in_for(point, exact.adjustments, plan.adjustments, kept)
      and is_forecast(evidence, plan)
      and would_correct(point, measures, plan.adjustments, kept)
  }

  claim every tried: Rounding {
    if result is none or (result is some((chosen, _)) and Int(tried) < Int(chosen)) {
      falls_short(point, measures, exact.adjustments, kept, tried)
    }
  }

  for at, rounding in Rounding.all {
    invariant every tried in Rounding.all[..at] {
      falls_short(point, measures, exact.adjustments, kept, tried)
    }

    marked = as_marked(evidence.point, exact.adjustments, evidence.kept, rounding)
    if is_too_far(evidence.point, marked) { continue }
    plan = plan_for(evidence, exact, marked)
    if plan.clears_faults() { return (rounding, plan) }
  }

  none
}

// A forecast is slow, so it isn't made again if rounding has changed nothing.
fn plan_for(evidence: Evidence, exact: Plan, marked: [Adjustment]) -> Plan {
  claim result.adjustments == marked
  claim if is_forecast(evidence, exact) { is_forecast(evidence, result) }

  if marked == exact.adjustments { exact } else { Plan.new(evidence, marked) }
}
