// What a finding promises. `judge` claims each of these for every point.
import ./adjustments {
  Adjustment, are_marked, casts_doubt, cut_gives_change, is_well_sewn, shows_plain_error,
  undo_errors,
}
import ./chart { Chart, Point }
import ./faults { all_in_order, all_steps_right, all_within_tolerance, none_over_shrunk }
import ./forecast { without_errors, would_be_in_order, would_fit, would_step_right }
import ./judge { Finding }
import ./length { Rounding, is_multiple, ticks_per_inch }
import ./sheet { Measure }
import ./shrinkage { is_share_kept }
import ./unsampled { are_of_single_sizes, is_each_blamed, toward_base, was_sampled }
import ./wash { Share, Wash }

spec fn meets_chart(point: Point, measures: [Measure]) -> Bool {
  all_within_tolerance(measures)
    and all_in_order(point, measures)
    and all_steps_right(point, measures)
    and none_over_shrunk(point, measures)
}

// The samples are in order and didn't shrink too much, and the adjustments would leave them in
// tolerance, in order and in step.
spec fn clears_faults(
  point: Point,
  measures: [Measure],
  adjustments: [Adjustment],
  kept: Share,
) -> Bool {
  all_in_order(point, measures)
    and none_over_shrunk(point, measures)
    and would_fit(measures, adjustments, kept)
    and would_be_in_order(point, measures, adjustments, kept)
    and would_step_right(point, measures, adjustments, kept)
}

// No size's pattern gains or loses more than the largest adjustment allowed.
spec fn is_within_max_adjustment(point: Point, adjustments: [Adjustment]) -> Bool {
  every adjustment in adjustments {
    most = Int(point.criteria.max_adjustment) * adjustment.to_cut.denominator
    -most <= adjustment.to_cut.numerator * ticks_per_inch <= most
  }
}

pub spec fn would_correct(
  point: Point,
  measures: [Measure],
  adjustments: [Adjustment],
  kept: Share,
) -> Bool {
  clears_faults(point, measures, adjustments, kept) and is_within_max_adjustment(point, adjustments)
}

// Samples are sent back just when the adjustments wouldn't do. Even advice never makes them fail.
pub spec fn is_sound(point: Point, finding: Finding) -> Bool {
  (measures, given, kept) = (finding.measures, finding.adjustments, finding.kept)
  match finding.reason.verdict {
    :approve => meets_chart(point, measures) and clears_faults(point, measures, given, kept)
    :correct => clears_faults(point, measures, given, kept)
    :remake => not would_correct(point, measures, given, kept)
  }
}

// Samples that meet the chart are approved, and the reason for any other verdict is true.
pub spec fn is_fair(point: Point, finding: Finding) -> Bool {
  measures = finding.measures
  are_faults_cleared = clears_faults(point, measures, finding.adjustments, finding.kept)
  (finding.reason.verdict is :approve) == meets_chart(point, measures) and match finding.reason {
    :no_faults => meets_chart(point, measures)
    :reversed => not all_in_order(point, measures)
    :over_shrunk => not none_over_shrunk(point, measures)
    :not_in_pattern => not are_faults_cleared
    :too_coarse => not are_faults_cleared and point.criteria.adjustment_unit is not none
    :too_far_off | :adjustable => are_faults_cleared
  }
}

// What I'm told to cut is what gives each size its change, allowing for the `good` washes alone.
pub spec fn cuts_right(chart: Chart, point: Point, good: [Wash], finding: Finding) -> Bool {
  finding.adjustments.size == chart.sizes.size
    and is_share_kept(point, chart.base_size, good, finding.kept)
    and every adjustment in finding.adjustments {
      cut_gives_change(point, adjustment, finding.kept)
    }
}

// Every amount is a whole number of units. If it's a full width, so is half of it.
pub spec fn can_be_marked(point: Point, finding: Finding) -> Bool {
  unit = point.criteria.adjustment_unit else return true
  every adjustment in finding.adjustments {
    is_multiple(adjustment.to_cut, Int(unit) * if point.basis is :full { 2 } else { 1 })
  }
}

// This says which cuts I'm given. They're those that would exactly undo each size's errors, rounded
// to the nearest that can be marked. But if the exact ones would correct the samples and the
// nearest wouldn't, they're all rounded up, or else all down, and it's a remake only if neither
// would do. Only advice may be withheld, and then no size gets any.
pub spec fn follows_errors(point: Point, finding: Finding) -> Bool {
  (measures, given, kept) = (finding.measures, finding.adjustments, finding.kept)
  if finding.withheld is not none {
    return finding.reason.verdict is :approve and every each in given { each.to_cut.numerator == 0 }
  }

  any exact: List<Adjustment> {
    is_correctable = would_correct(point, measures, exact, kept)
    undo_errors(exact, finding.pattern_errors)
      and every each in exact { cut_gives_change(point, each, kept) }
      and match finding.reason.verdict {
        :approve => are_marked(point, exact, given, :nearest)
        :correct => are_marked(point, exact, given, :nearest)
          or (is_correctable
            and falls_short(point, measures, exact, kept, :nearest)
            and (are_marked(point, exact, given, :up)
              or (falls_short(point, measures, exact, kept, :up)
                and are_marked(point, exact, given, :down))))
        :remake => are_marked(point, exact, given, :nearest)
          and if is_correctable {
            every rounding: Rounding { falls_short(point, measures, exact, kept, rounding) }
          }
      }
  }
}

// The `exact` adjustments wouldn't correct the samples if they were all rounded this way.
pub spec fn falls_short(
  point: Point,
  measures: [Measure],
  exact: [Adjustment],
  kept: Share,
  rounding: Rounding,
) -> Bool {
  any given: List<Adjustment> {
    are_marked(point, exact, given, rounding) and not would_correct(point, measures, given, kept)
  }
}

// No cut passes the limit without new samples, and the limit is blamed only when it's passed.
pub spec fn keeps_limit(point: Point, finding: Finding) -> Bool {
  if finding.reason.verdict is not :remake {
    is_within_max_adjustment(point, finding.adjustments)
  } else if finding.reason is :too_far_off {
    not is_within_max_adjustment(point, finding.adjustments)
  }
}

// If only the base size was sampled, all sizes are adjusted alike, so no step between them changes.
pub spec fn keeps_steps(chart: Chart, finding: Finding) -> Bool {
  adjustments = finding.adjustments
  if every measure in finding.measures { measure.sample.size == chart.base_size } {
    adjustments.size == chart.sizes.size
      and every adjustment in adjustments { adjustment == adjustments[0] }
  }
}

// If the base size and every other that was sampled has an error of its own, and there's none
// across sizes, the step from an unsampled size toward the base stays as it is. If one of them has
// no such error, the unsampled sizes are left alone.
pub spec fn carries_own_errors(chart: Chart, finding: Finding) -> Bool {
  (measures, errors, adjustments) = (finding.measures, finding.pattern_errors, finding.adjustments)
  if are_of_single_sizes(errors) {
    every size, adjustment in adjustments {
      if not was_sampled(measures, size) {
        if is_each_blamed(chart, measures, errors) {
          adjustments.get(toward_base(chart, size)) == adjustment
        } else {
          adjustment.to_cut.numerator == 0
        }
      }
    }
  }
}

// When a size is taken to be off like another, its step toward the base size stays as it is.
pub spec fn keeps_assumed_steps(chart: Chart, finding: Finding) -> Bool {
  adjustments = finding.adjustments
  every error in finding.pattern_errors {
    if error is :assumed(one) {
      not was_sampled(finding.measures, one.size)
        and adjustments.get(one.size) is some(adjustment)
        and adjustments.get(toward_base(chart, one.size)) == adjustment
    }
  }
}

// It takes two samples to alter a pattern, and neither may be off because of the wash.
pub spec fn spares_pattern(point: Point, good: [Wash], finding: Finding) -> Bool {
  if finding.measures.count(measure => casts_doubt(point, good, measure)) <= 1 {
    finding.pattern_errors.is_empty()
      and every adjustment in finding.adjustments { adjustment.to_cut.numerator == 0 }
  }
}

// If the samples plainly share one error, it's found, for the adjustments to follow. So it can't be
// why they're said not to show the pattern's faults: that takes a wrong step, or a washed measure.
pub spec fn undoes_plain_error(chart: Chart, point: Point, finding: Finding) -> Bool {
  measures = finding.measures
  if shows_plain_error(chart, point, measures) and finding.reason.verdict is not :approve {
    finding.withheld is none
      and every measure in measures {
        if measure.stage is :unwashed {
          is_well_sewn(point, measure, without_errors(measure, finding.pattern_errors))
        }
      }
      and if finding.reason is :not_in_pattern {
        not all_steps_right(point, measures) or any measure in measures { measure.stage is :washed }
      }
  }
}
